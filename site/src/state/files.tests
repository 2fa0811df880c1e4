import random
import test_tabs { BrowserTab, css, open_tab }
import ../pages { open_file, open_with, saved }
import ../rules/halls { box_with, panel_at, random_hall }
import ../rules/verdict { Limits }

with test_tabs

fn choose_example(tab: BrowserTab, example: Example) {
  tab.click("Examples")
  tab.click(example.title)
}

// The first place is the design that was set aside last.
fn bring_back(tab: BrowserTab, place: Int) {
  tab.click("Examples")
  tab.click("Your earlier designs")
  tab.click(css(".earlier-designs [role=menuitem]:nth-child({place})"))
}

test "a design that an example took the place of can be had back after a reload" {
  own = box_with([panel_at(:a, (3000, 6000), (7000, 6000))])
  tab = open_with(own)
  choose_example(tab, :vault)
  tab.reload()
  bring_back(tab, 1)
  expect saved(tab).hall == own
}

type Step = nudge | limit | example | file | new_tab

// Takes steps at random, and returns the last tab and each design of the person's own that was
// replaced on the way.
fn wander(seed: Int) -> (BrowserTab, List<Design>) {
  var rng = random.new(seed), tab = open_with(random_hall(seed)), replaced = List<Design>()
  for i in 0..12 {
    before = saved(tab)
    match Step.all[rng.below(Step.all.size)] {
      :nudge => tab.press_in("Move the speaker", "up")
      :limit => {
        tab.type("Echo after", "{60 + i}")
        tab.press("enter")
      }
      :example => {
        choose_example(tab, Example.all[rng.below(Example.all.size)])
        if not Example.all.any(it => it.hall() == before.hall) { replaced.push(before) }
      }
      :file => {
        open_file(tab, json.encode(Design { hall: random_hall(100 + i) }))
        is_own = before.limits != Limits {} or not Example.all.any(it => it.hall() == before.hall)
        if is_own { replaced.push(before) }
      }
      :new_tab => {
        tab.close()
        tab = open_tab("/")
      }
    }
  }

  (tab, replaced)
}

test "whatever is opened, in whichever tab, every design that it replaced can be had back" {
  set_time_limit(120s)
  (tab, replaced) = wander(each(1, 2, 3))
  expect replaced.size >= 2

  // This sets the last design aside too, so that the list holds still while it's gone through.
  choose_example(tab, :bare)
  tab.reload()
  tab.click("Examples")
  tab.click("Your earlier designs")
  count = tab.count(css(".earlier-designs [role=menuitem]"))
  tab.reload()

  var offered = List<Design>()
  for place in 1..=count {
    bring_back(tab, place)
    offered.push(saved(tab))
    tab.click("Undo")
  }

  expect replaced.all(design => offered.has(design))
}
