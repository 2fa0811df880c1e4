import random
import test_tabs { BrowserTab, TabStorageArea, css, open_tab, wait }
import ../pages {
  bring_back, choose_example, enter, list_earlier_designs, open_file, open_with, save_file, saved,
  totals, warning_lines,
}
import ../rules/halls { box_with, panel_at, random_hall }
import ../rules/verdict { Limits }

with test_tabs

test "a design that an example took the place of can be had back after a reload" {
  own = box_with([panel_at(:a, (3000, 6000), (7000, 6000))])
  tab = open_with(own)
  choose_example(tab, :vault)
  tab.reload()
  bring_back(tab, 1)
  expect saved(tab).hall == own
}

type Step = nudge | limit | example | file | new_tab

// Takes steps at random, and returns the last tab and each design of the person's own that was
// replaced on the way.
fn wander(seed: Int) -> (BrowserTab, List<Design>) {
  var rng = random.new(seed), tab = open_with(random_hall(seed)), replaced = List<Design>()
  for i in 0..12 {
    wait(1s)
    before = saved(tab)
    match Step.all[rng.below(Step.all.size)] {
      :nudge => tab.press_in("Move the speaker", "up")
      :limit => enter(tab, "Echo after", "{60 + i}")
      :example => {
        choose_example(tab, Example.all[rng.below(Example.all.size)])
        if not Example.all.any(it => it.hall() == before.hall) { replaced.push(before) }
      }
      :file => {
        open_file(tab, json.encode(Design { hall: random_hall(100 + i) }))
        is_own = before.limits != Limits {} or not Example.all.any(it => it.hall() == before.hall)
        if is_own { replaced.push(before) }
      }
      :new_tab => {
        tab.close()
        tab = open_tab("/")
      }
    }
  }

  (tab, replaced)
}

test "whatever is opened, in whichever tab, every design that it replaced can be had back" {
  set_time_limit(120s)
  (tab, replaced) = wander(each(1, 2, 3))
  expect replaced.size >= 2

  wait(1s)
  tab.reload()
  count = list_earlier_designs(tab).size
  tab.reload()

  var offered = List<Design>()
  for place in 1..=count {
    bring_back(tab, place)
    offered.push(saved(tab))
  }

  expect replaced.all(design => offered.has(design)) and offered[0] == replaced[0]
}

test "browsing the examples sets aside only the person's own design, and only once" {
  tab = open_with(box_with([panel_at(:a, (3000, 6000), (7000, 6000))]))
  choose_example(tab, :vault)
  tab.click("Undo")
  for example in Example.all { choose_example(tab, example) }
  [line] = list_earlier_designs(tab) else panic("there should be one")
  expect line.starts_with("Mar 1, 2027") and line.ends_with(": 10 rows, 1 panel")
}

test "opening what's already open doesn't promise an Undo" {
  tab = open_tab("/")
  choose_example(tab, :first_sketch)
  expect tab.has_text(css(".toast"), "You already have “A first sketch” open.")
}

test "a file of 100,000 bytes opens, and a longer one doesn't" {
  tab = open_tab("/")
  file = save_file(tab)
  tab.click("Add a panel")
  open_file(tab, file + " ".repeat(100_001 - file.size))
  expect tab.has_text(css(".toast"), "hall.json isn't a design that this page can open.")
  expect tab.count(css(".panel")) == 4
  open_file(tab, file + " ".repeat(100_000 - file.size))
  expect tab.count(css(".panel")) == 3
}

// "A first sketch", as the page saved it when there was one speaker.
const earlier_sketch = """
  \{"hall":\{"length":25000,"height":10000,
  "seating":\{"rows":16,"first_row":7000,"spacing":1050,"rise":220},"speaker":\{"x":3000,"y":2250},
  "panels":[
  \{"letter":"a","front":\{"x":1500,"y":5000},"rear":\{"x":5000,"y":6300},"bulge":60,"finish":"timber"},
  \{"letter":"b","front":\{"x":6000,"y":6800},"rear":\{"x":9500,"y":7400},"bulge":60,"finish":"timber"},
  \{"letter":"c","front":\{"x":11000,"y":7800},"rear":\{"x":14500,"y":7600},"bulge":0,"finish":"timber"}],
  "front_wall":"timber","roof":"plaster","rear_wall":"plaster"},
  "limits":\{"helpful_within":30.0,"helpful_from":-8.0,"echo_after":50.0,"echo_from":-14.0}}
  """

test "a file from before there were positions opens with the same answers" {
  tab = open_with(Example.bare.hall())
  open_file(tab, earlier_sketch)
  expect saved(tab) == Design { hall: Example.first_sketch.hall() }
  expect totals(tab) == ["10 rows helped", "4 rows with an echo", "2 rows with nothing"]
  expect warning_lines(tab) == ["Rear wall echoes in rows 5–8"]
}

test "a design that was kept before there were positions still opens" {
  tab = open_tab("/")
  area = each(TabStorageArea.local, TabStorageArea.unsent)
  tab.store(area, "design", earlier_sketch.replace(`"x":3000`, `"x":1230`))
  tab.reload()
  tab.click("Seats and speaker")
  expect tab.value("Speaker along") == "1.23" and tab.count(css(".alert")) == 0
}

test "a design that was set aside before there were positions can still be had back" {
  tab = open_with(Example.bare.hall())
  shelved = "\{\"design\":{earlier_sketch},\"at\":\"2027-01-01T00:00:00Z\"}"
  tab.store_file("earlier designs/old", shelved.bytes)
  tab.reload()
  bring_back(tab, 1)
  expect saved(tab) == Design { hall: Example.first_sketch.hall() }
}
