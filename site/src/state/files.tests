import test_tabs { BrowserTab, css, open_tab }
import ../pages { open_with, saved }
import ../rules/halls { box_with, panel_at }

with test_tabs

fn choose_example(tab: BrowserTab, example: Example) {
  tab.click("Examples")
  tab.click(example.title)
}

// The first place is the design that was set aside last.
fn bring_back(tab: BrowserTab, place: Int) {
  tab.click("Examples")
  tab.click("Your earlier designs")
  tab.click(css(".earlier-designs [role=menuitem]:nth-child({place})"))
}

test "a design that an example took the place of can be had back after a reload" {
  own = box_with([panel_at(:a, (3000, 6000), (7000, 6000))])
  tab = open_with(own)
  choose_example(tab, :vault)
  tab.reload()
  bring_back(tab, 1)
  expect saved(tab).hall == own
}
