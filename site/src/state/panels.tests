// What Aim does to a panel on the page.
import test_tabs { BrowserTab, css, open_tab, role }
import ../pages { arrivals, choose_row, helped_rows, open_with, saved }
import ../rules/examples { Example }
import ../rules/halls { bare_with, panel_at }
import ../rules/segment { Point }

with test_tabs

fn aim_at(tab: BrowserTab, row: Int) {
  choose_row(tab, row)
  tab.click("Aim at row {row}")
}

fn is_near(point: Point, x: Int, y: Int) -> Bool {
  (point.x - x).abs() <= 10 and (point.y - y).abs() <= 10
}

test "a panel that's aimed past upright swaps its ends, and still bulges toward the seats" {
  tab = open_with(bare_with([panel_at(:a, (1000, 1000), (1000, 3000), bulge: 150)]))
  aim_at(tab, 12)
  panel = saved(tab).hall.panels[0]
  expect is_near(panel.front, 890, 2980) and is_near(panel.rear, 1110, 990)
  expect tab.value("Bulge") == "-0.15"
  singles = arrivals(tab).filter(it => it.starts_with("Panel A |"))
  expect singles.size == 1 and singles[0].contains("| −17.2 dB |")
  expect helped_rows(tab) == ["None"]
}

test "a panel isn't turned around to fit where the smaller turn would leave the hall" {
  panel = panel_at(:a, (24_300, 5000), (24_300, 8000), bulge: -300)
  tab = open_with(bare_with([panel]))
  aim_at(tab, 16)
  expect tab.has_text(css(".toast"), "Panel A has to stay inside the hall.")
  expect saved(tab).hall.panels == [panel] and tab.is_disabled("Undo")
}

test "aiming again at the same row changes nothing, and is no step to undo" {
  (name, row) = each(("Panel C", 15), ("Panel A", 2))
  tab = open_tab("/")
  tab.click(role(:button, name))
  aim_at(tab, row)
  first = saved(tab)
  for _ in 0..16 { tab.click("Aim at row {row}") }
  expect saved(tab) == first
  expect tab.texts(css(".hanging td:first-child small"))[2] is "3.50 m. Flat" | "3.51 m. Flat"
  tab.click("Undo")
  expect saved(tab).hall == Example.first_sketch.hall() and tab.is_disabled("Undo")
}
