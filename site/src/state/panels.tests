// Adding, aiming and removing panels on the page.
import test_tabs { BrowserTab, css, open_tab }
import ../pages {
  arrivals, choose_panel, choose_row, chosen_position, helped_rows, open_with, saved,
}
import ../rules/examples { Example }
import ../rules/halls { bare_with, box_with, finished_with_d_at, panel_at }
import ../rules/segment { Point }

with test_tabs

fn aim_at(tab: BrowserTab, row: Int) {
  choose_row(tab, row)
  tab.click("Aim at row {row}")
}

fn is_near(point: Point, x: Int, y: Int) -> Bool {
  (point.x - x).abs() <= 10 and (point.y - y).abs() <= 10
}

test "panels can be added, aimed and removed" {
  tab = open_with(box_with([]))
  expect tab.is_visible("This hall has no panels yet. Add one, and drag it into place.")
  for _ in 0..2 { tab.click("Add a panel") }
  expect tab.texts(css(".letters [aria-pressed=true]")) == ["B"]

  choose_row(tab, 10)
  expect not arrivals(tab).any(it => it.starts_with("Panel A |"))
  choose_panel(tab, "A")
  tab.click("Aim at row 10")
  expect arrivals(tab).any(it => it.starts_with("Panel A |"))

  tab.click("Remove Panel A")
  expect tab.texts(css(".panel text")) == ["B"] and tab.is_visible("Remove Panel B")
}

test "a panel is aimed from the chosen position" {
  tab = open_with(Example.finished.hall())
  tab.click("Add position")
  tab.click("Position 1")
  tab.click(css(".listener[data-row='4']"))
  expect chosen_position(tab) == "2"
  choose_panel(tab, "B")
  tab.click("Aim at row 4")
  expect saved(tab).hall.panels[1] == panel_at(:b, (5990, 6050), (8730, 5860), bulge: 20)

  tab.click("Undo")
  tab.click("Position 1")
  tab.click("Aim at row 4")
  expect saved(tab).hall.panels[1] == panel_at(:b, (5990, 6130), (8710, 5770), bulge: 20)
}

test "aiming says so just when the panel's reflection doesn't reach the row" {
  panel = panel_at(:a, (4000, 6000), (7000, 6000))
  screen = panel_at(:b, (2000, 4000), (5000, 4000))
  is_screened = each(false, true)
  tab = open_with(box_with(if is_screened { [panel, screen] } else { [panel] }))
  tab.click("Aim at row 7")
  expect tab.has_text(css("body"), "but its reflection doesn't get there.") == is_screened
  expect saved(tab).hall.panels[0] != panel
}

test "a panel that's aimed past upright swaps its ends, and still bulges toward the seats" {
  tab = open_with(bare_with([panel_at(:a, (1000, 1000), (1000, 3000), bulge: 150)]))
  aim_at(tab, 12)
  panel = saved(tab).hall.panels[0]
  expect is_near(panel.front, 890, 2980) and is_near(panel.rear, 1110, 990)
  expect tab.value("Bulge") == "-0.15"
  singles = arrivals(tab).filter(it => it.starts_with("Panel A |"))
  expect singles.size == 1 and singles[0].contains("| −17.2 dB |")
  expect helped_rows(tab) == ["None"]
}

test "a panel that can't be aimed stays as it is, and the page says why" {
  tab = open_with(box_with([panel_at(:a, (2000, 7900), (5000, 7900))]))
  tab.click("Aim at row 7")
  expect tab.has_text(css(".toast"), "Panel A has to stay inside the hall.")
    and tab.is_disabled("Undo")
}

test "an aim that would tilt a panel into the floor is refused" {
  tab = open_with(finished_with_d_at(2000))
  choose_panel(tab, "D")
  tab.click("Aim at row 7")
  expect tab.has_text(css(".toast"), "Panel D has to stay above the floor.")
  expect saved(tab).hall == finished_with_d_at(2000) and tab.is_disabled("Undo")
}

test "a panel isn't turned around to fit where the smaller turn would leave the hall" {
  panel = panel_at(:a, (24_300, 5000), (24_300, 8000), bulge: -300)
  tab = open_with(bare_with([panel]))
  aim_at(tab, 16)
  expect tab.has_text(css(".toast"), "Panel A has to stay inside the hall.")
  expect saved(tab).hall.panels == [panel] and tab.is_disabled("Undo")
}

test "aiming again at the same row changes nothing, and is no step to undo" {
  (letter, row) = each(("C", 15), ("A", 2))
  tab = open_tab("/")
  choose_panel(tab, letter)
  aim_at(tab, row)
  first = saved(tab)
  for _ in 0..16 { tab.click("Aim at row {row}") }
  expect saved(tab) == first
  expect tab.texts(css(".hanging td:first-child small"))[2] is "3.50 m. Flat" | "3.51 m. Flat"
  tab.click("Undo")
  expect saved(tab).hall == Example.first_sketch.hall() and tab.is_disabled("Undo")
}
