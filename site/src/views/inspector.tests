import json
import test_tabs { BrowserTab, css, open_tab, role }
import ../pages { choose_panel, enter, open_file, open_with, row_heading, saved, verdicts }
import ../rules/design { Design }
import ../rules/examples { Example }
import ../rules/hall { Hall }
import ../rules/halls { box_with, finished_with_d_at, speaker_in }

with test_tabs

// These were worked out from mirror images. The roof's reflection comes 26.5 to 14.8 ms late, and
// reaches -8 dB from row 4 on. The rear wall's, alone or by way of the roof, is an echo in rows 3
// to 7. Rows 8 to 10 hear one that has been to the rear wall and then the front, 116.5 ms late.
test "the verdicts follow the limits" {
  tab = open_with(box_with([]))
  expect verdicts(tab) == "nneeeeeeee"
  enter(tab, "Echo after", "70")
  expect verdicts(tab) == "nnnehhheee"
  enter(tab, "Echo from", "0")
  expect verdicts(tab) == "nnnhhhhhhh"
  enter(tab, "Helpful within", "19")
  expect verdicts(tab) == "nnnnnhhhhh"
  enter(tab, "Helpful from", "0")
  expect verdicts(tab) == "nnnnnnnnnn"
}

test "an absorber on the rear wall cures the first sketch's echoes" {
  tab = open_tab("/")
  tab.click("Room")
  tab.type("Rear wall", "Fabric absorber")
  expect verdicts(tab) == "nnhhhhhhhhhhhhhh"
  expect tab.count(css(".wall.finish-absorber")) == 1
}

test "a refused entry is put back, and its reason stays until something changes" {
  tab = open_tab("/")
  enter(tab, "Rear end up", "14")
  expect tab.texts(role(:alert)) == ["Panel A has to stay inside the hall."]
  expect tab.value("Rear end up") == "6.30" and tab.is_disabled("Undo")
  enter(tab, "Bulge", "")
  expect tab.texts(role(:alert)) == ["Bulge has to be a number."]
  tab.press_in("Move Panel A", "up")
  expect tab.count(css(".alert")) == 0 and tab.value("Rear end up") == "6.35"
}

test "when the chosen row is taken away, the last one is shown" {
  tab = open_tab("/")
  tab.click("Seats and speaker")
  enter(tab, "Rows", "4")
  expect tab.count(css(".row-card")) == 4 and row_heading(tab).starts_with("Row 4:")
  expect tab.is_disabled("Next row")
}

test "each finish goes to its own surface" {
  tab = open_tab("/")
  choose_panel(tab, "B")
  tab.type("Finish", "Plaster")
  tab.click("Room")
  tab.type("Front wall", "Perforated board")
  tab.type("Roof", "Fabric absorber")
  tab.type("Rear wall", "Timber")

  hall = saved(tab).hall
  expect hall.panels.map(panel => panel.finish) == [:timber, :plaster, :timber]
  expect [hall.front_wall, hall.roof, hall.rear_wall] == [:perforated, :absorber, :timber]
}

fn open_panel_d(hall: Hall) -> BrowserTab {
  tab = open_with(hall)
  choose_panel(tab, "D")
  tab
}

fn marks(tab: BrowserTab) -> List<Text> { tab.texts(css(".hanging .danger")) }

test "a panel's end can be put on the floor, but not in it" {
  tab = open_panel_d(Example.finished.hall())
  enter(tab, "Rear end up", "1.98")
  expect tab.texts(css(".hanging tbody tr:last-child td"))[4].starts_with("0.00 m")
  expect marks(tab) == ["Too low to walk under"]
  enter(tab, "Rear end up", "1.97")
  expect tab.texts(role(:alert)) == ["Panel D has to stay above the floor."]
  expect tab.value("Rear end up") == "1.98" and saved(tab).hall.panels[3].rear.y == 1980
}

test "the seats can't be raised through a panel" {
  tab = open_panel_d(Example.finished.hall())
  for label in ["Front end up", "Rear end up"] { enter(tab, label, "2.50") }
  tab.click("Seats and speaker")
  enter(tab, "Rise per row", "0.27")
  expect tab.count(css(".alert")) == 0
  enter(tab, "Rise per row", "0.28")
  expect tab.texts(role(:alert)) == ["Panel D has to stay above the floor."]
  expect tab.value("Rise per row") == "0.27" and saved(tab).hall.seating.rise == 270
}

test "a design with a sunk panel can be changed and mended, and Undo sinks it again" {
  tab = open_panel_d(finished_with_d_at(500))
  tab.click("Seats and speaker")
  enter(tab, "Speaker along", "2.50")
  expect speaker_in(saved(tab).hall).x == 2500
  tab.click(role(:tab, "Panels"))
  enter(tab, "Front end up", "7.70")
  expect tab.value("Front end up") == "7.70" and marks(tab) == ["Sunk in the floor"]
  enter(tab, "Rear end up", "7.90")
  expect marks(tab) == []
  enter(tab, "Rear end up", "0.50")
  expect tab.texts(role(:alert)) == ["Panel D has to stay above the floor."] and marks(tab) == []

  tab.click("Undo")
  expect tab.value("Rear end up") == "0.50" and marks(tab) == ["Sunk in the floor"]
  tab.click("Remove Panel D")
  expect marks(tab) == [] and saved(tab).hall.panels.size == 3
}

test "Redo brings back a sunk panel" {
  tab = open_tab("/")
  open_file(tab, json.encode(Design { hall: finished_with_d_at(500) }))
  tab.click("Undo")
  expect marks(tab) == []
  tab.click("Redo")
  expect marks(tab) == ["Sunk in the floor"]
}
