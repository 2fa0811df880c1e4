// Naming panels, and all the places where their names show.
import csv
import json
import test_tabs { BrowserTab, css, open_tab, role, wait }
import ../pages {
  arrivals, bring_back, choose_example, choose_panel, choose_row, download_csv, enter, hung_panels,
  open_file, open_with, position_heading, row_heading, save_file, saved, saved_names, verdicts,
  warning_lines,
}
import ../rules/design { Design }
import ../rules/examples { Example }
import ../rules/hall { Plan }
import ../rules/halls { box_with, largest_with_four, panel_at, random_hall }
import ../rules/name { Name }
import ../rules/panel { Panel }
import ../rules/verdict { Limits }

with test_tabs

fn rename(tab: BrowserTab, letter: Str, name: Str) {
  choose_panel(tab, letter)
  enter(tab, "Name", name)
}

// Panel B is left as the chosen one.
fn open_named() -> BrowserTab {
  tab = open_with(Example.finished.hall())
  rename(tab, "A", "Stage canopy")
  rename(tab, "B", "R2")
  tab
}

const both_names: List<Text> = ["Stage canopy", "R2", "", ""]

test "a name starts empty, has its spaces tidied, and is one step to undo" {
  tab = open_with(Example.finished.hall())
  choose_panel(tab, "B")
  expect tab.value("Name") == ""
  enter(tab, "Name", "  R2   north ")
  expect tab.value("Name") == "R2 north" and saved_names(tab) == ["", "R2 north", "", ""]

  // This is the same name, so it's no step.
  enter(tab, "Name", "R2  north")
  expect tab.value("Name") == "R2 north"
  tab.click("Undo")
  expect tab.value("Name") == "" and tab.is_disabled("Undo")
  tab.click("Redo")
  expect tab.value("Name") == "R2 north"
}

test "a name of 25 characters is refused, and the one before it stays" {
  tab = open_with(Example.finished.hall())
  for name in ["Reflector over the stage", "Schallsegel über Bühne 1"] {
    rename(tab, "B", name)
    expect tab.value("Name") == name and tab.count(css(".alert")) == 0
  }

  enter(tab, "Name", "Reflector above the stage")
  expect tab.texts(role(:alert)) == ["A name has at most 24 characters."]
  expect tab.value("Name") == "Schallsegel über Bühne 1"
  expect saved_names(tab) == ["", "Schallsegel über Bühne 1", "", ""]
}

test "the page's own keys can be typed in a name" {
  tab = open_tab("/")
  for key in ["[", "?", "enter"] { tab.press_in("Name", key) }
  expect saved_names(tab)[0] == "[?" and row_heading(tab).starts_with("Row 7:")
  expect tab.count(css("dialog")) == 0
}

test "names outlast a reload, and come back from a file or from the earlier designs" {
  tab = open_named()
  file = save_file(tab)
  tab.reload()
  expect tab.value("Name") == "Stage canopy" and saved_names(tab) == both_names

  choose_example(tab, :bare)
  expect saved_names(tab) == []
  if each(false, true) { open_file(tab, file) } else { bring_back(tab, 1) }

  expect tab.value("Name") == "Stage canopy" and saved_names(tab) == both_names
}

test "a file with too long a name is refused, and the design stays" {
  tab = open_named()
  open_file(tab, save_file(tab).replace("R2", "Reflector above the stage"))
  expect tab.has_text(css(".toast"), "hall.json isn't a design that this page can open.")
  expect tab.value("Name") == "R2" and saved_names(tab) == both_names
}

test "the examples have no names" {
  expect Example.all.all(example => example.hall().panels.all(panel => "{panel.name}" == ""))
}

test "an echo's warning, heading and paths use the name" {
  tab = open_with(Example.vault.hall())
  rename(tab, "A", "Barrel vault")
  expect warning_lines(tab) == ["Barrel vault (A) echoes in rows 2–6, 9–11"]
  choose_row(tab, 6)
  expect row_heading(tab) == "Row 6: Echo from Barrel vault (A)"
  expect arrivals(tab).has("Barrel vault (A) | 50.3 ms | −4.1 dB | Echo")
  expect arrivals(tab)
    .any(it => it.starts_with("Roof |") and it.ends_with("| Blocked by Barrel vault (A)"))

  tab.click("Add position")
  expect warning_lines(tab) == [
    "Barrel vault (A) echoes in rows 2–6, 9–11 (position 1)",
    "Barrel vault (A) echoes in rows 2–5, 10–13 (position 2)",
  ]
  tab.click("Row 6 from position 1: Echo from Barrel vault (A)")
  expect position_heading(tab) == "From position 1: Echo from Barrel vault (A)"
}

test "a panel that's named after another surface isn't taken for it" {
  tab = open_with(Example.vault.hall())
  rename(tab, "A", "Rear wall")
  expect warning_lines(tab) == ["Rear wall (A) echoes in rows 2–6, 9–11"]

  rename(tab, "A", "the roof")
  choose_row(tab, 6)
  expect row_heading(tab) == "Row 6: Echo from the roof (A)"
  expect arrivals(tab)
    .any(it => it.starts_with("Roof |") and it.ends_with("| Blocked by the roof (A)"))

  rename(tab, "A", "Panel B")
  tab.click("Add a panel")
  expect warning_lines(tab)[0].starts_with("Panel B (A) echoes")
  expect hung_panels(tab) == ["Panel B (A)", "Panel B"]
}

test "the warnings tell two panels of one name apart" {
  panels: List<Panel> = [
    panel_at(:a, (1000, 13_800), (7000, 13_800)),
    panel_at(:b, (7500, 14_800), (13_000, 14_800)),
  ]
  name = Name.read("R2") else panic("it's short enough")
  plan = Plan { ..Example.bare.hall(), height: 15_500, panels }
  tab = open_tab("/")
  open_file(tab, json.encode(Design { hall: plan.with_name(:a, name).with_name(:b, name) }))
  expect warning_lines(tab) == [
    "Roof echoes in rows 12–14",
    "Rear wall echoes in rows 6–11",
    "R2 (A) echoes in row 4",
    "R2 (B) echoes in row 6",
  ]
}

test "help and paths use the names, and the drawing and the buttons keep the letters" {
  tab = open_named()
  expect verdicts(tab) == "hhhhhhhhhhhhhhhh"
  expect tab.texts(css(".chosen-row hgroup > *")) == [
    "Row 7: Helped by R2 (B)",
    "The strongest help comes 6.4 ms after the direct sound, at −3.3 dB.",
  ]
  expect arrivals(tab).any(it => it.starts_with("Front wall → Stage canopy (A) | 19.3 ms"))
  expect arrivals(tab).any(it => it.starts_with("Panel C → Rear wall | 73.1 ms"))
  expect tab.texts(css(each(".panel text", ".letters [aria-pressed]"))) == ["A", "B", "C", "D"]
}

test "refusals use the names" {
  tab = open_named()
  for (label, typed, reasons) in [
    ("Bulge", "1.00", "R2 (B) can bulge by at most a quarter of its length."),
    ("Front end up", "-0.10", "R2 (B) has to stay above the floor."),
    ("Front end up", "10.10", "R2 (B) has to stay inside the hall."),
    ("Front end along", "9.00", "The front end of R2 (B) can't be behind its rear end."),
    ("Rear end along", "20.00", "R2 (B) has to be 0.5 to 12 m long."),
    ("Front end along", "3.00", ""),
    ("Front end up", "4.50", "Stage canopy (A) can't pass through R2 (B)."),
  ] {
    enter(tab, label, typed)
    expect tab.texts(role(:alert)).join(" ") == reasons
  }
}

test "a blocked direct sound and an aim that misses use the name" {
  tab = open_with(box_with([
    panel_at(:a, (9500, 1000), (9500, 3000)), panel_at(:b, (3000, 1800), (5000, 1800)),
  ]))
  rename(tab, "A", "Screen")
  expect tab.has_text(css(".chosen-row .alert"), "The direct sound is blocked by Screen (A).")
  rename(tab, "B", "Desk")
  tab.click("Aim at row 7")
  expect tab.has_text(css(".toast"), "Desk (B) is tilted toward row 7, but")
}

test "a name stays through a drag, a bend and an aim, and goes with its panel" {
  tab = open_named()
  for handle in ["Move the rear end of R2 (B)", "Bend R2 (B)"] {
    before = saved(tab)
    tab.point_at(handle, 15.0, 15.0)
    tab.pointer_down()
    tab.point_at(handle, 15.0, 22.0)
    tab.pointer_up()
    expect saved(tab) != before and saved_names(tab) == both_names
  }

  tab.press_in("Move R2 (B)", "up")
  choose_row(tab, 4)
  unaimed = saved(tab)
  tab.click("Aim at row 4")
  expect saved(tab) != unaimed and saved_names(tab) == both_names and tab.value("Name") == "R2"

  enter(tab, "Name", "   ")
  expect tab.value("Name") == "" and tab.is_visible("Remove Panel B")
  tab.click("Undo")
  tab.click("Remove R2 (B)")
  tab.click("Add a panel")
  expect tab.value("Name") == "" and tab.is_visible("Remove Panel B")
  expect saved_names(tab) == ["Stage canopy", "", "", ""]
}

test "the hanging heights and the printed design head a named panel with its letter too" {
  tab = open_named()
  headings: List<Text> = ["Stage canopy (A)", "R2 (B)", "Panel C", "Panel D"]
  expect hung_panels(tab) == headings
  expect tab.name_of(css(".letters [aria-pressed=true]")) == "R2 (B)"
  tab.set_printing(true)
  expect hung_panels(tab) == headings
  expect tab.texts(css(".parts:last-child h3")) == headings
}

test "a rod's mark uses the name, and the download has it in a last column" {
  tab = open_named()
  enter(tab, "Front end along", "5.00")
  expect tab.texts(css(".hanging tbody tr:first-child td:nth-child(4) .danger"))
    == ["Rod meets R2 (B)"]
  lines = download_csv(tab).lines()
  expect lines.size == 13 and lines[0].ends_with(",Warning,Name")
  expect lines[3]
    == `A,Rear end,5.60,5.00,5.00,"Convex, radius 24.6 m",Timber,3.90,Rod meets R2 (B),Stage canopy`
  expect lines[4..7].all(line => line.starts_with("B,") and line.ends_with(",,R2"))
  expect lines[7..].all(line => line.ends_with(",,"))
}

test "a name is shown as it's typed, and is one cell that a spreadsheet won't run or change" {
  (name, cell) = each(
    (`R2, "east"`, `R2, "east"`),
    ("<b>Bühne</b>", "<b>Bühne</b>"),
    ("=A1", "'=A1"),
    ("007", "'007"),
  )
  tab = open_with(Example.finished.hall())
  rename(tab, "B", name)
  expect row_heading(tab) == "Row 7: Helped by {name} (B)"
  lines = csv.rows(download_csv(tab), ',')
  expect lines.all(cells => cells.size == 10) and lines[4][9] == cell
}

test "two panels may have one name, and are still told apart" {
  tab = open_with(Example.finished.hall())
  for letter in ["A", "B"] { rename(tab, letter, "Panel C") }
  expect hung_panels(tab) == ["Panel C (A)", "Panel C (B)", "Panel C", "Panel D"]
}

// What the page says about sound and rods once a row is chosen.
fn wording(tab: BrowserTab, row: Int) -> Text {
  choose_row(tab, row)
  tab.texts(css(".chosen-row, .warnings, .cards, .listener title, .hanging .danger")).join(" ")
}

test "in a crowded hall, each name comes with its letter and changes nothing else" {
  set_time_limit(120s)
  hall = random_hall(each(24, 374))
  tab = open_with(hall)
  before = List.filled_by(hall.seating.rows, i => wording(tab, i + 1))
  expect before.all(it => it.contains("Panel "))

  var expected = before
  for panel in hall.panels {
    letter = panel.letter.capital()
    rename(tab, letter, "Sail")
    expected = expected.map(it => it.replace("Panel {letter}", "Sail ({letter})"))
  }

  for i, it in expected { expect wording(tab, i + 1) == it }
  expect tab.count(css("[aria-label*='Panel '], [data-tip*='Panel ']")) == 0
}

const widest = "W".repeat(24)

// Nothing is wider than the page, scrolls sideways, or is cut off by its cell.
fn fits(tab: BrowserTab) -> Bool {
  not tab.overflows_horizontally(
    css(
      "html, .sheet, .alert, .row-card, .warning-line, .part, .arrivals, .arrivals td, .hanging td, .hanging div"
    )
  )
}

// The paper is A4, with margins of 1 cm and of 2 cm.
test "the widest name shows whole on a phone and on paper" {
  (width, is_paper) = each((390, false), (718, true), (642, true))
  tab = open_with(Example.vault.hall())
  rename(tab, "A", widest)
  choose_row(tab, 6)
  enter(tab, "Bulge", "9")
  tab.resize(width, 800)
  tab.set_printing(is_paper)
  expect tab.texts(css(".warning-line b")) == ["{widest} (A)"]
  expect tab.texts(css(".row-card[aria-pressed=true] small")) == ["Echo from {widest} (A)"]
  expect hung_panels(tab) == ["{widest} (A)"]
  if is_paper {
    expect tab.texts(css(".parts:last-child h3")) == ["{widest} (A)"]
  }

  expect fits(tab)
}

test "the widest name fits a phone in a toast and in a tooltip" {
  tab = open_with(Example.vault.hall())
  tab.resize(390, 800)
  rename(tab, "A", widest)
  tab.type("Bulge", "9")
  tab.click("Add position")
  tab.hover("Row 6 from position 1: Echo from {widest} (A)")
  wait(1s)
  for popup in [css(".toast"), role(:tooltip)] {
    box = tab.bounding_box(popup)
    expect tab.has_text(popup, widest) and not tab.overflows_horizontally(popup)
    expect box.x >= 0.0 and box.x + box.width <= 390.0
  }
}

test "with the widest name on every panel, all fits and no arrival is left out" {
  set_time_limit(120s)
  var hall = each(largest_with_four(), random_hall(702))
  limits = Limits { helpful_within: 50, helpful_from: -30, echo_from: -30 }
  plain = open_with(hall, limits: limits, browser: "plain")
  choose_row(plain, 1)

  name = Name.read(widest) else panic("it's short enough")
  for panel in copy hall.panels { hall = hall.with_name(panel.letter, name) }
  tab = open_with(hall, limits: limits)
  choose_row(tab, 1)
  for (width, is_paper) in [(1400, false), (390, false), (718, true), (642, true)] {
    tab.resize(width, 800)
    tab.set_printing(is_paper)
    expect fits(tab) and arrivals(tab).size == arrivals(plain).size
  }
}
