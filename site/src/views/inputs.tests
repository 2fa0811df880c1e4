// How the fields take what's typed into them.
import test_tabs { BrowserTab, css, open_tab, role }
import ../pages { enter, open_with, saved, warning_lines }
import ../rules/examples { Example }

with test_tabs

fn paste(tab: BrowserTab, label: Str, text: Str) {
  tab.press_in(label, "ctrl+a")
  tab.paste(label, text)
  tab.press("enter")
}

test "a limit keeps its sign and its decimals, whether it's typed or pasted" {
  tab = open_with(Example.vault.hall())
  is_pasted = each(false, true)
  for typed in ["−5.0", "-5,0", "−5.0 dB"] {
    if is_pasted { paste(tab, "Echo from", typed) } else { enter(tab, "Echo from", typed) }
    expect tab.value("Echo from") == "-5.0"
    expect warning_lines(tab) == ["Panel A echoes in row 6"]
    enter(tab, "Echo from", "+5.0")
    expect tab.value("Echo from") == "5.0" and warning_lines(tab) == []
  }
}

test "a length may have a comma, a minus sign or its unit, and anything else is refused" {
  tab = open_tab("/")
  enter(tab, "Front end along", "0,5")
  expect tab.value("Front end along") == "0.50"
  enter(tab, "Bulge", "−0.10")
  expect tab.value("Bulge") == "-0.10"
    and tab.has_text(css(".hanging tbody tr:first-child"), "Concave")
  enter(tab, "Front end up", "4.50 m")
  for typed in ["4 ft", "4,5.0", ""] {
    expect tab.value("Front end up") == "4.50"
    enter(tab, "Front end up", typed)
    expect tab.texts(role(:alert)) == ["Front end up has to be a number."]
  }

  expect saved(tab).hall.panels[0].front.y == 4500
  tab.press_in("Front end up", "up")
  expect tab.value("Front end up") == "4.51" and saved(tab).hall.panels[0].front.y == 4510
}

test "any centimeter or tenth is a valid entry" {
  tab = open_tab("/")
  enter(tab, "Rear end up", "6.33")
  enter(tab, "Echo from", "-11.5")
  expect tab.value("Rear end up") == "6.33" and tab.value("Echo from") == "-11.5"
}

// Each figure's field, what's typed into it, and what it holds then and a step higher.
fn fields_under(tab_name: Str) -> List<(Text, Text, Text, Text)> {
  match tab_name {
    "Panels" => [
      ("Front end along", "+1,25 m", "1.25", "1.26"),
      ("Front end up", "5,1m", "5.10", "5.11"),
      ("Rear end along", "4,75", "4.75", "4.76"),
      ("Rear end up", "6, m", "6.00", "6.01"),
      ("Bulge", "−,01 m", "-0.01", "0.00"),
    ]
    "Seats and speaker" => [
      ("Rows", "+12,0", "12", "13"),
      ("First row at", "6,5 m", "6.50", "6.51"),
      ("Row spacing", "0,99 m", "0.99", "1.00"),
      ("Rise per row", "0,28 m", "0.28", "0.29"),
      ("Speaker along", "2,5 m", "2.50", "2.51"),
      ("Speaker up", "2,3 m", "2.30", "2.31"),
    ]
    else => [
      ("Length", "26,5 m", "26.50", "26.51"),
      ("Roof height", "9,5 m", "9.50", "9.51"),
      ("Helpful within", "2,5 ms", "2.5", "2.6"),
      ("Helpful from", "−1,5 dB", "-1.5", "-1.4"),
      ("Echo after", "60,5ms", "60.5", "60.6"),
      ("Echo from", "−3,0 dB", "-3.0", "-2.9"),
    ]
  }
}

// The rules can only read what the browser's field lets through.
test "every figure's field takes all that's typed, refuses a stray letter, and steps" {
  set_time_limit(120s)
  tab = open_tab("/")
  tab_name = each("Panels", "Seats and speaker", "Room")
  tab.click(role(:tab, tab_name))
  for (label, typed, shown, higher) in fields_under(tab_name) {
    enter(tab, label, typed)
    expect tab.value(label) == shown and tab.count(role(:alert)) == 0
    enter(tab, label, "{higher}x")
    expect tab.value(label) == shown and tab.texts(role(:alert)) == ["{label} has to be a number."]
    tab.press("up")
    expect tab.value(label) == higher
    tab.press("down")
    expect tab.value(label) == shown
  }
}

test "the keys step what's been typed, and leave the field showing what the design has" {
  tab = open_tab("/")
  for (typed, key, shown, reasons) in [
    ("4,2", "up", "4.21", ""),
    ("4.22", "down", "4.21", ""),
    ("10", "up", "4.21", "Panel A has to stay inside the hall."),
    ("4 ft", "down", "4.21", "Front end up has to be a number."),
  ] {
    tab.type("Front end up", typed)
    tab.press(key)
    expect tab.value("Front end up") == shown and tab.texts(role(:alert)).join(" ") == reasons
    tab.press("tab")
    expect saved(tab).hall.panels[0].front.y == 4210
  }

  enter(tab, "Name", "12")
  tab.press("up")
  expect tab.value("Name") == "12"
}

test "a figure that's just out of range is refused with its reason, and is no step to undo" {
  tab = open_tab("/")
  for (tab_name, label, typed, reason) in [
    ("Room", "Roof height", "3.99", "The roof is 4 to 18 m high."),
    ("Room", "Roof height", "5.69", "The last row needs 2.4 m of headroom under the roof."),
    ("Seats and speaker", "Row spacing", "0.79", "Rows are 0.8 to 1.5 m apart."),
    ("Seats and speaker", "Rise per row", "0.61", "Each row rises by 0 to 0.6 m."),
    (
      "Seats and speaker",
      "First row at",
      "15.01",
      "The first row is 4 to 15 m from the front wall.",
    ),
    ("Panels", "Echo after", "150.1", "A delay limit is 1 to 150 ms."),
  ] {
    tab.click(role(:tab, tab_name))
    enter(tab, label, typed)
    expect tab.texts(role(:alert)) == [reason] and tab.is_disabled("Undo")
  }
}

test "the up key stops at the end of a limit's range, and says why" {
  tab = open_tab("/")
  enter(tab, "Echo from", "6")
  tab.press("up")
  expect tab.value("Echo from") == "6.0"
  expect tab.texts(role(:alert)) == ["A strength limit is −30 to +6 dB."]
  tab.press("down")
  expect tab.value("Echo from") == "5.9" and tab.count(role(:alert)) == 0

  enter(tab, "Helpful within", "50")
  tab.press("up")
  expect tab.value("Helpful within") == "50.0"
  expect tab.texts(role(:alert)) == ["Echoes can't begin before helpful reflections end."]
}

// An iPhone's numeric keypads have no minus sign.
test "a phone gets its whole keyboard for a figure that may be negative" {
  tab = open_tab("/")
  for label in ["Bulge", "Helpful from", "Echo from"] {
    expect tab.attribute(label, "inputmode") == "text"
  }

  expect tab.attribute("Front end up", "inputmode") == "decimal"
}
