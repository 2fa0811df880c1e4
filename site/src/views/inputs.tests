// How the fields take what's typed into them.
import test_tabs { BrowserTab, css, open_tab, role }
import ../pages { enter, open_with, saved }
import ../rules/examples { Example }

with test_tabs

fn paste(tab: BrowserTab, label: Str, text: Str) {
  tab.press_in(label, "ctrl+a")
  tab.paste(label, text)
  tab.press("enter")
}

test "a limit keeps its sign and its decimals, whether it's typed or pasted" {
  tab = open_with(Example.vault.hall())
  is_pasted = each(false, true)
  for typed in ["−5.0", "-5,0", "−5.0 dB"] {
    if is_pasted { paste(tab, "Echo from", typed) } else { enter(tab, "Echo from", typed) }
    expect tab.value("Echo from") == "-5.0"
    expect tab.texts(css(".warning-line")) == ["Panel A echoes in row 6"]
    enter(tab, "Echo from", "+5.0")
    expect tab.value("Echo from") == "5.0" and tab.count(css(".warning-line")) == 0
  }
}

test "a length may have a comma, a minus sign or its unit, and anything else is refused" {
  tab = open_tab("/")
  enter(tab, "Front end along", "0,5")
  expect tab.value("Front end along") == "0.50"
  enter(tab, "Bulge", "−0.10")
  expect tab.value("Bulge") == "-0.10"
    and tab.has_text(css(".hanging tbody tr:first-child"), "Concave")
  enter(tab, "Front end up", "4.50 m")
  for typed in ["4 ft", "4,5.0", ""] {
    expect tab.value("Front end up") == "4.50"
    enter(tab, "Front end up", typed)
    expect tab.texts(role(:alert)) == ["Front end up has to be a number."]
  }

  expect saved(tab).hall.panels[0].front.y == 4500
  tab.press_in("Front end up", "up")
  expect tab.value("Front end up") == "4.51" and saved(tab).hall.panels[0].front.y == 4510
}
