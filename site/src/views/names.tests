// Naming panels, and all the places where their names show.
import test_tabs { BrowserTab, css, open_tab, role }
import ../pages { open_file, open_with, saved }
import ../rules/examples { Example }

with test_tabs

fn enter(tab: BrowserTab, label: Str, text: Str) {
  tab.type(label, text)
  tab.press("enter")
}

fn choose(tab: BrowserTab, letter: Str) { tab.click(css(".letters [aria-pressed]", text: letter)) }

fn rename(tab: BrowserTab, letter: Str, name: Str) {
  choose(tab, letter)
  enter(tab, "Name", name)
}

fn saved_names(tab: BrowserTab) -> List<Text> { saved(tab).hall.panels.map(it => "{it.name}") }

// Panel B is left as the chosen one.
fn open_named() -> BrowserTab {
  tab = open_with(Example.finished.hall())
  rename(tab, "A", "Stage canopy")
  rename(tab, "B", "R2")
  tab
}

const both_names: List<Text> = ["Stage canopy", "R2", "", ""]

test "a name starts empty, has its spaces tidied, and is one step to undo" {
  tab = open_with(Example.finished.hall())
  choose(tab, "B")
  expect tab.value("Name") == ""
  enter(tab, "Name", "  R2   north ")
  expect tab.value("Name") == "R2 north" and saved_names(tab) == ["", "R2 north", "", ""]

  // This is the same name, so it's no step.
  enter(tab, "Name", "R2  north")
  expect tab.value("Name") == "R2 north"
  tab.click("Undo")
  expect tab.value("Name") == "" and tab.is_disabled("Undo")
  tab.click("Redo")
  expect tab.value("Name") == "R2 north"
}

test "a name of 25 characters is refused, and the one before it stays" {
  tab = open_with(Example.finished.hall())
  for name in ["Reflector over the stage", "Schallsegel über Bühne 1"] {
    rename(tab, "B", name)
    expect tab.value("Name") == name and tab.count(css(".alert")) == 0
  }

  enter(tab, "Name", "Reflector above the stage")
  expect tab.texts(role(:alert)) == ["A name has at most 24 characters."]
  expect tab.value("Name") == "Schallsegel über Bühne 1"
  expect saved_names(tab) == ["", "Schallsegel über Bühne 1", "", ""]
}

test "a half-typed name goes to its own panel when another is chosen" {
  tab = open_with(Example.finished.hall())
  tab.type("Name", "R1")
  tab.click(each(role(:button, "Panel C"), "Move the rear end of Panel C"))
  expect tab.value("Name") == "" and saved_names(tab) == ["R1", "", "", ""]
}

test "the page's own keys can be typed in a name" {
  tab = open_tab("/")
  for key in ["[", "?", "enter"] { tab.press_in("Name", key) }
  expect saved_names(tab)[0] == "[?" and tab.has_text(css(".chosen-row h2"), "Row 7:")
  expect tab.count(css("dialog")) == 0
}

test "names outlast a reload, and come back from a file or from the earlier designs" {
  tab = open_named()
  tab.click("Save to a file")
  file = tab.downloads()[0].text()
  tab.reload()
  expect tab.value("Name") == "Stage canopy" and saved_names(tab) == both_names

  tab.click("Examples")
  tab.click("A bare room")
  expect saved_names(tab) == []
  if each(false, true) {
    open_file(tab, file)
  } else {
    tab.click("Examples")
    tab.click("Your earlier designs")
    tab.click(css(".earlier-designs [role=menuitem]"))
  }

  expect tab.value("Name") == "Stage canopy" and saved_names(tab) == both_names
}

test "a file with too long a name is refused, and the design stays" {
  tab = open_named()
  tab.click("Save to a file")
  open_file(tab, tab.downloads()[0].text().replace("R2", "Reflector above the stage"))
  expect tab.has_text(css(".toast"), "hall.json isn't a design that this page can open.")
  expect tab.value("Name") == "R2" and saved_names(tab) == both_names
}

test "the examples have no names" {
  expect Example.all.all(example => example.hall().panels.all(panel => "{panel.name}" == ""))
}
