// An entry that a click or a touch ends, and not Enter, is made or refused for what it was typed
// for.
import test_tabs { BrowserTab, css, open_blank_tab, open_tab, role }
import ../pages { chosen_position, open_spoken_from, open_with, places, saved, saved_names }
import ../rules/examples { Example }
import ../rules/setting { Setting }

with test_tabs

test "a half-typed entry goes to its own panel when another is chosen" {
  tab = open_tab("/")
  tab.type("Bulge", "0.3")
  tab.click("Panel B")
  expect tab.value("Bulge") == "0.06" and tab.value("Front end along") == "6.00"
  tab.click("Panel A")
  expect tab.value("Bulge") == "0.30"
}

test "a half-typed name goes to its own panel when another is chosen" {
  tab = open_with(Example.finished.hall())
  tab.type("Name", "R1")
  tab.click(each(role(:button, "Panel C"), "Move the rear end of Panel C"))
  expect tab.value("Name") == "" and saved_names(tab) == ["R1", "", "", ""]
}

test "a half-typed entry goes to its own position when another is chosen" {
  tab = open_spoken_from(Example.finished.hall(), [3000, 4000])
  tab.click("Seats and speaker")
  tab.type("Speaker along", "1.5")
  tab.click("Position 2")
  expect places(tab) == [(1, 1500, 2250), (2, 4000, 2250)] and tab.value("Speaker along") == "4.00"
  expect tab.is_visible("The speaker's figures are for position 2.")
}

test "a half-typed entry goes to its own position when another is pressed in the drawing" {
  tab = open_spoken_from(Example.finished.hall(), [3000, 4000])
  tab.click("Seats and speaker")
  tab.type("Speaker up", "3")
  tab.click(css(".tag[data-position='2'] circle"))
  expect places(tab) == [(1, 3000, 3000), (2, 4000, 2250)] and tab.value("Speaker up") == "2.25"
}

test "a refused entry's reason is shown though the click that ended it hides the field" {
  tab = open_tab("/")
  tab.type("Rear end up", "14")
  tab.click("Panel B")
  expect tab.has_text(css("body"), "Panel A has to stay inside the hall.")
}

test "however a refused entry is left, its reason is shown and the design keeps its figure" {
  set_time_limit(120s)
  tab = open_tab("/")
  tab.type("Rear end up", "14")
  tab.click(each("Bulge", "Room", "Move the rear end of Panel C", "Add a panel", "Aim at row 7"))
  expect tab.has_text(css("body"), "Panel A has to stay inside the hall.")
  tab.press_in("Move the speaker", "up")
  expect saved(tab).hall.panels[0].rear.y < 7000
}

fn open_touch_screen() -> BrowserTab {
  tab = open_blank_tab()
  tab.add_touch_screen()
  tab.visit("/")
  tab
}

fn type_for_a_and_tap_c(tab: BrowserTab, label: Str, text: Str) {
  tab.tap(css(".letters [aria-pressed]", text: "A"))
  tab.type(label, text)
  tab.tap("Move the rear end of Panel C")
  expect tab.texts(css(".letters [aria-pressed=true]")) == ["C"]
  expect tab.value("Name") == "" and tab.value("Front end up") == "7.80"
}

test "a tap on another panel makes the entry, or refuses it, for the panel that it was typed for" {
  tab = open_touch_screen()
  type_for_a_and_tap_c(tab, "Name", "R1")
  expect saved_names(tab) == ["R1", "", ""]
  type_for_a_and_tap_c(tab, "Front end up", "4")
  expect saved(tab).hall.panels[0].front.y == 4000
  type_for_a_and_tap_c(tab, "Front end up", "40")
  expect tab.has_text(
    css(".toast"),
    "Front end up wasn't changed. R1 (A) has to stay inside the hall.",
  )
  expect saved(tab).hall.panels[0].front.y == 4000
}

test "a tap on another position makes the entry for the position that it was typed for" {
  tab = open_touch_screen()
  for button in ["Add position", "Seats and speaker"] { tab.tap(button) }
  tab.type("Speaker up", "3")
  tab.tap("Move position 1")
  expect places(tab) == [(1, 3000, 2250), (2, 4000, 3000)] and chosen_position(tab) == "1"
}

type Touch = tap(Text) | drag(Text) | interrupted(Text)

fn touch(tab: BrowserTab, it: Touch) {
  match it {
    :tap(target) => tab.tap(target)
    :drag(name) | :interrupted(name) => {
      knob = css("[aria-label='{name}'] .reach")
      tab.finger_down(knob, 10.0, 10.0)
      tab.finger_move(knob, 10.0, 18.0)
      if it is :drag(_) { tab.finger_up() } else { tab.cancel_touch() }
    }
  }
}

test "an entry and the finger's drag that ends it are both made, as two steps" {
  tab = open_touch_screen()
  tab.type("Front end up", "4")
  touch(tab, :drag("Move the rear end of Panel A"))
  expect tab.value("Front end up") == "4.00" and saved(tab).hall.panels[0].rear.y < 6300
  tab.tap("Undo")
  expect tab.value("Front end up") == "4.00" and tab.value("Rear end up") == "6.30"
}

// There's one of each kind of thing that a finger can choose, move or press.
test "whatever a finger does next, an entry is made where it was typed, or is refused" {
  set_time_limit(120s)
  (setting, next) = each(
    (Setting.front_y(:a), Touch.tap("Move the rear end of Panel A")),
    (:front_y(:a), :tap(css("[data-panel=b] text"))),
    (:front_y(:a), :tap("Panel B")),
    (:front_y(:a), :tap("Add a panel")),
    (:front_y(:a), :drag("Bend Panel B")),
    (:front_y(:a), :interrupted("Move the rear end of Panel C")),
    (:speaker_y(2), :tap(css("[data-position='1'] circle"))),
    (:speaker_y(2), :tap(css(".listener[data-row='7']"))),
    (:speaker_y(2), :tap("Room")),
    (:speaker_y(2), :drag("Move position 1")),
    (:echo_from, :drag("Move the rear end of Panel B")),
    (:echo_from, :tap("Slope the seats")),
  )
  tab = open_touch_screen()
  tab.tap("Add position")
  for typed in ["4.1", "40"] {
    tab.tap("Position 2")
    tab.tap(role(:tab, if setting is :speaker_y(_) { "Seats and speaker" } else { "Panels" }))
    if setting is :front_y(_) { tab.tap("Panel A") }
    tab.type(setting.label, typed)
    touch(tab, next)
    expect setting.text_in(saved(tab))?.to_float() == 4.1
    expect tab.has_text(css("body"), "{setting.label} wasn't changed.") == (typed == "40")
  }
}
