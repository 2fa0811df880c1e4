import json
import test_tabs { BrowserTab, TabStorageArea, css, open_blank_tab, open_tab }
import ../pages { choose_example, enter, open_with }
import ../rules/halls { box_with, panel_at }

with test_tabs

fn design_with_panel_at(height: Int) -> Design {
  Design { hall: box_with([panel_at(:a, (3000, height), (7000, height))]) }
}

test "a change is kept where it outlasts a browser that's killed" {
  tab = open_tab("/")
  tab.press_in("Move Panel A", "up")
  kept = json.try_decode<Design>(tab.stored(:unsent, "design") else "")
  expect kept?.hall.panel(:a)?.front.y == 5050
}

test "a design that an earlier version kept is opened, and changes to it last" {
  tab = open_blank_tab()
  tab.store(:local, "design", json.encode(design_with_panel_at(6000)))
  tab.visit("/")
  expect tab.value("Front end up") == "6.00"
  tab.press_in("Move Panel A", "up")
  tab.reload()
  expect tab.value("Front end up") == "6.05"
}

test "a tab that slept through another's work doesn't save over it" {
  tab = open_with(design_with_panel_at(6000).hall)
  tab.hide()
  tab.store(:unsent, "design", json.encode(design_with_panel_at(7000)), is_heard: false)
  tab.show()
  tab.press_in("Move the speaker", "up")
  expect pages.saved(tab).hall.panels[0].front.y == 7000
}

type Step =
  | nudge
  | enter
  | rename
  | finish
  | add
  | remove
  | aim
  | add_position
  | example
  | undo
  | redo

fn perform(tab: BrowserTab, step: Step) {
  match step {
    :nudge => tab.press_in("Move Panel A", "left")
    :enter => enter(tab, "Echo after", "60")
    :rename => enter(tab, "Name", "R2")
    :finish => tab.type("Finish", "Plaster")
    :add => tab.click("Add a panel")
    :remove => tab.click("Remove Panel A")
    :aim => tab.click("Aim at row 7")
    :add_position => tab.click("Add position")
    :example => choose_example(tab, :bare)
    :undo => tab.click("Undo")
    :redo => tab.click("Redo")
  }
}

test "no step replaces a design that this tab hasn't shown, and the next step builds on it" {
  set_time_limit(120s)
  step = Step.all[each(0..Step.all.size)]
  tab = open_with(design_with_panel_at(6000).hall)
  for _ in 0..2 { tab.press_in("Move Panel A", "up") }
  tab.click("Undo")
  tab.store(:unsent, "design", json.encode(design_with_panel_at(7000)), is_heard: false)

  perform(tab, step)
  expect pages.saved(tab) == design_with_panel_at(7000) and tab.value("Front end up") == "7.00"
  expect tab.texts(css(".toast")).size == 1 and tab.has_text(css(".toast"), "in another tab")
  expect tab.is_disabled("Undo") and tab.is_disabled("Redo")

  tab.press_in("Move Panel A", "up")
  expect pages.saved(tab) == design_with_panel_at(7050)
}

test "changes that couldn't be saved aren't taken for another tab's" {
  tab = open_with(design_with_panel_at(6000).hall)
  tab.set_storage_full(true)
  for _ in 0..3 { tab.press_in("Move Panel A", "up") }
  tab.click("Undo")
  expect tab.value("Front end up") == "6.10"
}

const unreadable_notice = "The design that was kept in this browser can't be read"

test "the page says so when the design that was kept can't be read" {
  tab = open_tab("/")
  tab.store(:unsent, "design", json.encode(design_with_panel_at(6000))[..50])
  tab.reload()
  expect tab.has_text(css("body"), unreadable_notice)
}

test "the page either shows the design that was kept or says that it can't, until a change" {
  set_time_limit(120s)
  good = json.encode(design_with_panel_at(6000))
  text = each(good, "[]", good.replace("20000", "12000"), good.replace("timber", "glass"))
  tab = open_tab("/")
  tab.store(each(TabStorageArea.local, TabStorageArea.unsent), "design", text)
  tab.reload()
  is_shown = tab.value("Front end up") == "6.00"
  expect is_shown == (text == good) and tab.has_text(css("body"), unreadable_notice) != is_shown

  tab.press_in("Move Panel A", "up")
  expect not tab.has_text(css("body"), unreadable_notice)
}
