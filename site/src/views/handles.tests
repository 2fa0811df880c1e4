import random
import test_tabs { BrowserTab, css, open_tab, wait }
import ../pages { chosen_position, open_spoken_from, open_with, places, saved, verdicts }
import ../rules/examples { Example }
import ../rules/hall { Hall }
import ../rules/halls { box_with, finished_with_d_at, largest, panel_at, random_hall, speaker_in }
import ../rules/segment { Point }
import ../rules/vector { millimeters }

with test_tabs

fn open_box() -> BrowserTab {
  open_with(box_with([panel_at(:a, (3000, 6000), (7000, 6000))]))
}

// Puts the pointer at a place in the saved hall, in meters along and up.
fn point_to(tab: BrowserTab, x: F64, y: F64) {
  frame = Frame(saved(tab).hall)
  tab.point_at(css(".section"), frame.x(millimeters(x)), frame.y(millimeters(y)))
}

fn start_drag(tab: BrowserTab, from: (F64, F64), to: (F64, F64)) {
  point_to(tab, from.0, from.1)
  tab.pointer_down()
  point_to(tab, to.0, to.1)
}

fn drag(tab: BrowserTab, from: (F64, F64), to: (F64, F64)) {
  start_drag(tab, from, to)
  tab.pointer_up()
}

fn face(tab: BrowserTab) -> Text? { tab.attribute(css(".panel .face"), "points") }

// The box is 20 m by 8 m. It's drawn at 55.6 units a meter, from a top left corner at (44, 40).
const first_face = "210.8,151.2 433.2,151.2"

test "each handle follows the pointer" {
  tab = open_box()
  drag(tab, (7.0, 6.0), (8.0, 7.0))
  expect face(tab) == "210.8,151.2 488.8,95.6"
  drag(tab, (3.0, 6.0), (4.0, 7.0))
  drag(tab, (5.0, 7.0), (6.0, 6.0))
  drag(tab, (7.0, 6.0), (7.0, 5.5))
  drag(tab, (2.0, 2.2), (3.0, 3.2))
  drag(tab, (15.45, 0.0), (15.45, 1.8))

  hall = saved(tab).hall
  expect hall.panels == [panel_at(:a, (5000, 6000), (9000, 6000), bulge: 500)]
  expect speaker_in(hall) == Point { x: 3000, y: 3200 } and hall.seating.rise == 200
}

test "the verdicts follow a drag, and the whole drag is one step to undo" {
  tab = open_box()
  before = verdicts(tab)
  start_drag(tab, (7.0, 6.0), (7.0, 5.0))
  point_to(tab, 7.0, 3.0)
  expect tab.texts(css(".readout")) == ["7.00 m along, 3.00 m up"] and verdicts(tab) != before
  tab.pointer_up()
  expect tab.count(css(".readout")) == 0

  tab.click("Undo")
  expect face(tab) == first_face and verdicts(tab) == before and tab.is_disabled("Undo")
  tab.press("ctrl+shift+z")
  expect face(tab) == "210.8,151.2 433.2,318"
}

test "Escape abandons a drag, though the pointer goes on" {
  tab = open_box()
  start_drag(tab, (7.0, 6.0), (8.0, 7.0))
  tab.press("escape")
  point_to(tab, 9.0, 7.0)
  tab.pointer_up()
  expect face(tab) == first_face and tab.is_disabled("Undo")
}

test "switching to another tab abandons a drag" {
  tab = open_with(Example.first_sketch.hall())
  start_drag(tab, (5.0, 6.3), (5.0, 5.3))
  expect tab.value("Rear end up") == "5.30"
  tab.hide()
  tab.show()
  expect tab.value("Rear end along") == "5.00" and tab.value("Rear end up") == "6.30"
  tab.pointer_up()
  expect saved(tab).hall == Example.first_sketch.hall() and tab.is_disabled("Undo")
}

test "undoing in the middle of a drag ends the drag" {
  tab = open_box()
  drag(tab, (7.0, 6.0), (8.0, 7.0))
  start_drag(tab, (3.0, 6.0), (2.0, 5.0))
  tab.press("ctrl+z")
  point_to(tab, 2.0, 4.0)
  tab.pointer_up()
  expect face(tab) == first_face
}

test "a click on a handle changes nothing" {
  tab = open_box()
  drag(tab, (7.0, 6.0), (7.02, 6.0))
  expect face(tab) == first_face and tab.is_disabled("Undo")
}

test "a click on a listener chooses that row" {
  tab = open_box()
  drag(tab, (8.0, 1.0), (8.0, 1.0))
  expect tab.texts(css(".listener.chosen text")) == ["3"]
}

test "a handle still follows the pointer when the drawing is zoomed" {
  tab = open_box()
  tab.click("Zoom in")
  wait(1s)
  expect tab.bounding_box(css(".section")).width > 1500.0
  drag(tab, (7.0, 6.0), (8.0, 5.0))
  expect saved(tab).hall.panels[0].rear == Point { x: 8000, y: 5000 }
}

test "the arrow keys move a handle, and the design is there after a reload" {
  tab = open_box()
  tab.press_in("Move the rear end of Panel A", "up")
  tab.press_in("Move the rear end of Panel A", "shift+right")
  tab.reload()
  expect face(tab) == "210.8,151.2 447.1,148.4"
}

test "a change in another tab shows here, and can't be undone from here" {
  tab = open_box()
  tab.press_in("Move Panel A", "up")
  other = open_tab("/")
  other.press_in("Move Panel A", "down")
  expect face(tab) == first_face and tab.is_disabled("Undo")
}

test "the page goes on working when nothing can be saved" {
  tab = open_box()
  tab.set_storage_full(true)
  tab.press_in("Move the rear end of Panel A", "shift+right")
  expect face(tab) == "210.8,151.2 447.1,151.2"
}

test "a finger drags a handle up and down, and doesn't scroll the page" {
  tab = open_box()
  tab.finger_down(css(".section"), 433.2, 151.2)
  for y in [180.0, 220.0, 262.4] { tab.finger_move(css(".section"), 433.2, y) }
  tab.finger_up()
  expect saved(tab).hall.panels[0].rear == Point { x: 7000, y: 4000 }
}

test "each press of an arrow key is a step to undo" {
  tab = open_box()
  for _ in 0..2 { tab.press_in("Move Panel A", "up") }
  tab.click("Undo")
  expect saved(tab).hall.panels == [panel_at(:a, (3000, 6050), (7000, 6050))]
}

test "an arrow key that's held down is one step to undo" {
  tab = open_tab("/")
  tab.focus("Move Panel A")
  tab.key_down("up")
  for _ in 0..3 { tab.key_repeat("up") }
  tab.key_up("up")
  expect saved(tab).hall.panels[0] == panel_at(:a, (1500, 5200), (5000, 6500), bulge: 60)
  tab.click("Undo")
  expect saved(tab).hall == Example.first_sketch.hall() and tab.is_disabled("Undo")
}

test "a panel's end can be dragged though the next panel begins 20 cm from it" {
  next = panel_at(:b, (6200, 6000), (9000, 6000))
  tab = open_with(box_with([panel_at(:a, (3000, 6000), (6000, 6000)), next]))
  drag(tab, (6.0, 6.0), (6.0, 5.0))
  expect saved(tab).hall.panels == [panel_at(:a, (3000, 6000), (6000, 5000)), next]
}

test "the shortest panel can be bent" {
  tab = open_with(box_with([panel_at(:a, (3000, 6000), (3500, 6000))]))
  drag(tab, (3.25, 6.0), (3.25, 5.9))
  expect saved(tab).hall.panels == [panel_at(:a, (3000, 6000), (3500, 6000), bulge: 100)]
}

fn crowded_halls() -> List<Hall> {
  shingles = box_with([
    panel_at(:a, (2100, 2400), (2600, 2500), bulge: 50),
    panel_at(:b, (3000, 6000), (7000, 6000)),
    panel_at(:c, (4000, 6100), (9000, 6100)),
    panel_at(:d, (15_300, 100), (16_000, 200)),
  ])

  [shingles, largest(), random_hall(24)]
}

test "in a crowded hall and on any screen, each knob answers a press on its middle" {
  set_time_limit(120s)
  hall = crowded_halls()[each(0..3)]
  tab = open_with(hall)
  tab.resize(each(1280, 390), 800)
  var handles: List<Handle> = [:speaker(1), :slope]
  for panel in hall.panels {
    for grip in [Grip.front, Grip.bulge, Grip.rear] { handles.push(:panel(panel.letter, grip)) }
  }

  for handle in handles {
    place = handle.place(hall) else panic("the hall has it")
    point_to(tab, meters(place.x), meters(place.y))
    tab.pointer_down()
    expect tab.attribute(css(".held"), "aria-label") == name_of(handle, hall, Names(hall.panels))
    tab.pointer_up()
  }
}

test "a panel keeps its bulge when a drag only passes through a shorter length" {
  tab = open_with(box_with([panel_at(:a, (3000, 6000), (7000, 6000), bulge: 800)]))
  start_drag(tab, (7.0, 6.0), (3.6, 6.0))
  point_to(tab, 8.0, 6.0)
  tab.pointer_up()
  expect saved(tab).hall.panels == [panel_at(:a, (3000, 6000), (8000, 6000), bulge: 800)]
}

test "a drag that wanders anywhere and comes back to where it began changes nothing" {
  set_time_limit(120s)
  hall = box_with([
    panel_at(:a, (3000, 5000), (9000, 5000), bulge: 1500),
    panel_at(:b, (10_000, 6000), (13_000, 7000), bulge: -300),
  ])
  tab = open_with(hall)
  var rng = random.new(1)
  knobs = [(3.0, 5.0), (9.0, 5.0), (6.0, 3.5), (10.0, 6.0), (13.0, 7.0), (2.0, 2.2), (15.45, 0.0)]
  for start in knobs[..] + [(3.9, 4.3)] {
    start_drag(tab, start, (start.0, start.1 + 0.5))
    for _ in 0..8 { point_to(tab, rng.float() * 20.0, rng.float() * 8.0) }
    expect tab.count(css(".held")) == 1
    point_to(tab, start.0, start.1)
    tab.pointer_up()
    expect saved(tab).hall == hall and tab.is_disabled("Undo")
  }
}

test "an end that's been left right on the speaker can be dragged off again" {
  tab = open_with(box_with([panel_at(:a, (2000, 2200), (5000, 5000))]))
  drag(tab, (2.0, 2.2), (2.0, 4.0))
  expect saved(tab).hall.panels == [panel_at(:a, (2000, 4000), (5000, 5000))]
}

// The nose of row 10's step is at (15.75, 1.98). Panel D is 0.15 m higher there than at its front.
test "a panel that's dragged into the steps stops on them" {
  tab = open_with(Example.finished.hall())
  drag(tab, (13.85, 7.735), (13.85, 0.3))
  expect saved(tab).hall.panels[3] == panel_at(:d, (13_000, 1830), (16_400, 2030), bulge: 20)
  expect tab.texts(css(".hanging tbody tr:last-child td"))[4].starts_with("0.00 m")
}

test "the slope stops when the steps reach a panel" {
  tab = open_with(finished_with_d_at(2500))
  drag(tab, (23.2, 3.3), (23.2, 7.0))
  expect saved(tab).hall.seating.rise == 270
}

fn tag(number: Int) -> Text { css(".tag[data-position='{number}'] circle") }

test "a position is chosen and dragged by itself, and stops at the stage's edge" {
  tab = open_spoken_from(Example.finished.hall(), [3000, 4000])
  tab.click("Seats and speaker")
  tab.type("First row at", "6.00")
  tab.click("Position 2")
  drag(tab, (3.0, 2.25), (9.0, 2.25))
  expect places(tab) == [(1, 4000, 2250), (2, 4000, 2250)] and chosen_position(tab) == "1"
}

test "positions that coincide each show a number that chooses them, and the chosen one is dragged" {
  tab = open_spoken_from(Example.finished.hall(), [5000, 5000, 5000, 5000])
  boxes = tab.bounding_boxes(css(".tag circle"))
  expect tab.texts(css(".tag text")) == ["1", "2", "3", "4"]
  for i, box in boxes { expect not boxes[..i].any(other => other.overlaps(box)) }
  for number in [4, 1, 3, 2] {
    tab.click(tag(number))
    expect chosen_position(tab) == "{number}"
    expect tab.texts(css(".knob.chosen .tag text")) == ["{number}"]
  }

  expect tab.is_disabled("Undo")
  drag(tab, (5.0, 2.25), (2.0, 2.25))
  expect places(tab).map(it => it.1) == [5000, 2000, 5000, 5000]

  // The others can be dragged by their numbers.
  tab.drag(tag(4), tag(2))
  expect places(tab)[3].1 < 2000 and places(tab)[..3].map(it => it.1) == [5000, 2000, 5000]
}

test "a click on a speaker's figure chooses its position, and the rays and the clap start there" {
  tab = open_spoken_from(Example.finished.hall(), [3000, 1000])
  drag(tab, (0.86, 1.7), (0.86, 1.7))
  expect chosen_position(tab) == "2" and tab.count(css(".speaker")) == 2

  // The drawing has 44.48 units to a meter, with the front wall at x = 44 and the floor at y =
  // 484.8.
  rays = ".paths polyline, .coverage polyline"
  expect tab.count(css(rays)) > 16
  expect tab.count(css(":is({rays}):not([points^='88.5,384.7 '])")) == 0
  tab.click("Watch a clap")
  wait(100ms)
  speck = (tab.attribute(css(".bounces-0"), "d") else "").cut(',').0[1..].to_float()
  expect 88.5 < (speck else 0.0) < 133.0
}

test "an arrow key moves and chooses a position, but passing it with Tab doesn't" {
  tab = open_spoken_from(Example.finished.hall(), [3000, 4000])
  tab.focus("Move position 2")
  expect chosen_position(tab) == "1"
  tab.press("up")
  expect places(tab) == [(1, 3000, 2250), (2, 4000, 2300)] and chosen_position(tab) == "2"
}
