import random
import ./floor { headroom }
import ./halls { box_with, finished_with_d_at, panel_at, random_hall, speaker_in, spoken_from }
import ./tracer { Model }

fn hall() -> Hall {
  box_with([
    panel_at(:a, (3000, 6000), (7000, 6000), bulge: 500),
    panel_at(:b, (9000, 5000), (12_000, 5000)),
  ])
}

fn panel_a_after(grip: Grip, x: Coordinate, y: Coordinate) -> Panel? {
  drag(hall(), :panel(:a, grip), Point { x, y }).panel(:a)
}

test "each grip changes only its own part of a panel" {
  expect panel_a_after(:front, 2000, 5000) == panel_at(:a, (2000, 5000), (7000, 6000), bulge: 500)
  expect panel_a_after(:rear, 8000, 7000) == panel_at(:a, (3000, 6000), (8000, 7000), bulge: 500)
  expect panel_a_after(:whole, 4000, 6500) == panel_at(:a, (4000, 6500), (8000, 6500), bulge: 500)
  expect panel_a_after(:bulge, 5900, 6300) == panel_at(:a, (3000, 6000), (7000, 6000), bulge: -300)
}

test "a handle comes to rest against whatever stops it" {
  expect panel_a_after(:rear, 8000, 20_000)?.rear == Point { x: 8000, y: 8000 }
  expect panel_a_after(:bulge, 5000, 0)?.bulge == 1000
  expect speaker_in(drag(hall(), :speaker(1), Point { x: 9000, y: 0 }))
    == Point { x: 4000, y: 1600 }
  expect drag(hall(), :slope, Point { x: 0, y: 17_000 }).seating.rise == 600
  expect drag(hall(), :slope, Point { x: 0, y: -3000 }).seating.rise == 0
}

test "a panel that's shortened gives up bulge" {
  expect panel_a_after(:rear, 4000, 6000) == panel_at(:a, (3000, 6000), (4000, 6000), bulge: 250)
}

test "the slope follows the last row" {
  expect drag(hall(), :slope, Point { x: 15_000, y: 1800 }).seating.rise == 200
}

test "a nudge is 5 cm, or 1 cm of bulge or of rise" {
  expect speaker_in(nudge(hall(), :speaker(1), 1, -1)) == Point { x: 2050, y: 2150 }
  expect nudge(hall(), :panel(:a, :bulge), 0, 1).panel(:a)?.bulge == 490
  expect nudge(hall(), :slope, 0, 1).seating.rise == 10
}

type Centimeters = Int where -500 <= it <= 2500

test "a drag moves nothing but what's held, and holding still moves nothing" (
  moves: [(Handle, Centimeters, Centimeters); 4],
) {
  var now: Hall = spoken_from(hall(), [(1, 2000, 2200), (3, 3000, 2200)])
  for (handle, x, y) in moves {
    before = now
    if handle.place(now) is some(place) { expect drag(now, handle, place) == now }
    now = drag(now, handle, Point { x: x * 10, y: y * 10 })
    for it in before.positions {
      expect now.position(it.number) == it or handle == :speaker(it.number)
    }

    expect now.seating == before.seating or handle == :slope
    for panel in before.panels {
      is_held = handle is :panel(letter, _) and letter == panel.letter
      expect now.panel(panel.letter) == panel or is_held
    }
  }
}

// The step under the rear end of Panel D is 1.98 m up.
test "an end, a bulge and a whole panel all come to rest on the floor" {
  (start, handle) =
    (finished_with_d_at(2020), Handle.panel(:d, each(Grip.front, :rear, :bulge, :whole)))
  place = handle.place(start) else panic("the hall has it")
  moved = drag(start, handle, Point { ..place, y: each(100, -5000) })
  expect 0 <= headroom(moved.panels[3], moved) < 10
}

// Panel D sags by 12 mm where it crosses the nose of that step.
test "an arrow key goes as far as the floor, and no farther" {
  lowered = nudge(finished_with_d_at(2030), :panel(:d, :whole), 0, -1)
  expect lowered == finished_with_d_at(2000)
  expect nudge(lowered, :panel(:d, :whole), 0, -1) == lowered
  expect nudge(lowered, :slope, 0, 1) == lowered
}

test "a panel that's sunk already can be dragged anywhere" {
  height = each(100, 1000, 7000)
  moved = drag(finished_with_d_at(500), :panel(:d, :whole), Point { x: 13_000, y: height })
  expect moved == finished_with_d_at(height)
}

// The claims take the headroom as it's worked out. An outline may cut a curve by 3 mm.
test "after any drag, a plumb line finds no more panels in the floor than before" (seed: Int) {
  set_time_limit(120s)
  var rng = random.new(seed)
  began = random_hall(seed)
  letter = (rng.choice(began.panels) else return).letter
  handle = if rng.chance(0.3) { Handle.slope } else { :panel(letter, Grip.all[rng.below(4)]) }
  var now = began
  for _ in 0..4 {
    target = Point { x: rng.between(0, began.length / 10) * 10, y: rng.between(-100, 600) * 10 }
    now = drag_on(began, now, handle, target)
  }

  (before, after) = (Model(began), Model(now))
  for i, panel in now.panels {
    expect after.headroom_under(panel) > -0.01 or before.headroom_under(began.panels[i]) < 0.01
  }
}
