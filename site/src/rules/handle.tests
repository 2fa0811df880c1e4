import ./halls { box_with, panel_at }

fn hall() -> Hall {
  box_with([
    panel_at(:a, (3000, 6000), (7000, 6000), bulge: 500),
    panel_at(:b, (9000, 5000), (12_000, 5000)),
  ])
}

fn panel_a_after(grip: Grip, x: Coordinate, y: Coordinate) -> Panel? {
  drag(hall(), :panel(:a, grip), Point { x, y }).panel(:a)
}

test "each grip changes only its own part of a panel" {
  expect panel_a_after(:front, 2000, 5000) == panel_at(:a, (2000, 5000), (7000, 6000), bulge: 500)
  expect panel_a_after(:rear, 8000, 7000) == panel_at(:a, (3000, 6000), (8000, 7000), bulge: 500)
  expect panel_a_after(:whole, 4000, 6500) == panel_at(:a, (4000, 6500), (8000, 6500), bulge: 500)
  expect panel_a_after(:bulge, 5900, 6300) == panel_at(:a, (3000, 6000), (7000, 6000), bulge: -300)
}

test "a handle comes to rest against whatever stops it" {
  expect panel_a_after(:rear, 8000, 20_000)?.rear == Point { x: 8000, y: 8000 }
  expect panel_a_after(:bulge, 5000, 0)?.bulge == 1000
  expect drag(hall(), :speaker, Point { x: 9000, y: 0 }).speaker == Point { x: 4000, y: 1600 }
  expect drag(hall(), :slope, Point { x: 0, y: 17_000 }).seating.rise == 600
  expect drag(hall(), :slope, Point { x: 0, y: -3000 }).seating.rise == 0
}

test "a panel that's shortened gives up bulge" {
  expect panel_a_after(:rear, 4000, 6000) == panel_at(:a, (3000, 6000), (4000, 6000), bulge: 250)
}

test "the slope follows the last row" {
  expect drag(hall(), :slope, Point { x: 15_000, y: 1800 }).seating.rise == 200
}

test "a nudge is 5 cm, or 1 cm of bulge or of rise" {
  expect nudge(hall(), :speaker, 1, -1).speaker == Point { x: 2050, y: 2150 }
  expect nudge(hall(), :panel(:a, :bulge), 0, 1).panel(:a)?.bulge == 490
  expect nudge(hall(), :slope, 0, 1).seating.rise == 10
}

type Centimeters = Int where -500 <= it <= 2500

test "a drag moves nothing but what's held, and holding still moves nothing" (
  moves: [(Handle, Centimeters, Centimeters); 4],
) {
  var now = hall()
  for (handle, x, y) in moves {
    before = now
    if handle.place(now) is some(place) { expect drag(now, handle, place) == now }
    now = drag(now, handle, Point { x: x * 10, y: y * 10 })
    expect now.speaker == before.speaker or handle == :speaker
    expect now.seating == before.seating or handle == :slope
    for panel in before.panels {
      is_held = handle is :panel(letter, _) and letter == panel.letter
      expect now.panel(panel.letter) == panel or is_held
    }
  }
}
