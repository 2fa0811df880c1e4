import ./halls { box, panel_at, random_hall }
import ./seating { Seating }
import ./tracer { Model }

test "a sloping panel is closest to the floor over a step, and not at an end" {
  // The steps are at 6.334, 7.334 and 8.334 m, and the last is 1.5 m high.
  plan = Plan { ..box(), seating: Seating { ..box().seating, rise: 500 } }
  expect headroom(panel_at(:a, (6000, 4000), (9000, 4300)), plan) == 4233 - 1500
}

test "a bulge lowers the headroom, and so does the stage" {
  // An outline may cut the curve by 2 mm.
  expect 3700 <= headroom(panel_at(:a, (6000, 4000), (10_000, 4000), bulge: 300), box()) <= 3702
  expect headroom(panel_at(:a, (3000, 4000), (7000, 4000)), box()) == 3400
}

test "a panel's headroom is what a plumb line finds" (seed: Int) {
  set_time_limit(120s)
  hall = random_hall(seed)
  model = Model(hall)
  for panel in hall.panels {
    expect (F64(headroom(panel, hall)) / 1000.0 - model.headroom_under(panel)).abs() < 0.01
  }
}
