import ./halls { box, panel_at }
import ./seating { Seating }

expect runs([]) == ""
expect runs([1, 2, 3, 7, 9, 10]) == "1–3, 7, 9–10"

test "a sloping panel is closest to the floor over a step, and not at an end" {
  // The steps are at 6.334, 7.334 and 8.334 m, and the last is 1.5 m high.
  plan = Plan { ..box(), seating: Seating { ..box().seating, rise: 500 } }
  expect clearance(panel_at(:a, (6000, 4000), (9000, 4300)), plan) == 4233 - 1500
}

test "a bulge lowers the clearance, and so does the stage" {
  // An outline may cut the curve by 2 mm.
  expect 3700 <= clearance(panel_at(:a, (6000, 4000), (10_000, 4000), bulge: 300), box()) <= 3702
  expect clearance(panel_at(:a, (3000, 4000), (7000, 4000)), box()) == 3400
}
