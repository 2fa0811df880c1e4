import ./halls { box, panel_at }
import ./seating { Seating }
import ./survey { survey }

expect runs([]) == ""
expect runs([1, 2, 3, 7, 9, 10]) == "1–3, 7, 9–10"

test "a sloping panel is closest to the floor over a step, and not at an end" {
  // The steps are at 6.334, 7.334 and 8.334 m, and the last is 1.5 m high.
  plan = Plan { ..box(), seating: Seating { ..box().seating, rise: 500 } }
  expect clearance(panel_at(:a, (6000, 4000), (9000, 4300)), plan) == 4233 - 1500
}

test "a bulge lowers the clearance, and so does the stage" {
  // An outline may cut the curve by 2 mm.
  expect 3700 <= clearance(panel_at(:a, (6000, 4000), (10_000, 4000), bulge: 300), box()) <= 3702
  expect clearance(panel_at(:a, (3000, 4000), (7000, 4000)), box()) == 3400
}

// The path by the roof and then the rear wall is within 50 ms from row 8 on.
test "a surface is credited with help that it gives on the second bounce" {
  limits = Limits { helpful_within: 50, helpful_from: -10 }
  var rows = survey(box(), limits)
  for edit row in rows { row.heard.retain(path => path.second is not none) }
  expect rows_helped_by(:rear_wall, rows, limits) == [8, 9, 10]
}
