import ./halls { box, panel_at, random_hall }
import ./seating { Seating }
import ./survey { survey }
import ./tracer { Model, Place, distance, place_of }

expect runs([]) == ""
expect runs([1, 2, 3, 7, 9, 10]) == "1–3, 7, 9–10"

test "runs name each number that they're given, and no other" (is_named: [Bool; 12]) {
  numbers = List.filled_by(12, i => i + 1).filter(number => is_named[number - 1])
  var named = List<Int>()
  for run in runs(numbers).replace(",", "").replace("–", "-").words() {
    (first, last) = run.cut('-')
    for number in (first.to_int() else 0)..=((last else first).to_int() else 0) {
      named.push(number)
    }
  }

  expect named == numbers
}

test "a sloping panel is closest to the floor over a step, and not at an end" {
  // The steps are at 6.334, 7.334 and 8.334 m, and the last is 1.5 m high.
  plan = Plan { ..box(), seating: Seating { ..box().seating, rise: 500 } }
  expect clearance(panel_at(:a, (6000, 4000), (9000, 4300)), plan) == 4233 - 1500
}

test "a bulge lowers the clearance, and so does the stage" {
  // An outline may cut the curve by 2 mm.
  expect 3700 <= clearance(panel_at(:a, (6000, 4000), (10_000, 4000), bulge: 300), box()) <= 3702
  expect clearance(panel_at(:a, (3000, 4000), (7000, 4000)), box()) == 3400
}

// The path by the roof and then the rear wall is within 50 ms from row 8 on.
test "a surface is credited with help that it gives on the second bounce" {
  limits = Limits { helpful_within: 50, helpful_from: -10 }
  var rows = survey(box(), limits)
  for edit row in rows { row.heard.retain(path => path.second is not none) }
  expect rows_helped_by(:rear_wall, rows, limits) == [8, 9, 10]
}

fn length_in(cell: Str) -> F64 { cell.to_float() else panic("{cell} isn't a length") }

// Rounding moves a place by up to 8 mm.
test "the download's places are each panel's ends and middle, and its rods reach the roof" (
  seed: Int,
) {
  hall = random_hall(seed)
  model = Model(hall)
  lines = to_csv(schedule(hall, [], Limits {})).replace("\"", "").lines()
  expect lines.size == 1 + 3 * hall.panels.size
  for i, panel in hall.panels {
    var places = List<Place>()
    for line in lines[1 + 3 * i..4 + 3 * i] {
      cells = line.split(',').list()
      expect cells[0] == panel.letter.capital() and cells[cells.size - 3] == panel.finish.label
      expect (length_in(cells[3]) + length_in(cells[4]) - F64(hall.height) / 1000.0).abs() < 1e-9
      places.push(Place { x: length_in(cells[2]), y: length_in(cells[3]) })
    }

    expect places[0] == place_of(panel.front) and places[2] == place_of(panel.rear)
    expect model.gap_to(:panel(panel.letter), places[1]) < 0.008
    expect (distance(places[0], places[1]) - distance(places[1], places[2])).abs() < 0.016
  }
}

test "a panel's headroom is what a plumb line finds" (seed: Int) {
  set_time_limit(120s)
  hall = random_hall(seed)
  model = Model(hall)
  for panel in hall.panels {
    expect (F64(clearance(panel, hall)) / 1000.0 - model.headroom_under(panel)).abs() < 0.01
  }
}

test "a panel's shape is named as it's seen from below" {
  shapes =
    [500, 0, -500].map(bulge => panel_at(:a, (2000, 6000), (7000, 6000), bulge: bulge).shape())
  expect shapes == ["Convex, radius 6.5 m", "Flat", "Concave, radius 6.5 m"]
}

test "each line of the download has its panel's headroom, and a warning just if that's under 2.40 m" (
  seed: Int,
) {
  hall = random_hall(seed)
  lines = csv.rows(to_csv(schedule(hall, [], Limits {})), ',')
  expect lines[0][7..] == ["Headroom (m)", "Warning"]
  for i, cells in lines[1..] {
    least = clearance(hall.panels[i / 3], hall)
    expect 0.0 <= F64(least) - (length_in(cells[7]) * 1000.0).round() < 10.0
    expect cells[8]
      == if least < 0 {
        "Sunk in the floor"
      } else if least < 2400 {
        "Too low to walk under"
      } else {
        ""
      }
  }
}
