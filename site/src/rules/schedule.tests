import ./halls { box, box_with, panel_at, random_hall, rows_of }
import ./tracer { Model, Place, distance, place_of }

expect runs([]) == ""
expect runs([1, 2, 3, 7, 9, 10]) == "1–3, 7, 9–10"

test "runs name each number that they're given, and no other" (is_named: [Bool; 12]) {
  numbers = List.filled_by(12, i => i + 1).filter(number => is_named[number - 1])
  var named = List<Int>()
  for run in runs(numbers).replace(",", "").replace("–", "-").words() {
    (first, last) = run.cut('-')
    for number in (first.to_int() else 0)..=((last else first).to_int() else 0) {
      named.push(number)
    }
  }

  expect named == numbers
}

// The path by the roof and then the rear wall is within 50 ms from row 8 on.
test "a surface is credited with help that it gives on the second bounce" {
  limits = Limits { helpful_within: 50, helpful_from: -10 }
  var rows = rows_of(box(), limits)
  for edit row in rows { row.heard.retain(path => path.second is not none) }
  expect rows_served_by(:rear_wall, :help, [Survey { position: 1, rows }], limits) == [8, 9, 10]
}

fn length_in(cell: Str) -> F64 { cell.to_float() else panic("{cell} isn't a length") }

// Rounding moves a place by up to 8 mm.
test "the download's places are each panel's ends and middle, and its rods reach the roof" (
  seed: Int,
) {
  hall = random_hall(seed)
  model = Model(hall)
  lines = to_csv(schedule(hall, [], Limits {})).replace("\"", "").lines()
  expect lines.size == 1 + 3 * hall.panels.size
  for i, panel in hall.panels {
    var places = List<Place>()
    for line in lines[1 + 3 * i..4 + 3 * i] {
      cells = line.split(',').list()
      expect cells[0] == panel.letter.capital() and cells[cells.size - 4] == panel.finish.label
      expect (length_in(cells[3]) + length_in(cells[4]) - F64(hall.height) / 1000.0).abs() < 1e-9
      places.push(Place { x: length_in(cells[2]), y: length_in(cells[3]) })
    }

    expect places[0] == place_of(panel.front) and places[2] == place_of(panel.rear)
    expect model.gap_to(:panel(panel.letter), places[1]) < 0.008
    expect (distance(places[0], places[1]) - distance(places[1], places[2])).abs() < 0.016
  }
}

test "each line of the download has its panel's headroom, and just the warnings that it should" (
  seed: Int,
) {
  hall = random_hall(seed)
  hangings = schedule(hall, [], Limits {})
  lines = csv.rows(to_csv(hangings), ',')
  expect lines[0][7..] == ["Headroom (m)", "Warning", "Name"]
  for i, cells in lines[1..] {
    least = headroom(hall.panels[i / 3], hall)
    expect 0.0 <= F64(least) - (length_in(cells[7]) * 1000.0).round() < 10.0
    var warnings = List<Text>()
    if least < 0 { warnings.push("Sunk in the floor") }
    if 0 <= least < 2400 { warnings.push("Too low to walk under") }
    it = hangings[i / 3]
    if [it.front, it.middle, it.rear][i % 3].meets is some(letter) {
      warnings.push("Rod meets Panel {letter.capital()}")
    }

    expect cells[8] == warnings.join("; ")
  }
}

fn rods_in(panels: List<Panel>) -> List<List<Letter?>> {
  schedule(box_with(panels), [], Limits {})
    .map(it => [it.front.meets, it.middle.meets, it.rear.meets])
}

test "a rod meets a panel at its very end, or edge on, but never its own" {
  low = panel_at(:a, (3000, 4000), (7000, 4000))
  expect rods_in([low, panel_at(:b, (1000, 6000), (3000, 6000))])[0] == [:b, none, none]
  expect rods_in([low, panel_at(:b, (1000, 6000), (2999, 6000))])[0] == [none, none, none]
  expect rods_in([low, panel_at(:b, (5000, 5000), (5000, 7000))])
    == [[none, :b, none], [none, none, none]]
}

test "a rod meets a panel that lies on the roof, and no wall or floor hides one from it" {
  lining = panel_at(:a, (0, 8000), (4000, 8000))
  sunk = panel_at(:b, (0, 100), (2000, 100))
  expect rods_in([lining, sunk]) == [[none, none, none], [:a, :a, :a]]
}

// Panel A comes first, and has the lowest end. Panel B is under it as far as 5.2 m along.
test "a rod names the panel that it meets lowest" {
  over = [panel_at(:a, (2000, 7500), (8000, 4000)), panel_at(:b, (2000, 5500), (5200, 5500))]
  expect rods_in(over[..] + [panel_at(:c, (3000, 3000), (7000, 3000))])[2] == [:b, :b, :a]
}

test "a rod meets the bulge of an upright panel, though both of its ends are to one side" {
  panels = [
    panel_at(:a, (3000, 3000), (7000, 3000)),
    panel_at(:b, (7300, 7000), (7300, 5000), bulge: 400),
  ]
  expect rods_in(panels)[0] == [none, none, :b]
}

test "each rod names the panel that a plumb line meets first" (seed: Int) {
  hall = random_hall(seed)
  model = Model(hall)
  for it in schedule(hall, [], Limits {}) {
    (own, middle) = (Surface.panel(it.panel.letter), it.panel.arc().apex.nearest_point())
    for (at, point) in [(it.front, it.panel.front), (it.middle, middle), (it.rear, it.panel.rear)] {
      if model.is_in_doubt_over(place_of(point), own) { continue }
      expect at.meets.map(letter => Surface.panel(letter)) == model.panel_over(place_of(point), own)
    }
  }
}
