import ./floor { headroom }
import ./halls { random_hall }
import ./schedule { schedule }
import ./tracer { Model, Place, distance, place_of }
import ./verdict { Limits }

fn length_in(cell: Str) -> F64 { cell.to_float() else panic("{cell} isn't a length") }

// Rounding moves a place by up to 8 mm.
test "the download's places are each panel's ends and middle, and its rods reach the roof" (
  seed: Int,
) {
  hall = random_hall(seed)
  model = Model(hall)
  lines = to_csv(schedule(hall, [], Limits {})).replace("\"", "").lines()
  expect lines.size == 1 + 3 * hall.panels.size
  for i, panel in hall.panels {
    var places = List<Place>()
    for line in lines[1 + 3 * i..4 + 3 * i] {
      cells = line.split(',').list()
      expect cells[0] == panel.letter.capital() and cells[cells.size - 4] == panel.finish.label
      expect (length_in(cells[3]) + length_in(cells[4]) - F64(hall.height) / 1000.0).abs() < 1e-9
      places.push(Place { x: length_in(cells[2]), y: length_in(cells[3]) })
    }

    expect places[0] == place_of(panel.front) and places[2] == place_of(panel.rear)
    expect model.gap_to(:panel(panel.letter), places[1]) < 0.008
    expect (distance(places[0], places[1]) - distance(places[1], places[2])).abs() < 0.016
  }
}

test "each line of the download has its panel's headroom, and just the warnings that it should" (
  seed: Int,
) {
  hall = random_hall(seed)
  hangings = schedule(hall, [], Limits {})
  lines = csv.rows(to_csv(hangings), ',')
  expect lines[0][7..] == ["Headroom (m)", "Warning", "Name"]
  for i, cells in lines[1..] {
    least = headroom(hall.panels[i / 3], hall)
    expect 0.0 <= F64(least) - (length_in(cells[7]) * 1000.0).round() < 10.0
    var warnings = List<Text>()
    if least < 0 { warnings.push("Sunk in the floor") }
    if 0 <= least < 2400 { warnings.push("Too low to walk under") }
    it = hangings[i / 3]
    if [it.front, it.middle, it.rear][i % 3].meets is some(letter) {
      warnings.push("Rod meets Panel {letter.capital()}")
    }

    expect cells[8] == warnings.join("; ")
  }
}
