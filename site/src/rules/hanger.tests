import ./halls { box_with, panel_at, random_hall }
import ./schedule { schedule }
import ./surface { Surface }
import ./tracer { Model, place_of }
import ./verdict { Limits }

fn rods_in(panels: List<Panel>) -> List<List<Letter?>> {
  schedule(box_with(panels), [], Limits {})
    .map(it => [it.front.meets, it.middle.meets, it.rear.meets])
}

test "a rod meets a panel at its very end, or edge on, but never its own" {
  low = panel_at(:a, (3000, 4000), (7000, 4000))
  expect rods_in([low, panel_at(:b, (1000, 6000), (3000, 6000))])[0] == [:b, none, none]
  expect rods_in([low, panel_at(:b, (1000, 6000), (2999, 6000))])[0] == [none, none, none]
  expect rods_in([low, panel_at(:b, (5000, 5000), (5000, 7000))])
    == [[none, :b, none], [none, none, none]]
}

test "a rod meets a panel that lies on the roof, and no wall or floor hides one from it" {
  lining = panel_at(:a, (0, 8000), (4000, 8000))
  sunk = panel_at(:b, (0, 100), (2000, 100))
  expect rods_in([lining, sunk]) == [[none, none, none], [:a, :a, :a]]
}

// Panel A comes first, and has the lowest end. Panel B is under it as far as 5.2 m along.
test "a rod names the panel that it meets lowest" {
  over = [panel_at(:a, (2000, 7500), (8000, 4000)), panel_at(:b, (2000, 5500), (5200, 5500))]
  expect rods_in(over[..] + [panel_at(:c, (3000, 3000), (7000, 3000))])[2] == [:b, :b, :a]
}

test "a rod meets the bulge of an upright panel, though both of its ends are to one side" {
  panels = [
    panel_at(:a, (3000, 3000), (7000, 3000)),
    panel_at(:b, (7300, 7000), (7300, 5000), bulge: 400),
  ]
  expect rods_in(panels)[0] == [none, none, :b]
}

test "each rod names the panel that a plumb line meets first" (seed: Int) {
  hall = random_hall(seed)
  model = Model(hall)
  for it in schedule(hall, [], Limits {}) {
    (own, middle) = (Surface.panel(it.panel.letter), it.panel.arc().apex.nearest_point())
    for (at, point) in [(it.front, it.panel.front), (it.middle, middle), (it.rear, it.panel.rear)] {
      if model.is_in_doubt_over(place_of(point), own) { continue }
      expect at.meets.map(letter => Surface.panel(letter)) == model.panel_over(place_of(point), own)
    }
  }
}
