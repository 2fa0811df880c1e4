import ./halls { box, box_with, panel_at, random_hall }
import ./schedule { schedule }
import ./seating { Seating }
import ./vector { Meters }
import ./verdict { Limits }

test "a new panel takes the first free letter, and a place beside the others" {
  hall =
    box_with([panel_at(:a, (2000, 5000), (5000, 5500)), panel_at(:c, (9000, 6000), (11_000, 6000))])
  expect with_new_panel(hall)?.panel(:b) == panel_at(:b, (5500, 6000), (8500, 6000))
}

test "eight panels can be added, and no more" {
  var hall = box_with([])
  for _ in 0..8 { hall = with_new_panel(hall) else panic("there's room") }
  expect with_new_panel(hall) is none
}

// The headroom of each panel, after as many as there can be are added to a hall that had none.
fn headrooms_when_filled(plan: Plan) -> List<Meters> {
  var hall = Hall.of(Plan { ..plan, panels: [] }) else panic("the seats fit")
  for _ in 0..8 { hall = with_new_panel(hall) else panic("there's room") }
  schedule(hall, [], Limits {}).map(it => it.headroom)
}

test "a new panel isn't hung among steep seats" {
  seating = Seating { rows: 16, first_row: 7000, spacing: 1050, rise: 600 }
  steep = Plan { ..box(), length: 25_000, height: 12_000, seating }
  expect headrooms_when_filled(steep).filter(it => it < 2.40) == []
}

// A roof of 5 m leaves room for eight panels, one above another, over the front of any hall.
test "a new panel has headroom, whatever the seats are like" (seed: Int) {
  set_time_limit(120s)
  plan = random_hall(seed)
  expect headrooms_when_filled(Plan { ..plan, height: max(plan.height, 5000) })
    .all(it => it >= 2.40)
}

// Upright panels from the roof to the floor leave no gap of 3 m, except down among the steps.
test "a new panel isn't hung in the floor, though there's no room anywhere else" {
  seating = Seating { rows: 12, first_row: 4000, spacing: 800, rise: 600 }
  bare = Plan { ..box(), length: 16_000, height: 9000, seating }
  var panels = List<Panel>()
  for i, x in [4000, 6500, 9000, 11_500, 14_000] {
    panels.push(panel_at(Letter.all[i], (x, seating.floor_at(x)), (x, 9000)))
  }

  expect with_new_panel(Hall.of(Plan { ..bare, panels }) else panic("they fit")) is none
}
