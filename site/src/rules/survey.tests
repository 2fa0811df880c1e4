import ./halls { box, box_with, only, panel_at, rows_of, unnamed }
import ./panel { Panel }
import ./seating { Seating }

fn row_in(plan: Plan, number: Int) -> SurveyRow { rows_of(plan, Limits {})[number - 1] }

fn heard(row: SurveyRow) -> List<Text> {
  row.heard.map(path => "{path.route(unnamed)} {path.delay}")
}

fn blocker_of(route: Str, row: SurveyRow) -> Surface? {
  row.blocked.first_where(blocked => blocked.path.route(unnamed) == route)?.stop.surface
}

// Each delay is from a mirror image of the speaker, who is at (2, 2.2), to the ear at (10, 1.2).
test "a bare room has the seven reflections that its mirror images give" {
  expect heard(row_in(box(), 5)) == [
    "Front wall 11.6",
    "Roof 20.0",
    "Front wall → Roof 27.2",
    "Rear wall 58.2",
    "Roof → Rear wall 66.0",
    "Front wall → Rear wall 69.8",
    "Rear wall → Front wall 116.5",
  ]
}

// The roof's reflection to row 5 bounces at x = 5.68, and passes y = 6 at 4.41 and at 6.95.
test "a panel blocks a path on its way up or on its way down" {
  (from, to) = each((4100, 4700), (6600, 7200))
  row = row_in(box_with([panel_at(:c, (from, 6000), (to, 6000))]), 5)
  expect not heard(row).has("Roof 20.0") and blocker_of("Roof", row) == :panel(:c)
}

test "a path goes through a gap between panels" {
  panels = [panel_at(:a, (3000, 6000), (4400, 6000)), panel_at(:b, (4430, 6000), (6930, 6000))]
  expect heard(row_in(box_with(panels), 5)).has("Roof 20.0")
}

// This path goes from the roof at x = 14.89 to the rear wall at y = 5.7.
test "a panel blocks the middle leg, and the path is followed as far as that" {
  row = row_in(box_with([panel_at(:a, (18_000, 6000), (18_000, 7500))]), 5)
  blocked = row.blocked.first_where(it => it.path.route(unnamed) == "Roof → Rear wall")
    else panic("it's blocked")
  expect blocked.clear_legs == 1 and blocked.stop.surface == :panel(:a)
  expect blocked.stop.place.distance_to(Vector { x: 18.0, y: 6.6 }) < 0.01
}

test "of two panels in the way, the first is named" {
  panels = [panel_at(:a, (3000, 7000), (6000, 7000)), panel_at(:b, (3000, 5000), (6000, 5000))]
  row = row_in(box_with(panels), 5)
  expect blocker_of("Roof", row) == :panel(:b) and blocker_of("Panel A", row) == :panel(:b)
}

test "a panel that hides the speaker is named" {
  hall = box_with([panel_at(:d, (9500, 1000), (9500, 3000))])
  expect row_in(hall, 4).hidden_by is none and row_in(hall, 5).hidden_by == :panel(:d)
}

test "a panel that lies on a wall or the roof takes over its reflection" {
  (surface, delay, front, rear) = each(
    (Surface.rear_wall, "58.2", (20_000, 500), (20_000, 7500)),
    (Surface.front_wall, "11.6", (0, 1000), (0, 4000)),
    (Surface.roof, "20.0", (2000, 8000), (12_000, 8000)),
  )
  row = row_in(box_with([panel_at(:a, front, rear)]), 5)
  expect heard(row).has("Panel A {delay}") and blocker_of(surface.label(unnamed), row) == :panel(:a)
  expect not row.heard.any(path => path.route(unnamed) == surface.label(unnamed))
}

test "an absorbing panel that's pushed against the rear wall cures its echoes" {
  lining = Panel { ..panel_at(:a, (20_000, 0), (20_000, 8000)), finish: :absorber }
  expect rows_of(box_with([lining]), Limits {}).all(row => row.verdict.kind() != :echo)
}

// Where the sound strikes, at x = 5.53, the two are 4 mm apart.
test "a panel that leans on another covers it" {
  panels = [panel_at(:a, (3000, 6000), (7000, 6000)), panel_at(:b, (3000, 5990), (6800, 5999))]
  row = row_in(box_with(panels), 5)
  expect heard(row).has("Panel B 10.7") and blocker_of("Panel A", row) == :panel(:b)
}

// The first bounce is at x = 7.18. The second is at x = 3.93, 3 mm under the stage.
test "a panel reflects if it lies on the floor, but not from just under it" {
  expect heard(row_in(box_with([panel_at(:a, (6000, 0), (9000, 0))]), 5)).has("Panel A 1.8")
  sunk = Plan {
    ..box_with([panel_at(:a, (3000, 597), (4000, 597))]),
    positions: only(Point { x: 500, y: 1600 }),
  }

  expect blocker_of("Panel A", row_in(sunk, 1)) == :floor
}

type Bend = Int where -100 <= it <= 100
type Tilt = Int where -800 <= it <= 800

test "a curved panel doesn't block its own reflections" (bend: Bend, tilt: Tilt) {
  hall = box_with([panel_at(:a, (3000, 6000 - tilt), (9000, 6000 + tilt), bulge: bend * 10)])
  rows = rows_of(hall, Limits {})
  expect rows.all(row => blocker_of("Panel A", row) is none)
}

test "a panel right on the speaker stops everything, and nothing panics" {
  rows = rows_of(box_with([panel_at(:a, (1000, 2200), (3000, 2200))]), Limits {})
  expect rows.all(row => row.heard.is_empty() and row.verdict == :nothing)
}

// The speaker and row 6's ear are both 2.2 m up.
fn row_6_behind(panels: List<Panel>) -> SurveyRow {
  row_in(Plan { ..box(), seating: Seating { ..box().seating, rise: 200 }, panels }, 6)
}

test "of two panels that sound meets edge on, the first is named" {
  panels = [panel_at(:a, (7000, 2200), (8000, 2200)), panel_at(:b, (3000, 2200), (4000, 2200))]
  expect row_6_behind(panels).hidden_by == :panel(:b)
}
