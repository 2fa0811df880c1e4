import ./hall { Hall }
import ./halls { box, box_with, only, panel_at, rows_of, unnamed }
import ./panel { Panel }
import ./seating { Seating }

fn row_in(plan: Plan, number: Int) -> Row { rows_of(plan, Limits {})[number - 1] }

fn heard(row: Row) -> List<Text> { row.heard.map(path => "{path.route(unnamed)} {path.delay}") }

fn blocker_of(route: Str, row: Row) -> Surface? {
  row.blocked.first_where(blocked => blocked.path.route(unnamed) == route)?.stop.surface
}

// Each delay is from a mirror image of the speaker, who is at (2, 2.2), to the ear at (10, 1.2).
test "a bare room has the seven reflections that its mirror images give" {
  expect heard(row_in(box(), 5)) == [
    "Front wall 11.6",
    "Roof 20.0",
    "Front wall → Roof 27.2",
    "Rear wall 58.2",
    "Roof → Rear wall 66.0",
    "Front wall → Rear wall 69.8",
    "Rear wall → Front wall 116.5",
  ]
}

// The roof's reflection to row 5 bounces at x = 5.68, and passes y = 6 at 4.41 and at 6.95.
test "a panel blocks a path on its way up or on its way down" {
  (from, to) = each((4100, 4700), (6600, 7200))
  row = row_in(box_with([panel_at(:c, (from, 6000), (to, 6000))]), 5)
  expect not heard(row).has("Roof 20.0") and blocker_of("Roof", row) == :panel(:c)
}

test "a path goes through a gap between panels" {
  panels = [panel_at(:a, (3000, 6000), (4400, 6000)), panel_at(:b, (4430, 6000), (6930, 6000))]
  expect heard(row_in(box_with(panels), 5)).has("Roof 20.0")
}

// This path goes from the roof at x = 14.89 to the rear wall at y = 5.7.
test "a panel blocks the middle leg, and the path is followed as far as that" {
  row = row_in(box_with([panel_at(:a, (18_000, 6000), (18_000, 7500))]), 5)
  blocked = row.blocked.first_where(it => it.path.route(unnamed) == "Roof → Rear wall")
    else panic("it's blocked")
  expect blocked.clear_legs == 1 and blocked.stop.surface == :panel(:a)
  expect blocked.stop.place.distance_to(Vector { x: 18.0, y: 6.6 }) < 0.01
}

test "of two panels in the way, the first is named" {
  panels = [panel_at(:a, (3000, 7000), (6000, 7000)), panel_at(:b, (3000, 5000), (6000, 5000))]
  row = row_in(box_with(panels), 5)
  expect blocker_of("Roof", row) == :panel(:b) and blocker_of("Panel A", row) == :panel(:b)
}

test "a panel that hides the speaker is named" {
  hall = box_with([panel_at(:d, (9500, 1000), (9500, 3000))])
  expect row_in(hall, 4).hidden_by is none and row_in(hall, 5).hidden_by == :panel(:d)
}

test "a panel that lies on a wall or the roof takes over its reflection" {
  (surface, delay, front, rear) = each(
    (Surface.rear_wall, "58.2", (20_000, 500), (20_000, 7500)),
    (Surface.front_wall, "11.6", (0, 1000), (0, 4000)),
    (Surface.roof, "20.0", (2000, 8000), (12_000, 8000)),
  )
  row = row_in(box_with([panel_at(:a, front, rear)]), 5)
  expect heard(row).has("Panel A {delay}") and blocker_of(surface.label(unnamed), row) == :panel(:a)
  expect not row.heard.any(path => path.route(unnamed) == surface.label(unnamed))
}

test "an absorbing panel that's pushed against the rear wall cures its echoes" {
  lining = Panel { ..panel_at(:a, (20_000, 0), (20_000, 8000)), finish: :absorber }
  expect rows_of(box_with([lining]), Limits {}).all(row => row.verdict.kind() != :echo)
}

// Where the sound strikes, at x = 5.53, the two are 4 mm apart.
test "a panel that leans on another covers it" {
  panels = [panel_at(:a, (3000, 6000), (7000, 6000)), panel_at(:b, (3000, 5990), (6800, 5999))]
  row = row_in(box_with(panels), 5)
  expect heard(row).has("Panel B 10.7") and blocker_of("Panel A", row) == :panel(:b)
}

// The first bounce is at x = 7.18. The second is at x = 3.93, 3 mm under the stage.
test "a panel reflects if it lies on the floor, but not from just under it" {
  expect heard(row_in(box_with([panel_at(:a, (6000, 0), (9000, 0))]), 5)).has("Panel A 1.8")
  sunk = Plan {
    ..box_with([panel_at(:a, (3000, 597), (4000, 597))]),
    positions: only(Point { x: 500, y: 1600 }),
  }

  expect blocker_of("Panel A", row_in(sunk, 1)) == :floor
}

type Bend = Int where -100 <= it <= 100
type Tilt = Int where -800 <= it <= 800

test "a curved panel doesn't block its own reflections" (bend: Bend, tilt: Tilt) {
  hall = box_with([panel_at(:a, (3000, 6000 - tilt), (9000, 6000 + tilt), bulge: bend * 10)])
  rows = rows_of(hall, Limits {})
  expect rows.all(row => blocker_of("Panel A", row) is none)
}

test "a panel right on the speaker stops everything, and nothing panics" {
  rows = rows_of(box_with([panel_at(:a, (1000, 2200), (3000, 2200))]), Limits {})
  expect rows.all(row => row.heard.is_empty() and row.verdict == :nothing)
}

// Row 17's ear is at (22, 6), on the line from the speaker to the top of the rear wall. The sound
// goes 40.79 m there and 20.40 m back, where the direct sound goes 20.40 m.
test "an echo that goes right into a corner comes back" {
  seating = Seating { rows: 17, first_row: 6000, spacing: 1000, rise: 300 }
  speaker = Point { x: 2000, y: each(1990, 2010, 2000) }
  row = row_in(Plan { length: 42_000, height: 10_000, seating, positions: only(speaker) }, 17)
  expect row.verdict is :echo(_, path) and path.delay == 118.9
}

type Decimeters = Int where 0 <= it <= 6
type Millimeters = Int where -4 <= it <= 4

// The last row's ear is on the line through the speaker and a top corner, or a few millimeters off.
test "a bare corner sends one reflection to a row, however squarely it's struck" (
  is_front: Bool,
  rise: Decimeters,
  spacing: Decimeters,
  along: Decimeters,
  up: Decimeters,
  off: Millimeters,
) {
  seating = Seating {
    rows: 9,
    first_row: 8000,
    spacing: 800 + spacing * 100,
    rise: 300 + rise * 50,
  }

  ear = seating.last_ear()
  var speaker = Point { x: 1000 + along * 100, y: 1700 + up * 100 }
  var corner = Point { x: 2 * ear.x - speaker.x, y: 2 * ear.y - speaker.y }
  if is_front {
    corner = Point { x: 0, y: 9000 + up * 400 }
    speaker = Point { x: ear.x / 4, y: (3 * corner.y + ear.y) / 4 }
  }

  speaker.y += off
  hall = Hall.of(Plan {
    length: max(corner.x, 20_000),
    height: corner.y,
    seating,
    positions: only(speaker),
  })

  wall = if is_front { Surface.front_wall } else { Surface.rear_wall }
  row = row_in(hall else panic("it fits"), 9)
  paths = row.heard.filter(path => path.strikes(:roof) and path.strikes(wall))

  image = Vector.of(corner) * 2.0 - Vector.of(speaker)
  detour = image.distance_to(Vector.of(ear)) - Vector.of(speaker).distance_to(Vector.of(ear))
  expect paths.size == 1 and (F64(paths[0].delay.units) / 10.0 - detour / 0.343).abs() < 0.051
}

// The speaker and row 6's ear are both 2.2 m up.
fn row_6_behind(panels: List<Panel>) -> Row {
  row_in(Plan { ..box(), seating: Seating { ..box().seating, rise: 200 }, panels }, 6)
}

test "of two panels that sound meets edge on, the first is named" {
  panels = [panel_at(:a, (7000, 2200), (8000, 2200)), panel_at(:b, (3000, 2200), (4000, 2200))]
  expect row_6_behind(panels).hidden_by == :panel(:b)
}
