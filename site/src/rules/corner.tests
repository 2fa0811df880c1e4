// Sound that goes right into a square corner, or within a few millimeters of one.
import random
import ./hall { Hall, Height, Length, Plan }
import ./halls { long_hall, only, panel_at, rows_of, speaker_in }
import ./panel { Finish, Panel }
import ./reflection { Decibels }
import ./seating { FirstRow, Seating }
import ./segment { Point }
import ./surface { Surface }
import ./survey { SurveyRow }
import ./tracer { Model, Place, distance, place_of }
import ./vector { Vector }
import ./verdict { Limits }

fn plaster(front: (Int, Int), rear: (Int, Int)) -> Panel {
  Panel { ..panel_at(:a, front, rear), finish: :plaster }
}

fn last_row(hall: Hall) -> SurveyRow { rows_of(hall, Limits {})[hall.seating.rows - 1] }

// Row 17's ear is at (22, 6), on the line from the speaker to the top of the rear wall. The sound
// goes 40.79 m there and 20.40 m back, where the direct sound goes 20.40 m.
test "an echo that goes right into a corner comes back" {
  row = last_row(long_hall(10_000, each(1990, 2010, 2000), [], :plaster))
  expect row.verdict is :echo(_, path) and path.delay == 118.9
}

test "an echo comes back once from where a level panel touches the rear wall" {
  panel = plaster((34_000, 10_000), (42_000, 10_000))
  row = last_row(long_hall(12_000, each(1990, 2010, 2000), [panel], :plaster))
  expect row.verdict is :echo(_, path) and path.delay == 118.9
  expect row.heard.filter(it => it.delay == 118.9).map(it => it.level) == [-12.6]
}

test "an echo comes back once from where a wall's lining touches the roof" {
  lining = plaster((42_000, 4800), (42_000, 10_000))
  row = last_row(long_hall(10_000, each(1990, 2010, 2000), [lining], :absorber))
  expect row.verdict is :echo(_, path) and path.delay == 118.9
  expect row.heard.filter(it => it.delay == 118.9).map(it => it.level) == [-9.8]
}

test "an echo from right in a corner is blamed on the same surface as those beside it" {
  (height, panels, rear_wall, blamed, level): (Int, List<Panel>, Finish, Surface, Decibels) = each(
    (10_000, [], :plaster, :rear_wall, -9.8),
    (12_000, [plaster((34_000, 10_000), (42_000, 10_000))], :plaster, :rear_wall, -12.6),
    (10_000, [plaster((42_000, 4800), (42_000, 10_000))], :absorber, :panel(:a), -9.8),
  )
  row = last_row(long_hall(height, each(1990, 2010, 2000), panels, rear_wall))
  expect row.verdict is :echo(culprit, path)
    and (culprit, path.delay, path.level) == (blamed, 118.9, level)
}

// The line from the speaker to the corner passes 5 microns above the last ear.
test "an echo comes back once from a hair's breadth beside a bare corner" {
  seating = Seating { rows: 8, first_row: 6610, spacing: 1000, rise: 480 }
  row = last_row(Plan {
    ..long_hall(10_000, 2000, [], :plaster),
    length: 22_000,
    height: 6410,
    seating,
  })

  expect row.heard.count(path => path.strikes(:roof) and path.strikes(:rear_wall)) == 1
}

type Decimeters = Int where 0 <= it <= 6
type FewMillimeters = Int where -4 <= it <= 4

// The last row's ear is on the line through the speaker and a top corner, or a few millimeters off.
test "a bare corner sends one reflection to a row, however squarely it's struck" (
  is_front: Bool,
  rise: Decimeters,
  spacing: Decimeters,
  along: Decimeters,
  up: Decimeters,
  off: FewMillimeters,
) {
  seating = Seating {
    rows: 9,
    first_row: 8000,
    spacing: 800 + spacing * 100,
    rise: 300 + rise * 50,
  }

  ear = seating.last_ear()
  var speaker = Point { x: 1000 + along * 100, y: 1700 + up * 100 }
  var corner = Point { x: 2 * ear.x - speaker.x, y: 2 * ear.y - speaker.y }
  if is_front {
    corner = Point { x: 0, y: 9000 + up * 400 }
    speaker = Point { x: ear.x / 4, y: (3 * corner.y + ear.y) / 4 }
  }

  speaker.y += off
  hall = Hall.of(Plan {
    length: max(corner.x, 20_000),
    height: corner.y,
    seating,
    positions: only(speaker),
  })

  wall = if is_front { Surface.front_wall } else { Surface.rear_wall }
  row = last_row(hall else panic("it fits"))
  paths = row.heard.filter(path => path.strikes(:roof) and path.strikes(wall))

  image = Vector.of(corner) * 2.0 - Vector.of(speaker)
  detour = image.distance_to(Vector.of(ear)) - Vector.of(speaker).distance_to(Vector.of(ear))
  expect paths.size == 1 and (F64(paths[0].delay.units) / 10.0 - detour / 0.343).abs() < 0.051
}

// Every way to make a square corner. A shelf is a level panel that touches a wall, and a baffle is
// an upright one that touches the roof.
type Build = bare | lined_wall | lined_roof | under_shelf | over_shelf | baffle

data Scene { hall: Hall, corner: Point, level: Surface, upright: Surface }

// A hall whose last ear is on the line through the speaker and a corner, until the speaker is
// raised by `off`. The line goes `run` along and `rise` up, again and again.
fn scene(build: Build, is_front: Bool, off: Int, seed: Int) -> Scene {
  var rng = random.new(seed)
  loop {
    seating = Seating {
      rows: rng.between(2, 12),
      first_row: rng.between(4000, 9000),
      spacing: rng.between(800, 1500),
      rise: rng.between(0, 600),
    }

    run = rng.between(20, 200)
    climb = if rng.chance(0.3) { run + rng.between(-1, 1) } else { rng.between(5, 300) }
    rise = if is_front == (build == :over_shelf) { climb } else { -climb }
    (ear, back, on) = (seating.last_ear(), rng.between(1, 100), rng.between(3, 100))
    speaker = Point { x: ear.x - back * run, y: ear.y - back * rise + off }
    steps = if is_front { -back - on } else { on }
    corner = Point { x: ear.x + steps * run, y: ear.y + steps * rise }

    // The front wall can't move, so everything else does.
    shift = if is_front and build != :baffle { corner.x } else { 0 }
    seats = Seating { ..seating, first_row: FirstRow.of(seating.first_row - shift) else continue }
    moved = Point { ..speaker, x: speaker.x - shift }
    extent = rng.between(500, 3000)
    return around(Point { ..corner, x: corner.x - shift }, build, seats, moved, extent)
      else continue
  }
}

// This is none if the parts don't fit together.
fn around(corner: Point, build: Build, seating: Seating, speaker: Point, extent: Int) -> Scene? {
  (x, y, is_front) = (corner.x, corner.y, corner.x < speaker.x)
  wall = if is_front { Surface.front_wall } else { Surface.rear_wall }
  flat = if is_front { plaster((x, y), (x + extent, y)) } else { plaster((x - extent, y), (x, y)) }
  upright = if extent % 2 == 0 {
    plaster((x, y), (x, y - extent))
  } else {
    plaster((x, y - extent), (x, y))
  }

  (panels, surfaces): (List<Panel>, (Surface, Surface)) = match build {
    :bare => ([], (:roof, wall))
    :lined_wall | :baffle => ([upright], (:roof, :panel(:a)))
    :lined_roof | :under_shelf | :over_shelf => ([flat], (:panel(:a), wall))
  }

  if y < seating.floor_at(x) { return none }
  plan = Plan {
    length: try Length.of(if is_front or build == :baffle { 45_000 } else { x }),
    height: try Height.of(if build is :under_shelf | :over_shelf { 18_000 } else { y }),
    seating,
    positions: only(speaker),
    panels,
  }

  Scene { hall: try Hall.of(plan), corner, level: surfaces.0, upright: surfaces.1 }
}

type Millimeters = Int where -12 <= it <= 12

// The tracer can't follow a ray right into a corner, so it listens 0.1 mm farther from the line.
test "any square corner sends one reflection to a row, with the figures of those beside it" (
  build: Build,
  is_front: Bool,
  off: Millimeters?,
  seed: Int,
) {
  set_time_limit(120s)
  Scene { hall, level, upright, .. } = scene(build, is_front, off else 0, seed)
  row = last_row(hall)
  traced = Model(hall)
    .arrivals(place_of(row.ear) + Place { x: 0.0, y: if (off else 0) < 0 { 1e-4 } else { -1e-4 } })
    .filter(it => it.surfaces.has(level) and it.surfaces.has(upright))
  expect traced.size == 1

  // Nor may it come back again by way of a surface that the panel hides.
  paths = row.heard.filter(
    path => path.second is not none
      and path.contacts()
        .all(it => traced[0].stops[1..3].any(stop => distance(stop, place_of(it.spot)) < 0.02))
  )
  expect paths.size == 1 and paths[0].strikes(level) and paths[0].strikes(upright)
  expect (F64(paths[0].delay.units) / 10.0 - traced[0].delay).abs() < 0.051
  expect (F64(paths[0].level.units) / 10.0 - traced[0].level).abs() < 0.08
}

// Unfolded, the path is a straight line to the ear's image behind the corner.
test "in or beside any square corner, the blame goes to the surface that's met more squarely" (
  build: Build,
  is_front: Bool,
  off: Millimeters?,
  seed: Int,
) {
  Scene { hall, corner, level, upright } = scene(build, is_front, off else 0, seed)
  row = last_row(hall)
  way = place_of(corner) * 2.0 - place_of(row.ear) - place_of(speaker_in(hall))
  is_steep = way.y.abs() > way.x.abs() + 1e-9
  paths = row.heard.filter(path => path.strikes(level) and path.strikes(upright))
  expect paths.map(path => path.culprit()) == [if is_steep { level } else { upright }]
}

// The speaker and the last ear are 45° below the corner, until the speaker is raised by `off`.
test "sound that meets both surfaces of a corner alike is blamed on the upright one" {
  (off, blamed) = each((0, Surface.front_wall), (1, :front_wall), (-1, :roof))
  seating = Seating { rows: 2, first_row: 6000, spacing: 1000, rise: 0 }
  speaker = Point { x: 3000, y: 5200 + off }
  row = last_row(Plan { length: 20_000, height: 8200, seating, positions: only(speaker) })
  paths = row.heard.filter(path => path.strikes(:roof) and path.strikes(:front_wall))
  expect paths.map(path => path.culprit()) == [blamed]
}
