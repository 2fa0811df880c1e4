// Sound that goes right into a square corner, or within a few millimeters of one.
import ./hall { Hall, Plan }
import ./halls { panel_at }
import ./panel { Finish, Panel }
import ./seating { Seating }
import ./segment { Point }
import ./surface { Surface }
import ./survey { Row, survey }
import ./verdict { Limits }

// Row 17's ear is at (22, 6), on the line from a speaker at (2, 2) to the corner at (42, 10).
fn long_hall(height: Int, speaker_up: Int, panels: List<Panel>, rear_wall: Finish) -> Hall {
  seating = Seating { rows: 17, first_row: 6000, spacing: 1000, rise: 300 }
  speaker = Point { x: 2000, y: speaker_up }
  Hall.of(Plan { length: 42_000, height, seating, speaker, panels, rear_wall })
    else panic("it fits")
}

fn plaster(front: (Int, Int), rear: (Int, Int)) -> Panel {
  Panel { ..panel_at(:a, front, rear), finish: :plaster }
}

fn last_row(hall: Hall) -> Row { survey(hall, Limits {})[hall.seating.rows - 1] }

test "an echo comes back once from where a level panel touches the rear wall" {
  panel = plaster((34_000, 10_000), (42_000, 10_000))
  row = last_row(long_hall(12_000, each(1990, 2010, 2000), [panel], :plaster))
  expect row.verdict is :echo(_, path) and path.delay == 118.9
  expect row.heard.filter(it => it.delay == 118.9).map(it => it.level) == [-12.6]
}

test "an echo comes back once from where a wall's lining touches the roof" {
  lining = plaster((42_000, 4800), (42_000, 10_000))
  row = last_row(long_hall(10_000, each(1990, 2010, 2000), [lining], :absorber))
  expect row.verdict is :echo(_, path) and path.delay == 118.9
  expect row.heard.filter(it => it.delay == 118.9).map(it => it.level) == [-9.8]
}
