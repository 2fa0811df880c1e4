// The stage and the stepped floor. Rows are numbered from 1, and lengths are in millimeters.
import json { Json }
import ./segment { Coordinate, Point }

pub const stage_height = 600
pub const ear_height = 1200

// This much floor is left between the stage and the first row.
const front_aisle = 2000

pub const most_rows = 30

pub type RowCount = Int where 2 <= it <= most_rows

pub type FirstRow = Int
  where 4000 <= it <= 15_000, "The first row is 4 to 15 m from the front wall."

pub type Spacing = Int where 800 <= it <= 1500
pub type Rise = Int where 0 <= it <= 600

pub data Seating { rows: RowCount, first_row: FirstRow, spacing: Spacing, rise: Rise }
pub Seating is Json

pub fn Seating.stage_edge(self) -> Int { @first_row - front_aisle }

pub fn Seating.ear(self, row: Int) -> Point {
  require 1 <= row <= @rows
  claim result.x == @first_row + (row - 1) * @spacing
  claim result.y == (row - 1) * @rise + 1200

  Point { x: @first_row + (row - 1) * @spacing, y: @level_of(row) + ear_height }
}

pub fn Seating.last_ear(self) -> Point { @ear(@rows) }

pub fn Seating.level_of(self, row: Int) -> Int { (row - 1) * @rise }

// A row's step begins in front of its seats, to leave room for legs.
fn Seating.step_of(self, row: Int) -> Int { @ear(row).x - @spacing * 2 / 3 }

pub fn Seating.degrees(self) -> F64 { F64(@rise).atan2(F64(@spacing)).to_degrees() }

// The height of the floor at a distance from the front wall. At a step it's the upper level.
pub fn Seating.floor_at(self, x: Int) -> Int {
  if x <= @stage_edge() { return stage_height }
  @level_of(((x - @step_of(1)) / @spacing + 1).clamp(1, @rows))
}

pub proof fn each_ear_is_over_its_own_step(seating: Seating, row: Int) {
  require 1 <= row <= seating.rows
  claim seating.ear(row).y == seating.floor_at(seating.ear(row).x) + 1200
}

// The corners of the floor, from the front wall to the rear wall.
pub fn Seating.floor(self, hall_length: Coordinate) -> List<Point> {
  claim result.first() == Point { x: 0, y: 600 }
  claim result.last() == Point { x: hall_length, y: (@rows - 1) * @rise }
  claim result.size == 2 * @rows + 2
  claim result[1] == Point { x: @first_row - 2000, y: 600 }

  // After the stage, each row has an upright riser and then a level tread that's under its ear.
  claim every row in 1..=@rows {
    (foot, nose, back) = (result[2 * row - 1], result[2 * row], result[2 * row + 1])
    foot.x == nose.x
      and nose.y == back.y
      and nose.y + 1200 == @ear(row).y
      and nose.x < @ear(row).x
      and (row == @rows or @ear(row).x < back.x)
  }

  var corners: List<Point> = [
    Point { x: 0, y: stage_height },
    Point { x: @stage_edge(), y: stage_height },
    Point { x: @stage_edge(), y: 0 },
  ]
  for row in 2..=@rows {
    corners.push(Point { x: @step_of(row), y: @level_of(row - 1) })
    corners.push(Point { x: @step_of(row), y: @level_of(row) })
  }

  corners.push(Point { x: hall_length, y: @level_of(@rows) })
  corners
}
