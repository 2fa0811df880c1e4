// Adding and removing the speaker's positions.
import ./hall { Hall, Plan }
import ./position { Number, Position, most_positions }
import ./segment { Point }

// A new position stands this much nearer the seats, in millimeters.
const stride = 1000

pub fn free_number(plan: Plan) -> Number? {
  claim match result {
    none => every number in 1..=4 { plan.position(number) is not none }
    some(free) => plan.position(free) is none
      and every lower in 1..free { plan.position(lower) is not none }
  }

  for number in 1..=most_positions {
    if plan.position(number) is none { return number }
  }

  none
}

// The position to add after the one that stands here. This is none if there's no number for it.
pub fn next_position(hall: Hall, from: Point) -> Position? {
  claim (result is none) == (free_number(hall) is none)
  claim if result is some(it) {
    it.number == free_number(hall)
      and it.place.y == from.y
      and it.place.x == min(from.x + 1000, hall.seating.first_row - 2000)
  }

  number = try free_number(hall)
  Position { number, place: Point { ..from, x: min(from.x + stride, hall.seating.stage_edge()) } }
}

// They're put in order, so that a design is the same whichever way its positions came about.
pub fn with_new_position(plan: Plan, position: Position) -> Plan {
  Plan { ..plan, positions: (plan.positions + [position]).sorted_by(it => it.number) }
}

pub fn without_position(plan: Plan, number: Number) -> Plan {
  Plan { ..plan, positions: plan.positions.filter(it => it.number != number) }
}
