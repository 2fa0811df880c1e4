// How far a panel is above the stage and the steps, and the rule that keeps it out of them.
import ./hall { Hall, Plan }
import ./panel { Letter, Panel }
import ./segment { Segment }

// A straight piece comes closest to the floor at one of its own ends, or over the edge of a step.
pub fn clearance(panel: Panel, plan: Plan) -> Int {
  edges = plan.seating.floor(plan.length).map(corner => corner.x)
  var least = plan.height
  for piece in panel.pieces() {
    for end in [piece.from, piece.to] { least = min(least, end.y - plan.seating.floor_at(end.x)) }
    for x in edges {
      least = min(least, (height_over(piece, x) else continue) - plan.seating.floor_at(x))
    }
  }

  least
}

fn height_over(piece: Segment, x: Int) -> Int? {
  (from, to) = (piece.from, piece.to)
  if x <= min(from.x, to.x) or x >= max(from.x, to.x) { return none }
  from.y + (to.y - from.y) * (x - from.x) / (to.x - from.x)
}

// Whether the plan has a panel with this letter whose headroom is below zero.
fn is_sunk(letter: Letter, plan: Plan) -> Bool {
  plan.panels.any(panel => panel.letter == letter and clearance(panel, plan) < 0)
}

// Every panel that's in the floor after a change was in it before.
pub spec fn sinks_nothing(before: Plan, after: Plan) -> Bool {
  every panel in after.panels {
    clearance(panel, after) >= 0
      or any was in before.panels { was.letter == panel.letter and clearance(was, before) < 0 }
  }
}

// The first letter whose panel a change would sink. This is a rule about changes and not about a
// Hall, since designs were saved with sunk panels, and those have to open.
pub fn newly_sunk(before: Plan, after: Plan) -> Letter? {
  claim (result is none) == sinks_nothing(before, after)

  Letter.all.first_where(letter => is_sunk(letter, after) and not is_sunk(letter, before))
}

// The plan as a hall, if its parts fit together and changing to it sinks nothing.
pub fn changed_to(before: Plan, after: Plan) -> Hall? {
  claim (result is not none) == (after.flaw() is none and sinks_nothing(before, after))
  claim if result is some(hall) { hall == after }

  hall = try Hall.of(after)
  if newly_sunk(before, hall) is none { hall } else { none }
}
