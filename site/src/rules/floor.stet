// How far a panel is above the stage and the steps.
import ./hall { Plan }
import ./panel { Panel }
import ./segment { Segment }

// The least height of a panel above the floor that's right below it. This is negative if it's sunk.
// A straight piece comes closest to the floor at one of its own ends, or over the edge of a step.
pub fn headroom(panel: Panel, plan: Plan) -> Int {
  edges = plan.seating.floor(plan.length).map(corner => corner.x)
  var least = plan.height
  for piece in panel.pieces() {
    for end in [piece.from, piece.to] { least = min(least, end.y - plan.seating.floor_at(end.x)) }
    for x in edges {
      least = min(least, (height_over(piece, x) else continue) - plan.seating.floor_at(x))
    }
  }

  least
}

fn height_over(piece: Segment, x: Int) -> Int? {
  (from, to) = (piece.from, piece.to)
  if x <= min(from.x, to.x) or x >= max(from.x, to.x) { return none }
  from.y + (to.y - from.y) * (x - from.x) / (to.x - from.x)
}
