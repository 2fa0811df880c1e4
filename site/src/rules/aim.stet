// Tilting a panel so that it sends the speaker's sound to a row.
//
// Aim puts a panel's ends on whole centimeters, so the exact tilt can seldom be had. It rounds them
// in every way that it can, and takes the best of the tilts that are close enough.
import ./panel { Panel, longest, shortest }
import ./segment { Point }
import ./vector { Vector, centimeter, meters, millimeters }

// The most that an aim may change a panel's length by, or move its middle by for the sake of a
// better tilt. Distances are rounded to a millimeter, so one of 10 could be over a centimeter.
const leeway = centimeter - 1

// Tilts a panel about its middle, so that the middle reflects the speaker to the ear. One that's
// already aimed stays as it is, since rounding its ends again would wear it down.
pub fn aimed(panel: Panel, speaker: Point, ear: Point) -> Panel {
  claim (result.chord() - panel.chord()).abs() < 10
  claim not is_turned_around(panel, result)
  claim result == panel or (is_aimed(result, speaker, ear) and not is_aimed(panel, speaker, ear))

  if is_aimed(panel, speaker, ear) { return panel }
  apex = panel.arc().apex
  facing = facing_at(apex, speaker, ear)

  // Either face may do the reflecting, whichever takes the smaller turn.
  choices = (tilts_of(panel, facing) + tilts_of(panel, -facing)).filter(
    it => keeps_length(panel, it) and is_aimed(it, speaker, ear)
  )

  // Moving an end by a few millimeters tilts a short panel enough to miss. So among the choices
  // that keep the panel's bulge and its place, this takes the one that misses least.
  best = choices.min_by(it => {
    loses_bulge = it.bulge.abs() != panel.bulge.abs()
    moves_too_far = max(millimeters(it.arc().apex.distance_to(apex)) - leeway, 0)
    miss = it.arc().reflect(0.0, Vector.of(speaker)).miss(Vector.of(ear)).abs()
    (loses_bulge, moves_too_far, miss.ordered_bits())
  })

  best else panel
}

// The harm to rule out is a panel that creeps or shrinks as Aim is clicked again.
pub proof fn aiming_again_changes_nothing(panel: Panel, speaker: Point, ear: Point) {
  claim if aimed(panel, speaker, ear) returns once {
    if aimed(once, speaker, ear) returns twice { twice == once }
  }
}

// Whether the two bulge in directions that are over 90° apart.
spec fn is_turned_around(before: Panel, after: Panel) -> Bool {
  opaque

  along = (before.rear.x - before.front.x) * (after.rear.x - after.front.x)
    + (before.rear.y - before.front.y) * (after.rear.y - after.front.y)
  before.bulge != 0
    and after.bulge != 0
    and if (before.bulge > 0) == (after.bulge > 0) { along < 0 } else { along > 0 }
}

// The way that a mirror at this place has to face, with one side or the other.
fn facing_at(place: Vector, speaker: Point, ear: Point) -> Vector {
  (back, onward) = ((Vector.of(speaker) - place).unit(), (Vector.of(ear) - place).unit())

  // Both give the same line, but the sum vanishes right between the two people.
  (if back.dot(onward) < 0.0 { (onward - back).turned_right() } else { back + onward }).unit()
}

// The panel with its underside facing this way, and its ends rounded in each way that they can be.
fn tilts_of(panel: Panel, down: Vector) -> List<Panel> {
  claim every it in result { not is_turned_around(panel, it) }

  middle = panel.arc().apex - down * meters(panel.bulge)
  to_front = down.turned_right() * panel.arc().half_chord
  centimeters_around(middle + to_front).flat_map(
    front => centimeters_around(middle - to_front).filter_map(rear => turned_to(panel, front, rear))
  )
}

// The corners of the square centimeter that a place is in.
fn centimeters_around(place: Vector) -> List<Point> {
  per_meter = 1.0 / meters(centimeter)
  (x, y) = ((place.x * per_meter).floor(), (place.y * per_meter).floor())
  [(x, y), (x + 1.0, y), (x, y + 1.0), (x + 1.0, y + 1.0)].map(
    corner => (Vector { x: corner.0, y: corner.1 } / per_meter).nearest_point()
  )
}

// The panel with its ends moved to these places, unless that turns it by over 90°.
fn turned_to(panel: Panel, front: Point, rear: Point) -> Panel? {
  claim if result is some(it) { not is_turned_around(panel, it) }

  (run, climb) = (panel.rear.x - panel.front.x, panel.rear.y - panel.front.y)
  if run * (rear.x - front.x) + climb * (rear.y - front.y) < 0 { return none }
  Panel { ..panel, front, rear }.front_first().eased()
}

fn keeps_length(before: Panel, after: Panel) -> Bool {
  shortest <= after.chord() <= longest and (after.chord() - before.chord()).abs() <= leeway
}

// Whether the panel is off its aim by no more than rounding explains. That tilts it, and also
// moves its middle to where a slightly different tilt is needed.
fn is_aimed(panel: Panel, speaker: Point, ear: Point) -> Bool {
  arc = panel.arc()
  nearest = min(arc.apex.distance_to(Vector.of(speaker)), arc.apex.distance_to(Vector.of(ear)))
  error = arc.normal_at(0.0).cross(facing_at(arc.apex, speaker, ear)).abs()
  error <= rounding_of(panel) * (1.0 / (2.0 * arc.half_chord) + 1.0 / nearest)
}

// The diagonal of a square centimeter, which is 14.1 mm, rounded up. Rounding a panel's run and its
// climb to centimeters changes its length by less than this.
const diagonal = 15

// In meters, this is just over half a centimeter.
const usual_rounding = 0.0052

// How far out of line whole centimeters may have to leave a panel's ends, in meters. Near a limit
// on its length the shorter or the longer choices are ruled out, and the rest may be farther off.
fn rounding_of(panel: Panel) -> F64 {
  has_every_choice = panel.shortest_chord() + diagonal <= panel.chord() <= longest - diagonal
  if has_every_choice { usual_rounding } else { meters(diagonal) / 2.0 }
}
