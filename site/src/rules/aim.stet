// Tilting a panel so that it sends the speaker's sound to a row.
import ./panel { Panel, longest, shortest }
import ./segment { Point }
import ./vector { Vector, meters, millimeters }

// Tilts a panel about its middle, so that the middle reflects the speaker to the ear. One that's
// already aimed stays as it is, since rounding its ends again would wear it down.
pub fn aimed(panel: Panel, speaker: Point, ear: Point) -> Panel {
  claim (result.chord() - panel.chord()).abs() < 10
  claim not is_turned_around(panel, result)
  claim result == panel or (is_aimed(result, speaker, ear) and not is_aimed(panel, speaker, ear))

  if is_aimed(panel, speaker, ear) { return panel }
  apex = panel.arc().apex
  facing = facing_at(apex, speaker, ear)

  // Either face may do the reflecting, whichever takes the smaller turn.
  choices = (tilts_of(panel, facing) + tilts_of(panel, -facing)).filter(
    it => keeps_length(panel, it) and is_aimed(it, speaker, ear)
  )

  // Moving an end by a few millimeters tilts a short panel enough to miss. So this takes the best
  // aim among those that keep the panel's bulge, and its middle within a centimeter.
  best = choices.min_by(
    it => (
      it.bulge.abs() != panel.bulge.abs(),
      max(millimeters(it.arc().apex.distance_to(apex)), 9),
      it.arc().reflect(0.0, Vector.of(speaker)).miss(Vector.of(ear)).abs().ordered_bits(),
    )
  )
  best else panel
}

// The way that a mirror at this place has to face, with one side or the other.
fn facing_at(place: Vector, speaker: Point, ear: Point) -> Vector {
  (back, onward) = ((Vector.of(speaker) - place).unit(), (Vector.of(ear) - place).unit())

  // Both give the same line, but the sum vanishes right between the two people.
  (if back.dot(onward) < 0.0 { (onward - back).turned_right() } else { back + onward }).unit()
}

// How far out of line whole centimeters may have to leave a panel's ends, in meters. That's just
// over half a centimeter, or half its diagonal if a limit rules out the shorter or longer choices.
fn rounding_of(panel: Panel) -> F64 {
  least = max(shortest, 4 * panel.bulge.abs())
  if least + 15 <= panel.chord() <= longest - 15 { 0.0052 } else { 0.0075 }
}

// Whether the panel is off its aim by no more than rounding explains. That tilts it, and also
// moves its middle to where a slightly different tilt is needed.
fn is_aimed(panel: Panel, speaker: Point, ear: Point) -> Bool {
  arc = panel.arc()
  nearest = min(arc.apex.distance_to(Vector.of(speaker)), arc.apex.distance_to(Vector.of(ear)))
  error = arc.normal_at(0.0).cross(facing_at(arc.apex, speaker, ear)).abs()
  error <= rounding_of(panel) * (1.0 / (2.0 * arc.half_chord) + 1.0 / nearest)
}

// The panel with its underside facing this way, and its ends rounded in each way that they can be.
fn tilts_of(panel: Panel, down: Vector) -> List<Panel> {
  claim every it in result { not is_turned_around(panel, it) }

  middle = panel.arc().apex - down * meters(panel.bulge)
  to_front = down.turned_right() * panel.arc().half_chord
  centimeters_around(middle + to_front).flat_map(
    front => centimeters_around(middle - to_front).filter_map(rear => turned_to(panel, front, rear))
  )
}

// The panel with its ends moved to these places, unless that turns it by over 90°.
fn turned_to(panel: Panel, front: Point, rear: Point) -> Panel? {
  claim if result is some(it) { not is_turned_around(panel, it) }

  (run, climb) = (panel.rear.x - panel.front.x, panel.rear.y - panel.front.y)
  if run * (rear.x - front.x) + climb * (rear.y - front.y) < 0 { return none }
  Panel { ..panel, front, rear }.front_first().eased()
}

// Chords are rounded to a millimeter, so two that differ by 10 could be over a centimeter apart.
fn keeps_length(before: Panel, after: Panel) -> Bool {
  shortest <= after.chord() <= longest and (after.chord() - before.chord()).abs() < 10
}

// Whether the two bulge in directions that are over 90° apart.
spec fn is_turned_around(before: Panel, after: Panel) -> Bool {
  opaque

  along = (before.rear.x - before.front.x) * (after.rear.x - after.front.x)
    + (before.rear.y - before.front.y) * (after.rear.y - after.front.y)
  before.bulge != 0
    and after.bulge != 0
    and if (before.bulge > 0) == (after.bulge > 0) { along < 0 } else { along > 0 }
}

// The harm to rule out is a panel that creeps or shrinks as Aim is clicked again.
pub proof fn aiming_again_changes_nothing(panel: Panel, speaker: Point, ear: Point) {
  claim if aimed(panel, speaker, ear) returns once {
    if aimed(once, speaker, ear) returns twice { twice == once }
  }
}

// The corners of the square centimeter that a place is in.
fn centimeters_around(place: Vector) -> List<Point> {
  (x, y) = ((place.x * 100.0).floor(), (place.y * 100.0).floor())
  [(x, y), (x + 1.0, y), (x, y + 1.0), (x + 1.0, y + 1.0)].map(
    corner => (Vector { x: corner.0, y: corner.1 } / 100.0).nearest_point()
  )
}
