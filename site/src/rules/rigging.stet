// Adding, removing and aiming panels.
import ./floor { changed_to, sinks_nothing }
import ./hall { Hall, Plan, headroom }
import ./panel { Letter, Panel, longest, shortest }
import ./segment { Point }
import ./vector { Vector, meters, millimeters }

const new_length = 3000

pub fn free_letter(plan: Plan) -> Letter? {
  Letter.all.first_where(letter => plan.panel(letter) is none)
}

// Hangs a flat panel where people can walk under it, where it overlaps the others least, and as
// near to three quarters of the way up as it can. This is none if there's no letter or no room for
// it above the floor.
pub fn with_new_panel(hall: Hall) -> Hall? {
  claim if result is some(found) { sinks_nothing(hall, found) }

  letter = try free_letter(hall)
  var choices = List<Panel>()
  for y in 3000..hall.height by 250 {
    for x in 2000..=hall.length - new_length by 500 {
      choices.push(Panel { letter, front: Point { x, y }, rear: Point { x: x + new_length, y } })
    }
  }

  choices.sort_by(
    panel => (
      lack_of_headroom(panel, hall),
      overlap(panel, hall.panels),
      (panel.front.y - hall.height * 3 / 4).abs(),
    )
  )
  for panel in choices {
    if changed_to(hall, with_another(hall, panel)) is some(found) { return found }
  }

  none
}

fn with_another(plan: Plan, panel: Panel) -> Plan { Plan { ..plan, panels: plan.panels + [panel] } }

// The floor only drops at the stage's edge, so under a level panel it's highest at one end.
fn lack_of_headroom(panel: Panel, plan: Plan) -> Int {
  floor = max(plan.seating.floor_at(panel.front.x), plan.seating.floor_at(panel.rear.x))
  max(floor + headroom - panel.front.y, 0)
}

// How much of a panel is above or below the others, or within half a meter of being so.
fn overlap(panel: Panel, others: [Panel]) -> Int {
  others.sum(
    other => max(min(panel.rear.x, other.rear.x) - max(panel.front.x, other.front.x) + 500, 0)
  )
}

pub fn without_panel(plan: Plan, letter: Letter) -> Plan {
  Plan { ..plan, panels: plan.panels.filter(panel => panel.letter != letter) }
}

// Tilts a panel about its middle, so that the middle reflects the speaker to the ear.
pub fn aimed(panel: Panel, speaker: Point, ear: Point) -> Panel {
  claim (result.chord() - panel.chord()).abs() < 10
  claim not is_turned_around(panel, result)

  apex = panel.arc().apex
  facing = ((Vector.of(speaker) - apex).unit() + (Vector.of(ear) - apex).unit()).unit()

  // A panel that's below both people has to reflect with its top.
  down = if facing.y > 0.0 { -facing } else { facing }
  middle = apex - down * meters(panel.bulge)
  to_front = down.turned_right() * panel.arc().half_chord
  choices = centimeters_around(middle + to_front).flat_map(
    front => centimeters_around(middle - to_front)
      .map(rear => Panel { ..panel, front, rear }.eased())
  )

  // Moving an end by a few millimeters can make a panel too short or too long, and tilts a short
  // one enough to miss. So this takes the best aim among those that keep the panel's length and
  // its middle within a centimeter.
  best = choices.min_by(
    it => (
      not (shortest <= it.chord() <= longest),
      max((it.chord() - panel.chord()).abs(), 10),
      max(millimeters(it.arc().apex.distance_to(apex)), 9),
      it.bulge != panel.bulge,
      it.arc().reflect(0.0, Vector.of(speaker)).miss(Vector.of(ear)).abs().ordered_bits(),
    )
  )
  best else panic("there are sixteen choices")
}

// Whether the two bulge in directions that are over 90° apart.
spec fn is_turned_around(before: Panel, after: Panel) -> Bool {
  along = (before.rear.x - before.front.x) * (after.rear.x - after.front.x)
    + (before.rear.y - before.front.y) * (after.rear.y - after.front.y)
  along * before.bulge * after.bulge < 0
}

// The harm to rule out is a panel that creeps or shrinks as Aim is clicked again.
pub proof fn aiming_again_changes_nothing(panel: Panel, speaker: Point, ear: Point) {
  claim if aimed(panel, speaker, ear) returns once {
    if aimed(once, speaker, ear) returns twice { twice == once }
  }
}

// The corners of the square centimeter that a place is in.
fn centimeters_around(place: Vector) -> List<Point> {
  (x, y) = ((place.x * 100.0).floor(), (place.y * 100.0).floor())
  [(x, y), (x + 1.0, y), (x, y + 1.0), (x + 1.0, y + 1.0)].map(
    corner => (Vector { x: corner.0, y: corner.1 } / 100.0).nearest_point()
  )
}
