// The things in a hall that sound can strike.
import ./arc { Arc }
import ./hall { Hall, Plan }
import ./panel { Finish, Letter, Names, Panel }
import ./segment { Point, Segment }
import ./vector { Vector }

pub type Surface = front_wall | roof | rear_wall | floor | panel(Letter)

pub fn Surface.label(self, names: Names) -> Text {
  match self {
    :front_wall => "Front wall"
    :roof => "Roof"
    :rear_wall => "Rear wall"
    :floor => "Floor"
    :panel(letter) => names.label(letter)
  }
}

// The name as it's written inside a sentence.
pub fn Surface.phrase(self, names: Names) -> Text {
  if self is :panel(_) { @label(names) } else { "the {@label(names).lower_ascii()}" }
}

// The harm to rule out is a warning that could be taken for another surface's.
pub proof fn no_two_surfaces_read_alike(one: Surface, other: Surface, names: Names) {
  require one != other
  claim one.label(names) != other.label(names)
  claim one.phrase(names) != other.phrase(names)
}

// The wall or the roof that a panel lines. Its size is in meters.
pub data Backing { size: F64, finish: Finish }

pub data Reflector { surface: Surface, arc: Arc, finish: Finish, backing: Backing? = none }

// Whether the hall has this surface, and it's one that reflects.
pub spec fn reflects_in(surface: Surface, plan: Plan) -> Bool {
  match surface {
    :front_wall | :roof | :rear_wall => true
    :floor => false
    :panel(letter) => any panel in plan.panels { panel.letter == letter }
  }
}

// The floor isn't among these, since carpet and people soak up what reaches it.
pub fn reflectors(plan: Plan) -> List<Reflector> {
  claim result.size == 3 + plan.panels.size
  claim is_flat(result[0], :front_wall, front_wall(plan), plan.front_wall)
  claim is_flat(result[1], :roof, roof(plan), plan.roof)
  claim is_flat(result[2], :rear_wall, rear_wall(plan), plan.rear_wall)
  claim every i, panel in plan.panels {
    result[3 + i].surface == :panel(panel.letter)
      and result[3 + i].finish == panel.finish
      and identical(result[3 + i].arc, panel.arc())
      and identical(result[3 + i].backing, backing_of(panel, plan))
  }

  claim every it in result { reflects_in(it.surface, plan) }

  var found: List<Reflector> = [
    flat(:front_wall, front_wall(plan), plan.front_wall),
    flat(:roof, roof(plan), plan.roof),
    flat(:rear_wall, rear_wall(plan), plan.rear_wall),
  ]
  for panel in plan.panels {
    found.push(Reflector {
      surface: :panel(panel.letter),
      arc: panel.arc(),
      finish: panel.finish,
      backing: backing_of(panel, plan),
    })
  }

  found
}

// A flat panel lines a wall or the roof if it runs along it, at most this many millimeters away.
const lining_gap = 100

fn backing_of(panel: Panel, plan: Plan) -> Backing? {
  (line, finish) = match panel.arc().stance() {
    :level if plan.height - panel.front.y <= lining_gap => (roof(plan), plan.roof)
    :upright if panel.front.x <= lining_gap => (front_wall(plan), plan.front_wall)
    :upright if plan.length - panel.front.x <= lining_gap => (rear_wall(plan), plan.rear_wall)
    else => return none
  }

  Backing { size: Vector.of(line.from).distance_to(Vector.of(line.to)), finish }
}

spec fn is_flat(it: Reflector, surface: Surface, line: Segment, finish: Finish) -> Bool {
  it.surface == surface
    and it.finish == finish
    and it.backing is none
    and identical(it.arc, Arc(Vector.of(line.from), Vector.of(line.to)))
}

fn flat(surface: Surface, line: Segment, finish: Finish) -> Reflector {
  Reflector { surface, arc: Arc(Vector.of(line.from), Vector.of(line.to)), finish }
}

pub fn front_wall(plan: Plan) -> Segment {
  Segment { from: Point { x: 0, y: plan.seating.floor_at(0) }, to: Point { x: 0, y: plan.height } }
}

pub fn roof(plan: Plan) -> Segment {
  Segment { from: Point { x: 0, y: plan.height }, to: Point { x: plan.length, y: plan.height } }
}

pub fn rear_wall(plan: Plan) -> Segment {
  foot = Point { x: plan.length, y: plan.seating.floor_at(plan.length) }
  Segment { from: Point { x: plan.length, y: plan.height }, to: foot }
}

// The harm to rule out is a gap in the shell, which the other claims would take as it is. The walls
// stand upright on the ends of the floor, and the roof joins their tops.
pub proof fn the_shell_is_closed(hall: Hall) {
  claim if hall.seating.floor(hall.length) returns floor {
    floor.first() == front_wall(hall).from and floor.last() == rear_wall(hall).to
  }

  claim front_wall(hall).to == roof(hall).from and roof(hall).to == rear_wall(hall).from
  claim roof(hall).from == Point { x: 0, y: hall.height }
  claim roof(hall).to == Point { x: hall.length, y: hall.height }
}
