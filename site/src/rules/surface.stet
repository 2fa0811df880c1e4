// The things in a hall that sound can strike.
import ./arc { Arc }
import ./hall { Plan }
import ./panel { Finish, Letter }
import ./segment { Point, Segment }
import ./vector { Vector }

pub type Surface = front_wall | roof | rear_wall | floor | panel(Letter)

pub fn Surface.label(self) -> Text {
  match self {
    :front_wall => "Front wall"
    :roof => "Roof"
    :rear_wall => "Rear wall"
    :floor => "Floor"
    :panel(letter) => "Panel {letter.capital()}"
  }
}

// The name as it's written inside a sentence.
pub fn Surface.phrase(self) -> Text {
  if self is :panel(_) { @label() } else { "the {@label().lower_ascii()}" }
}

pub data Reflector { surface: Surface, arc: Arc, finish: Finish }

// The floor isn't among these, since carpet and people soak up what reaches it.
pub fn reflectors(plan: Plan) -> List<Reflector> {
  var found: List<Reflector> = [
    flat(:front_wall, front_wall(plan), plan.front_wall),
    flat(:roof, roof(plan), plan.roof),
    flat(:rear_wall, rear_wall(plan), plan.rear_wall),
  ]
  for panel in plan.panels {
    found.push(Reflector { surface: :panel(panel.letter), arc: panel.arc(), finish: panel.finish })
  }

  found
}

fn flat(surface: Surface, line: Segment, finish: Finish) -> Reflector {
  Reflector { surface, arc: Arc(Vector.of(line.from), Vector.of(line.to)), finish }
}

pub fn front_wall(plan: Plan) -> Segment {
  Segment { from: Point { x: 0, y: plan.seating.floor_at(0) }, to: Point { x: 0, y: plan.height } }
}

pub fn roof(plan: Plan) -> Segment {
  Segment { from: Point { x: 0, y: plan.height }, to: Point { x: plan.length, y: plan.height } }
}

pub fn rear_wall(plan: Plan) -> Segment {
  foot = Point { x: plan.length, y: plan.seating.floor_at(plan.length) }
  Segment { from: Point { x: plan.length, y: plan.height }, to: foot }
}
