// The rods that hold a panel: their figures, and the mark on one that meets another panel.
import fields
import ./hall { Plan }
import ./obstruction { Obstacles, misses }
import ./panel { Letter, Names, Panel }
import ./segment { Point, Segment }
import ./vector { Meters, in_meters }

// A place where a rod holds a panel. The height is above the floor of the first row. The
// figures are rounded here, so the ones that are proved are the ones that are shown.
pub data Hanger {
  along: Meters,
  height: Meters,
  rod: Meters,
  // The lowest of the other panels that the rod touches on its way to the roof.
  meets: Letter?,
}

pub Hanger is fields.Fields

pub fn Hanger.warning(self, names: Names) -> Text? { "Rod meets {names.label(try @meets)}" }

// The listed place is the point's, to the nearest centimeter, and the listed height and rod add up
// to the roof's height as that's shown.
pub spec fn holds(it: Hanger, point: Point, plan: Plan) -> Bool {
  (it.along.units * 10 - point.x).abs() <= 5
    and (it.height.units * 10 - point.y).abs() <= 5
    and it.height.units + it.rod.units == in_meters(plan.height).units
}

// A rod is marked exactly when another panel is in its way, and the one that's named is.
pub spec fn is_rightly_marked(it: Hanger, point: Point, own: Panel, plan: Plan) -> Bool {
  opaque

  rod = Segment { from: point, to: Point { x: point.x, y: plan.height } }
  match it.meets {
    none => every other in plan.panels { other.letter == own.letter or misses(rod, other.pieces()) }
    some(letter) => letter != own.letter
      and any other in plan.panels { other.letter == letter and not misses(rod, other.pieces()) }
  }
}

pub fn Hanger.new(point: Point, own: Panel, obstacles: Obstacles) -> Hanger {
  claim is_rightly_marked(result, point, own, obstacles.plan)

  (roof, height) = (obstacles.plan.height, in_meters(point.y))
  Hanger {
    along: in_meters(point.x),
    height,
    rod: in_meters(roof) - height,
    meets: obstacles.other_panel_on(
      Segment { from: point, to: Point { ..point, y: roof } },
      own.letter,
    ),
  }
}
