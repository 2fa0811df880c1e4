// The hanging schedule: where each panel goes, and what it does for the rows.
import fields
import ./floor { headroom }
import ./hall { Plan, walking_height }
import ./name { Name }
import ./obstruction { first_panel_on, misses }
import ./panel { Letter, Names, Panel }
import ./ruling { Survey }
import ./segment { Point, Segment }
import ./service { lists, rows_ever_served_by }
import ./vector { Meters, in_meters }
import ./verdict { Limits }

// A place where a rod holds a panel. The height is above the floor of the first row. The
// figures are rounded here, so the ones that are proved are the ones that are shown.
pub data Hanger {
  along: Meters,
  height: Meters,
  rod: Meters,
  // The lowest of the other panels that the rod touches on its way to the roof.
  meets: Letter?,
}

pub Hanger is fields.Fields

pub fn Hanger.warning(self, names: Names) -> Text? { "Rod meets {names.label(try @meets)}" }

pub data Hanging {
  panel: Panel,
  front: Hanger,
  middle: Hanger,
  rear: Hanger,
  // The least height above the stage or the steps that are right below the panel, rounded down.
  headroom: Meters,
  helped_rows: List<Int>,
  echoed_rows: List<Int>,
}

pub table Lowness | label: Str {
  too_low         | "Too low to walk under"
  sunk            | "Sunk in the floor"
}

pub fn Hanging.lowness(self) -> Lowness? {
  claim (result == :sunk) == (@headroom < 0.00)
  claim (result == :too_low) == (0.00 <= @headroom <= 2.39)

  if @headroom < 0 {
    :sunk
  } else if @headroom < in_meters(walking_height) {
    :too_low
  } else {
    none
  }
}

pub fn schedule(plan: Plan, surveys: [Survey], limits: Limits) -> List<Hanging> {
  claim result.size == plan.panels.size
  claim every i, it in result {
    it.panel == plan.panels[i]
      and holds(it.front, it.panel.front, plan)
      and holds(it.middle, it.panel.arc().apex.nearest_point(), plan)
      and holds(it.rear, it.panel.rear, plan)
      and 0 <= headroom(it.panel, plan) - it.headroom.units * 10 < 10
  }

  claim every it in result {
    is_rightly_marked(it.front, it.panel.front, it.panel, plan)
      and is_rightly_marked(it.middle, it.panel.arc().apex.nearest_point(), it.panel, plan)
      and is_rightly_marked(it.rear, it.panel.rear, it.panel, plan)
  }

  claim every it in result {
    lists(it.helped_rows, :help, :panel(it.panel.letter), surveys, limits)
      and lists(it.echoed_rows, :echo, :panel(it.panel.letter), surveys, limits)
  }

  plan.panels.map(panel => Hanging {
    panel,
    front: hanger(panel.front, panel, plan),
    middle: hanger(panel.arc().apex.nearest_point(), panel, plan),
    rear: hanger(panel.rear, panel, plan),
    headroom: Meters.units(headroom(panel, plan).floor_div(10)),
    helped_rows: rows_ever_served_by(:panel(panel.letter), :help, surveys, limits),
    echoed_rows: rows_ever_served_by(:panel(panel.letter), :echo, surveys, limits),
  })
}

// The harm to rule out is a name that changes a figure or a mark, of its own panel or another.
pub proof fn a_name_changes_no_figure(
  plan: Plan,
  letter: Letter,
  name: Name,
  surveys: [Survey],
  limits: Limits,
) {
  claim if schedule(plan, surveys, limits) returns before {
    if schedule(plan.with_name(letter, name), surveys, limits) returns after {
      every i, it in after { it == Hanging { ..before[i], panel: it.panel } }
    }
  }

  named = plan.with_name(letter, name)
  prove identical(
    plan.panels.map(panel => (panel.letter, panel.pieces())),
    named.panels.map(panel => (panel.letter, panel.pieces())),
  )
  prove every point: Point {
    every i, panel in plan.panels {
      hanger(point, panel, plan) == hanger(point, named.panels[i], named)
    }
  }
}

// The listed place is the point's, to the nearest centimeter, and the listed height and rod add up
// to the roof's height as that's shown.
spec fn holds(it: Hanger, point: Point, plan: Plan) -> Bool {
  (it.along.units * 10 - point.x).abs() <= 5
    and (it.height.units * 10 - point.y).abs() <= 5
    and it.height.units + it.rod.units == in_meters(plan.height).units
}

// A rod is marked exactly when another panel is in its way, and the one that's named is.
spec fn is_rightly_marked(it: Hanger, point: Point, own: Panel, plan: Plan) -> Bool {
  opaque

  rod = Segment { from: point, to: Point { x: point.x, y: plan.height } }
  match it.meets {
    none => every other in plan.panels { other.letter == own.letter or misses(rod, other.pieces()) }
    some(letter) => letter != own.letter
      and any other in plan.panels { other.letter == letter and not misses(rod, other.pieces()) }
  }
}

fn hanger(point: Point, own: Panel, plan: Plan) -> Hanger {
  claim is_rightly_marked(result, point, own, plan)

  height = in_meters(point.y)
  rod = Segment { from: point, to: Point { ..point, y: plan.height } }
  Hanger {
    along: in_meters(point.x),
    height,
    rod: in_meters(plan.height) - height,
    meets: first_panel_on(rod, outlines_besides(own.letter, plan)),
  }
}

fn outlines_besides(own: Letter, plan: Plan) -> List<(Letter, List<Segment>)> {
  plan.panels.map(panel => (panel.letter, panel.pieces())).filter(other => other.0 != own)
}
