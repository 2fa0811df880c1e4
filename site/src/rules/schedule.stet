// The hanging schedule: where each panel goes, and what it does for the rows.
import ./floor { headroom }
import ./hall { Plan, walking_height }
import ./hanger { Hanger, holds, is_rightly_marked }
import ./name { Name }
import ./obstruction { Obstacles }
import ./panel { Letter, Panel }
import ./segment { Point }
import ./service { lists, rows_ever_served_by }
import ./survey { Survey }
import ./vector { Meters, centimeter, in_meters }
import ./verdict { Limits }

pub data Hanging {
  panel: Panel,
  front: Hanger,
  middle: Hanger,
  rear: Hanger,
  // The least height above the stage or the steps that are right below the panel, rounded down.
  headroom: Meters,
  helped_rows: List<Int>,
  echoed_rows: List<Int>,
}

pub table Lowness | label: Str {
  too_low         | "Too low to walk under"
  sunk            | "Sunk in the floor"
}

pub fn Hanging.lowness(self) -> Lowness? {
  claim (result == :sunk) == (@headroom < 0.00)
  claim (result == :too_low) == (0.00 <= @headroom <= 2.39)

  if @headroom < 0 { return :sunk }
  if @headroom < in_meters(walking_height) { :too_low } else { none }
}

pub fn schedule(plan: Plan, surveys: [Survey], limits: Limits) -> List<Hanging> {
  claim result.size == plan.panels.size
  claim every i, it in result {
    it.panel == plan.panels[i]
      and holds(it.front, it.panel.front, plan)
      and holds(it.middle, it.panel.arc().apex.nearest_point(), plan)
      and holds(it.rear, it.panel.rear, plan)
      and 0 <= headroom(it.panel, plan) - it.headroom.units * 10 < 10
  }

  claim every it in result {
    is_rightly_marked(it.front, it.panel.front, it.panel, plan)
      and is_rightly_marked(it.middle, it.panel.arc().apex.nearest_point(), it.panel, plan)
      and is_rightly_marked(it.rear, it.panel.rear, it.panel, plan)
  }

  claim every it in result {
    lists(it.helped_rows, :help, :panel(it.panel.letter), surveys, limits)
      and lists(it.echoed_rows, :echo, :panel(it.panel.letter), surveys, limits)
  }

  obstacles = Obstacles(plan)
  plan.panels.map(panel => Hanging {
    panel,
    front: Hanger(panel.front, panel, obstacles),
    middle: Hanger(panel.arc().apex.nearest_point(), panel, obstacles),
    rear: Hanger(panel.rear, panel, obstacles),
    headroom: Meters.units(headroom(panel, plan).floor_div(centimeter)),
    helped_rows: rows_ever_served_by(:panel(panel.letter), :help, surveys, limits),
    echoed_rows: rows_ever_served_by(:panel(panel.letter), :echo, surveys, limits),
  })
}

// The harm to rule out is a name that changes a figure or a mark, of its own panel or another.
pub proof fn a_name_changes_no_figure(
  plan: Plan,
  letter: Letter,
  name: Name,
  surveys: [Survey],
  limits: Limits,
) {
  claim if schedule(plan, surveys, limits) returns before {
    if schedule(plan.with_name(letter, name), surveys, limits) returns after {
      every i, it in after { it == Hanging { ..before[i], panel: it.panel } }
    }
  }

  named = plan.with_name(letter, name)
  obstruction.a_name_moves_no_obstacle(plan, letter, name)
  prove every point: Point {
    every i, panel in plan.panels {
      Hanger(point, panel, Obstacles(plan)) == Hanger(point, named.panels[i], Obstacles(named))
    }
  }
}
