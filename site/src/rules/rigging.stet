// Adding and removing panels.
import ./change { changed_to, sinks_nothing }
import ./hall { Hall, Plan, walking_height }
import ./panel { Letter, Panel }
import ./segment { Point }

const new_length = 3000

// The places that are tried for a new panel's front end form a grid, which begins here.
const first_place = Point { x: 2000, y: 3000 }
const step_along = 500
const step_up = 250

// Panels that come this close to being one above the other count as overlapping.
const elbow_room = 500

pub fn free_letter(plan: Plan) -> Letter? {
  Letter.all.first_where(letter => plan.panel(letter) is none)
}

// Hangs a flat panel where people can walk under it, where it overlaps the others least, and as
// near to three quarters of the way up as it can. This is none if there's no letter or no room for
// it above the floor.
pub fn with_new_panel(hall: Hall) -> Hall? {
  claim if result is some(found) { sinks_nothing(hall, found) }

  letter = try free_letter(hall)
  var choices = List<Panel>()
  for y in first_place.y..hall.height by step_up {
    for x in first_place.x..=hall.length - new_length by step_along {
      choices.push(Panel { letter, front: Point { x, y }, rear: Point { x: x + new_length, y } })
    }
  }

  choices.sort_by(
    panel => (
      lack_of_headroom(panel, hall),
      overlap(panel, hall.panels),
      (panel.front.y - hall.height * 3 / 4).abs(),
    )
  )
  for panel in choices {
    if changed_to(hall, with_another(hall, panel)) is some(found) { return found }
  }

  none
}

fn with_another(plan: Plan, panel: Panel) -> Plan { Plan { ..plan, panels: plan.panels + [panel] } }

// The floor only drops at the stage's edge, so under a level panel it's highest at one end.
fn lack_of_headroom(panel: Panel, plan: Plan) -> Int {
  floor = max(plan.seating.floor_at(panel.front.x), plan.seating.floor_at(panel.rear.x))
  max(floor + walking_height - panel.front.y, 0)
}

// How much of a panel is above or below the others, or nearly so.
fn overlap(panel: Panel, others: [Panel]) -> Int {
  others.sum(other => {
    shared = min(panel.rear.x, other.rear.x) - max(panel.front.x, other.front.x)
    max(shared + elbow_room, 0)
  })
}

pub fn without_panel(plan: Plan, letter: Letter) -> Plan {
  Plan { ..plan, panels: plan.panels.filter(panel => panel.letter != letter) }
}
