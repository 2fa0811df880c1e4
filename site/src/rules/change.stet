// The rule for every change to a hall: its parts still fit together, and no panel sinks.
import ./floor { headroom }
import ./hall { Hall, Plan }
import ./panel { Letter, Names }

// The plan as a hall, if its parts fit together and changing to it sinks nothing.
pub fn changed_to(before: Plan, after: Plan) -> Hall? {
  claim (result is not none) == (after.flaw() is none and sinks_nothing(before, after))
  claim if result is some(hall) { hall == after }

  hall = try Hall.of(after)
  if newly_sunk(before, hall) is none { hall } else { none }
}

// Why a change wasn't made, as a sentence.
pub data Refusal { reason: Text }

pub fn refusal(reason: Str) -> Refusal { Refusal { reason } }

// The same rule, for a change that's owed a reason. It fails with a Refusal.
pub fn checked(before: Hall, plan: Plan) -> Hall {
  claim succeeds == (plan.flaw() is none and sinks_nothing(before, plan))
  claim if succeeds { result == plan }

  changed_to(before, plan) else fail refusal(reason_against(before, plan))
}

fn reason_against(before: Plan, after: Plan) -> Text {
  (flaw, names) = (after.flaw(), Names(after.panels))

  // A panel that would leave by the bottom of the hall is told of the floor, which it meets first.
  if flaw is none | some(:outside(_)) and newly_sunk(before, after) is some(letter) {
    return "{names.label(letter)} has to stay above the floor."
  }

  (flaw else panic("a plan that sinks nothing is only refused for a flaw")).explanation(names)
}

// Every panel that's in the floor after a change was in it before.
pub spec fn sinks_nothing(before: Plan, after: Plan) -> Bool {
  every panel in after.panels {
    headroom(panel, after) >= 0
      or any was in before.panels { was.letter == panel.letter and headroom(was, before) < 0 }
  }
}

// The first letter whose panel a change would sink. This is a rule about changes and not about a
// Hall, since designs were saved with sunk panels, and those have to open.
fn newly_sunk(before: Plan, after: Plan) -> Letter? {
  claim (result is none) == sinks_nothing(before, after)

  Letter.all.first_where(letter => is_sunk(letter, after) and not is_sunk(letter, before))
}

// Whether the plan has a panel with this letter whose headroom is below zero.
fn is_sunk(letter: Letter, plan: Plan) -> Bool {
  plan.panels.any(panel => panel.letter == letter and headroom(panel, plan) < 0)
}
