// Giving a panel the name that's been typed for it.
import ./change { checked, refusal, sinks_nothing }
import ./design { Design }
import ./name { Name, longest_name }
import ./panel { Letter }

// Fails with a Refusal if the name is too long.
pub fn renamed(design: Design, letter: Letter, typed: Str) -> Design {
  claim if succeeds { sinks_nothing(design.hall, result.hall) }
  claim match Name.read(typed) {
    none => fails
    some(name) => succeeds
      and result.hall == design.hall.with_name(letter, name)
      and result.limits == design.limits
  }

  name = Name.read(typed) else fail refusal("A name has at most {longest_name} characters.")
  Design { ..design, hall: checked(design.hall, design.hall.with_name(letter, name)) }
}
