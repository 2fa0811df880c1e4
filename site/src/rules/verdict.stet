// Judges a row by the reflections that reach it.
import json { Json }
import ./reflection { Decibels, Milliseconds, Reflection }
import ./surface { Surface }

pub type DelayLimit = Milliseconds where 1 <= it <= 150
pub type LevelLimit = Decibels where -30 <= it <= 6

pub data Limits {
  helpful_within: DelayLimit = 30,
  helpful_from: LevelLimit = -8,
  echo_after: DelayLimit = 50,
  echo_from: LevelLimit = -14,
} where helpful_within <= echo_after, "Echoes can't begin before helpful reflections end."

pub Limits is Json

pub table Effect | label: Str {
  helpful        | "Helpful"
  echo           | "Echo"
  in_between     | "In between"
  faint          | "Too faint"
}

pub fn Effect.matters(self) -> Bool { self is :helpful | :echo }

pub fn Limits.effect_of(self, reflection: Reflection) -> Effect {
  claim (result == :helpful) == helps(reflection, self)
  claim (result == :echo) == echoes(reflection, self)

  if reflection.delay <= @helpful_within {
    if reflection.level >= @helpful_from { :helpful } else { :faint }
  } else if reflection.delay > @echo_after {
    if reflection.level >= @echo_from { :echo } else { :faint }
  } else {
    :in_between
  }
}

pub spec fn helps(reflection: Reflection, limits: Limits) -> Bool {
  reflection.delay <= limits.helpful_within and reflection.level >= limits.helpful_from
}

pub spec fn echoes(reflection: Reflection, limits: Limits) -> Bool {
  reflection.delay > limits.echo_after and reflection.level >= limits.echo_from
}

// An echo can't be written down without the surface that's responsible for it.
pub type Verdict =
  | helped(strongest: Reflection)
  | echo(culprit: Surface, strongest: Reflection)
  | nothing

pub type Kind = helped | echo | nothing

pub fn Verdict.kind(self) -> Kind {
  match self {
    :helped(_) => :helped
    :echo(_, _) => :echo
    :nothing => :nothing
  }
}

// Whether this is the verdict that the limits call for. An echo outranks any amount of help.
pub spec fn is_fair(verdict: Verdict, heard: [Reflection], limits: Limits) -> Bool {
  match verdict {
    :echo(culprit, strongest) => heard.has(strongest)
      and echoes(strongest, limits)
      and strongest.strikes(culprit)
      and culprit == strongest.culprit()
      and every other in heard {
        if echoes(other, limits) { other.level <= strongest.level }
      }
    :helped(strongest) => heard.has(strongest)
      and helps(strongest, limits)
      and every other in heard {
        not echoes(other, limits) and if helps(other, limits) { other.level <= strongest.level }
      }
    :nothing => every other in heard { not echoes(other, limits) and not helps(other, limits) }
  }
}

pub fn judge(heard: [Reflection], limits: Limits) -> Verdict {
  claim is_fair(result, heard, limits)

  if strongest_with(:echo, heard, limits) is some(echo) { return :echo(echo.culprit(), echo) }
  if strongest_with(:helpful, heard, limits) is some(help) { return :helped(help) }
  :nothing
}

fn strongest_with(effect: Effect, heard: [Reflection], limits: Limits) -> Reflection? {
  heard
    .filter(reflection => limits.effect_of(reflection) == effect)
    .max_by(reflection => reflection.level)
}

// The harm to rule out is a row that passes although it hears an echo. If a row is warned of one,
// then it's still warned when it hears anything else as well, or under stricter limits for echoes.
pub proof fn an_echo_is_never_hidden(
  heard: [Reflection],
  limits: Limits,
  more: [Reflection],
  stricter: Limits,
) {
  require every reflection in heard { more.has(reflection) }
  require stricter.echo_after <= limits.echo_after, stricter.echo_from <= limits.echo_from
  claim if judge(heard, limits) is :echo(_, _) { judge(more, stricter) is :echo(_, _) }
}
