// The echo warnings: each surface that's to blame for an echo from each position, and the rows that
// hear it.
import ./hall { Hall, Plan }
import ./position { Number }
import ./ruling { rulings }
import ./service { rows_served_by }
import ./surface { Surface, reflectors, reflects_in }
import ./survey { Survey, SurveyRow }
import ./verdict { Limits, echoes, is_fair }

pub data Warning { surface: Surface, position: Number, rows: List<Int> }

spec fn hears_echo_from(surface: Surface, row: SurveyRow, limits: Limits) -> Bool {
  any path in row.heard { echoes(path, limits) and path.culprit() == surface }
}

// The numbers are those of the rows that hear an echo from the surface, all of them and no others.
spec fn lists_echoes(numbers: [Int], surface: Surface, rows: [SurveyRow], limits: Limits) -> Bool {
  numbers == rows.filter(row => hears_echo_from(surface, row, limits)).map(row => row.number)
}

spec fn is_listed(row: SurveyRow, surface: Surface, position: Number, all: [Warning]) -> Bool {
  any it in all {
    it.surface == surface and it.position == position and it.rows.has(row.number)
  }
}

// A warning lists just the rows that hear its surface's echo from its own position.
spec fn is_earned(it: Warning, surveys: [Survey], limits: Limits) -> Bool {
  it.rows.size > 0 and any own in surveys {
    own.position == it.position and lists_echoes(it.rows, it.surface, own.rows, limits)
  }
}

// Every row that hears this surface's echo from any position is listed under the two.
spec fn lists_all(surface: Surface, surveys: [Survey], limits: Limits, all: [Warning]) -> Bool {
  every own in surveys {
    every row in own.rows {
      if hears_echo_from(surface, row, limits) { is_listed(row, surface, own.position, all) }
    }
  }
}

// These are in order of surface, and then in the order of the surveys.
pub fn warnings(plan: Plan, surveys: [Survey], limits: Limits) -> List<Warning> {
  claim every it in result { is_earned(it, surveys, limits) }
  claim every surface: Surface {
    if reflects_in(surface, plan) { lists_all(surface, surveys, limits, result) }
  }

  surfaces = reflectors(plan).map(it => it.surface)
  var all = List<Warning>()
  for at, surface in surfaces {
    invariant every earlier in surfaces[..at] { lists_all(earlier, surveys, limits, all) }

    all.append(warnings_about(surface, surveys, limits))
  }

  all
}

fn warnings_about(surface: Surface, surveys: [Survey], limits: Limits) -> List<Warning> {
  claim every it in result { is_earned(it, surveys, limits) }
  claim lists_all(surface, surveys, limits, result)

  surveys
    .map(own => Warning {
      surface,
      position: own.position,
      rows: rows_served_by(surface, :echo, own, limits),
    })
    .filter(warning => not warning.rows.is_empty())
}

// The harm to rule out is a list of warnings that contradicts the verdicts beside it. A row with an
// echo is listed under the surface and the position that its verdict names, and no other row is
// listed at all.
pub proof fn warnings_match_verdicts(hall: Hall, limits: Limits) {
  claim if survey.surveys(hall, limits) returns surveys {
    if rulings(surveys) returns standing {
      if warnings(hall, surveys, limits) returns all {
        every it in standing { agrees(it.deciding, all) }
      }
    }
  }

  surveys = survey.surveys(hall, limits)
  standing = rulings(surveys)
  all = warnings(hall, surveys, limits)
  prove every own in surveys { is_well_judged(own, hall, limits) }
  prove every i, it in standing { agrees(it.deciding, all) } by {
    row = it.deciding
    prove row.number == i + 1
    if row.verdict is :echo(culprit, _) {
      // The strongest echo is one that the row hears, from a surface that the hall has.
      prove hears_echo_from(culprit, row, limits) and reflects_in(culprit, hall)
    } else {
      // An echo from any position would have decided the row.
      prove every own in surveys { own.rows[i].verdict is not :echo(_, _) }
      prove every warning in all { not warning.rows.has(row.number) } by {
        prove every own in surveys {
          if lists_echoes(warning.rows, warning.surface, own.rows, limits) {
            not warning.rows.has(i + 1)
          }
        } by {
          if lists_echoes(warning.rows, warning.surface, own.rows, limits) {
            is_left_out(warning, own.rows, i, limits)
          }
        }
      }
    }
  }
}

spec fn is_well_judged(own: Survey, plan: Plan, limits: Limits) -> Bool {
  own.rows.size == plan.seating.rows and every i, row in own.rows {
    row.number == i + 1
      and row.position == own.position
      and is_fair(row.verdict, row.heard, limits)
      and if row.verdict is :echo(culprit, _) { reflects_in(culprit, plan) }
  }
}

spec fn agrees(row: SurveyRow, all: [Warning]) -> Bool {
  match row.verdict {
    :echo(culprit, _) => is_listed(row, culprit, row.position, all)
    :helped(_) | :nothing => every warning in all { not warning.rows.has(row.number) }
  }
}

proof fn is_left_out(warning: Warning, rows: [SurveyRow], at: Int, limits: Limits) {
  require every i, row in rows { row.number == i + 1 }
  require 0 <= at < rows.size, not hears_echo_from(warning.surface, rows[at], limits)
  require lists_echoes(warning.rows, warning.surface, rows, limits)
  claim not warning.rows.has(at + 1)
}
