// The echo warnings: each surface that's to blame for an echo, and the rows that hear it.
import ./hall { Plan }
import ./position { Position }
import ./surface { Surface, reflectors, reflects_in }
import ./survey { Row, survey }
import ./verdict { Limits, echoes, is_fair }

pub data Warning { key surface: Surface, rows: List<Int> }

spec fn hears_echo_from(surface: Surface, row: Row, limits: Limits) -> Bool {
  any path in row.heard { echoes(path, limits) and path.culprit() == surface }
}

// The numbers are those of the rows that hear an echo from the surface, all of them and no others.
pub spec fn lists_echoes(numbers: [Int], surface: Surface, rows: [Row], limits: Limits) -> Bool {
  numbers == rows.filter(row => hears_echo_from(surface, row, limits)).map(row => row.number)
}

pub fn rows_echoed_by(surface: Surface, rows: [Row], limits: Limits) -> List<Int> {
  claim lists_echoes(result, surface, rows, limits)

  rows
    .filter(
      row => row.heard.any(path => limits.effect_of(path) == :echo and path.culprit() == surface)
    )
    .map(row => row.number)
}

spec fn is_listed(row: Row, surface: Surface, all: [Warning]) -> Bool {
  any warning in all { warning.surface == surface and warning.rows.has(row.number) }
}

pub fn warnings(plan: Plan, rows: [Row], limits: Limits) -> List<Warning> {
  claim every it in result {
    it.rows.size > 0 and lists_echoes(it.rows, it.surface, rows, limits)
  }

  claim every row in rows {
    every surface: Surface {
      if reflects_in(surface, plan) and hears_echo_from(surface, row, limits) {
        is_listed(row, surface, result)
      }
    }
  }

  reflectors(plan)
    .map(it => Warning { surface: it.surface, rows: rows_echoed_by(it.surface, rows, limits) })
    .filter(warning => not warning.rows.is_empty())
}

// The harm to rule out is a list of warnings that contradicts the verdicts beside it. A row with an
// echo is listed under the surface that its verdict names, and no other row is listed at all.
pub proof fn warnings_match_verdicts(plan: Plan, position: Position, limits: Limits) {
  claim if survey(plan, position, limits) returns rows {
    if warnings(plan, rows, limits) returns all {
      every row in rows { agrees(row, all) }
    }
  }

  rows = survey(plan, position, limits)
  all = warnings(plan, rows, limits)
  prove every i, row in rows { agrees(row, all) } by {
    prove is_fair(row.verdict, row.heard, limits)
    if row.verdict is :echo(culprit, _) {
      // The strongest echo is one that the row hears, from a surface that the hall has.
      prove hears_echo_from(culprit, row, limits) and reflects_in(culprit, plan)
    } else {
      prove every warning in all { not warning.rows.has(row.number) } by {
        is_left_out(warning, rows, i, limits)
      }
    }
  }
}

spec fn agrees(row: Row, all: [Warning]) -> Bool {
  match row.verdict {
    :echo(culprit, _) => is_listed(row, culprit, all)
    :helped(_) | :nothing => every warning in all { not warning.rows.has(row.number) }
  }
}

proof fn is_left_out(warning: Warning, rows: [Row], at: Int, limits: Limits) {
  require every i, row in rows { row.number == i + 1 }
  require 0 <= at < rows.size, not hears_echo_from(warning.surface, rows[at], limits)
  require lists_echoes(warning.rows, warning.surface, rows, limits)
  claim not warning.rows.has(at + 1)
}
