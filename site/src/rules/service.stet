// What a surface does for the rows: which it helps, and which hear an echo that's blamed on it.
import ./reflection { Reflection }
import ./surface { Surface }
import ./survey { Survey, SurveyRow }
import ./verdict { Limits, echoes, helps }

pub type Service = help | echo

spec fn serves(service: Service, surface: Surface, path: Reflection, limits: Limits) -> Bool {
  match service {
    :help => helps(path, limits) and path.strikes(surface)
    :echo => echoes(path, limits) and path.culprit() == surface
  }
}

fn is_served_by(surface: Surface, service: Service, row: SurveyRow, limits: Limits) -> Bool {
  claim result == any path in row.heard { serves(service, surface, path, limits) }

  row.heard.any(path => match service {
    :help => limits.effect_of(path) == :helpful and path.strikes(surface)
    :echo => limits.effect_of(path) == :echo and path.culprit() == surface
  })
}

// The numbers of the rows that are served so from one position.
pub fn rows_served_by(
  surface: Surface,
  service: Service,
  from: Survey,
  limits: Limits,
) -> List<Int> {
  claim result
    == from.rows
      .filter(row => any path in row.heard { serves(service, surface, path, limits) })
      .map(row => row.number)

  from.rows.filter(row => is_served_by(surface, service, row, limits)).map(row => row.number)
}

// The numbers go up, and are those of just the rows that are served so from any position.
pub spec fn lists(
  numbers: [Int],
  service: Service,
  surface: Surface,
  surveys: [Survey],
  limits: Limits,
) -> Bool {
  every i in 1..numbers.size { numbers[i - 1] < numbers[i] } and every number: Int {
    numbers.has(number) == any it in surveys {
      any row in it.rows {
        row.number == number and any path in row.heard { serves(service, surface, path, limits) }
      }
    }
  }
}

pub fn rows_ever_served_by(
  surface: Surface,
  service: Service,
  surveys: [Survey],
  limits: Limits,
) -> List<Int> {
  claim lists(result, service, surface, surveys, limits)

  Set.of(surveys.flat_map(it => rows_served_by(surface, service, it, limits))).keys().sorted()
}
