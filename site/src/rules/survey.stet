// Listens in every row to one position. The searches propose paths, and the exact test of
// obstruction decides.
import ./acoustics { measure }
import ./bounce { is_on }
import ./hall { Plan }
import ./name { Name }
import ./obstruction {
  Blocked, Obstacles, is_clear, is_rightly_blocked, is_unobstructed, stands_in,
}
import ./panel { Letter }
import ./position { Number, Position }
import ./reflection { Contact, Reflection }
import ./search { Search, searches }
import ./segment { Point, Segment }
import ./surface { Reflector, Surface, reflectors, reflects_in }
import ./vector { Vector }
import ./verdict { Limits, Verdict, is_fair, judge }

// What one row hears from one position.
pub data SurveyRow {
  key number: Int,
  position: Number,
  ear: Point,
  // Both lists are in order of delay.
  heard: List<Reflection>,
  blocked: List<Blocked>,
  // What stands between the speaker and this row, if anything does.
  hidden_by: Surface?,
  verdict: Verdict,
}

// What every row hears from one position.
pub data Survey { key position: Number, rows: List<SurveyRow> }

// The blocked paths that would have helped or echoed.
pub fn SurveyRow.losses(self, limits: Limits) -> List<Blocked> {
  @blocked.filter(blocked => limits.effect_of(blocked.path).matters())
}

spec fn is_sound(row: SurveyRow, speaker: Point, plan: Plan, limits: Limits) -> Bool {
  is_fair(row.verdict, row.heard, limits) and every path in row.heard {
    path.speaker == speaker and path.ear == row.ear and is_unobstructed(path, plan)
  }
}

// A row is hidden exactly when its direct sound is blocked, and whatever is named is in the way.
spec fn names_its_blockers(row: SurveyRow, speaker: Point, plan: Plan) -> Bool {
  direct = Segment { from: speaker, to: row.ear }
  (row.hidden_by is none) == is_clear(direct, plan)
    and if row.hidden_by is some(surface) { stands_in(surface, direct, plan) }
    and every blocked in row.blocked { is_rightly_blocked(blocked, plan) }
}

// Whether a contact is on the line or the circle of the surface that it names.
spec fn lies_on(contact: Contact, surfaces: [Reflector]) -> Bool {
  any it in surfaces {
    it.surface == contact.surface and is_on(contact.spot, it.arc)
  }
}

spec fn bounces_on(path: Reflection, surfaces: [Reflector]) -> Bool {
  lies_on(path.first, surfaces) and if path.second is some(second) { lies_on(second, surfaces) }
}

// Every path that any of the searches takes to the ear.
spec fn found_by(all_searches: [Search], speaker: Point, ear: Point) -> [Reflection] {
  all_searches
    .flat_map(search => search.paths_to(Vector.of(ear)))
    .map(bounces => measure(speaker, bounces, ear))
}

pub fn survey(plan: Plan, position: Position, limits: Limits) -> Survey {
  claim result.position == position.number
  claim result.rows.size == plan.seating.rows
  claim every i, row in result.rows { row.number == i + 1 and row.ear == plan.seating.ear(i + 1) }
  claim every row in result.rows {
    row.position == position.number
      and is_sound(row, position.place, plan, limits)
      and names_its_blockers(row, position.place, plan)
  }

  claim every row in result.rows {
    every path in row.heard { bounces_on(path, reflectors(plan)) }
  }

  claim every row in result.rows {
    if row.verdict is :echo(culprit, _) { reflects_in(culprit, plan) }
  }

  // Each path that's found and is clear is counted once, and the rest are listed as blocked.
  claim every row in result.rows {
    found = found_by(searches(Vector.of(position.place), reflectors(plan)), position.place, row.ear)
    is_permutation(row.heard, found.filter(path => is_unobstructed(path, plan)))
      and is_permutation(
        row.blocked.map(it => it.path),
        found.filter(path => not is_unobstructed(path, plan)),
      )
  }

  surfaces = reflectors(plan)
  all_searches = searches(Vector.of(position.place), surfaces)
  obstacles = Obstacles(plan)
  rows = List.filled_by(plan.seating.rows, i => {
    ear = plan.seating.ear(i + 1)
    row = listen(
      i + 1,
      position,
      ear,
      propose(all_searches, position.place, ear),
      obstacles,
      limits,
    )

    // An echo is blamed on a surface that its path bounces on, which is one of the hall's.
    proof blames_one_of(row, surfaces, plan, limits)
    row
  })

  Survey { position: position.number, rows }
}

proof fn blames_one_of(row: SurveyRow, surfaces: [Reflector], plan: Plan, limits: Limits) {
  require is_fair(row.verdict, row.heard, limits)
  require every path in row.heard { bounces_on(path, surfaces) }
  require every it in surfaces { reflects_in(it.surface, plan) }
  claim if row.verdict is :echo(culprit, _) { reflects_in(culprit, plan) }
}

fn propose(all_searches: [Search], speaker: Point, ear: Point) -> List<Reflection> {
  claim every path in result { path.speaker == speaker and path.ear == ear }
  claim is_permutation(result, found_by(all_searches, speaker, ear))
  claim every surfaces: List<Reflector> {
    if every search in all_searches { search.keeps_to(surfaces) } {
      every path in result { bounces_on(path, surfaces) }
    }
  }

  all_searches
    .flat_map(search => search.paths_to(Vector.of(ear)))
    .map(bounces => measure(speaker, bounces, ear))
    .sorted_by(path => path.delay)
}

fn listen(
  number: Int,
  position: Position,
  ear: Point,
  proposed: [Reflection],
  obstacles: Obstacles,
  limits: Limits,
) -> SurveyRow {
  claim result.number == number and result.position == position.number and result.ear == ear
  claim result.heard == proposed.filter(path => is_unobstructed(path, obstacles.plan))
  claim result.blocked.map(it => it.path)
    == proposed.filter(path => not is_unobstructed(path, obstacles.plan))
  claim names_its_blockers(result, position.place, obstacles.plan)
  claim is_fair(result.verdict, result.heard, limits)
  claim every path in result.heard { proposed.has(path) and is_unobstructed(path, obstacles.plan) }

  var heard = List<Reflection>(), blocked = List<Blocked>()
  for path in proposed {
    if obstacles.block(path) is some(stopped) { blocked.push(stopped) } else { heard.push(path) }
  }

  hidden_by = obstacles.stop_on(Segment { from: position.place, to: ear })?.surface
  SurveyRow {
    number,
    position: position.number,
    ear,
    hidden_by,
    verdict: judge(heard, limits),
    heard,
    blocked,
  }
}

// A survey from each position, in order of number.
pub fn surveys(plan: Plan, limits: Limits) -> List<Survey> {
  claim result.size == plan.positions.size
  claim every i in 1..result.size { result[i - 1].position <= result[i].position }
  claim every position in plan.positions {
    any it in result { identical(it, survey(plan, position, limits)) }
  }

  claim every it in result {
    any position in plan.positions { identical(it, survey(plan, position, limits)) }
  }

  plan.positions_in_order().map(it => survey(plan, it, limits))
}

// The harm to rule out is one position that changes what's heard from another.
pub proof fn other_positions_change_nothing(
  plan: Plan,
  others: List<Position>,
  position: Position,
  limits: Limits,
) {
  claim if survey(plan, position, limits) returns before {
    if survey(Plan { ..plan, positions: others }, position, limits) returns after {
      identical(before, after)
    }
  }
}

// The harm to rule out is a name that changes what's heard.
pub proof fn a_name_changes_nothing_heard(
  plan: Plan,
  letter: Letter,
  name: Name,
  position: Position,
  limits: Limits,
) {
  claim if survey(plan, position, limits) returns before {
    if survey(plan.with_name(letter, name), position, limits) returns after {
      identical(before, after)
    }
  }

  named = plan.with_name(letter, name)
  prove identical(reflectors(plan), reflectors(named))
  obstruction.a_name_moves_no_obstacle(plan, letter, name)
}
