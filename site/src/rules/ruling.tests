import ./examples { Example }
import ./hall { Plan }
import ./halls { random_hall, rows_of, spoken_from, with_random_positions, unnamed }
import ./reflection { Decibels }
import ./survey { surveys }
import ./verdict { Limits }

fn deciding_rows(all: [Survey]) -> List<SurveyRow> { rulings(all).map(it => it.deciding) }

// The example with position 2 this far along, at the height of position 1.
fn with_second(plan: Plan, along: Int) -> List<SurveyRow> {
  deciding_rows(surveys(spoken_from(plan, [(1, 3000, 2250), (2, along, 2250)]), Limits {}))
}

fn kinds(rows: [SurveyRow]) -> Text { rows.map(row => row.verdict.kind().name[..1]).join("") }

fn summary(row: SurveyRow) -> Text {
  match row.verdict {
    :helped(path) => "{path.route(unnamed)} helps from {row.position}: {path.delay}, {path.level}"
    :echo(culprit, path) =>
      "{culprit.label(unnamed)} echoes from {row.position}: {path.delay}, {path.level}"
    :nothing => "nothing from {row.position}"
  }
}

test "nothing outranks help, and the weakest help decides" {
  rows = with_second(Example.finished.hall(), 4000)
  expect kinds(rows) == "nhhnhhhhhhhhhhhh" and summary(rows[3]) == "nothing from 2"
  expect summary(rows[6]) == "Panel B helps from 2: 7.4, -3.7"
}

test "the strongest echo decides" {
  rows = with_second(Example.first_sketch.hall(), 1000)
  expect kinds(rows) == "nnhheeeeeehhhhhh"
  expect summary(rows[6]) == "Rear wall echoes from 1: 77.8, -11.4"
  expect summary(rows[8]) == "Rear wall echoes from 2: 61.3, -10.9"
}

test "the deciding echo's surface is blamed" {
  rows = with_second(Plan { ..Example.vault.hall(), rear_wall: :plaster }, 1000)
  expect kinds(rows) == "neeeeeeeeeeeeehh"
  expect summary(rows[5]) == "Panel A echoes from 1: 50.3, -4.1"
  expect summary(rows[11]) == "Rear wall echoes from 2: 63.8, -7.4"
}

test "of positions that coincide, the lowest decides, however they're listed" {
  plan =
    spoken_from(Example.first_sketch.hall(), [(4, 3000, 2250), (2, 3000, 2250), (3, 3000, 2250)])
  all = surveys(plan, Limits {})
  expect all.map(it => it.position) == [2, 3, 4]
  expect deciding_rows(all) == all[0].rows and kinds(all[0].rows) == "nnhheeeehhhhhhhh"
}

fn level_of(row: SurveyRow) -> Decibels {
  match row.verdict {
    :helped(path) | :echo(_, path) => path.level
    :nothing => 0
  }
}

// The rule, step by step. The rows are in order of position.
fn slowly_decided(rows: [SurveyRow]) -> SurveyRow? {
  echoed = rows.filter(row => row.verdict.kind() == :echo)
  if echoed.map(level_of).max() is some(loudest) {
    return echoed.first_where(row => level_of(row) == loudest)
  }

  if rows.first_where(row => row.verdict == :nothing) is some(row) { return row }
  weakest = try rows.map(level_of).min()
  rows.first_where(row => level_of(row) == weakest)
}

test "each position gives what it would alone, and the rule picks among those" (seed: Int) {
  set_time_limit(120s)
  hall = with_random_positions(random_hall(seed), seed)
  alone = hall.positions
    .sorted_by(it => it.number)
    .map(it => rows_of(Plan { ..hall, positions: [it] }, Limits {}))
  all = surveys(hall, Limits {})
  expect all.map(it => it.rows) == alone
  for i, ruling in rulings(all) {
    expect ruling.deciding == slowly_decided(alone.map(rows => rows[i]))
  }
}
