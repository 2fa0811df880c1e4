// Judges a hall from all of its positions. Each is surveyed alone, and a row's worst verdict
// stands.
import ./survey { Survey, SurveyRow }
import ./verdict { Kind, Verdict }

// The verdict that stands for a row, with all that the row hears from the position that decides it.
pub data Ruling { deciding: SurveyRow }

pub fn Ruling.row_number(self) -> Int { @deciding.number }
pub fn Ruling.verdict(self) -> read Verdict { @deciding.verdict }

pub fn rulings(all: [Survey]) -> List<Ruling> {
  require all.size >= 1, every it in all { it.rows.size == all[0].rows.size }
  claim result.size == all[0].rows.size
  claim every i, ruling in result {
    any it in all { identical(it.rows[i], ruling.deciding) }
      and every it in all { prevails(ruling.deciding, it.rows[i]) }
  }

  List.filled_by(all[0].rows.size, i => {
    deciding = all.min_by(it => precedence(it.rows[i])) else panic("there's a survey")
    Ruling { deciding: deciding.rows[i] }
  })
}

// Whether the first of two positions decides a row, in the words of the rule.
spec fn prevails(row: SurveyRow, other: SurveyRow) -> Bool {
  is_lowest = row.position <= other.position
  match (row.verdict, other.verdict) {
    (:echo(_, own), :echo(_, rival)) =>
      own.level > rival.level or (own.level == rival.level and is_lowest)
    (:echo(_, _), _) => true
    (:nothing, :nothing) => is_lowest
    (:nothing, :helped(_)) => true
    (:helped(own), :helped(rival)) =>
      own.level < rival.level or (own.level == rival.level and is_lowest)
    else => false
  }
}

// The least of these decides.
fn precedence(row: SurveyRow) -> (Int, Int, Int) {
  match row.verdict {
    :echo(_, strongest) => (0, -strongest.level.units, row.position)
    :nothing => (1, 0, row.position)
    :helped(strongest) => (2, strongest.level.units, row.position)
  }
}

spec fn badness(kind: Kind) -> Int {
  match kind {
    :helped => 0
    :nothing => 1
    :echo => 2
  }
}

// The harm to rule out is a row that passes although one position fails it. Whatever other
// positions are added, and wherever they come in the order, no row's verdict gets better.
pub proof fn another_position_never_improves_a_row(some_of: [Survey], all: [Survey]) {
  require some_of.size >= 1, every it in all { it.rows.size == all[0].rows.size }
  require every it in some_of {
    any other in all { identical(it, other) }
  }

  claim if rulings(some_of) returns before {
    if rulings(all) returns after {
      every i, ruling in after {
        badness(ruling.verdict().kind()) >= badness(before[i].verdict().kind())
      }
    }
  }
}
