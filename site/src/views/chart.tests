import test_tabs { css }
import ../pages { open_with }
import ../rules/hall { Hall, Plan }
import ../rules/halls { box, largest, rows_of }

// The latest sound above -30 dB in the largest hall comes after 207.6 ms.
test "the charts reach the latest sound, and the zone for echoes" {
  expect span_for(rows_of(largest(), Limits {}), Limits {}) == 250
  expect span_for([], Limits { echo_after: 150 }) == 200
}

test "an echo that's exactly as weak as a limit can be is still charted" with test_tabs {
  limits = Limits { echo_from: -30 }
  (hall, row) = hall_with_level(-30, limits)
  tab = open_with(hall, limits: limits)
  expect tab.count(css(".row-card:nth-child({row.number}) .stem.echo"))
    == row.heard.count(path => path.delay > 50 and path.level >= -30)
}

// Lengthens the box until a row hears a late reflection of just this strength.
fn hall_with_level(level: Decibels, limits: Limits) -> (Hall, SurveyRow) {
  for length in 20_000..45_000 by 100 {
    hall = Hall.of(Plan { ..box(), length }) else continue
    for row in rows_of(hall, limits) {
      if row.heard.any(path => path.delay > 50 and path.level == level) { return (hall, row) }
    }
  }

  panic("no length gives that strength")
}
