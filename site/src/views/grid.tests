import test_tabs { BrowserTab, css }
import ../pages {
  arrivals, choose_row, chosen_position, open_spoken_from, open_with, position_heading, row_heading,
  totals, warning_lines,
}
import ../rules/examples { Example }
import ../rules/hall { Plan }
import ../rules/halls { random_hall, rows_of, with_random_positions }
import ../rules/verdict { Limits }

with test_tabs

// The first letter of each mark on a line of the grid.
fn marks(tab: BrowserTab, line: Int) -> Text {
  var letters = ""
  for row in 1..=tab.count(css(".row-card")) {
    for kind in ["helped", "echo", "nothing"] {
      cell = ".verdict-grid tbody tr:nth-child({line}) td:nth-child({row + 1})"
      letters.add(kind[..1].repeat(tab.count(css("{cell} .{kind}"))))
    }
  }

  letters
}

test "there's a grid just while there are several positions" {
  tab = open_with(Example.finished.hall())
  expect tab.count(css(".verdict-grid")) == 0
  tab.click("Add position")
  expect marks(tab, 1) == "hhhhhhhhhhhhhhhh" and marks(tab, 2) == "nhhnhhhhhhhhhhhh"
  tab.click("Undo")
  expect tab.count(css(".verdict-grid")) == 0
}

test "a mark chooses its row and its position, and changes no verdict" {
  tab = open_spoken_from(Example.finished.hall(), [3000, 4000])
  choose_row(tab, 7)
  expect arrivals(tab).any(it => it.starts_with("Panel B | 7.4 ms | −3.7 dB"))
  before = totals(tab)

  choose_row(tab, 1)
  tab.click(css(".verdict-grid [aria-label^='Row 7 from position 1:']"))
  expect chosen_position(tab) == "1" and totals(tab) == before
  expect arrivals(tab).any(it => it.starts_with("Panel B | 6.4 ms | −3.3 dB"))
  expect row_heading(tab) == "Row 7: Helped by Panel B (position 2)"
  expect tab.is_visible("The strongest help comes 7.4 ms after the direct sound, at −3.7 dB.")
  expect position_heading(tab).starts_with("From position 1:")
  expect tab.count(css(".verdict-grid tr:first-child td:nth-child(8) [aria-pressed=true]")) == 1
  expect tab.count(css(".verdict-grid [aria-pressed=true]")) == 1
}

test "in a crowded hall, each position's marks and warnings are those that it has alone" {
  set_time_limit(120s)
  seed = each(24, 374)
  (hall, limits) =
    (with_random_positions(random_hall(seed), seed), Limits { echo_after: 38, echo_from: -17 })
  tab = open_with(hall, limits: limits)
  lines = warning_lines(tab)
  expect lines.size >= 2
  for i, it in hall.positions.sorted_by(it => it.number) {
    alone = Plan { ..hall, positions: [it] }
    expect tab.texts(css(".verdict-grid tbody td:first-child"))[i] == "Position {it.number}"
    expect marks(tab, i + 1)
      == rows_of(alone, limits).map(row => row.verdict.kind().name[..1]).join("")

    other = open_with(alone, limits: limits, browser: "alone {i}")
    own = lines.filter_map(line => Text(try line.strip_suffix(" (position {it.number})")))
    expect own == warning_lines(other)
  }
}
