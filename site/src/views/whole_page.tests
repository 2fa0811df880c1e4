// Reads the whole page back in crowded halls, under limits that all differ from the usual ones.
// The survey is checked elsewhere, so here it says what each part of the page has to show.
import test_tabs { BrowserTab, css }
import ../pages {
  arrivals, choose_row, echoed_rows, helped_rows, open_with, row_cards, row_heading, warning_lines,
}
import ../rules/hall { Hall }
import ../rules/halls { random_hall, rows_of, unnamed }
import ../rules/reflection { Reflection }
import ../rules/surface { reflectors }
import ../rules/survey { SurveyRow }
import ../rules/verdict { Limits }
import ./words { runs }

const limits = Limits { helpful_within: 22, helpful_from: -13, echo_after: 38, echo_from: -17 }

fn crowded_halls() -> List<Hall> { [random_hall(24), random_hall(374)] }

fn helps(path: Reflection) -> Bool { path.delay <= 22 and path.level >= -13 }
fn echoes(path: Reflection) -> Bool { path.delay > 38 and path.level >= -17 }

test "the crowded halls have the cases that are easy to show wrongly" {
  rows = crowded_halls().flat_map(hall => rows_of(hall, limits))
  lost = rows.flat_map(row => row.losses(limits))
  expect rows.any(row => row.verdict is :echo(culprit, path) and culprit != path.first.surface)
  expect rows.any(row => row.verdict is :helped(path) and path.second is not none)
  expect rows.any(row => row.verdict == :nothing) and rows.any(row => row.hidden_by is not none)
  expect lost.any(it => it.clear_legs > 0 and echoes(it.path))
  expect lost.any(it => it.stop.surface == :floor)
}

fn headline(row: SurveyRow) -> Text {
  match row.verdict {
    :echo(culprit, _) => "Echo from {culprit.phrase(unnamed)}"
    :helped(path) => match path.second {
      none => "Helped by {path.first.surface.phrase(unnamed)}"
      some(second) =>
        "Helped by {path.first.surface.phrase(unnamed)} and {second.surface.phrase(unnamed)}"
    }
    :nothing => "Nothing helpful"
  }
}

fn figures(path: Reflection) -> Text {
  level = "{if path.level > 0 { "+" } else { "" }}{path.level}".replace("-", "−")
  "{path.route(unnamed)} | {path.delay} ms | {level} dB"
}

fn outcome(path: Reflection) -> Str {
  if helps(path) { return "Helpful" }
  if echoes(path) { return "Echo" }
  if 22 < path.delay <= 38 { "In between" } else { "Too faint" }
}

// How many helpful things and how many echoes a selector finds.
fn tones(tab: BrowserTab, selector: Str) -> (Int, Int) {
  (tab.count(css("{selector}.helpful")), tab.count(css("{selector}.echo")))
}

fn tones_of(paths: [Reflection]) -> (Int, Int) { (paths.count(helps), paths.count(echoes)) }

test "each row's card, table, chart and paths show what it hears" with test_tabs {
  set_time_limit(120s)
  hall = crowded_halls()[each(0, 1)]
  tab = open_with(hall, limits: limits)
  rows = rows_of(hall, limits)
  expect row_cards(tab) == rows.map(headline)
  expect tones(tab, ".coverage .ray") == tones_of(rows.flat_map(row => row.heard))
  for row in rows {
    (card, kind) = (".row-card:nth-child({row.number})", row.verdict.kind().name)
    expect tab.count(css("{card} .verdict-mark.{kind}")) == 1
    expect tab.count(css(".listener.{kind}[data-row='{row.number}']")) == 1

    choose_row(tab, row.number)
    expect row_heading(tab) == "Row {row.number}: {headline(row)}"
    for part in ["{card} .stem", ".large .stem", ".paths .ray"] {
      expect tones(tab, part) == tones_of(row.heard)
    }

    lost = row.blocked.filter(it => helps(it.path) or echoes(it.path))
    expected = row.heard.map(path => "{figures(path)} | {outcome(path)}")
      + lost.map(it => "{figures(it.path)} | Blocked by {it.stop.surface.phrase(unnamed)}")
    if not expected.is_empty() { expect arrivals(tab) == expected }

    // A blocked path is drawn through its clear legs, and on to where it's stopped.
    for i, it in lost {
      points = tab.attribute(css(".paths > :nth-child({2 * i + 1})"), "points") else ""
      expect points.words().list().size == it.clear_legs + 2
    }
  }
}

fn numbers(rows: [SurveyRow], is_heard: fn(Reflection) -> Bool) -> Text {
  found = rows.filter(row => row.heard.any(path => is_heard(path))).map(row => row.number)
  if found.is_empty() { "None" } else { runs(found) }
}

test "the warnings and the schedule list every surface's rows" with test_tabs {
  hall = crowded_halls()[each(0, 1)]
  tab = open_with(hall, limits: limits)
  rows = rows_of(hall, limits)
  var warned = List<Text>(), helped = List<Text>(), echoed = List<Text>()
  for it in reflectors(hall) {
    blamed = numbers(rows, path => echoes(path) and path.culprit() == it.surface)
    noun = if blamed.to_int() is none { "rows" } else { "row" }
    if blamed != "None" {
      warned.push("{it.surface.label(unnamed)} echoes in {noun} {blamed}")
    }

    if it.surface is :panel(_) {
      helped.push(numbers(rows, path => helps(path) and path.strikes(it.surface)))
      echoed.push(blamed)
    }
  }

  expect warned.size >= 2 and warning_lines(tab) == warned
  expect helped_rows(tab) == helped
  expect echoed_rows(tab) == echoed
}
