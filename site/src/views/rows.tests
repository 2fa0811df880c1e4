import test_tabs { BrowserTab, css, open_tab }
import ../pages {
  choose_row, helped_rows, open_spoken_from, open_with, position_heading, row_cards, row_heading,
  totals, verdicts,
}
import ../rules/examples { Example }
import ../rules/halls { box_with, panel_at, random_hall, rows_of }
import ../rules/verdict { Limits }

with test_tabs

// In row 5 this panel gives a reflection from (5.53, 6), and blocks the roof's.
fn open_row_5() -> BrowserTab {
  tab = open_with(box_with([panel_at(:a, (4000, 6000), (8000, 6000))]))
  choose_row(tab, 5)
  tab
}

// These were worked out from mirror images of the speaker.
test "the chosen row lists what it hears, and what's blocked" {
  tab = open_row_5()
  expect pages.arrivals(tab) == [
    "Panel A | 10.7 ms | −4.0 dB | Helpful",
    "Front wall | 11.6 ms | −15.9 dB | Too faint",
    "Rear wall | 58.2 ms | −11.0 dB | Echo",
    "Roof → Rear wall | 66.0 ms | −11.9 dB | Echo",
    "Front wall → Rear wall | 69.8 ms | −24.6 dB | Too faint",
    "Rear wall → Front wall | 116.5 ms | −16.1 dB | Too faint",
    "Roof | 20.0 ms | −6.1 dB | Blocked by Panel A",
  ]
}

test "a row's paths can be sorted by strength" {
  tab = open_tab("/")
  tab.click("Strength")
  expect row_heading(tab).starts_with("Row 7:")
  expect tab.texts(css(".arrivals td:first-child"))
    == ["Front wall", "Roof → Rear wall", "Roof", "Panel A", "Panel B"]
}

test "an echo names its surface, in the heading, on the row's card and in the drawing" {
  tab = open_row_5()
  expect row_heading(tab) == "Row 5: Echo from the rear wall"
  expect tab.is_visible("It comes 58.2 ms after the direct sound, at −11.0 dB.")
  expect tab.texts(css(".row-card[aria-pressed=true] small")) == ["Echo from the rear wall"]
  expect tab.count(css(".row-card .chart")) == 10
}

// The plot is 424 wide for 150 ms from x = 52, and 160 tall for 40 dB down from +10 at y = 8.
test "the chart puts each stem and each zone where its figures say" {
  tab = open_row_5()
  expect tab.attribute(css(".large .stem.helpful circle"), "cx") == "82.2"
  expect tab.attribute(css(".large .stem.helpful circle"), "cy") == "64"
  expect tab.attribute(css(".large .zone.helpful"), "d") == "M 52 8 H 136.8 V 80 H 52 Z"
  expect tab.attribute(css(".large .zone.echo"), "d") == "M 193.3 8 H 476 V 104 H 193.3 Z"
  expect tab.count(css(".large .stem")) == 6 and tab.count(css(".row-card:nth-child(5) .stem")) == 6
}

// The drawing has 55.6 units to a meter, with the front wall at x = 44 and the floor at y = 484.8.
test "the drawing shows the chosen row's paths, and where one is stopped" {
  tab = open_row_5()
  expect tab.attribute(css(".paths .ray.helpful"), "points") == "155.2,362.5 351.7,151.5 600,418.1"
  expect tab.attribute(css(".paths .blocked"), "points") == "155.2,362.5 289.5,151.2"
}

test "a row that can't see the speaker says so, and has no direct sound" {
  tab = open_with(box_with([panel_at(:d, (11_500, 800), (11_500, 3000))]))
  expect tab.has_text(css(".chosen-row .alert"), "The direct sound is blocked by Panel D.")
  expect tab.count(css(".large .direct")) == 0 and tab.count(css(".paths .direct")) == 0
  tab.click("Previous row")
  expect tab.count(css(".chosen-row .alert")) == 0
  expect tab.count(css(".large .direct")) == 1 and tab.count(css(".paths .direct")) == 1
}

test "the chart's axes are labeled to match" {
  labels = open_row_5().texts(css(".large .axes text"))
  expect labels[..5] == ["−30 dB", "−20 dB", "−10 dB", "0 dB", "+10 dB"]
  expect labels[5..11] == ["0", "30", "60", "90", "120", "150"]
}

// In the bare box, the rear wall echoes in rows 3 to 6, with the roof in rows 4 to 7, and with the
// front wall in rows 8 to 10. The roof helps rows 4 to 10, and the rear wall helps row 10.
test "each card charts its own row, and the drawing has every path that matters" {
  tab = open_with(box_with([]))
  echoes = List.filled_by(10, i => tab.count(css(".row-card:nth-child({i + 1}) .stem.echo")))
  expect echoes == [0, 0, 1, 2, 2, 2, 1, 1, 1, 1]
  expect tab.count(css(".coverage .echo")) == 11 and tab.count(css(".coverage .helpful")) == 8
}

test "an echo that has bounced twice names the other surface too" {
  tab = open_with(box_with([]))
  expect row_heading(tab) == "Row 7: Echo from the rear wall"
  expect tab.has_text(css(".chosen-row hgroup p"), " dB, by way of the roof.")
}

test "the seats, the totals and the cards give the worst verdict, and a panel any position's rows" {
  tab = open_spoken_from(Example.finished.hall(), [3000, 4000, 5000, 1000])
  expect verdicts(tab) == "nnnnhhhhhhhnhhhh"
  expect totals(tab) == ["11 rows helped", "0 rows with an echo", "5 rows with nothing"]
  cards = row_cards(tab)
  for (row, position) in [(1, 2), (2, 3), (3, 3), (4, 2), (12, 4)] {
    expect cards[row - 1] == "Nothing helpful (position {position})"
    expect tab.count(css(".row-card:nth-child({row}) .stem.helpful")) == 0
  }

  expect helped_rows(tab) == ["1–11", "4–16", "9–16", "14–16"]
}

test "however a row is chosen, its deciding position is chosen too" {
  tab = open_spoken_from(Example.finished.hall(), [3000, 4000, 5000, 1000])
  choose_row(tab, 12)
  expect position_heading(tab) == "From position 4: Nothing helpful"
  tab.click(css(".listener[data-row='4']"))
  expect position_heading(tab) == "From position 2: Nothing helpful"
  tab.click("Previous row")
  expect position_heading(tab) == "From position 3: Nothing helpful"
  tab.press("]")
  expect position_heading(tab) == "From position 2: Nothing helpful"
}

// The second hall's row has far more lines than the window has room for.
test "the whole of a row's table shows, without scrolling inside it" {
  set_time_limit(120s)
  lax = Limits { helpful_within: 50, helpful_from: -30, echo_from: -30 }
  (hall, limits, number) =
    each((Example.first_sketch.hall(), Limits {}, 14), (random_hall(565), lax, 2))
  row = rows_of(hall, limits)[number - 1]
  tab = open_with(hall, limits: limits)
  for width in [1280, 390] {
    tab.resize(width, 400)
    choose_row(tab, number)
    boxes = tab.bounding_boxes(css(".arrivals tbody tr"))
    expect boxes.size == row.heard.size + row.losses(limits).size and boxes.size > 6
    (table, last) = (tab.bounding_box(css(".arrivals")), boxes[boxes.size - 1])
    expect last.y + last.height <= table.y + table.height + 1.0
  }
}
