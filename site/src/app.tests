import test_tabs { css, open_tab, role }
import ./pages {
  choose_example, choose_row, download_csv, enter, open_file, open_with, row_heading, save_file,
  saved, totals, verdicts, warning_lines,
}
import ./rules/halls { largest, random_hall, rows_of }
import ./rules/verdict { Limits }

with test_tabs

test "the first sketch has some rows of each kind" {
  tab = open_tab("/")
  expect totals(tab) == ["10 rows helped", "4 rows with an echo", "2 rows with nothing"]
  expect tab.count(css(".listener")) == 16 and tab.count(css(".panel")) == 3
  expect tab.texts(css(".listener.echo text")) == ["5", "6", "7", "8"]
  expect tab.texts(css(".listener.nothing text")) == ["1", "2"]
}

// README.md walks through this.
test "an absorber and a lower Panel A mend the first sketch" {
  tab = open_tab("/")
  expect verdicts(tab) == "nnhheeeehhhhhhhh"
  expect warning_lines(tab) == ["Rear wall echoes in rows 5–8"]

  tab.click("Room")
  tab.type("Rear wall", "Fabric absorber")
  expect totals(tab)[0] == "14 rows helped" and tab.is_visible("No row hears an echo.")

  tab.click(role(:tab, "Panels"))
  enter(tab, "Front end up", "4.00")
  enter(tab, "Rear end up", "4.80")
  expect totals(tab)[0] == "16 rows helped"

  choose_row(tab, 1)
  expect row_heading(tab) == "Row 1: Helped by Panel A"
  expect tab.is_visible("The strongest help comes 8.2 ms after the direct sound, at −6.9 dB.")
  expect download_csv(tab).lines()[2]
    == `A,Middle,3.26,4.34,5.66,"Convex, radius 26.9 m",Timber,3.40,,`
}

test "an example takes the place of the hall, keeps the limits, and can be undone" {
  tab = open_tab("/")
  tab.type("Echo after", "55")
  choose_example(tab, :finished)
  expect verdicts(tab) == "hhhhhhhhhhhhhhhh" and tab.value("Echo after") == "55.0"
  tab.click("Undo")
  expect verdicts(tab) == "nnhheeeehhhhhhhh"
}

test "a design that's saved to a file opens in another browser" {
  tab = open_tab("/")
  tab.type("Echo from", "-11")
  tab.click("Add a panel")
  file = save_file(tab)
  other = open_tab("/", browser: "laptop")
  open_file(other, file)
  expect saved(other) == saved(tab) and other.value("Echo from") == "-11.0"
  expect other.count(css(".panel")) == 4
}

test "a file that's damaged, or whose hall can't be built, changes nothing" {
  tab = open_tab("/")
  good = save_file(tab)
  open_file(tab, each("", good[..50], good.replace("25000", "12000"), good.replace(`"b"`, `"a"`)))
  expect tab.has_text(css(".toast"), "hall.json isn't a design that this page can open.")
  expect tab.is_disabled("Undo")
}

test "the keys step through the rows, and stop at the first" {
  tab = open_tab("/")
  for _ in 0..9 { tab.press("[") }
  tab.press("]")
  expect row_heading(tab) == "Row 2: Nothing helpful"
  expect tab.is_visible("No reflection within 30.0 ms reaches −8.0 dB.")
}

test "the help opens and closes" {
  tab = open_tab("/")
  tab.click("How it works")
  expect tab.is_visible("Cancel a drag")
  tab.click("Close")
  expect not tab.is_visible("Cancel a drag")
}

test "the largest hall can be shaped" {
  tab = open_with(largest())
  for _ in 0..10 { tab.press_in("Move Panel C", "up") }
  expect tab.count(css(".row-card")) == 30 and tab.count(css(".hanging tbody tr")) == 8
  expect tab.value("Front end up") == "11.10" and tab.is_disabled("Add a panel")
}

test "the page fits a phone" {
  tab = open_tab("/")
  tab.resize(390, 800)
  expect not tab.overflows_horizontally(css("html"))
}

test "nothing that someone does at random breaks the page" {
  set_time_limit(120s)
  open_tab("/").run_random_steps(60)
}

// These are A4 and Letter with margins of 1 cm, and A4 with margins of 2 cm.
test "nothing runs off the paper, and every arrival and panel is printed" {
  set_time_limit(120s)
  limits = Limits { helpful_within: 50, helpful_from: -30, echo_from: -30 }
  hall = each(largest(), random_hall(702))
  tab = open_with(hall, limits: limits)
  choose_row(tab, 1)
  tab.set_printing(true)
  row = rows_of(hall, limits)[0]
  for width in [718, 740, 642] {
    tab.resize(width, 1000)
    expect not tab.overflows_horizontally(css("html, .sheet"))
    expect tab.count(css(".arrivals tbody tr")) == row.heard.size + row.losses(limits).size
    expect tab.count(css(".hanging tbody tr")) == hall.panels.size
  }
}
