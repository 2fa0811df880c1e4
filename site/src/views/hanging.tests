import csv
import json
import test_tabs { BrowserTab, css, open_tab }
import ../pages { choose_panel, download_csv, enter, hung_panels, open_file, open_with, saved }
import ../rules/design { Design }
import ../rules/examples { Example }
import ../rules/halls { box_with, finished_with_d_at, largest, panel_at }

with test_tabs

fn open_two() -> BrowserTab {
  open_with(box_with([
    panel_at(:a, (4000, 6000), (6000, 6000)),
    panel_at(:c, (16_000, 2000), (19_000, 6000), bulge: -500),
  ]))
}

// Panel C's chord is 5 m, so its radius is 6.5 m, and its middle is 0.4 m forward of the chord's
// and 0.3 m above it.
test "every panel's heights are listed" {
  tab = open_two()
  expect tab.texts(css(".hanging td b"))
    == ["Panel A", "6.00 m", "6.00 m", "6.00 m", "Panel C", "2.00 m", "4.30 m", "6.00 m"]
  expect tab.texts(css(".hanging tbody tr:last-child small")) == [
    "5.00 m. Concave, radius 6.5 m",
    "at 16.00 m, rod 6.00 m",
    "at 17.10 m, rod 3.70 m",
    "at 19.00 m, rod 2.00 m",
    "Too low to walk under",
  ]
}

// Panel A's ends reflect to 6.5 m and 11.05 m along, and its front end is over the stage's edge.
test "a panel's headroom, and the rows that it helps" {
  tab = open_two()
  expect tab.texts(css(".hanging tbody tr:first-child td"))[4..] == ["5.40 m", "2–6", "None"]
}

test "the download has the same figures" {
  tab = open_two()
  lines = download_csv(tab).replace("\"", "").lines()
  expect lines.size == 7 and lines[1] == "A,Front end,4.00,6.00,2.00,Flat,Timber,5.40,,"
  expect lines[5]
    == "C,Middle,17.10,4.30,3.70,Concave, radius 6.5 m,Timber,2.00,Too low to walk under,"
}

test "the panels can be sorted by headroom, and the download keeps its order" {
  tab = open_tab("/")
  for _ in 0..2 { tab.click("Headroom") }
  expect hung_panels(tab) == ["Panel B", "Panel C", "Panel A"]
  expect tab.texts(css(".hanging td:nth-child(5)")) == ["6.71 m", "6.06 m", "4.40 m"]
  expect csv.rows(download_csv(tab), ',')[1..].map(cells => cells[0]).join("") == "AAABBBCCC"
}

test "a hall with no panels has nothing to hang" {
  tab = open_with(box_with([]))
  expect tab.is_visible("There are no panels to hang.") and tab.is_disabled("Download CSV")
}

// The middle is 7.705 m up, so a height and a rod that were each rounded would come to 10.01 m.
test "a height and its rod add up to the roof, on the page and in the download" {
  tab = open_tab("/")
  choose_panel(tab, "C")
  enter(tab, "Rear end up", "7.61")
  expect tab.texts(css(".hanging tbody tr:last-child b"))[2] == "7.71 m"
  expect tab.texts(css(".hanging tbody tr:last-child small"))[2] == "at 12.75 m, rod 2.29 m"
  expect download_csv(tab).replace("\"", "").lines()[8]
    == "C,Middle,12.75,7.71,2.29,Flat,Timber,6.07,,"
}

// The first panel is 2.3975 m above the stage's edge.
test "a panel that's marked too low isn't shown with 2.40 m of headroom" {
  (panel, shown, marks) = each(
    (panel_at(:a, (3000, 3000), (7000, 2990)), "2.39 m", 1),
    (panel_at(:a, (3000, 3000), (7000, 3000)), "2.40 m", 0),
  )
  tab = open_with(box_with([panel]))
  expect tab.texts(css(".hanging tbody td"))[4].starts_with(shown)
  expect tab.count(css(".hanging .danger")) == marks
}

test "the download warns of a panel that's too low, as the page does" {
  tab = open_two()
  lines = download_csv(tab).replace("\"", "").lines()
  expect lines[1].ends_with(",5.40,,") and lines[4].ends_with(",2.00,Too low to walk under,")
}

// The Warning column of the download, from its first point to its last.
fn downloaded_warnings(tab: BrowserTab) -> List<Text> {
  csv.rows(download_csv(tab), ',')[1..].map(cells => cells[8])
}

test "a file or a kept design with a sunk panel opens unchanged, and that panel is marked" {
  (hall, is_kept) = (finished_with_d_at(500), each(false, true))
  tab = if is_kept { open_with(hall) } else { open_tab("/") }
  if not is_kept { open_file(tab, json.encode(Design { hall })) }
  expect saved(tab).hall == hall and tab.count(css(".alert")) == 0
  expect tab.texts(css(".hanging tbody tr:last-child .danger")) == ["Sunk in the floor"]
  expect downloaded_warnings(tab)
    == List.filled(9, Text("")) + List.filled(3, Text("Sunk in the floor"))
  tab.set_printing(true)
  expect tab.is_visible("Sunk in the floor") and not tab.is_visible("Too low to walk under")
}

// The stage is 0.6 m high.
test "a panel is sunk as soon as its headroom is below 0.00 m" {
  (height, shown, mark) =
    each((600, "0.00 m", "Too low to walk under"), (599, "-0.01 m", "Sunk in the floor"))
  tab = open_with(box_with([panel_at(:a, (3000, height), (7000, height))]))
  expect tab.texts(css(".hanging tbody td"))[4].starts_with(shown)
  expect tab.texts(css(".hanging .danger")) == [mark]
}

// Each mark on a rod, after the rod's panel and place.
fn marked_rods(tab: BrowserTab) -> List<Text> {
  var found = List<Text>()
  for row, name in hung_panels(tab) {
    for i, point in ["front", "middle", "rear"] {
      cell = ".hanging tbody tr:nth-child({row + 1}) td:nth-child({i + 2})"
      for mark in tab.texts(css("{cell} .danger")) { found.push("{name} {point}: {mark}") }
    }
  }

  found
}

test "a rod is marked when it touches the very end of another panel, and keeps its length" {
  tab = open_with(Example.finished.hall())
  expect marked_rods(tab) == []
  choose_panel(tab, "B")
  enter(tab, "Front end along", "5.60")
  expect marked_rods(tab) == ["Panel A rear: Rod meets Panel B"]
  expect tab.texts(css(".hanging tbody tr:first-child td:nth-child(4) small"))
    == ["at 5.60 m, rod 5.00 m", "Rod meets Panel B"]
  enter(tab, "Front end along", "5.61")
  expect marked_rods(tab) == []
}

test "each rod names its lowest panel, on paper too, and in the download after any other warning" {
  tab = open_with(Example.finished.hall())
  choose_panel(tab, "B")
  enter(tab, "Front end along", "5.00")
  choose_panel(tab, "C")
  enter(tab, "Front end along", "4.50")
  marked: List<Text> = [
    "Panel A rear: Rod meets Panel B",
    "Panel B front: Rod meets Panel C",
    "Panel B middle: Rod meets Panel C",
    "Panel B rear: Rod meets Panel C",
  ]
  expect marked_rods(tab) == marked

  choose_panel(tab, "A")
  enter(tab, "Front end up", "2.90")
  expect downloaded_warnings(tab) == [
    "Too low to walk under",
    "Too low to walk under",
    "Too low to walk under; Rod meets Panel B",
    "Rod meets Panel C",
    "Rod meets Panel C",
    "Rod meets Panel C",
    "",
    "",
    "",
    "",
    "",
    "",
  ]

  tab.resize(642, 1000)
  tab.set_printing(true)
  expect marked_rods(tab) == marked and tab.is_visible("Rod meets Panel B")
  expect not tab.overflows_horizontally(css(".hanging"))
}

// A4 is 718 pixels wide between margins of 1 cm.
test "the hanging heights fit on a sheet of A4" {
  tab = open_tab("/")
  tab.resize(718, 1000)
  tab.set_printing(true)
  expect not tab.overflows_horizontally(css(".hanging"))
}

test "on paper, a rod's length stays on a line with its word" {
  hall = each(Example.finished.hall(), largest())
  tab = open_with(hall)
  tab.set_printing(true)
  for width in [718, 642] {
    tab.resize(width, 1000)
    rods = css(".hanging .unbroken:last-child")
    expect tab.texts(rods).count(words => words.starts_with("rod ")) == 3 * hall.panels.size
    expect tab.bounding_boxes(rods).all(box => box.height < 20.0)
  }
}
