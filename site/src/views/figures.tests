import test_tabs { BrowserTab, css }
import ../pages { open_spoken_from, open_with }
import ../rules/examples { Example }
import ../rules/halls { box_with, largest_with_four, panel_at, spoken_from }
import ../rules/panel { Panel }

with test_tabs

// The headings, labels and figures, in order.
fn printed(tab: BrowserTab) -> Text { tab.texts(css(".figures :is(h3, dt, dd)")).join(" ") }

test "the paper has the grid, and enough to enter the design again" {
  tab = open_spoken_from(Example.finished.hall(), [3000, 4000])
  expect not tab.is_visible("The design")
  tab.set_printing(true)
  expect tab.is_visible("The design") and tab.is_visible(css(".verdict-grid table"))
  expect tab.count(css(".verdict-grid .verdict-mark")) == 32
    and tab.texts(css(".tag text")) == ["1", "2"]
  expect printed(tab)
    == [
      "Room Length 25.00 m Roof height 10.00 m Front wall Timber Roof Plaster Rear wall Fabric absorber",
      "Seats Rows 16 First row at 7.00 m Row spacing 1.05 m Rise per row 0.22 m",
      "Position 1 Speaker along 3.00 m Speaker up 2.25 m",
      "Position 2 Speaker along 4.00 m Speaker up 2.25 m",
      "Panel A Front end along 2.20 m Front end up 4.50 m Rear end along 5.60 m Rear end up 5.00 m Bulge 0.06 m Finish Timber",
      "Panel B Front end along 6.00 m Front end up 5.70 m Rear end along 8.70 m Rear end up 6.20 m Bulge 0.02 m Finish Timber",
      "Panel C Front end along 9.30 m Front end up 6.80 m Rear end along 12.30 m Rear end up 7.20 m Bulge 0.02 m Finish Timber",
      "Panel D Front end along 13.00 m Front end up 7.70 m Rear end along 16.40 m Rear end up 7.90 m Bulge 0.02 m Finish Timber",
    ].join(" ")
}

test "a concave panel keeps its sign and its own finish, and a lone position its number" {
  panel = Panel { ..panel_at(:c, (4000, 6000), (8000, 6000), bulge: -500), finish: :perforated }
  tab = open_with(spoken_from(box_with([panel]), [(3, 1500, 2000)]))
  tab.set_printing(true)
  expect printed(tab).contains("Position 3 Speaker along 1.50 m Speaker up 2.00 m Panel C")
  expect printed(tab).ends_with("Bulge -0.50 m Finish Perforated board")
}

// These are A4 with margins of 1 cm and of 2 cm.
test "the largest grid and its design fit the paper, and the page still fits a phone" {
  set_time_limit(120s)
  tab = open_with(largest_with_four())
  tab.resize(390, 800)
  expect not tab.overflows_horizontally(css("html"))
  tab.set_printing(true)
  for width in [718, 642] {
    tab.resize(width, 1000)
    expect not tab.overflows_horizontally(css("html, .sheet, .part"))
    (sheet, marks) = (
      tab.bounding_box(css(".verdict-grid")),
      tab.bounding_boxes(css(".verdict-grid .verdict-mark")),
    )
    expect marks.size == 120
      and marks.all(mark => mark.width > 14.0 and mark.x + mark.width < sheet.x + sheet.width)
  }
}
