import test_tabs { css, open_tab }
import ../pages {
  choose_example, choose_row, echoed_rows, enter, open_spoken_from, open_with, position_heading,
  row_heading, warning_lines,
}
import ../rules/examples { Example }
import ../rules/hall { Plan }
import ../rules/halls { box_with, long_hall }

with test_tabs

// In rows 8 to 10 the echo has been to both walls. Leaving out the rear wall would shorten it more.
test "a warning names a surface and its rows, and leads to the first of them" {
  tab = open_with(box_with([]))
  expect warning_lines(tab) == ["Rear wall echoes in rows 3–10"]
  tab.click(css(".warning-line"))
  expect row_heading(tab) == "Row 3: Echo from the rear wall"
}

test "a panel is blamed for its own echoes" {
  tab = open_tab("/")
  choose_example(tab, :vault)
  expect warning_lines(tab) == ["Panel A echoes in rows 2–6, 9–11"]
  expect echoed_rows(tab) == ["2–6, 9–11"]
  enter(tab, "Echo after", "150")
  expect warning_lines(tab) == [] and tab.is_visible("No row hears an echo.")
}

test "an absorbing finish cures a panel's echoes, as the page says it will" {
  tab = open_tab("/")
  choose_example(tab, :vault)
  tab.type("Finish", "Fabric absorber")
  expect warning_lines(tab) == [] and tab.count(css(".listener.echo")) == 0
}

test "an echo from right in a bare corner is listed under the rear wall, and not the roof" {
  tab = open_with(long_hall(10_000, each(1990, 2010, 2000), [], :plaster))
  choose_row(tab, 17)
  expect row_heading(tab) == "Row 17: Echo from the rear wall"
  expect tab.is_visible("It comes 118.9 ms after the direct sound, at −9.8 dB, by way of the roof.")
  [line] = warning_lines(tab) else panic("there should be one warning")
  expect line.starts_with("Rear wall echoes in rows") and line.ends_with("–17")
}

test "a warning names its position, and leads to its first row from there" {
  tab = open_spoken_from(Example.first_sketch.hall(), [3000, 1000])
  expect warning_lines(tab)
    == ["Rear wall echoes in rows 5–8 (position 1)", "Rear wall echoes in rows 6–10 (position 2)"]
  tab.click("Rear wall echoes in rows 6–10 (position 2)")
  expect row_heading(tab).starts_with("Row 6:")
  expect position_heading(tab) == "From position 2: Echo from the rear wall"
}

test "the warnings go by surface and then by number, whichever position is chosen" {
  tab = open_spoken_from(Plan { ..Example.vault.hall(), rear_wall: :plaster }, [3000, 1000])
  for (row, heading, reason) in [
    (6, "Echo from Panel A (position 1)", "It comes 50.3 ms after the direct sound, at −4.1 dB"),
    (
      12,
      "Echo from the rear wall (position 2)",
      "It comes 63.8 ms after the direct sound, at −7.4 dB",
    ),
  ] {
    choose_row(tab, row)
    expect row_heading(tab) == "Row {row}: {heading}"
    expect tab.has_text(css(".chosen-row hgroup p"), reason)
    expect echoed_rows(tab) == ["2–6, 9–11"]
    expect warning_lines(tab) == [
      "Roof echoes in rows 12–14 (position 1)",
      "Roof echoes in rows 13–14 (position 2)",
      "Rear wall echoes in rows 6–11 (position 1)",
      "Rear wall echoes in rows 5–12 (position 2)",
      "Panel A echoes in rows 2–6, 9–11 (position 1)",
    ]
  }

  // Position 2 decides row 12, but this warning is about position 1.
  tab.click("Roof echoes in rows 12–14 (position 1)")
  expect row_heading(tab) == "Row 12: Echo from the rear wall (position 2)"
  expect position_heading(tab) == "From position 1: Echo from the roof"
}
