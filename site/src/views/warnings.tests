import test_tabs { css, open_tab }
import ../pages { open_with }
import ../rules/halls { box_with, long_hall }

with test_tabs

// In rows 8 to 10 the echo has been to both walls. Leaving out the rear wall would shorten it more.
test "a warning names a surface and its rows, and leads to the first of them" {
  tab = open_with(box_with([]))
  expect tab.texts(css(".warning-line")) == ["Rear wall echoes in rows 3–10"]
  tab.click(css(".warning-line"))
  expect tab.texts(css(".chosen-row h2")) == ["Row 3: Echo from the rear wall"]
}

test "a panel is blamed for its own echoes" {
  tab = open_tab("/")
  tab.click("Examples")
  tab.click("A vault that focuses")
  expect tab.texts(css(".warning-line")) == ["Panel A echoes in rows 2–6, 9–11"]
  expect tab.texts(css(".hanging td:last-child")) == ["2–6, 9–11"]
  tab.type("Echo after", "150")
  tab.press("enter")
  expect tab.count(css(".warning-line")) == 0 and tab.is_visible("No row hears an echo.")
}

test "an absorbing finish cures a panel's echoes, as the page says it will" {
  tab = open_tab("/")
  tab.click("Examples")
  tab.click("A vault that focuses")
  tab.type("Finish", "Fabric absorber")
  expect tab.count(css(".warning-line")) == 0 and tab.count(css(".listener.echo")) == 0
}

test "an echo from right in a bare corner is listed under the rear wall, and not the roof" {
  tab = open_with(long_hall(10_000, each(1990, 2010, 2000), [], :plaster))
  tab.click(css(".row-card:nth-child(17)"))
  expect tab.texts(css(".chosen-row h2")) == ["Row 17: Echo from the rear wall"]
  expect tab.is_visible("It comes 118.9 ms after the direct sound, at −9.8 dB, by way of the roof.")
  [line] = tab.texts(css(".warning-line")) else panic("there should be one warning")
  expect line.starts_with("Rear wall echoes in rows") and line.ends_with("–17")
}
