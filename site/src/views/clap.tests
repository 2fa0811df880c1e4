import test_tabs { css, open_tab, wait }

with test_tabs

test "a clap spreads, bounces and dies away" {
  tab = open_tab("/")
  tab.set_frame_rate(10)
  tab.click("Watch a clap")
  wait(1200ms)
  expect tab.texts(css(".clock")) == ["30 ms"]
  expect (tab.attribute(css(".bounces-2"), "d") else "").size > 100
  wait(10s)
  expect tab.is_visible("Watch a clap") and tab.count(css(".wavefront")) == 0
}

test "a clap can be stopped" {
  tab = open_tab("/")
  tab.click("Watch a clap")
  tab.click("Stop")
  wait(1s)
  expect tab.count(css(".wavefront")) == 0
}
