import test_tabs { css, open_tab }

with test_tabs

test "the first sketch has some rows of each kind" {
  tab = open_tab("/")
  expect tab.texts(css(".tally li"))
    == ["10 rows helped", "4 rows with an echo", "2 rows with nothing"]
  expect tab.count(css(".listener")) == 16 and tab.count(css(".panel")) == 3
  expect tab.texts(css(".listener.echo text")) == ["5", "6", "7", "8"]
  expect tab.texts(css(".listener.nothing text")) == ["1", "2"]
}
