import test_tabs { BrowserTab, css, open_tab, role }
import ../pages {
  bring_back, choose_example, chosen_position, enter, open_file, open_spoken_from, open_with,
  places, row_cards, save_file, saved, totals, verdicts, warning_lines,
}
import ../rules/examples { Example }

with test_tabs

fn open_finished() -> BrowserTab { open_with(Example.finished.hall()) }

test "a new position is a meter forward and is chosen, and choosing isn't a step to undo" {
  tab = open_finished()
  expect tab.is_disabled("Remove position")
  tab.click("Add position")
  expect places(tab) == [(1, 3000, 2250), (2, 4000, 2250)] and chosen_position(tab) == "2"
  expect totals(tab) == ["14 rows helped", "0 rows with an echo", "2 rows with nothing"]
  expect row_cards(tab)[0] == "Nothing helpful (position 2)"
    and row_cards(tab)[3] == row_cards(tab)[0]

  for name in ["Position 1", "Position 2"] { tab.click(name) }
  tab.click("Undo")
  expect places(tab) == [(1, 3000, 2250)]
    and chosen_position(tab) == "1"
    and tab.is_disabled("Undo")
  expect verdicts(tab) == "hhhhhhhhhhhhhhhh" and row_cards(tab)[0] == "Helped by Panel A"
  tab.click("Redo")
  expect places(tab).size == 2 and verdicts(tab) == "nhhnhhhhhhhhhhhh"
}

test "there can be four positions, and the others keep their numbers when one is removed" {
  tab = open_finished()
  for _ in 0..3 { tab.click("Add position") }
  expect places(tab).map(it => it.1) == [3000, 4000, 5000, 5000] and tab.is_disabled("Add position")
  tab.click("Seats and speaker")
  enter(tab, "Speaker along", "1.00")
  expect verdicts(tab) == "nnnnhhhhhhhnhhhh"

  tab.click("Position 2")
  tab.click("Remove position")
  expect places(tab) == [(1, 3000, 2250), (3, 5000, 2250), (4, 1000, 2250)]
  expect chosen_position(tab) == "1" and verdicts(tab) == "nnnhhhhhhhhnhhhh"
  expect row_cards(tab)[0] == "Nothing helpful (position 3)"
  tab.click("Add position")
  expect places(tab)[1] == (2, 4000, 2250) and chosen_position(tab) == "2"
}

test "a new position is as high as the chosen one, and a lone position isn't named" {
  tab = open_spoken_from(Example.first_sketch.hall(), [1000, 3000])
  tab.click("Remove position")
  expect chosen_position(tab) == "2" and tab.is_disabled("Remove position")
  expect row_cards(tab)[0] == "Nothing helpful"
  expect warning_lines(tab) == ["Rear wall echoes in rows 5–8"]
  tab.click("Seats and speaker")
  enter(tab, "Speaker up", "1.50")
  expect tab.has_text(role(:alert), "The speaker has to be over the stage")

  enter(tab, "Speaker up", "3.10")
  tab.click("Add position")
  expect places(tab) == [(1, 4000, 3100), (2, 3000, 3100)] and chosen_position(tab) == "1"
}

test "when two positions coincide, every row has its first verdict, decided by position 1" {
  tab = open_tab("/")
  cards = row_cards(tab)
  tab.click("Add position")
  tab.click("Seats and speaker")
  enter(tab, "Speaker along", "1.00")
  expect verdicts(tab) == "nnhheeeeeehhhhhh"
  enter(tab, "Speaker along", "3.00")
  expect row_cards(tab) == cards.map(words => "{words} (position 1)")
}

test "an entry that would put any position off the stage is refused, and names it" {
  tab = open_finished()
  tab.click("Add position")
  tab.click("Position 1")
  tab.click("Seats and speaker")
  enter(tab, "First row at", "6.00")
  accepted = saved(tab)
  enter(tab, "First row at", "5.99")
  expect tab.texts(role(:alert)) == [
    "Position 2 has to be over the stage, at least 1 m above it and 0.5 m from the wall and the roof.",
  ]
  expect accepted.hall.seating.first_row == 6000 and saved(tab) == accepted
}

test "positions are kept, saved and set aside with the design" {
  tab = open_spoken_from(Example.finished.hall(), [3000, 4000, 5000, 1000])
  tab.click("Position 2")
  tab.click("Remove position")
  cards = row_cards(tab)
  file = save_file(tab)
  tab.reload()
  expect row_cards(tab) == cards

  choose_example(tab, :bare)
  expect places(tab) == [(1, 3000, 2250)]
  if each(true, false) { open_file(tab, file) } else { bring_back(tab, 1) }

  expect places(tab) == [(1, 3000, 2250), (3, 5000, 2250), (4, 1000, 2250)]
  expect tab.texts(css(".numbers button")) == ["1", "3", "4"]
  expect row_cards(tab) == cards
}

test "a file whose positions are wrong is refused like any damaged file" {
  tab = open_spoken_from(Example.finished.hall(), [3000, 4000])
  good = save_file(tab)
  open_file(tab, good.replace(`"number":2`, each(`"number":1`, `"number":5`)))
  expect tab.has_text(css(".toast"), "hall.json isn't a design that this page can open.")
  expect tab.is_disabled("Undo")
}
