import test_tabs { open_tab, wait }
import ../rules/halls { box, rows_of }
import ../rules/verdict { Limits }

// The roof's reflection in row 5 is 20 ms late and 6.1 dB down, which is half the amplitude.
test "each reflection is played at its own time and strength" {
  row = rows_of(box(), Limits {})[4]
  played = sounds(row).map(sound => (sound.seconds, sound.amplitude.round_to(2)))
  expect played.size == 8 and played.has((0.0, 1.0)) and played.has((0.02, 0.5))
  expect sounds(SurveyRow { ..row, hidden_by: :floor }).all(sound => sound.seconds > 0.0)
}

test "Listen can't be pressed again until the taps are over" with test_tabs {
  tab = open_tab("/")
  _ = tab.bounding_box("Listen")  // This moves the test to Chromium, which has sound.
  tab.click("Listen")
  expect tab.attribute("Listen", "aria-busy") == "true"
  wait(2s)
  expect tab.attribute("Listen", "aria-busy") == "false"
}
