import ./halls { box_with, panel_at }

fn design() -> Design {
  Design {
    hall: box_with([
      panel_at(:a, (2000, 5000), (5000, 5500)), panel_at(:b, (7000, 6000), (9000, 6200)),
    ]),
  }
}

const entries: List<(Setting, Text)> = [
  (:length, "21.50"), (:height, "9.25"), (:rows, "12"), (:first_row, "6.40"), (:spacing, "0.90"),
  (:rise, "0.15"), (:speaker_x, "2.35"), (:speaker_y, "2.45"), (:front_x(:b), "7.10"),
  (:front_y(:b), "6.05"), (:rear_x(:b), "9.30"), (:rear_y(:b), "6.70"), (:bulge(:b), "-0.20"),
  (:helpful_within, "25.5"), (:helpful_from, "-5.0"), (:echo_after, "60.0"), (:echo_from, "-11.5"),
]

test "each setting reads back as it was entered, and changes no other" {
  (setting, typed) = entries[each(0..entries.size)]
  changed = setting.entered(design(), typed)
  for (other, _) in entries {
    expect other.text_in(changed) == if other == setting { typed } else { other.text_in(design()) }
  }

  expect changed.hall.panel(:a) == design().hall.panel(:a)
}

fn reason(setting: Setting, typed: Str) -> Text {
  _ = setting.entered(design(), typed) catch e { return e.reason }
  "accepted"
}

test "an entry that can't be used is refused with a reason" {
  expect reason(:length, "") == "Length has to be a number."
  expect reason(:length, "45.01") == "A hall is 10 to 45 m long."
  expect reason(:length, "12") == "The last row has to be at least 0.5 m from the rear wall."
  expect reason(:rows, "7.5") == "A hall has 2 to 30 whole rows."
  expect reason(:height, "6.1") == "Panel B has to stay inside the hall."
  expect reason(:echo_after, "29.9") == "Echoes can't begin before helpful reflections end."
  expect reason(:echo_after, "30") == "accepted"
}

test "no number breaks a setting" (setting: Setting, number: F64) {
  _ = reason(setting, "{number}")
}
