import ./hall { Hall }
import ./halls { box_with, finished_with_d_at, panel_at }
import ./naming { renamed }
import ./seating { Seating }

fn design() -> Design {
  Design {
    hall: box_with([
      panel_at(:a, (2000, 5000), (5000, 5500)), panel_at(:b, (7000, 6000), (9000, 6200)),
    ]),
  }
}

const entries: List<(Setting, Text)> = [
  (:length, "21.50"), (:height, "9.25"), (:rows, "12"), (:first_row, "6.40"), (:spacing, "0.90"),
  (:rise, "0.15"), (:speaker_x(1), "2.35"), (:speaker_y(1), "2.45"), (:front_x(:b), "7.10"),
  (:front_y(:b), "6.05"), (:rear_x(:b), "9.30"), (:rear_y(:b), "6.70"), (:bulge(:b), "-0.20"),
  (:helpful_within, "25.5"), (:helpful_from, "-5.0"), (:echo_after, "60.0"), (:echo_from, "-11.5"),
]

test "each setting reads back as it was entered, and changes no other" {
  (setting, typed) = entries[each(0..entries.size)]
  changed = setting.entered(renamed(design(), :b, "R2"), typed)
  for (other, _) in entries {
    expect other.text_in(changed) == if other == setting { typed } else { other.text_in(design()) }
  }

  expect changed.hall.panel(:a) == design().hall.panel(:a)
  expect "{changed.hall.panels[1].name}" == "R2"
}

fn reason(setting: Setting, typed: Str, hall: Hall = design().hall) -> Text {
  _ = setting.entered(Design { hall }, typed) catch e { return e.reason }
  "accepted"
}

test "an entry that can't be used is refused with a reason" {
  expect reason(:length, "") == "Length has to be a number."
  expect reason(:length, "45.01") == "A hall is 10 to 45 m long."
  expect reason(:length, "12") == "The last row has to be at least 0.5 m from the rear wall."
  expect reason(:rows, "7.5") == "A hall has 2 to 30 whole rows."
  expect reason(:height, "6.1") == "Panel B has to stay inside the hall."
  expect reason(:echo_after, "29.9") == "Echoes can't begin before helpful reflections end."
  expect reason(:echo_after, "30") == "accepted"
}

// Panel D's rear end is 2 cm above the step of row 10, and 0.4 m short of the next.
test "whichever figure would sink a panel, the entry is refused" {
  (setting, typed) = each(
    (Setting.rise, "0.23"),
    (:spacing, "1.00"),
    (:first_row, "6.00"),
    (:rear_x(:d), "16.80"),
    (:rear_y(:d), "1.97"),
    (:front_y(:d), "1.00"),
    (:front_y(:d), "-1"),
    (:bulge(:d), "0.60"),
  )
  expect reason(setting, typed, hall: finished_with_d_at(2000))
    == "Panel D has to stay above the floor."
}

test "another row can't be put through a panel" {
  seating = Seating { ..design().hall.seating, rise: 100 }
  hall = Plan { ..box_with([panel_at(:c, (17_000, 900), (19_000, 900))]), seating }
  expect reason(:rows, "11", hall: hall) == "Panel C has to stay above the floor."
}

test "a refusal names the first panel in the alphabet, of those that weren't sunk already" {
  hall = box_with([
    panel_at(:e, (9000, 100), (10_000, 100)),
    panel_at(:a, (1000, 100), (2000, 100)),
    panel_at(:c, (12_000, 100), (13_000, 100)),
  ])
  expect reason(:rise, "0.10", hall: hall) == "Panel C has to stay above the floor."
}

test "a panel that can't be built is told so, though it would be in the floor too" {
  expect reason(:bulge(:a), "9") == "Panel A can bulge by at most a quarter of its length."
}

test "no number breaks a setting" (setting: Setting, number: F64) {
  for typed in ["{number}", number.to_fixed(3)] {
    _ = reason(setting, typed)
    _ = reason(setting, setting.stepped(typed, 1))
  }
}

test "each figure may have any sign and decimal mark, and its own unit" {
  (setting, plain) = entries[each(0..entries.size)]
  signs: List<Text> = if plain.starts_with("-") { ["-", "−"] } else { ["", "+"] }
  for sign in signs {
    for mark in [".", ","] {
      for ending in ["", setting.unit, " {setting.unit}", "\u{a0}{setting.unit} "] {
        typed = " {sign}{plain.replace("-", "").replace(".", mark)}{ending}"
        expect setting.text_in(setting.entered(design(), typed)) == plain
      }
    }
  }
}

table Key  | typed: Str {
  zero     | "0"
  one      | "1"
  five     | "5"
  point    | "."
  comma    | ","
  hyphen   | "-"
  minus    | "−"
  plus     | "+"
  space    | " "
  own_unit | "dB"
  meters   | "m"
  exponent | "e"
  dash     | "–"
}

// Reads the keys one at a time, as a person would. This is none if they aren't a figure.
fn meant_by(keys: [Key]) -> F64? {
  var sign = 1.0, whole = 0.0, scale = 1.0, taken = List<Key>(), is_over = false
  for key in keys {
    has_mark = taken.has(:point) or taken.has(:comma)
    match key {
      :space if taken.is_empty() => continue
      :hyphen | :minus if taken.is_empty() => sign = -1.0
      :plus if taken.is_empty() => {}
      :zero | :one | :five if not is_over => {
        whole = whole * 10.0 + F64(key.typed[0] - '0')
        if has_mark { scale *= 10.0 }
      }
      :point | :comma if not is_over and not has_mark => {}
      :space => is_over = true
      :own_unit if not taken.has(:own_unit) => is_over = true
      else => return none
    }

    taken.push(key)
  }

  if taken.any(key => key is :zero | :one | :five) { sign * whole / scale } else { none }
}

test "any four keys are entered as the figure that they mean, or are refused" {
  set_time_limit(120s)
  (first, start) = (Key.all[each(0..Key.all.size)], design())
  for second in Key.all {
    for third in Key.all {
      for fourth in Key.all {
        keys = [first, second, third, fourth]
        typed = keys.map(key => key.typed).join("")
        outcome = "{Setting.echo_from.entered(start, typed).limits.echo_from}" catch e { e.reason }
        match meant_by(keys) {
          none => expect outcome == "Echo from has to be a number."
          some(meant) if -30.0 <= meant <= 6.0 =>
            expect ((outcome.to_float() else 99.0) - meant).abs() < 0.0501
          some(_) => expect outcome == "A strength limit is −30 to +6 dB."
        }
      }
    }
  }
}
