// Flat panels that line the roof or a wall of the bare room.
import test_tabs
import ../pages { arrivals, open_with, row_heading, warning_lines }
import ../rules/halls { bare_with, panel_at }
import ../rules/panel { Finish, Letter, Panel }

with test_tabs

fn level(letter: Letter, from: Int, to: Int, up: Int = 10_000, finish: Finish = :plaster) -> Panel {
  Panel { ..panel_at(letter, (from, up), (to, up)), finish }
}

test "plaster on or just under a plaster roof cures no echo, until it's over 0.10 m below" {
  (up, heard, rows) = each(
    (10_000, "77.8 ms | −11.4 dB | Echo", "5–11"),
    (9900, "77.5 ms | −11.4 dB | Echo", "6–11"),
    (9890, "77.5 ms | −24.2 dB | Too faint", "10–11"),
  )
  tab = open_with(bare_with([level(:a, 19_500, 20_500, up: up)]))
  expect arrivals(tab).has("Panel A → Rear wall | {heard}")
  expect warning_lines(tab) == ["Rear wall echoes in rows {rows}"]
}

test "a lining takes the duller of two finishes, but is never weaker than it is by itself" {
  (finish, roof, heard) = each(
    (Finish.timber, Finish.plaster, "−11.7 dB | Echo"),
    (:perforated, :plaster, "−15.2 dB | Too faint"),
    (:plaster, :absorber, "−24.1 dB | Too faint"),
  )
  tab = open_with(bare_with([level(:a, 19_500, 20_500, finish: finish)], roof: roof))
  expect arrivals(tab).has("Panel A → Rear wall | 77.8 ms | {heard}")
}

test "a panel that lines the rear wall takes over its echoes, and the blame for them" {
  tab = open_with(bare_with([
    Panel { ..panel_at(:a, (25_000, 7400), (25_000, 8400)), finish: :plaster },
  ]))
  expect row_heading(tab) == "Row 7: Echo from Panel A"
  expect arrivals(tab).has("Roof → Panel A | 77.8 ms | −11.4 dB | Echo")
  expect warning_lines(tab) == ["Rear wall echoes in rows 10–11", "Panel A echoes in rows 5–9"]
}

test "a panel lines the front wall until it's over 0.10 m from it" {
  (along, heard) = each((100, "16.9 ms | −16.3 dB"), (110, "16.8 ms | −19.9 dB"))
  tab = open_with(bare_with([panel_at(:a, (along, 2000), (along, 2600))]))
  expect arrivals(tab).has("Panel A | {heard} | Too faint")
}

test "three plaster panels side by side on the roof cure no echo" {
  tab = open_with(bare_with([
    level(:a, 18_500, 19_490), level(:b, 19_500, 21_000), level(:c, 21_010, 22_500),
  ]))
  expect warning_lines(tab) == ["Rear wall echoes in rows 5–11"]
}
