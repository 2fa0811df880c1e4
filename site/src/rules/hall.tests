import ./halls { box, only, panel_at, spoken_from }

fn flaw_with(panels: List<Panel>) -> Flaw? { Plan { ..box(), panels }.flaw() }

test "the seats have to fit the room" {
  expect Plan { ..box(), length: 15_500 }.flaw() is none
  expect Plan { ..box(), length: 15_490 }.flaw() == :seats_too_long

  seating = Seating { ..box().seating, rise: 400 }
  expect Plan { ..box(), seating, height: 6000 }.flaw() is none
  expect Plan { ..box(), seating, height: 5990 }.flaw() == :seats_too_high
}

test "the speaker stays over the stage" {
  (x, y) = each((500, 1600), (4000, 7500))
  expect Plan { ..box(), positions: only(Point { x, y }) }.flaw() is none

  (bad_x, bad_y) = each((490, 2000), (4010, 2000), (2000, 1590), (2000, 7510))
  expect Plan { ..box(), positions: only(Point { x: bad_x, y: bad_y }) }.flaw()
    == :speaker_off_stage
}

test "of several positions, the lowest that's out of range is named" {
  plan = spoken_from(box(), [(4, 490, 2000), (1, 2000, 2000), (3, 2000, 7510)])
  expect plan.flaw() == :position_off_stage(3)
  expect spoken_from(box(), [(3, 2000, 7510)]).flaw() == :speaker_off_stage
}

test "a panel has to be one that could be built and hung" {
  good = panel_at(:a, (2000, 6000), (6000, 6000), bulge: 1000)
  expect flaw_with([good]) is none
  expect flaw_with([good, good]) == :letter_repeated(:a)
  expect flaw_with([Panel { ..good, bulge: -1010 }]) == :too_bent(:a)
  expect flaw_with([panel_at(:b, (2000, 6000), (2490, 6000))]) == :wrong_size(:b)
  expect flaw_with([panel_at(:b, (2000, 6000), (14_010, 6000))]) == :wrong_size(:b)
  expect flaw_with([panel_at(:b, (3000, 6000), (2000, 6000))]) == :reversed(:b)
  expect flaw_with([panel_at(:b, (2000, 6000), (4000, 8010))]) == :outside(:b)
}

test "a bulge can't go through the roof, though both ends are below it" {
  expect flaw_with([panel_at(:a, (2000, 7500), (6000, 7500), bulge: -600)]) == :outside(:a)
}

test "the floor steps up in front of each row" {
  seating = Seating { rows: 3, first_row: 6000, spacing: 900, rise: 200 }
  expect seating.ear(3) == Point { x: 7800, y: 1600 }
  expect seating.floor(10_000).map(corner => (corner.x, corner.y)) == [
    (0, 600), (4000, 600), (4000, 0), (6300, 0), (6300, 200), (7200, 200), (7200, 400),
    (10_000, 400),
  ]
  expect [4000, 4001, 6299, 6300, 7200, 9999].map(x => seating.floor_at(x))
    == [600, 0, 0, 200, 400, 400]
}

test "panels may overlap, but can't pass through each other" {
  lower = panel_at(:a, (2000, 6000), (6000, 6000))
  expect flaw_with([lower, panel_at(:b, (3000, 6500), (7000, 6500), bulge: 490)]) is none
  expect flaw_with([lower, panel_at(:b, (3000, 6500), (7000, 6500), bulge: 510)])
    == :crossed(:a, :b)
}
