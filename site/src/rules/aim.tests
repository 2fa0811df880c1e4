import random
import ./hall { Plan }
import ./halls { box_with, largest, panel_at, rows_of, speaker_in, unnamed }
import ./verdict { Limits }

test "an aimed panel reaches its row from near its middle, which stays put" {
  row = each(1..=10)
  panel = panel_at(:a, (4000, 5000), (7000, 6000), bulge: each(-100, 0, 300))
  turned = aimed(panel, speaker_in(box_with([])), box_with([]).seating.ear(row))
  expect turned.arc().apex.distance_to(panel.arc().apex) < 0.01
  expect (turned.chord() - panel.chord()).abs() < 10 and turned.bulge == panel.bulge

  paths = rows_of(box_with([turned]), Limits {})[row - 1].heard
    .filter(path => path.route(unnamed) == "Panel A")
  expect paths.any(path => Vector.of(path.first.point).distance_to(panel.arc().apex) < 0.1)
}

fn largest_with(panel: Panel) -> Plan { Plan { ..largest(), panels: [panel] } }

fn reaches(plan: Plan, row: Int) -> Bool {
  rows_of(plan, Limits {})[row - 1].heard.any(path => path.route(unnamed) == "Panel A")
}

test "the shortest and the longest panel can be aimed at every row" {
  plan = largest_with(panel_at(:a, (14_000, 11_000), (14_000 + each(500, 12_000), 11_000)))
  row = each(1..=30)
  turned = largest_with(aimed(plan.panels[0], speaker_in(plan), plan.seating.ear(row)))
  expect turned.flaw() is none

  // These rows lie between two tilts that whole centimeters can give the short panel.
  expect reaches(turned, row) or (plan.panels[0].chord() == 500 and row is 18 | 20 | 23 | 27 | 30)
}

test "a short panel that's aimed at one row isn't taken to be aimed at the next" {
  x = each(10_000, 14_000, 18_000, 22_000)
  var plan = largest_with(panel_at(:a, (x, 12_000), (x + 1000, 12_000)))
  for row in 1..=30 {
    plan = largest_with(aimed(plan.panels[0], speaker_in(plan), plan.seating.ear(row)))
    expect reaches(plan, row)
  }
}

type Along = Int where 700 <= it <= 2000
type Up = Int where 1000 <= it <= 1150
type Extent = shortest | longest | any(Length)
type Length = Int where 50 <= it <= 1200
type Quarters = Int where -4 <= it <= 4
type RowNumber = Int where 1 <= it <= 30

// The bulge is in quarters of the most that a panel may have. A long panel may turn into the roof,
// a concave one may hide its own middle, and one under 1 m can't always be aimed finely enough.
test "aiming keeps any panel's size, shape and place, and its reflection reaches the row" (
  x: Along,
  y: Up,
  size: Extent,
  bend: Quarters,
  row: RowNumber,
) {
  half = 5 * match size {
    :shortest => 50
    :longest => 1200
    :any(length) => length
  }

  var panel = panel_at(:a, (x * 10 - half, y * 10), (x * 10 + half, y * 10))
  panel.bulge = panel.deepest_bulge() * bend / 40 * 10
  turned = aimed(panel, speaker_in(largest()), largest().seating.ear(row))

  expect largest_with(turned).flaw() is none | some(:outside(_))
  expect (turned.chord() - panel.chord()).abs() < 10 and (turned.bulge - panel.bulge).abs() <= 10
  expect turned.arc().apex.distance_to(panel.arc().apex) < 0.02
  if bend >= 0 and panel.chord() >= 1000 { expect reaches(largest_with(turned), row) }
}

// A panel that's often upright, and often as short, as long or as bent as it may be.
fn any_panel(edit rng: random.Rng) -> Panel {
  loop {
    length = F64([50, 1200, rng.between(50, 150), rng.between(50, 1200)][rng.below(4)])
    angle = F64(rng.between(-1000, 1000).clamp(-900, 900)).to_radians() / 10.0
    (run, climb) =
      (millimeters(length * angle.cos() / 1000.0), millimeters(length * angle.sin() / 1000.0))
    (x, y) = (rng.between(0, [500, 4000][rng.below(2)]) * 10, rng.between(0, 1800) * 10)
    flat = panel_at(:a, (x, y), (x + run * 10, y + climb * 10))
    if not (shortest <= flat.chord() <= longest) { continue }
    return Panel { ..flat, bulge: flat.deepest_bulge() * rng.between(-4, 4) / 40 * 10 }
  }
}

// From the middle of a panel's chord to the middle of its curve.
fn sag_of(panel: Panel) -> Vector {
  panel.arc().apex - (Vector.of(panel.front) + Vector.of(panel.rear)) / 2.0
}

fn length_of(panel: Panel) -> F64 { Vector.of(panel.front).distance_to(Vector.of(panel.rear)) }

test "however a panel stands, Aim only tilts it, by the smaller turn, and just once" (seed: Int) {
  set_time_limit(120s)
  var rng = random.new(seed)
  for _ in 0..50 {
    panel = any_panel(edit rng)
    speaker = Point { x: rng.between(50, 500) * 10, y: rng.between(160, 600) * 10 }
    ear = largest().seating.ear(rng.between(1, 30))
    turned = aimed(panel, speaker, ear)

    expect largest_with(turned).flaw() is none | some(:outside(_))
    expect (length_of(turned) - length_of(panel)).abs() <= 0.01
    expect turned.arc().apex.distance_to(panel.arc().apex) < 0.02
    expect sag_of(turned).dot(sag_of(panel)) > -1e-9
    expect aimed(turned, speaker, ear) == turned

    // Only a panel of exactly 12 m may bulge by 3 m, and few tilts allow that length.
    lost = panel.bulge.abs() - turned.bulge.abs()
    expect lost == 0 or (lost == 10 and panel.bulge.abs() == 3000)

    // Its middle sends the sound as near to the ear as a centimeter's error in hanging would.
    (middle, ray) = (turned.arc().apex, turned.arc().reflect(0.0, Vector.of(speaker)))
    (before, after) = (middle.distance_to(Vector.of(speaker)), middle.distance_to(Vector.of(ear)))
    expect ray.at(after).distance_to(Vector.of(ear))
      < 0.01 * (2.0 * after / length_of(turned) + after / before + 1.0)
  }
}

test "a panel that's right between the speaker and the ear is laid along the way" {
  panel = panel_at(:a, (4000, 2000), (6000, 2400))
  turned = aimed(panel, Point { x: 2000, y: 2200 }, Point { x: 9000, y: 2200 })
  expect turned.front.y == turned.rear.y and (turned.chord() - panel.chord()).abs() < 10
}
