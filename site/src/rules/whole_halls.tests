// Compares the survey of a whole hall with the tracer's answer.
import random
import ./examples { Example }
import ./hall { Hall, Plan }
import ./halls { largest, panel_at, random_hall, rows_of, speaker_in, unnamed }
import ./obstruction { Blocked }
import ./panel { Finish, Panel }
import ./reflection { Reflection }
import ./survey { SurveyRow }
import ./tracer { Arrival, Model, Place, distance, length_of, place_of }
import ./verdict { Limits }

fn stops_of(path: Reflection) -> List<Place> {
  ([path.speaker] + path.contacts().map(it => it.spot) + [path.ear]).map(place_of)
}

// A spot is rounded to a millimeter.
fn is_same(path: Reflection, arrival: Arrival) -> Bool {
  if path.contacts().map(it => it.surface) != arrival.surfaces { return false }
  for i, stop in stops_of(path) {
    if distance(stop, arrival.stops[i]) > 0.001 { return false }
  }

  true
}

// Whether a figure is the model's, rounded to a tenth.
fn is_rounded(tenths: Int, exact: F64) -> Bool { (F64(tenths) / 10.0 - exact).abs() < 0.051 }

pub fn disagreements(hall: Hall) -> List<Text> {
  model = Model(hall)
  rows_of(hall, Limits {}).flat_map(row => {
    arrivals = model.arrivals(place_of(row.ear))
    found = arrivals.filter_map(arrival => miscount(arrival, row, model))
      + row.heard.filter_map(path => misreport(path, arrivals, model))
      + row.blocked.filter_map(blocked => wrong_stop(blocked, model))
      + (copy row.heard + row.blocked.map(it => it.path)).filter_map(
        path => loose_legs(path, model)
      )
      + [wrong_shadow(row, place_of(speaker_in(hall)), model)].filter_map(it => it)
    found.map(it => "row {row.number}: {it}")
  })
}

// Each path that the tracer finds has to be counted once.
fn miscount(arrival: Arrival, row: SurveyRow, model: Model) -> Text? {
  times = row.heard.count(path => is_same(path, arrival))
  if times == 1 or model.is_marginal(arrival.stops) { return none }
  "{arrival.surfaces.map(it => it.label(unnamed)).join(" → ")} is counted {times} times"
}

// Each path that's counted has to be one that the tracer finds, with the same figures and blame.
fn misreport(path: Reflection, arrivals: [Arrival], model: Model) -> Text? {
  arrival = arrivals.first_where(it => is_same(path, it)) else {
    return if model.is_marginal(stops_of(path)) {
      none
    } else {
      "{path.route(unnamed)} doesn't arrive"
    }
  }

  if not is_rounded(path.delay.units, arrival.delay) {
    return "{path.route(unnamed)} comes after {arrival.delay} ms, and not {path.delay}"
  }

  if not is_rounded(path.level.units, arrival.level) {
    return "{path.route(unnamed)} comes at {arrival.level} dB, and not {path.level}"
  }

  culprit = try arrival.culprit()
  if path.culprit() == culprit {
    none
  } else {
    "{path.route(unnamed)} is the fault of {culprit.phrase(unnamed)}"
  }
}

// Whether or not a path is clear, the legs that are checked have to be those of the sound that's
// timed. Standing 5 mm off two surfaces can change their length by 0.07 ms, and rounding adds 0.05.
fn loose_legs(path: Reflection, model: Model) -> Text? {
  if path.contacts().any(it => model.gap_to(it.surface, place_of(it.point)) > 0.006) {
    return "{path.route(unnamed)} turns away from its surface"
  }

  corners = [place_of(path.speaker)] + path.legs().map(leg => place_of(leg.to))
  delay = (length_of(corners) - distance(corners[0], place_of(path.ear))) / 0.343
  if (F64(path.delay.units) / 10.0 - delay).abs() < 0.12 { return none }
  "the legs of {path.route(unnamed)} take {delay} ms, and not {path.delay}"
}

// A blocked path has to stop on the first thing in its way. If that's nothing, the surface at the
// end of the leg is covered.
fn wrong_stop(blocked: Blocked, model: Model) -> Text? {
  leg = blocked.path.legs()[blocked.clear_legs]
  (from, to) = (place_of(leg.from), place_of(leg.to))
  stop = place_of(blocked.stop.place.nearest_point())
  surface = model.first_between(from, to) else blocked.stop.surface
  if surface == blocked.stop.surface and model.gap_to(surface, stop) < 0.01 { return none }
  if model.is_marginal([from, to]) { return none }
  "{blocked.path.route(unnamed)} is stopped on {surface.phrase(unnamed)}"
}

fn wrong_shadow(row: SurveyRow, speaker: Place, model: Model) -> Text? {
  ear = place_of(row.ear)
  if row.hidden_by == model.first_between(speaker, ear) { return none }
  if model.is_marginal([speaker, ear]) { none } else { "the direct sound is misjudged" }
}

test "the survey agrees with the tracer in each example" {
  expect disagreements(Example.all[each(0..Example.all.size)].hall()) == []
}

test "the survey agrees with the tracer in the largest hall" {
  expect disagreements(largest()) == []
}

test "the survey agrees with the tracer in any hall" (seed: Int) {
  set_time_limit(120s)
  expect disagreements(random_hall(seed)) == []
}

// The comparison would pass in empty halls, or if it let every path off.
test "the random halls have paths from panel to panel, and few paths are in doubt" {
  var counted = 0, between_panels = 0, in_doubt = 0
  for seed in 0..30 {
    hall = random_hall(seed)
    model = Model(hall)
    paths = rows_of(hall, Limits {}).flat_map(row => row.heard)
    counted += paths.size
    between_panels += paths.count(
      path => path.first.surface is :panel(_) and path.second?.surface is some(:panel(_))
    )
    in_doubt += paths.count(path => model.is_marginal(stops_of(path)))
  }

  expect between_panels >= 30 and in_doubt * 20 < counted
}

type Side = front_wall | roof | rear_wall

// A flat panel of that side's own finish, which runs along some of it at this distance.
fn patch(plan: Plan, side: Side, gap: Int, seed: Int) -> Panel {
  var rng = random.new(seed)
  (least, most, finish) = match side {
    :front_wall => (600, plan.height, plan.front_wall)
    :roof => (0, plan.length, plan.roof)
    :rear_wall => (plan.seating.level_of(plan.seating.rows), plan.height, plan.rear_wall)
  }

  size = rng.between(500, 2400)
  from = rng.between(least, most - size)
  ends = rng.sample([from, from + size], 2)
  panel = match side {
    :front_wall => panel_at(:a, (gap, ends[0]), (gap, ends[1]))
    :roof => panel_at(:a, (from, plan.height - gap), (from + size, plan.height - gap))
    :rear_wall => panel_at(:a, (plan.length - gap, ends[0]), (plan.length - gap, ends[1]))
  }

  Panel { ..panel, finish }
}

// This knows nothing of how strength is estimated. The hall is physically the same.
test "a panel that's laid on a surface of its own finish changes nothing that's heard" (
  side: Side,
  seed: Int,
) {
  set_time_limit(120s)
  bare = Plan { ..random_hall(seed), panels: [] }
  patched = Plan { ..bare, panels: [patch(bare, side, 0, seed)] }
  (model, rows) = (Model(patched), rows_of(patched, Limits {}))
  for i, row in rows_of(bare, Limits {}) {
    figures = rows[i].heard.map(path => (path.delay, path.level))
    for path in row.heard {
      expect figures.has((path.delay, path.level)) or model.is_marginal(stops_of(path))
    }
  }
}

table Gap  | millimeters: Int {
  touching | 0
  near     | 50
  farthest | 100
  too_far  | 101
}

type Fault = tilted | curved

test "the survey agrees with the tracer on a panel that lines a surface, or all but does" (
  side: Side,
  gap: Gap,
  finish: Finish,
  fault: Fault?,
  seed: Int,
) {
  set_time_limit(120s)
  bare = Plan { ..random_hall(seed), panels: [] }
  var panel = Panel { ..patch(bare, side, gap.millimeters, seed), finish }
  match fault {
    some(:tilted) => if side == :roof { panel.rear.y -= 10 } else { panel.rear.x += 10 }
    some(:curved) => panel.bulge = 10
    none => {}
  }

  // A panel that touches a wall can't be tilted or bent into it.
  expect disagreements(Hall.of(Plan { ..bare, panels: [panel] }) else return) == []
}
