// Compares the survey of a whole hall with the tracer's answer.
import ./examples { Example }
import ./hall { Hall }
import ./halls { largest, random_hall }
import ./reflection { Reflection }
import ./survey { Row, survey }
import ./tracer { Arrival, Model, Place, distance, place_of }
import ./verdict { Limits }

fn stops_of(path: Reflection) -> List<Place> {
  ([path.speaker] + path.contacts().map(it => it.spot) + [path.ear]).map(place_of)
}

// A spot is rounded to a millimeter.
fn is_same(path: Reflection, arrival: Arrival) -> Bool {
  if path.contacts().map(it => it.surface) != arrival.surfaces { return false }
  for i, stop in stops_of(path) {
    if distance(stop, arrival.stops[i]) > 0.001 { return false }
  }

  true
}

// Whether a figure is the model's, rounded to a tenth.
fn is_rounded(tenths: Int, exact: F64) -> Bool { (F64(tenths) / 10.0 - exact).abs() < 0.051 }

pub fn disagreements(hall: Hall) -> List<Text> {
  model = Model(hall)
  survey(hall, Limits {})
    .flat_map(row => disagreements_in(row, model).map(it => "row {row.number}: {it}"))
}

fn disagreements_in(row: Row, model: Model) -> List<Text> {
  var found = List<Text>()
  arrivals = model.arrivals(place_of(row.ear))
  for arrival in arrivals {
    times = row.heard.count(path => is_same(path, arrival))
    if times != 1 and not model.is_marginal(arrival.stops) {
      found.push("{arrival.surfaces.map(it => it.label()).join(" → ")} is counted {times} times")
    }
  }

  for path in row.heard {
    arrival = arrivals.first_where(it => is_same(path, it)) else {
      if not model.is_marginal(stops_of(path)) { found.push("{path.route()} doesn't arrive") }
      continue
    }

    if not is_rounded(path.delay.units, arrival.delay) {
      found.push("{path.route()} comes after {arrival.delay} ms, and not {path.delay}")
    }
  }

  found
}

test "the survey agrees with the tracer in each example" {
  expect disagreements(Example.all[each(0..Example.all.size)].hall()) == []
}

test "the survey agrees with the tracer in the largest hall" {
  expect disagreements(largest()) == []
}

test "the survey agrees with the tracer in any hall" (seed: Int) {
  set_time_limit(120s)
  expect disagreements(random_hall(seed)) == []
}
