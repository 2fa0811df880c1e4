import ./examples { Example }
import ./halls { box_with, panel_at, random_hall, rows_of, speaker_in }
import ./panel { Panel }
import ./surface { Surface }
import ./tracer { Model, Place }
import ./verdict { Limits }

// The two are worked out in different ways, so each is a check on the other.
test "the wavefront passes each ear just when the survey says that a reflection does" {
  hall = each(Example.first_sketch, Example.vault, Example.bare).hall()
  all = flights(hall, speaker_in(hall))
  for row in rows_of(hall, Limits {}) {
    ear = Vector.of(row.ear)
    for path in row.heard {
      if path.level < -14 { continue }
      traveled = Vector.of(speaker_in(hall)).distance_to(ear) + F64(path.delay.units) * 0.0343
      specks =
        all.filter(it => it.bounces == path.contacts().size).filter_map(it => it.position(traveled))
      expect specks.any(speck => speck.distance_to(ear) < 0.35)
    }
  }
}

test "no sound leaves the hall" {
  hall = Example.first_sketch.hall()
  for flight in flights(hall, speaker_in(hall)) {
    end = flight.ray.at(flight.to - flight.from).nearest_point()
    expect 0 <= end.x <= hall.length and 0 <= end.y <= hall.height
  }
}

test "a clap doesn't bounce off a wall that's lined with an absorbing panel" {
  lining = Panel { ..panel_at(:a, (20_000, 0), (20_000, 8000)), finish: :absorber }
  expect flights(box_with([lining]), speaker_in(box_with([])))
      .count(flight => flight.ray.origin.x > 19.99)
    == 0
}

fn absorbs(surface: Surface, plan: Plan) -> Bool {
  reflectors(plan).all(it => it.surface != surface or it.finish == :absorber)
}

// Each speck has to fly to what the tracer meets first, and to bounce unless that absorbs it.
fn expect_true_flights(hall: Plan) {
  (model, all) = (Model(hall), flights(hall, speaker_in(hall)))
  for i, flight in all {
    length = flight.to - flight.from
    [start, short, beyond] = [0.0, length - 1e-7, length + 1e-7]
        .map(along => flight.ray.at(along))
        .map(it => Place { x: it.x, y: it.y })
      else panic("there are three")
    surface = model.first_between(start, beyond) else panic("a flight ends on something")
    expect model.first_between(start, short) is none
    goes_on = all.get(i + 1)?.bounces == flight.bounces + 1
    expect goes_on == (flight.bounces < 2 and not absorbs(surface, hall))
  }
}

test "a clap agrees with the tracer in any hall" (seed: Int) {
  set_time_limit(120s)
  expect_true_flights(random_hall(seed))
}

test "a clap agrees with the tracer where a line at 45° would meet a corner" {
  expect_true_flights(random_hall(each(130_872, -228_425_856)))
}
