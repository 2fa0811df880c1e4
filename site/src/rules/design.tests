import json
import ./schedule { schedule, to_csv }
import ./survey { survey }
import ./wavefront { flights }

// This is none if the text isn't a design. Otherwise it does all that the page would with it.
pub fn study(text: Str) -> Text? {
  design = try json.try_decode<Design>(text)
  _ = flights(design.hall)
  to_csv(schedule(design.hall, survey(design.hall, design.limits), design.limits))
}

// A file as the page writes it, with every part of the format.
const sample = """
  \{"hall":\{"length":25000,"height":10000,
  "seating":\{"rows":4,"first_row":7000,"spacing":1050,"rise":220},"speaker":\{"x":3000,"y":2250},
  "panels":[
  \{"letter":"a","front":\{"x":1500,"y":5000},"rear":\{"x":5000,"y":6300},"bulge":60,"finish":"timber"},
  \{"letter":"c","front":\{"x":11000,"y":7800},"rear":\{"x":14500,"y":7600},"bulge":0,"finish":"absorber"}],
  "front_wall":"timber","roof":"plaster","rear_wall":"perforated"},
  "limits":\{"helpful_within":25.5,"helpful_from":-8.0,"echo_after":50.0,"echo_from":-14.0}}
  """

test "a saved file opens, and is written back as it was" {
  expect json.encode(json.decode<Design>(sample)) == sample.replace("\n", "")
  expect study(sample)?.lines().size == 7
}
