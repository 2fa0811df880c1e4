import json
import ./ruling { rulings }
import ./schedule { schedule }
import ./spreadsheet { to_csv }
import ./survey { surveys }
import ./wavefront { flights }

// This is none if the text isn't a design. Otherwise it does all that the page would with it.
pub fn study(text: Str) -> Text? {
  design = try json.try_decode<Design>(text)
  for it in design.hall.positions { _ = flights(design.hall, it.place) }
  all = surveys(design.hall, design.limits)
  _ = rulings(all)
  to_csv(schedule(design.hall, all, design.limits))
}

// A file as the page writes it, with every part of the format.
const sample = """
  \{"hall":\{"stet_version":2,"length":25000,"height":10000,
  "seating":\{"rows":4,"first_row":7000,"spacing":1050,"rise":220},
  "positions":[\{"number":1,"place":\{"x":3000,"y":2250}},\{"number":3,"place":\{"x":5000,"y":1600}}],
  "panels":[
  \{"letter":"a","front":\{"x":1500,"y":5000},"rear":\{"x":5000,"y":6300},"bulge":60,"finish":"timber",
  "name":"Bühne"},
  \{"letter":"c","front":\{"x":11000,"y":7800},"rear":\{"x":14500,"y":7600},"bulge":0,"finish":"absorber",
  "name":""}],
  "front_wall":"timber","roof":"plaster","rear_wall":"perforated"},
  "limits":\{"helpful_within":25.5,"helpful_from":-8.0,"echo_after":50.0,"echo_from":-14.0}}
  """

test "a saved file opens, and is written back as it was" {
  expect json.encode(json.decode<Design>(sample)) == sample.replace("\n", "")
  expect study(sample)?.lines().size == 7
}

test "a file from before there were names opens with none, and loses nothing" {
  line = sample.replace("\n", "")
  earlier = line.replace(`,"name":"Bühne"`, "").replace(`,"name":""`, "")
  expect not earlier.contains("name")
  expect json.encode(json.decode<Design>(earlier)) == line.replace("Bühne", "")
}

test "a name in a file is tidied, and the file is refused if one is too long" {
  untidy = sample.replace("Bühne", " Reflector  over  the  stage ")
  expect "{json.decode<Design>(untidy).hall.panels[0].name}" == "Reflector over the stage"
  expect study(sample.replace("Bühne", "Reflector above the stage")) is none
}

// The same file as it was written when there was one speaker.
const earlier_sample = """
  \{"hall":\{"length":25000,"height":10000,
  "seating":\{"rows":4,"first_row":7000,"spacing":1050,"rise":220},"speaker":\{"x":3000,"y":2250},
  "panels":[
  \{"letter":"a","front":\{"x":1500,"y":5000},"rear":\{"x":5000,"y":6300},"bulge":60,"finish":"timber"},
  \{"letter":"c","front":\{"x":11000,"y":7800},"rear":\{"x":14500,"y":7600},"bulge":0,"finish":"absorber"}],
  "front_wall":"timber","roof":"plaster","rear_wall":"perforated"},
  "limits":\{"helpful_within":25.5,"helpful_from":-8.0,"echo_after":50.0,"echo_from":-14.0}}
  """

test "a file with one speaker opens as position 1, and loses nothing" {
  expected = sample.replace(`,{"number":3,"place":{"x":5000,"y":1600}}`, "").replace("\n", "")
  expect json.encode(json.decode<Design>(earlier_sample)) == expected.replace("Bühne", "")
}

// Whether the sample opens with these positions, each as its number and how far along it is.
fn opens_with(positions: [(Int, Int)]) -> Bool {
  listed =
    positions.map(((number, x)) => "\{\"number\":{number},\"place\":\{\"x\":{x},\"y\":2250}}")
  study(sample.replace(`"positions":[`, "\"positions\":[{listed.join(",")}],\"unused\":["))
    is not none
}

test "a file has one to four positions, each in range and with a number of its own" {
  four: List<(Int, Int)> = [(4, 500), (2, 5000), (1, 5000), (3, 3000)]
  expect opens_with([(4, 3000)]) and opens_with(four)
  expect not opens_with([]) and not opens_with(four + [(each(4, 5), 3000)])
  expect not opens_with([(2, 3000), (2, 4000)]) and not opens_with([(each(0, 5), 3000)])
  expect not opens_with([(1, 3000), (2, each(490, 5010))])
}
