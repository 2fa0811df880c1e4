import ./halls { box, panel_at }
import ./panel { Letter, Panel }
import ./segment { Point }

type Slope = Int where -2 <= it <= 2
type Step = Int where 0 <= it <= 8

// Both panels cross the leg or lie along it, between these steps of its twelve.
test "a leg stops where it first meets a panel, whether across it or edge on" (
  slope: Slope,
  is_backward: Bool,
  a: (Step, Bool),
  b: (Step, Bool),
) {
  if (a.0 - b.0).abs() < 3 { return }
  places = List.filled_by(13, i => (4500 + i * 500, 4500 + (i - 6) * slope * 200))
  var panels = List<Panel>(), meetings = List<(Int, Surface)>()
  for (letter, (step, is_edge_on)) in [(Letter.a, a), (Letter.b, b)] {
    (x, y) = places[step + 1]
    panels.push(
      if is_edge_on {
        panel_at(letter, (x, y), places[step + 3])
      } else {
        panel_at(letter, (x, y - 400), (x, y + 400))
      }
    )
    meetings.push((if is_edge_on and is_backward { step + 3 } else { step + 1 }, :panel(letter)))
  }

  (step, surface) = meetings.sorted_by(it => if is_backward { -it.0 } else { it.0 })[0]
  points = places.map(((x, y)) => Point { x, y })
  (from, to) = if is_backward { (points[12], points[0]) } else { (points[0], points[12]) }
  stop = Obstacles(Plan { ..box(), panels }).stop_on(Segment { from, to })
  expect stop?.surface == surface and stop?.place.nearest_point() == points[step]
}
