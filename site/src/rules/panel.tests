import ./halls { box, panel_at }
import ./hall { Plan }
import ./tracer { Model, place_of }

type Run = Int where 0 <= it <= 12_000
type Climb = Int where -12_000 <= it <= 12_000
type Percent = Int where -100 <= it <= 100

// The proofs take these pieces for the panel, so sound would pass through wherever they fall short.
test "a panel's pieces run from end to end, within 3 mm of its curve" (
  run: Run,
  climb: Climb,
  bend: Percent,
) {
  flat = panel_at(:a, (4000, 9000), (4000 + run, 9000 + climb))
  if not (shortest <= flat.chord() <= longest) { return }
  panel = Panel { ..flat, bulge: flat.deepest_bulge() * bend / 100 }
  (pieces, model) = (panel.pieces(), Model(Plan { ..box(), panels: [panel] }))
  expect pieces.first()?.from == panel.front and pieces.last()?.to == panel.rear
  for piece in pieces {
    (from, to) = (place_of(piece.from), place_of(piece.to))
    expect model.gap_to(:panel(:a), to) < 0.001
    expect model.gap_to(:panel(:a), (from + to) / 2.0) < 0.003
  }
}

test "a panel's shape is named as it's seen from below" {
  shapes =
    [500, 0, -500].map(bulge => panel_at(:a, (2000, 6000), (7000, 6000), bulge: bulge).shape())
  expect shapes == ["Convex, radius 6.5 m", "Flat", "Concave, radius 6.5 m"]
}
