import ./halls { unnamed }
import ./arc { Arc }
import ./panel { Finish }
import ./surface { Reflector }

// The speaker and the ear are 8 m apart and 3 m below the middle of a panel, so each leg is 5 m.
fn under_panel(chord: F64, bulge: F64 = 0.0, finish: Finish = :plaster) -> Reflection {
  (from, to) = (
    Vector { x: 6.0 - chord / 2.0, y: 5.0 + bulge },
    Vector { x: 6.0 + chord / 2.0, y: 5.0 + bulge },
  )
  reflector = Reflector { surface: :panel(:a), arc: Arc(from, to, bulge: bulge), finish }
  measure(Point { x: 2000, y: 2000 }, [Bounce(reflector, 0.0)], Point { x: 10_000, y: 2000 })
}

// The detour is 2 m. Distance costs 1.94 dB, the voice 0.12 dB and the plaster 0.13 dB.
test "a large flat panel" {
  expect (under_panel(6.0).delay, under_panel(6.0).level) == (5.8, -2.2)
  expect under_panel(6.0).first.point == Point { x: 6000, y: 4995 }
}

// The absorber reflects a twentieth, which costs 13.01 dB.
expect under_panel(6.0, finish: :absorber).level == -15.1

// The face is 0.3 m, so the cutoff is 9528 Hz, which costs 9.79 dB.
expect under_panel(0.5).level == -12.0

// The radius is 5 m. The mirror formula gives 1 + 5 / (5 × 0.6) times the width, which is 4.26 dB.
expect under_panel(6.0, bulge: 1.0).level == -6.5

// Bent the other way the factor is -2/3, which gains 1.76 dB.
expect under_panel(6.0, bulge: -1.0).level == -0.4

// This radius is 8.33 m, which puts the ear at the focus.
expect under_panel(6.0, bulge: -0.5587).level == 3.8

test "a voice is quieter upward and behind" {
  directions = [Vector { x: 1.0 }, Vector { y: 1.0 }, Vector { x: -1.0 }]
  expect directions.map(way => tenths(10.0 * voice(way).log10())) == [0, -30, -120]
}

test "two bounces add up their losses, and the wall is blamed and not the ceiling" {
  corner = Vector { x: 20.0, y: 8.0 }
  roof = Reflector { surface: :roof, arc: Arc(Vector { y: 8.0 }, corner), finish: :plaster }
  wall = Reflector {
    surface: :rear_wall,
    arc: Arc(corner, Vector { x: 20.0 }),
    finish: :perforated,
  }

  // The ear's image is at (34, 14), which is 34.18 m away where the ear is 4 m. Distance costs
  // 18.63 dB, the voice 0.01 dB, the plaster 0.13 dB and the board 3.98 dB.
  bounces = [Bounce(roof, 8.0), Bounce(wall, -3.25)]
  found = measure(Point { x: 2000, y: 2000 }, bounces, Point { x: 6000, y: 2000 })
  expect (found.delay, found.level) == (88.0, -22.8)
  expect found.route(unnamed) == "Roof → Rear wall" and found.culprit() == :rear_wall

  backward = Reflection {
    ..found,
    first: found.second else panic("there are two"),
    second: found.first,
    speaker: found.ear,
    ear: found.speaker,
  }

  expect backward.culprit() == :rear_wall
}

// This is the concave panel above, turned upside down.
test "a panel that's convex underneath gathers the sound that strikes its top" {
  arc = Arc(Vector { x: 3.0, y: 6.0 }, Vector { x: 9.0, y: 6.0 }, bulge: 1.0)
  bounce = Bounce(Reflector { surface: :panel(:a), arc, finish: :plaster }, 0.0)
  found = measure(Point { x: 2000, y: 8000 }, [bounce], Point { x: 10_000, y: 8000 })
  expect found.level == -0.4 and found.first.point == Point { x: 6000, y: 5005 }
}
