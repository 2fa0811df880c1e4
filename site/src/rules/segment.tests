fn segment(x1: Coordinate, y1: Coordinate, x2: Coordinate, y2: Coordinate) -> Segment {
  Segment { from: Point { x: x1, y: y1 }, to: Point { x: x2, y: y2 } }
}

test "segments that cross touch, and one that stops a millimeter short doesn't" {
  wall = segment(10, 0, 10, 10)
  expect segment(0, 5, 20, 5).touches(wall)
  expect segment(0, 5, 10, 5).touches(wall)
  expect not segment(0, 5, 9, 5).touches(wall)
}

test "grazing an end counts as touching" {
  expect segment(0, 0, 20, 20).touches(segment(10, 0, 10, 10))
  expect not segment(0, 1, 20, 21).touches(segment(10, 0, 10, 10))
}

test "segments on one line touch only if they overlap" {
  expect segment(0, 0, 4, 4).touches(segment(4, 4, 9, 9))
  expect not segment(0, 0, 4, 4).touches(segment(5, 5, 9, 9))
}

type Small = Int where 0 <= it <= 3

// On a grid this small, two segments can only meet at a fraction whose denominator is at most 18.
fn share_a_point(a: Segment, b: Segment) -> Bool {
  for steps in 1..=18 {
    for i in 0..=steps {
      for j in 0..=steps {
        x = a.from.x * (steps - i) + a.to.x * i - b.from.x * (steps - j) - b.to.x * j
        y = a.from.y * (steps - i) + a.to.y * i - b.from.y * (steps - j) - b.to.y * j
        if x == 0 and y == 0 { return true }
      }
    }
  }

  false
}

test "touching agrees with a search for a shared point" (p: [Small; 4], q: [Small; 4]) {
  (a, b) = (segment(p[0], p[1], p[2], p[3]), segment(q[0], q[1], q[2], q[3]))
  expect a.touches(b) == share_a_point(a, b)
}
