fn at(x: F64, y: F64) -> Vector { Vector { x, y } }

fn is_near(a: Vector, b: Vector) -> Bool { a.distance_to(b) < 1e-9 }

// A chord of 8 with a bulge of 2 is part of a circle of radius 5, whose center is at (4, 13).
fn bowl() -> Arc { Arc(at(0.0, 10.0), at(8.0, 10.0), bulge: 2.0) }

test "an arc passes through its ends and its bulge" {
  expect is_near(bowl().ends()[0], at(0.0, 10.0)) and is_near(bowl().ends()[1], at(8.0, 10.0))
  expect is_near(bowl().apex, at(4.0, 8.0))
  expect is_near(bowl().point_at(3.0), at(7.0, 9.0))
  expect is_near(bowl().normal_at(3.0), at(0.6, -0.8))
}

test "a ray strikes the nearer of two places, and never the rest of the circle" {
  expect bowl().struck_by(Ray.toward(at(-5.0, 9.0), at(0.0, 9.0)))?.round_to(6) == -3.0
  expect bowl().struck_by(Ray.toward(at(1.0, 9.0), at(2.0, 9.0)))?.round_to(6) == 3.0
  expect bowl().struck_by(Ray.toward(at(7.0, 30.0), at(7.0, 0.0)))?.round_to(6) == 3.0
  expect bowl().struck_by(Ray.toward(at(4.0, 9.0), at(4.0, 30.0))) is none
  expect bowl().struck_by(Ray.toward(at(-5.0, 7.0), at(0.0, 7.0))) is none
}

test "a flat surface is struck only in front of the ray and between its ends" {
  flat = Arc(at(0.0, 5.0), at(4.0, 5.0))
  expect flat.struck_by(Ray.toward(at(0.0, 2.0), at(1.0, 3.0)))?.round_to(6) == 1.0
  expect flat.struck_by(Ray.toward(at(2.0, 2.0), at(3.0, 3.0))) is none
  expect flat.struck_by(Ray.toward(at(1.0, 3.0), at(0.0, 2.0))) is none
  expect flat.struck_by(Ray.toward(at(0.0, 2.0), at(1.0, 2.0))) is none
  expect flat.outline() == [Point { x: 0, y: 5000 }, Point { x: 4000, y: 5000 }]
}

test "sound leaves at the angle at which it came" {
  ray = Arc(at(0.0, 5.0), at(8.0, 5.0)).reflect(0.0, at(1.0, 1.0))
  expect is_near(ray.at(5.0), at(7.0, 1.0))
}

test "an outline stays within 3 mm of its circle" {
  chord = each(0.5, 3.0, 12.0)
  arc = Arc(at(0.0, 5.0), at(chord, 5.0), bulge: chord * each(-0.25, 0.01, 0.25))
  center = arc.apex + at(0.0, 1.0 / arc.curvature)
  points = arc.outline().map(Vector.of)
  for i in 1..points.size {
    middle = (points[i - 1] + points[i]) / 2.0
    expect (middle.distance_to(center) - 1.0 / arc.curvature.abs()).abs() < 0.003
  }
}
