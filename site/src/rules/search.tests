import ./arc { Arc }
import ./panel { Letter }
import ./segment { chain, chains_touch }
import ./vector { Ray }

fn at(x: F64, y: F64) -> Vector { Vector { x, y } }

fn mirror(letter: Letter, from: Vector, to: Vector, bulge: F64 = 0.0) -> Reflector {
  Reflector { surface: :panel(letter), arc: Arc(from, to, bulge: bulge), finish: :plaster }
}

fn paths(source: Vector, mirrors: [Reflector], target: Vector) -> List<List<Bounce>> {
  searches(source, mirrors).flat_map(search => search.paths_to(target))
}

fn places(source: Vector, mirrors: [Reflector], target: Vector) -> List<Text> {
  paths(source, mirrors, target)
    .map(path => {
      path
        .map(bounce => "{bounce.position().x.to_fixed(2)} {bounce.position().y.to_fixed(2)}")
        .join(", ")
    })
    .sorted()
}

test "a flat mirror reflects only if it reaches the place where the angles are equal" {
  (source, target) = (at(0.0, 2.0), at(9.0, 0.0))
  expect places(source, [mirror(:a, at(2.0, 4.0), at(3.01, 4.0))], target) == ["3.00 4.00"]
  expect places(source, [mirror(:a, at(2.0, 4.0), at(2.99, 4.0))], target) == []
  expect places(source, [mirror(:a, at(0.0, 1.0), at(20.0, 1.0))], target) == []
}

test "a corner gives two single bounces and one double" {
  corner = [mirror(:a, at(0.0, 4.0), at(10.0, 4.0)), mirror(:b, at(10.0, 4.0), at(10.0, 0.0))]
  expect places(at(0.0, 2.0), corner, at(8.0, 0.0))
    == ["10.00 0.33", "2.67 4.00", "4.00 4.00, 10.00 1.00"]
}

test "a second surface is found even if it's tiny and the first is huge" {
  mirrors = [mirror(:a, at(0.0, 4.0), at(45.0, 4.0)), mirror(:b, at(10.0, 1.01), at(10.0, 0.99))]
  expect places(at(0.0, 2.0), mirrors, at(8.0, 0.0)).has("4.00 4.00, 10.00 1.00")
}

test "a dome sends sound to one listener by several paths, and by way of itself" {
  dome = mirror(:a, at(1.0, 3.0), at(9.0, 3.0), bulge: -2.0)

  // The paths off the axis bounce where the dome meets the circle through both people and its
  // center.
  found = places(at(2.0, 2.5), [dome], at(8.0, 2.5))
  expect found.filter(path => not path.has(',')) == ["2.14 4.10", "5.00 5.00", "7.86 4.10"]

  // Sound that skims the dome creeps around it.
  expect places(at(1.3, 3.1), [dome], at(8.7, 3.1)).any(path => path.has(','))
}

type Step = Int where 0 <= it <= 100
data Sketch { x: Step, y: Step, width: Step, tilt: Step, bend: Step }

// The odd numbers keep a path from falling exactly on an edge, where either answer would be right.
fn Sketch.built(self, letter: Letter) -> Reflector {
  from = at(F64(@x) * 0.1531, 4.0 + F64(@y) * 0.0413)
  to = from + at(0.5 + F64(@width) * 0.0707, F64(@tilt - 50) * 0.0511)
  mirror(letter, from, to, bulge: from.distance_to(to) * F64(@bend - 50) / 200.0)
}

const slow_rays = 4000

fn slow_ray(source: Vector, route: [Reflector], i: F64) -> Ray? {
  ray = route[0].arc.reflect(route[0].arc.half_chord * (2.0 * i / F64(slow_rays) - 1.0), source)
  if route.size == 1 { return ray }
  route[1].arc.reflect(try route[1].arc.struck_by(ray), ray.origin)
}

// Whether the rays jump past the target just before the i-th, as they do where they clear the end
// of a curve and strike its other face. A sweep would come a little nearer with each finer ray.
fn jumps_past(source: Vector, route: [Reflector], i: Int, target: Vector) -> Bool {
  misses = List
    .filled_by(1001, n => slow_ray(source, route, F64(i - 1) + F64(n) / 1000.0))
    .filter_map(ray => ray?.miss(target))
  sweep = (misses[misses.size - 1] - misses[0]).abs()
  misses.all(miss => miss.abs() > sweep / 100.0)
}

// Counts the paths on a route by trying thousands of evenly spaced rays.
fn count_slowly(source: Vector, route: [Reflector], target: Vector) -> Int {
  var count = 0, previous: Ray? = none
  for i in 0..=slow_rays {
    ray = slow_ray(source, route, F64(i))
    if previous is some(a) and ray is some(b) {
      is_smooth = a.direction.dot(b.direction) > 0.99 and a.origin.distance_to(b.origin) < 0.1
      is_ahead = a.direction.dot(target - a.origin) > 0.0
      is_passed = (a.miss(target) > 0.0) != (b.miss(target) > 0.0)
      if is_smooth and is_ahead and is_passed and not jumps_past(source, route, i, target) {
        count += 1
      }
    }

    previous = ray
  }

  count
}

test "every path obeys the law of reflection, and a slow search finds no others" (
  a: Sketch,
  b: Sketch,
  seat: Step,
) {
  (source, target) = (at(2.03, 2.17), at(5.0 + F64(seat) * 0.1717, 1.23))
  mirrors = [a.built(:a), b.built(:b)]

  // A Hall refuses panels that cross.
  if chains_touch(chain(mirrors[0].arc.outline()), chain(mirrors[1].arc.outline())) { return }
  found = paths(source, mirrors, target)
  for path in found {
    stops = [source] + path.map(bounce => bounce.position()) + [target]
    for i, bounce in path {
      leaving = (stops[i + 1] - stops[i]).unit().mirrored(bounce.normal())
      expect leaving.distance_to((stops[i + 2] - stops[i + 1]).unit()) < 1e-3
    }
  }

  for first in mirrors {
    routes: List<List<Reflector>> = [[first], [first, mirrors[0]], [first, mirrors[1]]]
    for route in routes {
      taken = found.count(path => path.map(bounce => bounce.reflector) == route)
      expect taken >= count_slowly(source, route, target)
    }
  }
}

test "rays that jump past a listener, from one face of a curve to the other, make no path" {
  a = Sketch { x: 0, y: 0, width: 2, tilt: 0, bend: 0 }.built(:a)
  b = Sketch { x: 0, y: 4, width: 2, tilt: 2, bend: 100 }.built(:b)
  (source, target) = (at(2.03, 2.17), at(5.3434, 1.23))
  expect count_slowly(source, [b, a], target) == 0
  expect paths(source, [a, b], target).all(path => path.size == 1)
}

test "a narrow beam that ends by skimming a curve is searched as finely as a wide one" {
  a = Sketch { x: 3, y: 0, width: 88, tilt: 0, bend: 0 }.built(:a)
  b = Sketch { x: 2, y: 2, width: 1, tilt: 0, bend: 0 }.built(:b)
  expect places(at(2.03, 2.17), [a, b], at(5.0, 1.23)).has("0.66 4.12, 0.86 3.68")
}

test "a path is found just beside the place where two panels cross" {
  a = Sketch { x: 46, y: 66, width: 96, tilt: 33, bend: 4 }.built(:a)
  b = Sketch { x: 83, y: 86, width: 3, tilt: 29, bend: 95 }.built(:b)
  found = places(at(2.03, 2.17), [a, b], at(11.5246, 1.23))
  expect found.any(path => path.contains(", 12.68 7.37"))
}

test "both paths are found for a listener at the edge of a focus" {
  dome = Sketch { x: 79, y: 28, width: 78, tilt: 27, bend: 30 }.built(:a)
  (source, target) = (at(2.03, 2.17), at(18.9077, 1.23))
  expect count_slowly(source, [dome], target) == 2
  expect paths(source, [dome], target).size == 2
}
