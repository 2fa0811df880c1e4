// Finds the paths along one route by following rays.
//
// A fan is all the sound that takes one route, such as "Panel A, then the rear wall". Its rays are
// worked out once. A listener is reached wherever two neighboring rays pass on opposite sides.
import ./bounce { Bounce }
import ./surface { Reflector }
import ./vector { Ray, Vector }

const probes = 24
const strips_in_a_beam = 24
const widest_strip_cosine = 0.995
const most_splits = 12
const halvings = 32

// The outermost rays start this far inside the edges of what they're meant to hit, in meters.
const inset = 1e-7

// A ray that passes this close to its target has reached it, in meters.
const close_enough = 1e-4
const near_miss = 0.1

pub data Route { source: Vector, first: Reflector, second: Reflector? }

pub spec fn Route.is_taken_by(self, path: [Bounce]) -> Bool {
  match @second {
    none => path.size == 1 and identical(path[0].reflector, @first)
    some(second) => path.size == 2
      and identical(path[0].reflector, @first)
      and identical(path[1].reflector, second)
  }
}

// The ray that leaves the route's last surface, for sound that struck its first at `offset`.
data Shot { offset: F64, ray: Ray }

fn Route.shoot(self, offset: F64) -> Shot? {
  ray = @first.arc.reflect(offset, @source)
  second = @second else return Shot { offset, ray }
  Shot { offset, ray: second.arc.reflect(try second.arc.struck_by(ray), ray.origin) }
}

// A strip lies between two neighboring rays.
data Strip { left: Shot, right: Shot }

pub type Fan { pub readonly route: Route, strips: List<Strip> }

// The sound that bounces once, on this surface.
pub fn Fan.new(source: Vector, first: Reflector) -> Fan {
  spread(Route { source, first, second: none }, [])
}

// The part of a single bounce's sound that goes on to bounce on this surface.
pub fn Fan.followed_by(self, second: Reflector) -> Fan {
  // A small surface could hide between two rays, so rays are aimed at both of its ends.
  edges = second.arc.ends().flat_map(end => @offsets_reaching(end))
  spread(Route { ..@route, second }, edges)
}

fn spread(route: Route, edges: [F64]) -> Fan {
  claim identical(result.route, route)

  half_chord = route.first.arc.half_chord
  stops = ([-half_chord, half_chord] + edges).sorted_by(offset => offset.ordered_bits())
  var strips = List<Strip>()
  for i in 1..stops.size {
    (from, to) = (stops[i - 1] + inset, stops[i] - inset)
    if from >= to { continue }
    for beam in route.beams_between(from, to) { strips.append(route.strips_across(beam)) }
  }

  Fan { route, strips }
}

// A range of offsets from which sound completes the route.
data Beam { from: F64, to: F64 }

fn Route.beams_between(self, from: F64, to: F64) -> List<Beam> {
  var beams = List<Beam>(), start: F64? = none, previous = from
  for i in 0..=probes {
    offset = from + (to - from) * F64(i) / F64(probes)
    match (start, @shoot(offset)) {
      (none, some(_)) => start = @last_hit(offset, previous)
      (some(first), none) => {
        beams.push(Beam { from: first, to: @last_hit(previous, offset) })
        start = none
      }
      else => {}
    }

    previous = offset
  }

  if start is some(first) { beams.push(Beam { from: first, to }) }
  beams
}

// Moves from an offset that completes the route toward one that doesn't, as far as it can.
fn Route.last_hit(self, hit: F64, missed: F64) -> F64 {
  var best = hit, too_far = missed
  for _ in 0..halvings {
    middle = (best + too_far) / 2.0
    if @shoot(middle) is none { too_far = middle } else { best = middle }
  }

  best
}

fn Route.strips_across(self, beam: Beam) -> List<Strip> {
  var strips = List<Strip>()
  var left = @shoot(beam.from) else return strips
  for i in 1..=strips_in_a_beam {
    share = F64(i) / F64(strips_in_a_beam)
    right = @shoot(beam.from * (1.0 - share) + beam.to * share) else continue
    @add_strips(edit strips, left, right, most_splits)
    left = right
  }

  strips
}

// A strip is split while its two rays point far apart, as they do where sound skims a curve or
// where two panels cross. A listener inside a wide strip could be missed.
fn Route.add_strips(self, edit strips: List<Strip>, left: Shot, right: Shot, splits_left: Int) {
  is_wide = left.ray.direction.dot(right.ray.direction) < widest_strip_cosine
  if is_wide and splits_left > 0 and @shoot((left.offset + right.offset) / 2.0) is some(middle) {
    @add_strips(edit strips, left, middle, splits_left - 1)
    @add_strips(edit strips, middle, right, splits_left - 1)
  } else {
    strips.push(Strip { left, right })
  }
}

// The bounces of each path that this fan takes to the target. A concave surface may have several.
pub fn Fan.paths_to(self, target: Vector) -> List<List<Bounce>> {
  claim every path in result { @route.is_taken_by(path) }

  @offsets_reaching(target).filter_map(offset => @route.bounces(offset))
}

fn Route.bounces(self, offset: F64) -> List<Bounce>? {
  first = Bounce(@first, offset)
  reflector = @second else return [first]
  [first, Bounce(reflector, try reflector.arc.struck_by(@first.arc.reflect(offset, @source)))]
}

fn Fan.offsets_reaching(self, target: Vector) -> List<F64> {
  var offsets = List<F64>()
  for strip in @strips {
    @route.search(edit offsets, strip.left, strip.right, target, near_miss)
  }

  offsets
}

// Near a focus, the rays inside a strip can swing past the target and back again. So a near miss
// is looked at more closely. Halving a strip quarters how far its rays can swing.
fn Route.search(
  self,
  edit offsets: List<F64>,
  left: Shot,
  right: Shot,
  target: Vector,
  swing: F64,
) {
  (left_miss, right_miss) = (left.ray.miss(target), right.ray.miss(target))
  if (left_miss > 0.0) != (right_miss > 0.0) {
    offsets.push(@home_in(left, right, target) else return)
  } else if swing > close_enough and min(left_miss.abs(), right_miss.abs()) < swing {
    middle = @shoot((left.offset + right.offset) / 2.0) else return
    @search(edit offsets, left, middle, target, swing / 4.0)
    @search(edit offsets, middle, right, target, swing / 4.0)
  }
}

fn Shot.has_on_left(self, target: Vector) -> Bool { @ray.miss(target) > 0.0 }

// This is none if the rays only jump past the target, or if it's behind them.
fn Route.home_in(self, left: Shot, right: Shot, target: Vector) -> F64? {
  var near = left, far = right.offset
  for _ in 0..halvings {
    middle = try @shoot((near.offset + far) / 2.0)
    if middle.has_on_left(target) == left.has_on_left(target) {
      near = middle
    } else {
      far = middle.offset
    }
  }

  is_ahead = near.ray.direction.dot(target - near.ray.origin) > 0.0
  if is_ahead and near.ray.miss(target).abs() < close_enough { near.offset } else { none }
}
