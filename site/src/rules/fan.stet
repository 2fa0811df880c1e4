// Finds the paths that obey the law of reflection, as if nothing were in their way.
//
// A fan is all the sound that takes one route, such as "Panel A, then the rear wall". Its rays are
// worked out once. A listener is reached wherever two neighboring rays pass on opposite sides.
import ./bounce { Bounce }
import ./corner { Corner, corner_of }
import ./surface { Reflector }
import ./vector { Ray, Vector }

const probes = 24
const strips_in_a_beam = 24
const widest_strip_cosine = 0.995
const most_splits = 12
const halvings = 32

// The outermost rays start this far inside the edges of what they're meant to hit, in meters.
const inset = 1e-7

// A ray that passes this close to its target has reached it, in meters.
const close_enough = 1e-4
const near_miss = 0.1

data Route { source: Vector, first: Reflector, second: Reflector? }

// The ray that leaves the route's last surface, for sound that struck its first at `offset`.
data Shot { offset: F64, ray: Ray }

fn Route.shoot(self, offset: F64) -> Shot? {
  ray = @first.arc.reflect(offset, @source)
  second = @second else return Shot { offset, ray }
  Shot { offset, ray: second.arc.reflect(try second.arc.struck_by(ray), ray.origin) }
}

// A strip lies between two neighboring rays.
data Strip { left: Shot, right: Shot }

pub type Fan { route: Route, strips: List<Strip> }

pub spec fn Fan.takes(self, source: Vector, first: Reflector, second: Reflector?) -> Bool {
  identical(@route, Route { source, first, second })
}

pub spec fn Fan.keeps_to(self, reflectors: [Reflector]) -> Bool {
  is_among(@route.first, reflectors)
    and if @route.second is some(second) { is_among(second, reflectors) }
}

pub spec fn is_among(reflector: Reflector, reflectors: [Reflector]) -> Bool {
  any other in reflectors { identical(other, reflector) }
}

// A fan for every route of one bounce or two. A curved panel may follow itself.
pub fn fans(source: Vector, reflectors: [Reflector]) -> List<Fan> {
  claim every first in reflectors {
    any fan in result { fan.takes(source, first, none) }
  }

  claim every first in reflectors {
    every second in reflectors {
      if second.surface != first.surface or first.arc.curvature != 0.0 {
        any fan in result { fan.takes(source, first, second) }
      }
    }
  }

  claim every fan in result { fan.keeps_to(reflectors) }

  var found = List<Fan>()
  for done, first in reflectors {
    invariant every earlier in reflectors[..done] {
      is_followed(earlier, reflectors, source, found)
    }

    single = spread(Route { source, first, second: none }, [])
    for at, second in reflectors {
      invariant every earlier in reflectors[..done] {
        is_followed(earlier, reflectors, source, found)
      }

      invariant is_followed(first, reflectors[..at], source, found)

      if second.surface == first.surface and first.arc.curvature == 0.0 { continue }

      // A small surface could hide between two rays, so rays are aimed at both of its ends.
      edges = second.arc.ends().flat_map(end => single.offsets_reaching(end))
      found.push(spread(Route { source, first, second }, edges))
    }

    found.push(single)
  }

  found
}

// Whether there's a fan from this surface to each of the others that can come after it.
spec fn is_followed(first: Reflector, others: [Reflector], source: Vector, found: [Fan]) -> Bool {
  every second in others {
    if second.surface != first.surface or first.arc.curvature != 0.0 {
      any fan in found { fan.takes(source, first, second) }
    }
  }
}

fn spread(route: Route, edges: [F64]) -> Fan {
  claim identical(result.route, route)

  // The way around a square corner needs no search.
  if route.corner() is not none { return Fan { route, strips: [] } }

  half_chord = route.first.arc.half_chord
  stops = ([-half_chord, half_chord] + edges).sorted_by(offset => offset.ordered_bits())
  var strips = List<Strip>()
  for i in 1..stops.size {
    (from, to) = (stops[i - 1] + inset, stops[i] - inset)
    if from >= to { continue }
    for beam in route.beams_between(from, to) { strips.append(route.strips_across(beam)) }
  }

  Fan { route, strips }
}

// A range of offsets from which sound completes the route.
data Beam { from: F64, to: F64 }

fn Route.beams_between(self, from: F64, to: F64) -> List<Beam> {
  var beams = List<Beam>(), start: F64? = none, previous = from
  for i in 0..=probes {
    offset = from + (to - from) * F64(i) / F64(probes)
    match (start, @shoot(offset)) {
      (none, some(_)) => start = @last_hit(offset, previous)
      (some(first), none) => {
        beams.push(Beam { from: first, to: @last_hit(previous, offset) })
        start = none
      }
      else => {}
    }

    previous = offset
  }

  if start is some(first) { beams.push(Beam { from: first, to }) }
  beams
}

// Moves from an offset that completes the route toward one that doesn't, as far as it can.
fn Route.last_hit(self, hit: F64, missed: F64) -> F64 {
  var best = hit, too_far = missed
  for _ in 0..halvings {
    middle = (best + too_far) / 2.0
    if @shoot(middle) is none { too_far = middle } else { best = middle }
  }

  best
}

fn Route.strips_across(self, beam: Beam) -> List<Strip> {
  var strips = List<Strip>()
  var left = @shoot(beam.from) else return strips
  for i in 1..=strips_in_a_beam {
    share = F64(i) / F64(strips_in_a_beam)
    right = @shoot(beam.from * (1.0 - share) + beam.to * share) else continue
    @add_strips(edit strips, left, right, most_splits)
    left = right
  }

  strips
}

// A strip is split while its two rays point far apart, as they do where sound skims a curve or
// where two panels cross. A listener inside a wide strip could be missed.
fn Route.add_strips(self, edit strips: List<Strip>, left: Shot, right: Shot, splits_left: Int) {
  is_wide = left.ray.direction.dot(right.ray.direction) < widest_strip_cosine
  if is_wide and splits_left > 0 and @shoot((left.offset + right.offset) / 2.0) is some(middle) {
    @add_strips(edit strips, left, middle, splits_left - 1)
    @add_strips(edit strips, middle, right, splits_left - 1)
  } else {
    strips.push(Strip { left, right })
  }
}

pub spec fn Fan.is_route_of(self, path: [Bounce]) -> Bool {
  match @route.second {
    none => path.size == 1 and identical(path[0].reflector, @route.first)
    some(second) => path.size == 2
      and identical(path[0].reflector, @route.first)
      and identical(path[1].reflector, second)
  }
}

// The bounces of each path that this fan takes to the target. A concave surface may have several.
pub fn Fan.paths_to(self, target: Vector) -> List<List<Bounce>> {
  claim every path in result { @is_route_of(path) }

  if @route.corner() is some(corner) {
    // Both routes around a corner get the same path, and it belongs to just one of them.
    path = corner.path(@route.source.nearest_point(), target.nearest_point()) else return []
    return if path[0].reflector.arc.stance() == @route.first.arc.stance() { [path] } else { [] }
  }

  @offsets_reaching(target).filter_map(offset => @route.bounces(offset))
}

// The harms to rule out are an echo from a square corner that's lost, and one that's found twice.
// Between them, the two routes around a corner find its one path once.
pub proof fn a_corner_is_turned_once(
  fan: Fan,
  opposite: Fan,
  source: Vector,
  one: Reflector,
  other: Reflector,
  target: Vector,
) {
  require fan.takes(source, one, other), opposite.takes(source, other, one)
  claim if corner_of(one, other) is some(corner) {
    is_found = corner.path(source.nearest_point(), target.nearest_point()) is not none
    fan.paths_to(target).size + opposite.paths_to(target).size == if is_found { 1 } else { 0 }
  }
}

fn Route.corner(self) -> Corner? { corner_of(@first, try @second) }

fn Route.bounces(self, offset: F64) -> List<Bounce>? {
  first = Bounce(@first, offset)
  reflector = @second else return [first]
  [first, Bounce(reflector, try reflector.arc.struck_by(@first.arc.reflect(offset, @source)))]
}

fn Fan.offsets_reaching(self, target: Vector) -> List<F64> {
  var offsets = List<F64>()
  for strip in @strips {
    @route.search(edit offsets, strip.left, strip.right, target, near_miss)
  }

  offsets
}

// Near a focus, the rays inside a strip can swing past the target and back again. So a near miss
// is looked at more closely. Halving a strip quarters how far its rays can swing.
fn Route.search(
  self,
  edit offsets: List<F64>,
  left: Shot,
  right: Shot,
  target: Vector,
  swing: F64,
) {
  (left_miss, right_miss) = (left.ray.miss(target), right.ray.miss(target))
  if (left_miss > 0.0) != (right_miss > 0.0) {
    offsets.push(@home_in(left, right, target) else return)
  } else if swing > close_enough and min(left_miss.abs(), right_miss.abs()) < swing {
    middle = @shoot((left.offset + right.offset) / 2.0) else return
    @search(edit offsets, left, middle, target, swing / 4.0)
    @search(edit offsets, middle, right, target, swing / 4.0)
  }
}

fn Shot.has_on_left(self, target: Vector) -> Bool { @ray.miss(target) > 0.0 }

// This is none if the rays only jump past the target, or if it's behind them.
fn Route.home_in(self, left: Shot, right: Shot, target: Vector) -> F64? {
  var near = left, far = right.offset
  for _ in 0..halvings {
    middle = try @shoot((near.offset + far) / 2.0)
    if middle.has_on_left(target) == left.has_on_left(target) {
      near = middle
    } else {
      far = middle.offset
    }
  }

  is_ahead = near.ray.direction.dot(target - near.ray.origin) > 0.0
  if is_ahead and near.ray.miss(target).abs() < close_enough { near.offset } else { none }
}
