// Decides whether anything stands in a path's way.
import ./hall { Plan }
import ./name { Name }
import ./panel { Letter }
import ./reflection { Contact, Reflection }
import ./segment { Bounds, Segment, bounds_of, chain }
import ./surface { Surface, front_wall, rear_wall, roof }
import ./vector { Vector }

// Whether a leg touches nothing in the hall. Even the surfaces at its own ends count.
pub spec fn is_clear(leg: Segment, plan: Plan) -> Bool {
  not leg.touches(front_wall(plan))
    and not leg.touches(roof(plan))
    and not leg.touches(rear_wall(plan))
    and misses(leg, chain(plan.seating.floor(plan.length)))
    and every panel in plan.panels { misses(leg, panel.pieces()) }
}

pub spec fn misses(leg: Segment, pieces: [Segment]) -> Bool {
  every piece in pieces { not leg.touches(piece) }
}

// Whether nothing lies over a contact's surface, so closely that the legs stop short of it. A panel
// that lies right on a wall, the roof or the floor is in front of that.
spec fn is_exposed(contact: Contact, plan: Plan) -> Bool {
  every panel in plan.panels {
    contact.surface == :panel(panel.letter) or misses(contact.gap(), panel.pieces())
  }
    and every step in chain(plan.seating.floor(plan.length)) {
      not contact.gap().touches(step) or step.side_of(contact.spot) == 0
    }
}

pub spec fn is_unobstructed(path: Reflection, plan: Plan) -> Bool {
  opaque

  is_clear(Segment { from: path.speaker, to: path.first.point }, plan)
    and is_exposed(path.first, plan)
    and match path.second {
      none => is_clear(Segment { from: path.first.point, to: path.ear }, plan)
      some(second) => is_clear(Segment { from: path.first.point, to: second.point }, plan)
        and is_exposed(second, plan)
        and is_clear(Segment { from: second.point, to: path.ear }, plan)
    }
}

// Whether this very surface is in a leg's way.
pub spec fn stands_in(surface: Surface, leg: Segment, plan: Plan) -> Bool {
  match surface {
    :front_wall => leg.touches(front_wall(plan))
    :roof => leg.touches(roof(plan))
    :rear_wall => leg.touches(rear_wall(plan))
    :floor => not misses(leg, chain(plan.seating.floor(plan.length)))
    :panel(letter) => any panel in plan.panels {
      panel.letter == letter and not misses(leg, panel.pieces())
    }
  }
}

type Obstacle { surface: Surface, pieces: List<Segment>, bounds: Bounds }
  claim every line: Segment { @bounds.is_near(line) or misses(line, @pieces) }

fn Obstacle.new(surface: Surface, pieces: List<Segment>) -> Obstacle {
  Obstacle { surface, bounds: bounds_of(pieces), pieces }
}

fn Obstacle.is_touched_by(self, line: Segment) -> Bool {
  claim result == not misses(line, @pieces)

  @bounds.is_near(line) and @pieces.any(piece => line.touches(piece))
}

// Everything in a hall that can stop sound, cut into straight pieces once for all the paths.
pub type Obstacles { pub readonly plan: Plan, all: List<Obstacle> }
  claim every leg: Segment {
    is_clear(leg, @plan) == every obstacle in @all { misses(leg, obstacle.pieces) }
  }
  claim every contact: Contact {
    is_exposed(contact, @plan) == every obstacle in @all { not obstacle.covers(contact) }
  }
  claim every obstacle in @all {
    every leg: Segment {
      misses(leg, obstacle.pieces) or stands_in(obstacle.surface, leg, @plan)
    }
  }
  claim every panel in @plan.panels {
    any obstacle in @all {
      obstacle.surface == :panel(panel.letter) and obstacle.pieces == panel.pieces()
    }
  }

pub fn Obstacles.new(plan: Plan) -> Obstacles {
  claim result.plan == plan

  shell: List<Obstacle> = [
    Obstacle(:front_wall, [front_wall(plan)]),
    Obstacle(:roof, [roof(plan)]),
    Obstacle(:rear_wall, [rear_wall(plan)]),
    Obstacle(:floor, chain(plan.seating.floor(plan.length))),
  ]
  panels = plan.panels.map(panel => Obstacle(:panel(panel.letter), panel.pieces()))
  Obstacles { plan, all: shell + panels }
}

pub proof fn a_name_moves_no_obstacle(plan: Plan, letter: Letter, name: Name) {
  claim if Obstacles(plan) returns before {
    if Obstacles(plan.with_name(letter, name)) returns after { identical(before.all, after.all) }
  }
}

// Where sound is stopped, and by what.
pub data Stop { surface: Surface, place: Vector }

// The first thing that a leg runs into.
pub fn Obstacles.stop_on(self, leg: Segment) -> Stop? {
  claim (result is none) == is_clear(leg, @plan)
  claim if result is some(stop) { stands_in(stop.surface, leg, @plan) }

  nearest = try @first_on(leg, _ => true)
  (from, to) = (Vector.of(leg.from), Vector.of(leg.to))
  Stop { surface: nearest.surface, place: from + (to - from) * share_before(nearest.pieces, leg) }
}

// The first panel that a line runs into, other than this one. The walls and the floor don't count.
pub fn Obstacles.other_panel_on(self, line: Segment, own: Letter) -> Letter? {
  claim match result {
    none => every other in @plan.panels { other.letter == own or misses(line, other.pieces()) }
    some(letter) => letter != own and stands_in(:panel(letter), line, @plan)
  }

  nearest = try @first_on(line, surface => surface is :panel(letter) and letter != own)
  if nearest.surface is :panel(letter) { letter } else { panic("only panels were tried") }
}

// Of the obstacles whose surfaces count, the one that a line meets first.
fn Obstacles.first_on(self, line: Segment, counts: fn(Surface) -> Bool) -> Obstacle? {
  @all
    .filter(obstacle => counts(obstacle.surface) and obstacle.is_touched_by(line))
    .min_by(obstacle => share_before(obstacle.pieces, line).ordered_bits())
}

// The share of a leg that comes before it meets one of these pieces.
fn share_before(pieces: [Segment], leg: Segment) -> F64 {
  var share = 1.0
  for piece in pieces {
    if not leg.touches(piece) { continue }
    (start, end) = (F64(piece.side_of(leg.from)), F64(piece.side_of(leg.to)))
    share =
      min(share, if start == end { share_before_edge(piece, leg) } else { start / (start - end) })
  }

  share
}

// The same for a piece that lies along the leg, which is met at its nearer end.
fn share_before_edge(piece: Segment, leg: Segment) -> F64 {
  from = Vector.of(leg.from)
  along = Vector.of(leg.to) - from
  nearer = min(along.dot(Vector.of(piece.from) - from), along.dot(Vector.of(piece.to) - from))
  if nearer > 0.0 { nearer / along.dot(along) } else { 0.0 }
}

// What lies over a contact's surface, if anything does.
fn Obstacles.cover_on(self, contact: Contact) -> Stop? {
  claim (result is none) == is_exposed(contact, @plan)
  claim if result is some(stop) { stands_in(stop.surface, contact.gap(), @plan) }

  cover = try @all.first_where(obstacle => obstacle.covers(contact))
  Stop { surface: cover.surface, place: Vector.of(contact.point) }
}

fn Obstacle.covers(self, contact: Contact) -> Bool {
  gap = contact.gap()
  match @surface {
    :panel(_) => @surface != contact.surface and @is_touched_by(gap)
    :floor => @is_touched_by(gap)
      and @pieces.any(step => gap.touches(step) and step.side_of(contact.spot) != 0)
    :front_wall | :roof | :rear_wall => false
  }
}

// A path that never arrives, because it's stopped after `clear_legs` of its legs.
pub data Blocked { path: Reflection, clear_legs: Int, stop: Stop }

// The legs that are said to be clear are, and the surface that's named is in the way of the next.
pub spec fn is_rightly_blocked(it: Blocked, plan: Plan) -> Bool {
  opaque

  legs = it.path.legs()
  0 <= it.clear_legs < legs.size
    and every i in 0..it.clear_legs { is_clear(legs[i], plan) }
    and (stands_in(it.stop.surface, legs[it.clear_legs], plan)
      or it.path.contacts().get(it.clear_legs) is some(contact)
        and stands_in(it.stop.surface, contact.gap(), plan))
}

pub fn Obstacles.block(self, path: Reflection) -> Blocked? {
  claim (result is none) == is_unobstructed(path, @plan)
  claim if result is some(blocked) { blocked.path == path and is_rightly_blocked(blocked, @plan) }

  contacts = path.contacts()
  for clear_legs, leg in path.legs() {
    if @stop_on(leg) is some(stop) { return Blocked { path, clear_legs, stop } }
    if contacts.get(clear_legs) is some(contact) and @cover_on(contact) is some(stop) {
      return Blocked { path, clear_legs, stop }
    }
  }

  none
}
