// A slow model of a hall, to compare the survey with. It sends rays from the speaker in every
// direction, and follows each to whatever it meets first. It takes only the plan's figures from the
// real code, and has its own geometry, so that one slip can't be in both.
import math { tau }
import ./hall { Plan }
import ./panel { Finish, Panel }
import ./segment { Point }
import ./surface { Surface }

// In meters.
pub data Place { x: F64, y: F64 }
pub Place is vector

pub fn place_of(point: Point) -> Place { at(point.x, point.y) }

fn at(x: Int, y: Int) -> Place { Place { x: F64(x) / 1000.0, y: F64(y) / 1000.0 } }
fn dot(a: Place, b: Place) -> F64 { a.x * b.x + a.y * b.y }
fn cross(a: Place, b: Place) -> F64 { a.x * b.y - a.y * b.x }
fn heading(from: Place, to: Place) -> Place { (to - from) / distance(from, to) }

pub fn distance(a: Place, b: Place) -> F64 { dot(a - b, a - b).sqrt() }

// A straight line, or with a center, the shorter arc between its ends.
data Face { surface: Surface, from: Place, to: Place, center: Place? = none }

fn face_of(panel: Panel) -> Face {
  (from, to) = (place_of(panel.front), place_of(panel.rear))
  if panel.bulge == 0 { return Face { surface: :panel(panel.letter), from, to } }
  (half, sag) = (distance(from, to) / 2.0, F64(panel.bulge) / 1000.0)
  up = Place { x: -heading(from, to).y, y: heading(from, to).x }
  center = (from + to) / 2.0 + up * ((half * half - sag * sag) / (2.0 * sag))
  Face { surface: :panel(panel.letter), from, to, center }
}

// Whether a place on the face's circle is on its arc, which is across the chord from the center.
fn Face.spans(self, place: Place, center: Place) -> Bool {
  cross(@to - @from, place - @from) * cross(@to - @from, center - @from) <= 0.0
}

// How far a ray goes before it meets this face.
fn Face.range(self, origin: Place, way: Place) -> F64? {
  center = @center else {
    slant = cross(way, @to - @from)
    (range, share) =
      (cross(@from - origin, @to - @from) / slant, cross(@from - origin, way) / slant)
    return if range > 1e-7 and 0.0 <= share <= 1.0 { range } else { none }
  }

  abreast = dot(center - origin, way)
  half = (dot(@from - center, @from - center) - cross(center - origin, way).powi(2)).sqrt()
  [abreast - half, abreast + half].first_where(
    range => range > 1e-7 and @spans(origin + way * range, center)
  )
}

fn Face.normal(self, place: Place) -> Place {
  if @center is some(center) { return heading(center, place) }
  Place { x: -heading(@from, @to).y, y: heading(@from, @to).x }
}

// A straight stretch of a ray, and the face that it ends on.
data Leg { origin: Place, way: Place, range: F64, face: Int }

fn Leg.end(self) -> Place { @origin + @way * @range }
fn Leg.miss(self, ear: Place) -> F64 { cross(@way, ear - @origin) }

fn are_parted(a: Leg, b: Leg, place: Place) -> Bool {
  (a.miss(place) > 0.0) != (b.miss(place) > 0.0)
}

data Trace { angle: F64, legs: List<Leg> }

pub type Model { plan: Plan, speaker: Place, faces: List<Face>, traces: List<Trace> }

const rays = 720

pub fn Model.new(plan: Plan) -> Model {
  [position] = plan.positions else panic("the tracer takes one position at a time")
  var model = Model { plan, speaker: place_of(position.place), faces: faces_in(plan), traces: [] }
  var traces: List<Trace> = [model.trace(0.001)]
  for i in 1..=rays {
    model.fill(edit traces, model.trace(0.001 + tau * F64(i) / F64(rays)), 24)
  }

  model.traces = traces
  model
}

fn faces_in(plan: Plan) -> List<Face> {
  var faces = plan.panels.map(face_of)
  (seats, top) = (plan.seating, plan.height)
  var floor: List<Place> = [
    at(0, 600),
    at(seats.first_row - 2000, 600),
    at(seats.first_row - 2000, 0),
  ]
  for step in 1..seats.rows {
    x = seats.first_row + step * seats.spacing - seats.spacing * 2 / 3
    floor.extend([at(x, (step - 1) * seats.rise), at(x, step * seats.rise)])
  }

  floor.push(at(plan.length, (seats.rows - 1) * seats.rise))
  for i in 1..floor.size {
    if floor[i - 1] == floor[i] { continue }
    faces.push(Face { surface: :floor, from: floor[i - 1], to: floor[i] })
  }

  faces.push(Face { surface: :front_wall, from: floor[0], to: at(0, top) })
  faces.push(Face { surface: :roof, from: at(0, top), to: at(plan.length, top) })
  faces.push(Face { surface: :rear_wall, from: at(plan.length, top), to: floor[floor.size - 1] })
  faces
}

// The panels come first among the faces, so one that lies on a wall is met before the wall is.
fn Model.leg_from(self, origin: Place, way: Place) -> Leg? {
  var nearest: Leg? = none
  for i, face in @faces {
    range = face.range(origin, way) else continue
    if range < (nearest?.range else 1e9) - 1e-9 { nearest = Leg { origin, way, range, face: i } }
  }

  nearest
}

// Follows a ray through two bounces, or until the floor soaks it up.
fn Model.trace(self, angle: F64) -> Trace {
  var legs = List<Leg>(), origin = @speaker, way = Place { x: angle.cos(), y: angle.sin() }
  for _ in 0..3 {
    leg = @leg_from(origin, way) else break
    legs.push(leg)
    if @faces[leg.face].surface == :floor { break }
    normal = @faces[leg.face].normal(leg.end())
    (origin, way) = (leg.end(), way - normal * (2.0 * dot(way, normal)))
  }

  Trace { angle, legs }
}

// Adds a ray, after as many others as it takes for each to stay close to the one before.
fn Model.fill(self, edit traces: List<Trace>, next: Trace, splits_left: Int) {
  last = traces[traces.size - 1]
  if splits_left == 0 or @are_close(last, next) {
    traces.push(next)
  } else {
    @fill(edit traces, @trace((last.angle + next.angle) / 2.0), splits_left - 1)
    @fill(edit traces, next, splits_left - 1)
  }
}

fn Model.are_close(self, a: Trace, b: Trace) -> Bool {
  if a.legs.size != b.legs.size { return false }
  for i, leg in a.legs {
    other = b.legs[i]
    if distance(leg.way, other.way) > 0.02 { return false }

    // It doesn't matter where the third leg ends. Before that, a panel that's seen edge on could
    // hide between the two rays.
    if i == 2 { break }
    if leg.face != other.face { return false }
    if @faces.any(face => face.surface is :panel(_) and are_parted(leg, other, face.from)) {
      return false
    }
  }

  true
}

// The stops run from the speaker to the ear. The figures are in milliseconds and decibels.
pub data Arrival { surfaces: List<Surface>, stops: List<Place>, delay: F64, level: F64 }

// This is none if leaving out either surface would shorten the path by about as much.
pub fn Arrival.culprit(self) -> Surface? {
  [speaker, first, second, ear] = @stops else return @surfaces[0]
  lead = length_of([speaker, first, ear]) - length_of([speaker, second, ear])
  if lead.abs() < 0.03 { return none }
  @surfaces[if lead > 0.0 { 0 } else { 1 }]
}

pub fn Model.arrivals(self, ear: Place) -> List<Arrival> {
  var found = List<Arrival>()
  for i in 1..@traces.size {
    for bounces in 1..=2 {
      @search(edit found, @traces[i - 1], @traces[i], bounces, ear, 4)
    }
  }

  found
}

// Near a focus, two paths can lie between rays that both just miss, so those are split again.
fn Model.search(
  self,
  edit found: List<Arrival>,
  a: Trace,
  b: Trace,
  bounces: Int,
  ear: Place,
  splits_left: Int,
) {
  if bounces >= min(a.legs.size, b.legs.size) { return }
  if are_parted(a.legs[bounces], b.legs[bounces], ear) {
    found.push(@arrival(@ray_between(a, b, bounces, ear) else return, bounces, ear))
  } else if splits_left > 0 and a.legs[bounces].miss(ear).abs() < 0.02 {
    middle = @trace((a.angle + b.angle) / 2.0)
    @search(edit found, a, middle, bounces, ear, splits_left - 1)
    @search(edit found, middle, b, bounces, ear, splits_left - 1)
  }
}

// The ray that passes through the ear after this many bounces, before it meets anything else.
fn Model.ray_between(self, a: Trace, b: Trace, bounces: Int, ear: Place) -> Trace? {
  var near = a, far = b.angle
  for _ in 0..30 {
    middle = @trace((near.angle + far) / 2.0)
    is_near = middle.legs.get(bounces) is some(leg) and not are_parted(leg, a.legs[bounces], ear)
    if is_near { near = middle } else { far = middle.angle }
  }

  last = near.legs[bounces]
  if last.miss(ear).abs() < 1e-5 and 0.0 < dot(ear - last.origin, last.way) < last.range {
    near
  } else {
    none
  }
}

fn Model.arrival(self, ray: Trace, bounces: Int, ear: Place) -> Arrival {
  stops = ray.legs[..bounces + 1].map(leg => leg.origin) + [ear]
  Arrival {
    surfaces: ray.legs[..bounces].map(leg => @faces[leg.face].surface),
    stops,
    delay: (length_of(stops) - distance(@speaker, ear)) / 0.343,
    level: max(10.0 * @energy(ray, stops).log10(), -99.0),
  }
}

// The share of the direct sound's energy that arrives. The real code works out focusing from the
// curvature, and this measures how far apart two rays end up.
fn Model.energy(self, ray: Trace, stops: [Place]) -> F64 {
  (bounces, ear, length) = (stops.size - 2, stops[stops.size - 1], length_of(stops))
  widths = [-1e-9, 1e-9].filter_map(turn => @width_at(ear, ray, bounces, turn))
  width = (widths[0] + widths[widths.size - 1]) / 2.0
  var share = (distance(@speaker, ear) / length).powi(2) * min(length / width, 4.0)
  share *= voice(ray.legs[0].way) / voice(heading(@speaker, ear))
  for i, leg in ray.legs[..bounces] {
    face = @faces[leg.face]
    slant = dot(leg.way, face.normal(leg.end()))
    before = length_of(stops[..i + 2])
    zone = 0.343 * before * (length - before) / length
    own = reflected(@finish_of(face.surface))
    var kept = own * face.share_of(zone, slant)
    for whole in @faces {
      if not face.lines(whole) { continue }
      kept = max(kept, min(own, reflected(@finish_of(whole.surface))) * whole.share_of(zone, slant))
    }

    share *= kept
  }

  share
}

// How much of the zone that a whole reflection needs is filled by what the sound sees of a face.
fn Face.share_of(self, zone: F64, slant: F64) -> F64 {
  min((distance(@from, @to) * slant).powi(2) / zone, 1.0)
}

// Whether this is a flat panel that runs along a wall or the roof, at most 0.10 m from it.
fn Face.lines(self, whole: Face) -> Bool {
  way = heading(whole.from, whole.to)
  @surface is :panel(_)
    and whole.surface is :front_wall | :roof | :rear_wall
    and @center is none
    and cross(way, @to - @from) == 0.0
    and cross(way, @from - whole.from).abs() < 0.1001
}

// How wide the beam has become, in meters for each radian that it began with.
fn Model.width_at(self, ear: Place, ray: Trace, bounces: Int, turn: F64) -> F64? {
  beside = @trace(ray.angle + turn)
  leg = try beside.legs.get(bounces)
  if beside.legs[bounces - 1].face != ray.legs[bounces - 1].face { return none }
  ((leg.miss(ear) - ray.legs[bounces].miss(ear)) / turn).abs()
}

fn voice(way: Place) -> F64 { 10.0.pow(-0.3 * (1.0 - way.x).powi(2)) }

table reflected(finish: Finish) -> F64 {
  :plaster    => 0.97
  :timber     => 0.9
  :perforated => 0.4
  :absorber   => 0.05
}

fn Model.finish_of(self, surface: Surface) -> Finish {
  match surface {
    :front_wall => @plan.front_wall
    :roof => @plan.roof
    :rear_wall => @plan.rear_wall
    :floor => panic("no ray leaves the floor")
    :panel(letter) => @plan.panels.filter(panel => panel.letter == letter)[0].finish
  }
}

// The first surface on the straight way from one place to another.
pub fn Model.first_between(self, from: Place, to: Place) -> Surface? {
  leg = try @leg_from(from, heading(from, to))
  if leg.range < distance(from, to) { @faces[leg.face].surface } else { none }
}

// The least height of a panel above the floor, from a plumb line at every millimeter.
pub fn Model.headroom_under(self, panel: Panel) -> F64 {
  (face, floor) = (face_of(panel), @faces.filter(face => face.surface == :floor))
  (below, up) = (-1.0, Place { x: 0.0, y: 1.0 })
  var least = 1e9
  for x in 0..=@plan.length {
    foot = Place { x: F64(x) / 1000.0, y: below }
    ends = [face.from, face.to].filter(end => end.x == foot.x).map(end => end.y - below)
    for height in ends + [face.range(foot, up)].filter_map(it => it) {
      for step in floor {
        least = min(least, height - (step.range(foot, up) else continue))
      }
    }
  }

  least
}

// The lowest panel on a plumb line above a place, other than the one that hangs there.
pub fn Model.panel_over(self, foot: Place, own: Surface) -> Surface? {
  var lowest: (F64, Surface)? = none
  for face in @faces {
    if face.surface is not :panel(_) or face.surface == own { continue }
    ends = [face.from, face.to].filter(end => end.x == foot.x).map(end => end.y - foot.y)
    for height in ends + [face.range(foot, Place { x: 0.0, y: 1.0 })].filter_map(it => it) {
      if 0.0 <= height < (lowest?.0 else 1e9) { lowest = (height, face.surface) }
    }
  }

  lowest?.1
}

// Whether that plumb line begins within 3 mm of another panel's curve, or all but skims it.
pub fn Model.is_in_doubt_over(self, foot: Place, own: Surface) -> Bool {
  @faces.any(face => {
    center = face.center else return false
    side = Place { x: distance(center, face.from).copysign(foot.x - center.x), y: 0.0 }
    is_skimmed = face.spans(center + side, center) and (center.x + side.x - foot.x).abs() < 0.003
    face.surface != own and (is_skimmed or face.gap_to(foot) < 0.003)
  })
}

pub fn Model.gap_to(self, surface: Surface, place: Place) -> F64 {
  var least = 1e9
  for face in @faces {
    if face.surface == surface { least = min(least, face.gap_to(place)) }
  }

  least
}

pub fn length_of(stops: [Place]) -> F64 {
  var length = 0.0
  for i in 1..stops.size { length += distance(stops[i - 1], stops[i]) }
  length
}

// The survey works in millimeters, so a path this close to an edge may be judged either way.
const doubt = 0.01

// Whether a path comes within a centimeter of the end of a face or of skimming a curve, or starts
// or ends that close to a face, or bounces where two faces can't be told apart.
pub fn Model.is_marginal(self, stops: [Place]) -> Bool {
  for person in [stops[0], stops[stops.size - 1]] {
    if @faces.any(face => face.gap_to(person) < doubt) { return true }
  }

  if stops.any(stop => @is_where_faces_meet(stop)) { return true }
  for i in 1..stops.size {
    if @faces.any(face => face.is_grazed(stops[i - 1], stops[i])) { return true }
  }

  false
}

// There's no doubt about a panel that lies exactly on a wall, or is over 3 mm from it.
fn Model.is_where_faces_meet(self, place: Place) -> Bool {
  gaps = @faces.map(face => face.gap_to(place)).filter(gap => gap < 0.003)
  gaps.size > 1 and gaps.any(gap => gap > 1e-9)
}

fn Face.is_grazed(self, from: Place, to: Place) -> Bool {
  if [@from, @to].any(end => distance(end, nearest_to(end, from, to)) < doubt) { return true }
  center = @center else return false
  abreast = from + heading(from, to) * dot(center - from, heading(from, to))
  skimmed = center + heading(center, abreast) * distance(center, @from)
  @spans(skimmed, center) and distance(skimmed, nearest_to(skimmed, from, to)) < doubt
}

fn Face.gap_to(self, place: Place) -> F64 {
  center = @center else return distance(place, nearest_to(place, @from, @to))
  nearest = center + heading(center, place) * distance(center, @from)
  if @spans(nearest, center) { return distance(place, nearest) }
  min(distance(place, @from), distance(place, @to))
}

fn nearest_to(place: Place, from: Place, to: Place) -> Place {
  from + (to - from) * (dot(place - from, to - from) / dot(to - from, to - from)).clamp(0.0, 1.0)
}
