// The shape of a surface in side view: part of a circle, or a straight line.
import ./segment { Point }
import ./vector { Ray, Vector }

// An outline's straight pieces stray no further than this from the true curve, in meters.
const outline_tolerance = 0.002

// A ray that leaves a surface mustn't find that surface again at its own starting point.
const shortest_flight = 1e-6

// Places on an arc are named by their offset, which is measured along the chord from its middle.
// Nothing here divides by the curvature, so a flat surface needs no special case.
pub type Arc {
  pub readonly apex: Vector,
  pub readonly half_chord: F64,
  // This is positive if the underside is convex.
  pub readonly curvature: F64,
  along: Vector,
}

// The underside is on the right of someone who walks from `from` to `to`, and the middle is pushed
// out that way by `bulge`. The arc has to be less than half a circle.
pub fn Arc.new(from: Vector, to: Vector, bulge: F64 = 0.0) -> Arc {
  along = (to - from).unit()
  half_chord = from.distance_to(to) / 2.0
  Arc {
    apex: (from + to) / 2.0 + along.turned_right() * bulge,
    half_chord,
    curvature: 2.0 * bulge / (half_chord * half_chord + bulge * bulge),
    along,
  }
}

pub fn Arc.point_at(self, offset: F64) -> Vector {
  rise = @curvature * offset * offset / (1.0 + @cosine_at(offset))
  @apex + @along * offset - @along.turned_right() * rise
}

// Only a flat surface can be level or upright.
pub type Stance = level | upright | other

pub fn Arc.stance(self) -> Stance {
  if @curvature != 0.0 { return :other }
  if @along.y == 0.0 { :level } else if @along.x == 0.0 { :upright } else { :other }
}

pub fn Arc.ends(self) -> [Vector; 2] { [@point_at(-@half_chord), @point_at(@half_chord)] }

// The unit normal that points out of the underside.
pub fn Arc.normal_at(self, offset: F64) -> Vector {
  @along.turned_right() * @cosine_at(offset) + @along * (@curvature * offset)
}

// The cosine of the angle between the surface and its chord.
fn Arc.cosine_at(self, offset: F64) -> F64 {
  sine = @curvature * offset
  (1.0 - sine * sine).sqrt()
}

// The ray that leaves this place on the arc, when sound reaches it from `source`.
pub fn Arc.reflect(self, offset: F64, source: Vector) -> Ray {
  origin = @point_at(offset)
  Ray { origin, direction: (origin - source).unit().mirrored(@normal_at(offset)) }
}

// The offset at which a ray first strikes either face.
pub fn Arc.struck_by(self, ray: Ray) -> F64? {
  // With the apex as the origin, the whole circle is curvature * (x² + y²) = 2y.
  local = Ray { origin: @to_local(ray.origin - @apex), direction: @to_local(ray.direction) }
  half_b = @curvature * local.origin.dot(local.direction) - local.direction.y
  c = @curvature * local.origin.dot(local.origin) - 2.0 * local.origin.y
  discriminant = half_b * half_b - @curvature * c
  if discriminant < 0.0 { return none }

  // This form of the quadratic formula stays accurate as the curvature goes to zero.
  q = -(half_b + discriminant.sqrt().copysign(half_b))
  nearer = @offset_reached(local, c / q)
  if nearer is not none or @curvature == 0.0 { return nearer }
  @offset_reached(local, q / @curvature)
}

fn Arc.to_local(self, world: Vector) -> Vector {
  Vector { x: @along.dot(world), y: @along.cross(world) }
}

fn Arc.offset_reached(self, local: Ray, distance: F64) -> F64? {
  place = local.at(distance)
  is_on_arc = place.x.abs() <= @half_chord and @curvature * place.y < 1.0
  if distance > shortest_flight and is_on_arc { place.x } else { none }
}

// Points along the arc from end to end, close enough together to stand for it.
pub fn Arc.outline(self) -> List<Point> {
  claim result.size >= 2

  longest_piece = (8.0 * outline_tolerance / @curvature.abs()).sqrt() * @cosine_at(@half_chord)
  pieces = (2.0 * @half_chord / longest_piece).ceil().to_int_clamped(1, 200)
  List.filled_by(pieces + 1, i => {
    @point_at(@half_chord * (2.0 * F64(i) / F64(pieces) - 1.0)).nearest_point()
  })
}
