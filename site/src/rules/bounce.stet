// Where sound strikes a surface, and the contact that stands for that place in whole millimeters.
import ./arc { Arc }
import ./reflection { Contact }
import ./segment { Point }
import ./surface { Reflector }
import ./vector { Vector, meters }

// A bounce that rounds to a square corner would be on both of its surfaces. So its contact is moved
// this many millimeters along its own, out of the corner.
type Sidestep = Int where -1 <= it <= 1

pub type Bounce { pub readonly reflector: Reflector, offset: F64, sidestep: Sidestep }

pub fn Bounce.new(reflector: Reflector, offset: F64) -> Bounce {
  Bounce { reflector, offset, sidestep: 0 }
}

// A bounce that's `gap` millimeters from a square corner. `outward` is 1 if offsets grow away from
// the corner, and -1 if they shrink.
pub fn Bounce.by_corner(reflector: Reflector, offset: F64, gap: F64, outward: Int) -> Bounce {
  require outward.abs() == 1

  Bounce { reflector, offset, sidestep: if gap <= 0.5 { outward } else { 0 } }
}

pub fn Bounce.position(self) -> Vector { @reflector.arc.point_at(@offset) }
pub fn Bounce.normal(self) -> Vector { @reflector.arc.normal_at(@offset) }

// A contact stands this many meters off its surface. That's more than an outline and rounding can
// be out by, so a surface can be checked as an obstacle to the very legs that end on it.
const standoff = 0.005

// It also keeps this far in from the ends of its surface, so that in a corner it's clear of both.
const end_margin = 0.001

// The person is the speaker or the listener, whichever the bounce's sound comes from or goes to.
pub fn Bounce.contact(self, person: Vector) -> Contact {
  claim is_contact_at(result, self, person)

  is_on_top = @normal().dot(person - @position()) < 0.0
  lift = @normal() * if is_on_top { -standoff } else { standoff }
  inner = @reflector.arc.half_chord - end_margin
  offset = @offset + meters(@sidestep)
  foot = @reflector.arc.point_at(max(min(offset, inner), -inner))
  Contact {
    surface: @reflector.surface,
    stance: @reflector.arc.stance(),
    spot: @reflector.arc.point_at(offset).nearest_point(),
    point: (foot + lift).nearest_point(),
  }
}

// The contact names the bounce's surface, has its place but for any sidestep, and turns just off
// it.
pub spec fn is_contact_at(contact: Contact, bounce: Bounce, person: Vector) -> Bool {
  offset = bounce.offset + meters(bounce.sidestep)
  contact.surface == bounce.reflector.surface
    and contact.stance == bounce.reflector.arc.stance()
    and contact.spot == bounce.reflector.arc.point_at(offset).nearest_point()
    and is_on(contact.spot, bounce.reflector.arc)
    and stands_off(contact.point, bounce, offset, person)
}

pub spec fn is_on(spot: Point, arc: Arc) -> Bool {
  opaque

  any offset: F64 { spot == arc.point_at(offset).nearest_point() }
}

// The point is 5 mm along the normal, on the person's side. That's measured from the offset, or
// from 1 mm inside the surface's end if the offset is nearer to that.
spec fn stands_off(point: Point, bounce: Bounce, offset: F64, person: Vector) -> Bool {
  opaque

  (place, normal) = (bounce.position(), bounce.normal())
  inner = bounce.reflector.arc.half_chord - 0.001
  foot = bounce.reflector.arc.point_at(max(min(offset, inner), -inner))
  (if normal.dot(person - place) > 0.0 { point == (foot + normal * 0.005).nearest_point() })
    and if normal.dot(person - place) < 0.0 { point == (foot + normal * -0.005).nearest_point() }
}
