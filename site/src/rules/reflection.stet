// One path from the speaker to an ear, and how it sounds beside the direct sound.
import ./arc { Stance }
import ./panel { Names }
import ./segment { Point, Segment, chain }
import ./surface { Surface }
import ./vector { Vector }

// These are rounded once, so the figure that's judged is the figure that's shown.
pub type Milliseconds = Decimal(1)
pub type Decibels = Decimal(1)

pub fn tenths(value: F64) -> Int { (value * 10.0).round().to_int_clamped(-100_000, 100_000) }

// The spot is on the surface. The path's legs meet at the point, which is a few millimeters off it,
// on the side that the sound comes from.
pub data Contact { surface: Surface, stance: Stance, spot: Point, point: Point }

// The last few millimeters of the way to the surface, which no leg covers.
pub fn Contact.gap(self) -> Segment { Segment { from: @point, to: @spot } }

pub data Reflection {
  speaker: Point,
  first: Contact,
  second: Contact? = none,
  ear: Point,
  delay: Milliseconds,
  level: Decibels,
}

pub fn Reflection.legs(self) -> List<Segment> {
  outward = Segment { from: @speaker, to: @first.point }
  second = @second else return [outward, Segment { from: @first.point, to: @ear }]
  [
    outward,
    Segment { from: @first.point, to: second.point },
    Segment { from: second.point, to: @ear },
  ]
}

pub fn Reflection.contacts(self) -> List<Contact> {
  if @second is some(second) { [@first, second] } else { [@first] }
}

pub fn Reflection.strikes(self, surface: Surface) -> Bool {
  @first.surface == surface or @second?.surface == surface
}

pub fn Reflection.route(self, names: Names) -> Text {
  @contacts().map(contact => contact.surface.label(names)).join(" → ")
}

// The surface that's most to blame for the delay. Of two, it's the one whose removal would shorten
// the path more, so a rear wall is blamed and not the ceiling that only passed the sound on to it.
pub fn Reflection.culprit(self) -> Surface {
  claim @strikes(result)

  second = @second else return @first.surface
  if @is_in_a_corner() {
    // Here the rule comes to the surface that's met more squarely. In a tie it's the upright one.
    legs = chain([@speaker, @first.spot, second.spot, @ear])
    along = legs.sum(leg => (leg.to.x - leg.from.x).abs())
    up_and_down = legs.sum(leg => (leg.to.y - leg.from.y).abs())
    blamed = if along >= up_and_down { Stance.upright } else { Stance.level }
    return if @first.stance == blamed { @first.surface } else { second.surface }
  }

  without_first = distance(@speaker, second.point) + distance(second.point, @ear)
  without_second = distance(@speaker, @first.point) + distance(@first.point, @ear)
  if without_first < without_second { @first.surface } else { second.surface }
}

// Bounces this close together, in meters, are too close to be compared by where their legs turn.
const corner_size = 0.02

fn Reflection.is_in_a_corner(self) -> Bool {
  second = @second else return false
  (@first.stance, second.stance) is (:level, :upright) | (:upright, :level)
    and distance(@first.spot, second.spot) < corner_size
}

fn distance(from: Point, to: Point) -> F64 { Vector.of(from).distance_to(Vector.of(to)) }
