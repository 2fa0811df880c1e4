// One path from the speaker to an ear, and how it sounds beside the direct sound.
import ./segment { Point, Segment }
import ./surface { Surface }
import ./vector { Vector }

// These are rounded once, so the figure that's judged is the figure that's shown.
pub type Milliseconds = Decimal(1)
pub type Decibels = Decimal(1)

pub fn tenths(value: F64) -> Int { (value * 10.0).round().to_int_clamped(-100_000, 100_000) }

// The spot is on the surface. The path's legs meet at the point, which is a few millimeters off it,
// on the side that the sound comes from.
pub data Contact { surface: Surface, spot: Point, point: Point }

// The last few millimeters of the way to the surface, which no leg covers.
pub fn Contact.gap(self) -> Segment { Segment { from: @point, to: @spot } }

pub data Reflection {
  speaker: Point,
  first: Contact,
  second: Contact? = none,
  ear: Point,
  delay: Milliseconds,
  level: Decibels,
}

pub fn Reflection.legs(self) -> List<Segment> {
  outward = Segment { from: @speaker, to: @first.point }
  second = @second else return [outward, Segment { from: @first.point, to: @ear }]
  [
    outward,
    Segment { from: @first.point, to: second.point },
    Segment { from: second.point, to: @ear },
  ]
}

pub fn Reflection.contacts(self) -> List<Contact> {
  if @second is some(second) { [@first, second] } else { [@first] }
}

pub fn Reflection.strikes(self, surface: Surface) -> Bool {
  @first.surface == surface or @second?.surface == surface
}

pub fn Reflection.route(self) -> Text {
  @contacts().map(contact => contact.surface.label()).join(" → ")
}

// The surface that's most to blame for the delay. Of two, it's the one whose removal would shorten
// the path more, so a rear wall is blamed and not the ceiling that only passed the sound on to it.
pub fn Reflection.culprit(self) -> Surface {
  claim @strikes(result)

  second = @second else return @first.surface
  without_first = distance(@speaker, second.point) + distance(second.point, @ear)
  without_second = distance(@speaker, @first.point) + distance(@first.point, @ear)
  if without_first < without_second { @first.surface } else { second.surface }
}

fn distance(from: Point, to: Point) -> F64 { Vector.of(from).distance_to(Vector.of(to)) }
