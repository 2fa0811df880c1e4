// Square corners, where a level surface touches an upright one.
//
// Sound that goes right into one is at the very edge of two routes, and a fan of rays would find it
// in neither or in both. So the way around a corner is worked out directly, and which surface comes
// first is decided in whole millimeters.
import ./bounce { Bounce }
import ./segment { Point, Segment }
import ./surface { Reflector }

pub type Corner { level: Reflector, upright: Reflector, place: Point }

// This is the same whichever surface is named first.
pub fn corner_of(one: Reflector, other: Reflector) -> Corner? {
  (level, upright) = match (one.arc.stance(), other.arc.stance()) {
    (:level, :upright) => (one, other)
    (:upright, :level) => (other, one)
    else => return none
  }

  (across, up) = (line_of(level), line_of(upright))
  if not across.touches(up) { return none }
  Corner { level, upright, place: Point { x: up.from.x, y: across.from.y } }
}

fn line_of(flat: Reflector) -> Segment {
  Segment { from: flat.arc.ends()[0].nearest_point(), to: flat.arc.ends()[1].nearest_point() }
}

// The one path by way of both surfaces, if there is one. It's the straight way from the speaker to
// the ear's image behind the corner, folded back.
pub fn Corner.path(self, speaker: Point, ear: Point) -> List<Bounce>? {
  claim if @is_struck_from(speaker, ear) { result is not none }

  (from_x, from_y) = (speaker.x - @place.x, speaker.y - @place.y)
  (to_x, to_y) = (ear.x - @place.x, ear.y - @place.y)
  if from_x * to_x <= 0 or from_y * to_y <= 0 { return none }

  // This is zero for sound that goes right in, and grows as it passes farther from the corner.
  lead = (from_x * to_y).abs() - (from_y * to_x).abs()
  on_level = try @bounce(@level, (from_x.clamp(-1, 1), 0), lead.abs(), (from_y + to_y).abs())
  on_upright = try @bounce(@upright, (0, from_y.clamp(-1, 1)), lead.abs(), (from_x + to_x).abs())
  if lead >= 0 { [on_level, on_upright] } else { [on_upright, on_level] }
}

// Whether sound goes right into the corner, between its two surfaces, and back out to the ear.
spec fn Corner.is_struck_from(self, speaker: Point, ear: Point) -> Bool {
  (across, up) = (line_of(@level), line_of(@upright))
  Segment { from: @place, to: speaker }.side_of(ear) == 0
    and (any end in [across.from, across.to] { are_on_one_side(@place.x, end.x, speaker.x, ear.x) })
    and any end in [up.from, up.to] { are_on_one_side(@place.y, end.y, speaker.y, ear.y) }
}

spec fn are_on_one_side(corner: Int, a: Int, b: Int, c: Int) -> Bool {
  max(a, max(b, c)) < corner or min(a, min(b, c)) > corner
}

// The bounce that's `lead / span` millimeters from the corner, if the surface goes that far that
// way.
fn Corner.bounce(self, reflector: Reflector, way: (Int, Int), lead: Int, span: Int) -> Bounce? {
  line = line_of(reflector)
  start = (line.from.x - @place.x) * way.0 + (line.from.y - @place.y) * way.1
  end = (line.to.x - @place.x) * way.0 + (line.to.y - @place.y) * way.1
  if lead >= max(start, end) * span { return none }

  outward = if start < end { 1 } else { -1 }
  gap = F64(lead) / F64(span)
  from_middle = gap - F64(start + end) / 2.0
  Bounce.by_corner(reflector, F64(outward) * from_middle / 1000.0, gap, outward)
}
