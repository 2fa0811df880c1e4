// Exact geometry in whole millimeters. Whether sound is blocked is decided here, with no rounding.
import json { Json }

// This reaches far beyond the largest hall, and keeps every product below well inside an Int.
pub const reach = 1_000_000

pub type Coordinate = Int where -reach <= it <= reach

// x runs from the front wall toward the back of the hall, and y runs up from the lowest floor.
pub data Point { x: Coordinate, y: Coordinate }
pub Point is Json

pub data Segment { from: Point, to: Point }

// The segments that join each point to the next.
pub fn chain(points: [Point]) -> List<Segment> {
  claim result.size == max(points.size - 1, 0)
  claim every i, link in result { link.from == points[i] and link.to == points[i + 1] }

  List.filled_by(max(points.size - 1, 0), i => Segment { from: points[i], to: points[i + 1] })
}

// Whether two segments have a point in common. Grazing an end counts, so sound can't slip through
// the joint between two pieces of a surface.
pub fn Segment.touches(self, other: Segment) -> Bool {
  spans_overlap(@from.x, @to.x, other.from.x, other.to.x)
    and spans_overlap(@from.y, @to.y, other.from.y, other.to.y)
    and not other.is_to_one_side_of(self)
    and not @is_to_one_side_of(other)
}

pub fn chains_touch(these: [Segment], those: [Segment]) -> Bool {
  these.any(this => those.any(that => this.touches(that)))
}

fn spans_overlap(a: Int, b: Int, c: Int, d: Int) -> Bool {
  min(a, b) <= max(c, d) and min(c, d) <= max(a, b)
}

fn Segment.is_to_one_side_of(self, line: Segment) -> Bool {
  (first, second) = (line.side_of(@from), line.side_of(@to))
  (first > 0 and second > 0) or (first < 0 and second < 0)
}

// This is positive to the left of the segment's line, negative to its right, and grows in
// proportion to the distance from it.
pub fn Segment.side_of(self, point: Point) -> Int {
  (@to.x - @from.x) * (point.y - @from.y) - (@to.y - @from.y) * (point.x - @from.x)
}

// Whether the point that's i steps along `a` is the point that's j steps along `b`, when each is
// cut into `steps` equal steps.
spec fn meet_at(a: Segment, i: Int, b: Segment, j: Int, steps: Int) -> Bool {
  a.from.x * (steps - i) + a.to.x * i == b.from.x * (steps - j) + b.to.x * j
    and a.from.y * (steps - i) + a.to.y * i == b.from.y * (steps - j) + b.to.y * j
}

// The harm to rule out is sound that passes through something. However finely two segments are cut,
// if they share a point then `touches` says so.
pub proof fn no_crossing_is_missed(a: Segment, i: Int, b: Segment, j: Int, steps: Int) {
  require steps > 0, 0 <= i <= steps, 0 <= j <= steps
  require meet_at(a, i, b, j, steps)
  claim a.touches(b)

  // The shared point is inside both bounding boxes, so they overlap.
  blend_lies_between(a.from.x, a.to.x, i, steps)
  blend_lies_between(a.from.y, a.to.y, i, steps)
  blend_lies_between(b.from.x, b.to.x, j, steps)
  blend_lies_between(b.from.y, b.to.y, j, steps)

  // Nor can either segment lie wholly to one side of the other.
  straddles(a, i, b, j, steps)
  straddles(b, j, a, i, steps)
}

// The shared point is on a's line, so the ends of b can't both be on one side of that.
proof fn straddles(a: Segment, i: Int, b: Segment, j: Int, steps: Int) {
  require steps > 0, 0 <= j <= steps
  require meet_at(a, i, b, j, steps)
  claim not b.is_to_one_side_of(a)

  prove a.side_of(b.from) * (steps - j) + a.side_of(b.to) * j == 0

  blend_lies_between(a.side_of(b.from), a.side_of(b.to), j, steps)
}

proof fn blend_lies_between(from: Int, to: Int, i: Int, steps: Int) {
  require steps > 0, 0 <= i <= steps
  claim min(from, to) * steps <= from * (steps - i) + to * i <= max(from, to) * steps
}
