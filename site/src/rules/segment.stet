// Exact geometry in whole millimeters. Whether sound is blocked is decided here, with no rounding.
import json { Json }

// This reaches far beyond the largest hall, and keeps every product below well inside an Int.
pub const reach = 1_000_000

pub type Coordinate = Int where -reach <= it <= reach

// x runs from the front wall toward the back of the hall, and y runs up from the lowest floor.
pub data Point { x: Coordinate, y: Coordinate }
pub Point is Json

pub data Segment { from: Point, to: Point }

// The segments that join each point to the next.
pub fn chain(points: [Point]) -> List<Segment> {
  claim result.size == max(points.size - 1, 0)
  claim every i, link in result { link.from == points[i] and link.to == points[i + 1] }

  List.filled_by(max(points.size - 1, 0), i => Segment { from: points[i], to: points[i + 1] })
}

// Whether two segments have a point in common. Grazing an end counts, so sound can't slip through
// the joint between two pieces of a surface.
pub fn Segment.touches(self, other: Segment) -> Bool {
  spans_overlap(@from.x, @to.x, other.from.x, other.to.x)
    and spans_overlap(@from.y, @to.y, other.from.y, other.to.y)
    and not other.is_to_one_side_of(self)
    and not @is_to_one_side_of(other)
}

pub fn chains_touch(these: [Segment], those: [Segment]) -> Bool {
  these.any(this => those.any(that => this.touches(that)))
}

// An upright rectangle. It's far quicker to test one of these than all the pieces that are in it.
pub data Bounds { left: Int, right: Int, bottom: Int, top: Int }

pub fn bounds_of(pieces: [Segment]) -> Bounds {
  claim every line: Segment {
    every piece in pieces {
      if line.touches(piece) { result.is_near(line) }
    }
  }

  var it = Bounds { left: reach, right: -reach, bottom: reach, top: -reach }
  for at, piece in pieces {
    invariant every earlier in pieces[..at] { it.holds(earlier.from) and it.holds(earlier.to) }

    it.left = min(it.left, min(piece.from.x, piece.to.x))
    it.right = max(it.right, max(piece.from.x, piece.to.x))
    it.bottom = min(it.bottom, min(piece.from.y, piece.to.y))
    it.top = max(it.top, max(piece.from.y, piece.to.y))
  }

  it
}

spec fn Bounds.holds(self, point: Point) -> Bool {
  @left <= point.x <= @right and @bottom <= point.y <= @top
}

pub fn Bounds.is_near(self, line: Segment) -> Bool {
  spans_overlap(line.from.x, line.to.x, @left, @right)
    and spans_overlap(line.from.y, line.to.y, @bottom, @top)
}

fn spans_overlap(a: Int, b: Int, c: Int, d: Int) -> Bool {
  min(a, b) <= max(c, d) and min(c, d) <= max(a, b)
}

fn Segment.is_to_one_side_of(self, line: Segment) -> Bool {
  (first, second) = (line.side_of(@from), line.side_of(@to))
  (first > 0 and second > 0) or (first < 0 and second < 0)
}

// This is positive to the left of the segment's line, negative to its right, and grows in
// proportion to the distance from it.
pub fn Segment.side_of(self, point: Point) -> Int {
  (@to.x - @from.x) * (point.y - @from.y) - (@to.y - @from.y) * (point.x - @from.x)
}

// Whether the point that's i steps along `a` is the point that's j steps along `b`, when each is
// cut into `steps` equal steps.
spec fn meet_at(a: Segment, i: Int, b: Segment, j: Int, steps: Int) -> Bool {
  a.from.x * (steps - i) + a.to.x * i == b.from.x * (steps - j) + b.to.x * j
    and a.from.y * (steps - i) + a.to.y * i == b.from.y * (steps - j) + b.to.y * j
}

// The harm to rule out is sound that passes through something. However finely two segments are cut,
// if they share a point then `touches` says so.
pub proof fn no_crossing_is_missed(a: Segment, i: Int, b: Segment, j: Int, steps: Int) {
  require steps > 0, 0 <= i <= steps, 0 <= j <= steps
  require meet_at(a, i, b, j, steps)
  claim a.touches(b)

  // The shared point is inside a's bounding box.
  blend_lies_between(a.from.x, a.to.x, i, steps)
  blend_lies_between(a.from.y, a.to.y, i, steps)  // Up as well as along.

  // It's inside b's too, so the boxes overlap.
  blend_lies_between(b.from.x, b.to.x, j, steps)
  blend_lies_between(b.from.y, b.to.y, j, steps)  // Up as well as along.

  // Nor can either segment lie wholly to one side of the other.
  straddles(a, i, b, j, steps)
  straddles(b, j, a, i, steps)
}

// The shared point is on a's line, so the ends of b can't both be on one side of that.
proof fn straddles(a: Segment, i: Int, b: Segment, j: Int, steps: Int) {
  require steps > 0, 0 <= j <= steps
  require meet_at(a, i, b, j, steps)
  claim not b.is_to_one_side_of(a)

  prove a.side_of(b.from) * (steps - j) + a.side_of(b.to) * j == 0

  // Zero lies between the two sides, so they can't have the same sign.
  blend_lies_between(a.side_of(b.from), a.side_of(b.to), j, steps)
}

proof fn blend_lies_between(from: Int, to: Int, i: Int, steps: Int) {
  require steps > 0, 0 <= i <= steps
  claim min(from, to) * steps <= from * (steps - i) + to * i <= max(from, to) * steps
}

// The other harm is a clear path that's thrown away. If `touches` says so, there's a shared point.
pub proof fn no_crossing_is_made_up(a: Segment, b: Segment) {
  require a.touches(b)
  claim share_a_place(a, b)

  (a_from, a_to) = (b.side_of(a.from), b.side_of(a.to))
  (b_from, b_to) = (a.side_of(b.from), a.side_of(b.to))
  if a_from != a_to {
    // The lines cross, at a share of each segment that's given by how far its ends are from the
    // other.
    prove meet_at(a, a_from, b, -b_from, a_from - a_to)
    if a_from < a_to { prove meet_at(a, -a_from, b, b_from, a_to - a_from) }
  } else {
    // They're on one line, so an end of one of them is on the other.
    prove a_from == 0 and a_to == 0 and b_from == 0 and b_to == 0
    if a.holds(b.from) {
      (i, steps) = a.steps_to(b.from)
      is_shared(a, i, b, 0, steps)
    } else if a.holds(b.to) {
      (i, steps) = a.steps_to(b.to)
      is_shared(a, i, b, steps, steps)
    } else if b.holds(a.from) {
      (j, steps) = b.steps_to(a.from)
      is_shared(a, 0, b, j, steps)
    } else {
      (j, steps) = b.steps_to(a.to)
      is_shared(a, steps, b, j, steps)
    }
  }
}

spec fn share_a_place(a: Segment, b: Segment) -> Bool {
  any steps: Int {
    any i: Int {
      any j: Int {
        steps > 0 and 0 <= i <= steps and 0 <= j <= steps and meet_at(a, i, b, j, steps)
      }
    }
  }
}

proof fn is_shared(a: Segment, i: Int, b: Segment, j: Int, steps: Int) {
  require 0 < steps <= 100 * reach * reach, 0 <= i <= steps, 0 <= j <= steps
  require meet_at(a, i, b, j, steps)
  claim share_a_place(a, b)
}

spec fn Segment.holds(self, point: Point) -> Bool {
  @side_of(point) == 0
    and spans_overlap(@from.x, @to.x, point.x, point.x)
    and spans_overlap(@from.y, @to.y, point.y, point.y)
}

// How many steps along the segment a point on it is, and out of how many.
spec fn Segment.steps_to(self, point: Point) -> (Int, Int) {
  require @holds(point)
  claim 0 <= result.0 <= result.1 and 0 < result.1 <= 2 * reach
  claim @from.x * (result.1 - result.0) + @to.x * result.0 == point.x * result.1
  claim @from.y * (result.1 - result.0) + @to.y * result.0 == point.y * result.1

  if @from.x != @to.x { return ((point.x - @from.x).abs(), (@to.x - @from.x).abs()) }
  if @from.y != @to.y { return ((point.y - @from.y).abs(), (@to.y - @from.y).abs()) }
  (0, 1)
}
