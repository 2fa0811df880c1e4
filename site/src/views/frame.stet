// Fits a hall into the drawing, whose y axis points down.
import ../rules/hall { Plan }
import ../rules/segment { Point }
import ../rules/vector { Vector, meters }

pub const width = 1200.0

// The margins hold the rulers and the rows' badges.
const side_margin = 44.0
const top_margin = 40.0
const bottom_margin = 62.0
const tallest_room = 500.0

// The scale is in the drawing's units to a meter.
pub type Frame { pub readonly scale: F64, pub readonly left: F64, pub readonly ground: F64 }

pub fn Frame.new(plan: Plan) -> Frame {
  (length, height) = (meters(plan.length), meters(plan.height))
  scale = min((width - 2.0 * side_margin) / length, tallest_room / height)
  Frame { scale, left: (width - length * scale) / 2.0, ground: top_margin + height * scale }
}

pub fn Frame.height(self) -> F64 { (@ground + bottom_margin).round() }

pub fn Frame.x(self, millimeters: Int) -> F64 { (@left + meters(millimeters) * @scale).round_to(1) }

pub fn Frame.y(self, millimeters: Int) -> F64 {
  (@ground - meters(millimeters) * @scale).round_to(1)
}

pub fn Frame.spot(self, point: Point) -> Vector { Vector { x: @x(point.x), y: @y(point.y) } }

pub fn Frame.pair(self, point: Point) -> Text { "{@x(point.x)},{@y(point.y)}" }

// The `points` of a polyline or a polygon.
pub fn Frame.points(self, points: [Point]) -> Text { points.map(point => @pair(point)).join(" ") }

// A transform for a figure that's drawn in meters around a point.
pub fn Frame.figure_at(self, point: Point) -> Text {
  "translate({@pair(point)}) scale({@scale.round_to(2)})"
}
