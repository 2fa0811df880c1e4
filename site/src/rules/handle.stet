// The parts of a hall that can be dragged, and what dragging each one does.
import ./change { changed_to, sinks_nothing }
import ./hall { Hall, Plan }
import ./panel { Letter, Panel }
import ./position { Number, Position }
import ./seating { Rise, Seating }
import ./segment { Coordinate, Point, reach }
import ./vector { Vector, centimeter, millimeters }

pub type Grip = front | rear | bulge | whole
pub type Handle = speaker(Number) | slope | panel(Letter, Grip)

// This is none for a position or a panel that isn't there.
pub fn Handle.place(self, plan: Plan) -> Point? {
  match self {
    :speaker(number) => plan.position(number)?.place
    :slope => Point {
      x: plan.seating.last_ear().x + 450,
      y: plan.seating.level_of(plan.seating.rows),
    }
    :panel(letter, :front | :whole) => plan.panel(letter)?.front
    :panel(letter, :rear) => plan.panel(letter)?.rear
    :panel(letter, :bulge) => plan.panel(letter)?.arc().apex.nearest_point()
  }
}

pub fn drag(hall: Hall, handle: Handle, target: Point) -> Hall {
  claim sinks_nothing(hall, result)

  drag_on(hall, hall, handle, target)
}

// Moves a handle on to the target, in a drag that has led from `began` to `hall`. If the hall
// wouldn't allow that, the handle slides as far as it can along each axis, so it comes to rest
// against whatever stops it. Each place is tried in `began`, so the way there leaves no mark.
pub fn drag_on(began: Hall, hall: Hall, handle: Handle, target: Point) -> Hall {
  claim if sinks_nothing(began, hall) { sinks_nothing(began, result) }

  if placed(began, handle, target) is some(moved) { return moved }
  start = handle.place(hall) else return hall
  if handle is :panel(_, :bulge) { return slide(began, hall, handle, target) }
  across = slide(began, hall, handle, Point { x: target.x, y: start.y })
  slide(began, across, handle, Point { x: handle.place(across)?.x else start.x, y: target.y })
}

fn slide(began: Hall, hall: Hall, handle: Handle, target: Point) -> Hall {
  start = handle.place(hall) else return hall
  steps = max((target.x - start.x).abs(), (target.y - start.y).abs()) / centimeter
  var best = hall, reached = 0, too_far = steps + 1
  while too_far - reached > 1 {
    middle = (reached + too_far) / 2
    place =
      shifted(start, (target.x - start.x) * middle / steps, (target.y - start.y) * middle / steps)
    if placed(began, handle, place) is some(moved) {
      (best, reached) = (moved, middle)
    } else {
      too_far = middle
    }
  }

  best
}

// Moves a point by the nearest whole number of centimeters.
pub fn shifted(point: Point, right: Int, up: Int) -> Point {
  Point {
    x: (point.x + snapped(right)).clamp(-reach, reach),
    y: (point.y + snapped(up)).clamp(-reach, reach),
  }
}

fn snapped(length: Int) -> Int { (length + centimeter / 2).floor_div(centimeter) * centimeter }

fn placed(plan: Plan, handle: Handle, place: Point) -> Hall? {
  changed_to(plan, match handle {
    :speaker(number) => plan.with_position(Position { number, place })
    :slope => {
      rise = try Rise.of(snapped(place.y / (plan.seating.rows - 1)))
      Plan { ..plan, seating: Seating { ..plan.seating, rise } }
    }
    :panel(letter, grip) => plan.with_panel(try reshaped(try plan.panel(letter), grip, place))
  })
}

fn reshaped(panel: Panel, grip: Grip, place: Point) -> Panel? {
  match grip {
    :front => Panel { ..panel, front: place }.eased()
    :rear => Panel { ..panel, rear: place }.eased()
    :whole => {
      rear = shifted(panel.rear, place.x - panel.front.x, place.y - panel.front.y)
      Panel { ..panel, front: place, rear }
    }
    :bulge => {
      (front, rear) = (Vector.of(panel.front), Vector.of(panel.rear))
      depth = (Vector.of(place) - front).dot((rear - front).unit().turned_right())
      Panel { ..panel, bulge: try Coordinate.of(snapped(millimeters(depth))) }
    }
  }
}

// Moves a handle by a number of small steps, as the arrow keys do.
pub fn nudge(hall: Hall, handle: Handle, right: Int, up: Int) -> Hall {
  claim sinks_nothing(hall, result)

  start = handle.place(hall) else return hall
  target = match handle {
    :slope => shifted(start, 0, up * centimeter * (hall.seating.rows - 1))
    :panel(letter, :bulge) => {
      panel = hall.panel(letter) else return hall
      outward = panel.arc().normal_at(0.0) * (F64((right - up) * centimeter) / 1000.0)
      (panel.arc().apex + outward).nearest_point()
    }
    else => shifted(start, right * 5 * centimeter, up * 5 * centimeter)
  }

  drag(hall, handle, target)
}
