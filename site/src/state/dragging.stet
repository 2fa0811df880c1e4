// Moves the drawing's handles with a pointer or with the arrow keys.
import browser
import ../rules/hall { Hall }
import ../rules/handle { Handle, drag_on, nudge, shifted }
import ../rules/segment { Point }
import ../rules/vector { Vector, millimeters }
import ./entries
import ./selection
import ./studio

// A press that wanders less than this many pixels is only a click.
const slack = 3.0

// `pressed_at` is in the window's pixels, and `start` is where the handle was in `began`.
data Grab {
  handle: Handle,
  pointer: Int,
  pressed_at: Vector,
  began: Hall,
  start: Point,
  has_moved: Bool = false,
}

var grab: Grab? = none

pub live held = if studio.draft is none { none } else { @grab?.handle }

pub action press(handle: Handle, event: PointerEvent) {
  skip if running

  if event.button != 0 or @held is not none { return }

  // Unlike a mouse, a finger leaves the focus in a field. What's typed there has to be entered
  // before the drag begins, and before another choice takes the field away.
  if entries.focused_field() is some(field) {
    field.blur()
    await next_draw()
  }

  start = handle.place(studio.hall) else return
  select(handle)
  @grab = Grab { handle, pointer: event.id, pressed_at: position(event), began: studio.hall, start }
  studio.set_draft(studio.hall)
}

pub fn move(event: PointerEvent, pixels_per_meter: F64) {
  hall = studio.draft else return
  if edit @grab is some(grab) and grab.pointer == event.id {
    travel = position(event) - grab.pressed_at
    if travel.length() < slack and not grab.has_moved { return }
    grab.has_moved = true
    shift = travel / pixels_per_meter
    target = shifted(grab.start, millimeters(shift.x), -millimeters(shift.y))
    studio.set_draft(drag_on(grab.began, hall, grab.handle, target))
  }
}

pub fn release(event: PointerEvent) {
  if @grab?.pointer != event.id { return }
  @grab = none
  if studio.draft is some(hall) { studio.change_hall(hall) }
}

// Puts everything back where it was before the drag.
pub fn cancel() {
  @grab = none
  studio.set_draft(none)
}

// A button that's let go in another window is never reported.
task cancel_on_leaving {
  loop {
    await Window.wait_for(["blur"])
    cancel()
  }
}

fn position(event: PointerEvent) -> Vector { Vector { x: event.client_x, y: event.client_y } }

fn select(handle: Handle) {
  match handle {
    :speaker(number) => selection.choose_position(number)
    :panel(letter, _) => selection.choose_panel(letter)
    :slope => {}
  }
}

// The Tab key passes every position on its way to the fields, so that doesn't choose one.
pub fn focus(handle: Handle) {
  if handle is :panel(_, _) { select(handle) }
}

pub fn press_key(handle: Handle, event: KeyEvent) {
  (right, up) = match event.key {
    "ArrowLeft" => (-1, 0)
    "ArrowRight" => (1, 0)
    "ArrowUp" => (0, 1)
    "ArrowDown" => (0, -1)
    else => return
  }

  if event.alt or event.ctrl or event.meta { return }
  event.prevent_default()
  event.stop_propagation()
  if @held is not none { return }
  select(handle)
  stride = if event.shift { 5 } else { 1 }
  nudged = nudge(studio.hall, handle, right * stride, up * stride)
  studio.change_hall(nudged, continues_last_step: event.repeat)
}
