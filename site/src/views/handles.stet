// The panels in the drawing, and the handles that move things.
import ../rules/hall { Plan }
import ../rules/handle { Grip, Handle }
import ../rules/panel { Letter, Names, Panel }
import ../rules/position { Number }
import ../rules/segment { Point }
import ../rules/vector { Vector, in_meters, meters }
import ../state/dragging
import ../state/studio
import ./frame { Frame, width }

pub view HangingPanel(panel: Panel, plan: Plan, frame: Frame, is_chosen: Bool) {
  live outline = frame.points(panel.arc().outline())
  live apex = panel.arc().apex.nearest_point()
  live roof = frame.y(plan.height)

  // The letter goes underneath if there's no room for it below the roof.
  live label_offset = if frame.y(@apex.y) - @roof < 36.0 { 30.0 } else { -18.0 }

  <g class="panel" class.chosen={is_chosen} data-panel={panel.letter.name}>
    <path
      class="rods"
      d="M {frame.pair(panel.front)} V {@roof} M {frame.pair(panel.rear)} V {@roof}"
    />
    <polyline class="face finish-{panel.finish.name}" points={@outline}/>
    <Grabbable handle={:panel(panel.letter, :whole)} plan={plan} class="body">
      <polyline class="reach" points={@outline}/>
      <text x={frame.x(@apex.x)} y={frame.y(@apex.y) + @label_offset} text-anchor="middle">
        {panel.letter.capital()}
      </text>
    </Grabbable>
  </g>
}

fn knobs_in(plan: Plan) -> List<Handle> {
  var knobs: List<Handle> = plan.positions_in_order().map(it => Handle.speaker(it.number))
  for panel in plan.panels {
    for grip in [Grip.front, Grip.bulge, Grip.rear] { knobs.push(:panel(panel.letter, grip)) }
  }

  knobs.push(:slope)
  knobs
}

// How far a knob can reach and leave the others their share, in meters.
fn room_around(knob: Handle, place: Point, others: [Handle], plan: Plan) -> F64 {
  var room = meters(plan.length)
  for other in others {
    if other != knob and other.place(plan) is some(there) {
      room = min(room, Vector.of(place).distance_to(Vector.of(there)) / 2.0)
    }
  }

  room
}

// A knob always reaches this far, in the drawing's units. So of two in the very same place, one can
// still be pressed.
const least_room = 3.0

// Positions that are too close to share a place leave it to the chosen one, or else the lowest. The
// others can be pressed by their numbers.
fn pressable_knobs(plan: Plan, frame: Frame, speaking: Number) -> List<Handle> {
  var knobs = knobs_in(plan), taken = List<Vector>()
  for it in plan.positions.sorted_by(it => (it.number != speaking, it.number)) {
    spot = frame.spot(it.place)
    if taken.any(other => other.distance_to(spot) < 2.0 * least_room) {
      knobs.retain(knob => knob != :speaker(it.number))
    } else {
      taken.push(spot)
    }
  }

  knobs
}

// A position's number goes this far above it, and stays this far from knobs and other numbers.
const tag_height = 26.0
const tag_room = 22.0

// How far each position's number is moved to the right, to be clear. A lone position has no number.
fn tag_shifts(plan: Plan, frame: Frame) -> Map<Handle, F64> {
  var shifts = Map<Handle, F64>()
  if not plan.has_several_positions() { return shifts }
  var taken = knobs_in(plan).filter_map(knob => frame.spot(try knob.place(plan)))
  for it in plan.positions.sorted_by(it => (it.place.x, it.number)) {
    above = frame.spot(it.place) - Vector { y: tag_height }
    var tag = above
    while taken.any(other => other.distance_to(tag) < tag_room) { tag.x += 1.0 }
    taken.push(tag)
    shifts[:speaker(it.number)] = (tag.x - above.x).round()
  }

  shifts
}

// These are drawn after all the panels, so that no panel covers a knob.
pub view Knobs(plan: Plan, frame: Frame, chosen: Letter?, speaking: Number) {
  live pressable = pressable_knobs(plan, frame, speaking)
  live shifts = tag_shifts(plan, frame)

  for knob in knobs_in(plan) key knob {
    <Knob
      handle={knob}
      plan={plan}
      frame={frame}
      pressable={@pressable}
      tag_shift={@shifts.get(knob)}
      is_chosen={knob == :speaker(speaking) or (knob is :panel(letter, _) and letter == chosen)}
    />
  }
}

view Knob(
  handle: Handle,
  plan: Plan,
  frame: Frame,
  pressable: [Handle],
  tag_shift: F64?,
  is_chosen: Bool,
) {
  place = handle.place(plan) else return
  room = max(room_around(handle, place, pressable, plan) * frame.scale, least_room).round_to(1)

  <Grabbable
    handle={handle}
    plan={plan}
    class="knob"
    class.chosen={is_chosen}
    transform="translate({frame.pair(place)})"
  >
    <circle class="halo" r="15"/>
    if pressable.has(handle) {
      <circle class="reach" r={min(room, 15.0)} style.--room="{room}px"/>
    }
    match handle {
      :speaker(number) => {
        <circle class="ring" r="12"/>
        if tag_shift is some(shift) { <Tag number={number} shift={shift}/> }
      }
      :slope => <path class="dot" d="M 0 -12 l 7 9 h -14 Z M 0 12 l 7 -9 h -14 Z"/>
      :panel(_, :bulge) => <path class="dot" d="M 0 -7.5 L 7.5 0 L 0 7.5 L -7.5 0 Z"/>
      :panel(_, _) => <circle class="dot" r="6.5"/>
    }
  </Grabbable>
}

view Tag(number: Number, shift: F64) {
  <g class="tag" data-position="{number}" transform="translate({shift} {-tag_height})">
    <path d="M 0 0 L {-shift} {tag_height - 12.0}"/>
    <circle r="10"/>
    <text y="4.5" text-anchor="middle">"{number}"</text>
  </g>
}

// The empty pointermove makes this follow the pointer. The moves themselves bubble up to the svg.
view Grabbable(handle: Handle, plan: Plan, children: view(), ...g) {
  <g
    ...
    class.held={dragging.held == handle}
    role="button"
    aria-roledescription="drag handle"
    aria-label={name_of(handle, plan, studio.names)}
    tabindex="0"
    on.pointerdown={
      event.stop_propagation()
      dragging.press(handle, event)
    }
    on.pointermove={}
    on.dblclick={event.stop_propagation()}
    on.focus={dragging.focus(handle)}
    on.keydown={dragging.press_key(handle, event)}
  >
    children()
  </g>
}

fn name_of(handle: Handle, plan: Plan, names: Names) -> Text {
  match handle {
    :speaker(number) => if plan.has_several_positions() {
      "Move position {number}"
    } else {
      "Move the speaker"
    }
    :slope => "Slope the seats"
    :panel(letter, :whole) => "Move {names.label(letter)}"
    :panel(letter, :bulge) => "Bend {names.label(letter)}"
    :panel(letter, grip) => "Move the {grip.name} end of {names.label(letter)}"
  }
}

// The figure that a drag is changing, shown beside the handle.
pub view Readout(handle: Handle, plan: Plan, frame: Frame) {
  place = handle.place(plan) else return
  text = match handle {
    :slope => "{in_meters(plan.seating.rise)} m a row, {plan.seating.degrees().to_fixed(1)}°"
    :panel(letter, :bulge) => "bulge {in_meters(plan.panel(letter)?.bulge else return)} m"
    else => "{in_meters(place.x)} m along, {in_meters(place.y)} m up"
  }

  <g
    class="readout"
    transform="translate({frame.x(place.x).clamp(100.0, width - 100.0)} {frame.y(place.y) + 38.0})"
  >
    <rect x="-94" y="-17" width="188" height="25" rx="12"/>
    <text text-anchor="middle">{text}</text>
  </g>
}
