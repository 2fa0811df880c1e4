// The panels in the drawing, and the handles that move things.
import ../rules/hall { Plan }
import ../rules/handle { Grip, Handle }
import ../rules/panel { Letter, Panel }
import ../rules/segment { Point }
import ../rules/vector { Vector, in_meters, meters }
import ../state/dragging
import ./frame { Frame, width }

pub view HangingPanel(panel: Panel, plan: Plan, frame: Frame, is_chosen: Bool) {
  live outline = frame.points(panel.arc().outline())
  live apex = panel.arc().apex.nearest_point()
  live roof = frame.y(plan.height)

  // The letter goes underneath if there's no room for it below the roof.
  live label_offset = if frame.y(@apex.y) - @roof < 36.0 { 30.0 } else { -18.0 }

  <g class="panel" class.chosen={is_chosen} data-panel={panel.letter.name}>
    <path
      class="rods"
      d="M {frame.pair(panel.front)} V {@roof} M {frame.pair(panel.rear)} V {@roof}"
    />
    <polyline class="face finish-{panel.finish.name}" points={@outline}/>
    <Grabbable handle={:panel(panel.letter, :whole)} class="body">
      <polyline class="reach" points={@outline}/>
      <text x={frame.x(@apex.x)} y={frame.y(@apex.y) + @label_offset} text-anchor="middle">
        {panel.letter.capital()}
      </text>
    </Grabbable>
  </g>
}

fn knobs_in(plan: Plan) -> List<Handle> {
  var knobs: List<Handle> = plan.positions_in_order().map(it => Handle.speaker(it.number))
  for panel in plan.panels {
    for grip in [Grip.front, Grip.bulge, Grip.rear] { knobs.push(:panel(panel.letter, grip)) }
  }

  knobs.push(:slope)
  knobs
}

// How far a knob can reach and leave the others their share, in meters.
fn room_around(knob: Handle, place: Point, plan: Plan) -> F64 {
  var room = meters(plan.length)
  for other in knobs_in(plan) {
    if other != knob and other.place(plan) is some(there) {
      room = min(room, Vector.of(place).distance_to(Vector.of(there)) / 2.0)
    }
  }

  room
}

// These are drawn after all the panels, so that no panel covers a knob.
pub view Knobs(plan: Plan, frame: Frame, chosen: Letter?) {
  for knob in knobs_in(plan) key knob {
    <Knob
      handle={knob}
      plan={plan}
      frame={frame}
      is_chosen={knob is :panel(letter, _) and letter == chosen}
    />
  }
}

view Knob(handle: Handle, plan: Plan, frame: Frame, is_chosen: Bool) {
  place = handle.place(plan) else return

  // Of two knobs in the very same place, one can still be pressed.
  room = max(room_around(handle, place, plan) * frame.scale, 3.0).round_to(1)

  <Grabbable
    handle={handle}
    class="knob"
    class.chosen={is_chosen}
    transform="translate({frame.pair(place)})"
  >
    <circle class="halo" r="15"/>
    <circle class="reach" r={min(room, 15.0)} style.--room="{room}px"/>
    match handle {
      :speaker(_) => <circle class="ring" r="12"/>
      :slope => <path class="dot" d="M 0 -12 l 7 9 h -14 Z M 0 12 l 7 -9 h -14 Z"/>
      :panel(_, :bulge) => <path class="dot" d="M 0 -7.5 L 7.5 0 L 0 7.5 L -7.5 0 Z"/>
      :panel(_, _) => <circle class="dot" r="6.5"/>
    }
  </Grabbable>
}

// The empty pointermove makes this follow the pointer. The moves themselves bubble up to the svg.
view Grabbable(handle: Handle, children: view(), ...g) {
  <g
    ...
    class.held={dragging.held == handle}
    role="button"
    aria-roledescription="drag handle"
    aria-label={name_of(handle)}
    tabindex="0"
    on.pointerdown={
      event.stop_propagation()
      dragging.press(handle, event)
    }
    on.pointermove={}
    on.dblclick={event.stop_propagation()}
    on.focus={dragging.select(handle)}
    on.keydown={dragging.press_key(handle, event)}
  >
    children()
  </g>
}

fn name_of(handle: Handle) -> Text {
  match handle {
    :speaker(_) => "Move the speaker"
    :slope => "Slope the seats"
    :panel(letter, :whole) => "Move Panel {letter.capital()}"
    :panel(letter, :bulge) => "Bend Panel {letter.capital()}"
    :panel(letter, grip) => "Move the {grip.name} end of Panel {letter.capital()}"
  }
}

// The figure that a drag is changing, shown beside the handle.
pub view Readout(handle: Handle, plan: Plan, frame: Frame) {
  place = handle.place(plan) else return
  text = match handle {
    :slope => "{in_meters(plan.seating.rise)} m a row, {plan.seating.degrees().to_fixed(1)}°"
    :panel(letter, :bulge) => "bulge {in_meters(plan.panel(letter)?.bulge else return)} m"
    else => "{in_meters(place.x)} m along, {in_meters(place.y)} m up"
  }

  <g
    class="readout"
    transform="translate({frame.x(place.x).clamp(100.0, width - 100.0)} {frame.y(place.y) + 38.0})"
  >
    <rect x="-94" y="-17" width="188" height="25" rx="12"/>
    <text text-anchor="middle">{text}</text>
  </g>
}
