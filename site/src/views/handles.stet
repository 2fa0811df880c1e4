// The panels in the drawing, and the handles that move things.
import ../rules/hall { Plan }
import ../rules/handle { Grip, Handle }
import ../rules/panel { Panel }
import ../rules/vector { in_meters }
import ../state/dragging
import ./frame { Frame, width }

pub view HangingPanel(panel: Panel, plan: Plan, frame: Frame, is_chosen: Bool) {
  live outline = frame.points(panel.arc().outline())
  live apex = panel.arc().apex.nearest_point()
  live roof = frame.y(plan.height)

  // The letter goes underneath if there's no room for it below the roof.
  live label_offset = if frame.y(@apex.y) - @roof < 36.0 { 30.0 } else { -18.0 }

  <g class="panel" class.chosen={is_chosen} data-panel={panel.letter.name}>
    <path
      class="rods"
      d="M {frame.pair(panel.front)} V {@roof} M {frame.pair(panel.rear)} V {@roof}"
    />
    <polyline class="face finish-{panel.finish.name}" points={@outline}/>
    <Grabbable handle={:panel(panel.letter, :whole)} class="body">
      <polyline class="reach" points={@outline}/>
      <text x={frame.x(@apex.x)} y={frame.y(@apex.y) + @label_offset} text-anchor="middle">
        {panel.letter.capital()}
      </text>
    </Grabbable>
    for grip in [Grip.front, Grip.bulge, Grip.rear] {
      <Knob handle={:panel(panel.letter, grip)} plan={plan} frame={frame}/>
    }
  </g>
}

pub view Knob(handle: Handle, plan: Plan, frame: Frame) {
  place = handle.place(plan) else return

  <Grabbable handle={handle} class="knob" transform="translate({frame.pair(place)})">
    <circle class="reach" r="15"/>
    match handle {
      :speaker => <circle class="ring" r="12"/>
      :slope => <path class="dot" d="M 0 -12 l 7 9 h -14 Z M 0 12 l 7 -9 h -14 Z"/>
      :panel(_, :bulge) => <path class="dot" d="M 0 -7.5 L 7.5 0 L 0 7.5 L -7.5 0 Z"/>
      :panel(_, _) => <circle class="dot" r="6.5"/>
    }
  </Grabbable>
}

// The empty pointermove makes this follow the pointer. The moves themselves bubble up to the svg.
view Grabbable(handle: Handle, children: view(), ...g) {
  <g
    ...
    class.held={dragging.held == handle}
    role="button"
    aria-roledescription="drag handle"
    aria-label={name_of(handle)}
    tabindex="0"
    on.pointerdown={
      event.stop_propagation()
      dragging.press(handle, event)
    }
    on.pointermove={}
    on.dblclick={event.stop_propagation()}
    on.focus={dragging.select(handle)}
    on.keydown={dragging.press_key(handle, event)}
  >
    children()
  </g>
}

fn name_of(handle: Handle) -> Text {
  match handle {
    :speaker => "Move the speaker"
    :slope => "Slope the seats"
    :panel(letter, :whole) => "Move Panel {letter.capital()}"
    :panel(letter, :bulge) => "Bend Panel {letter.capital()}"
    :panel(letter, grip) => "Move the {grip.name} end of Panel {letter.capital()}"
  }
}

// The figure that a drag is changing, shown beside the handle.
pub view Readout(handle: Handle, plan: Plan, frame: Frame) {
  place = handle.place(plan) else return
  text = match handle {
    :slope => "{in_meters(plan.seating.rise)} m a row, {plan.seating.degrees().to_fixed(1)}°"
    :panel(letter, :bulge) => "bulge {in_meters(plan.panel(letter)?.bulge else return)} m"
    else => "{in_meters(place.x)} m along, {in_meters(place.y)} m up"
  }

  <g
    class="readout"
    transform="translate({frame.x(place.x).clamp(100.0, width - 100.0)} {frame.y(place.y) + 38.0})"
  >
    <rect x="-94" y="-17" width="188" height="25" rx="12"/>
    <text text-anchor="middle">{text}</text>
  </g>
}
