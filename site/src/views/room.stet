// The parts of the drawing that only show the hall: its shell, its rulers and its people.
import ../rules/hall { Plan }
import ../rules/panel { Finish, Names }
import ../rules/ruling { Ruling }
import ../rules/seating { stage_height }
import ../rules/segment { Point, Segment }
import ../rules/surface { front_wall, rear_wall, roof }
import ../rules/vector { meters }
import ../rules/verdict { Kind }
import ./frame { Frame }
import ./words

pub view Room(plan: Plan, frame: Frame) {
  live footing = [Point { x: plan.length, y: -150 }, Point { x: 0, y: -150 }]

  <rect
    class="air"
    x={frame.x(0)}
    y={frame.y(plan.height)}
    width={meters(plan.length) * frame.scale}
    height={meters(plan.height) * frame.scale}
  />
  <Rulers plan={plan} frame={frame}/>
  <polygon class="floor" points={frame.points(plan.seating.floor(plan.length) + @footing)}/>
  <Wall line={front_wall(plan)} finish={plan.front_wall} frame={frame}/>
  <Wall line={roof(plan)} finish={plan.roof} frame={frame}/>
  <Wall line={rear_wall(plan)} finish={plan.rear_wall} frame={frame}/>
}

view Wall(line: Segment, finish: Finish, frame: Frame) {
  <polyline class="wall finish-{finish.name}" points={frame.points([line.from, line.to])}/>
}

view Rulers(plan: Plan, frame: Frame) {
  <g class="rulers" aria-hidden="true">
    for x in 0..=plan.length by 2000 {
      <line x1={frame.x(x)} x2={frame.x(x)} y1={frame.y(0)} y2={frame.y(plan.height)}/>
      <text x={frame.x(x)} y={frame.y(plan.height) - 14.0} text-anchor="middle">
        if x == 0 { "0 m" } else { "{x / 1000}" }
      </text>
    }
    for y in 0..=plan.height by 2000 {
      <line x1={frame.x(0)} x2={frame.x(plan.length)} y1={frame.y(y)} y2={frame.y(y)}/>
      <text x={frame.x(0) - 12.0} y={frame.y(y) + 4.0} text-anchor="end">"{y / 1000}"</text>
    }
  </g>
}

// Above the height of a tall person's mouth, the speaker becomes a loudspeaker on a wire.
pub view Speaker(place: Point, plan: Plan, frame: Frame, is_chosen: Bool, on.choose) {
  live drop = meters(place.y - stage_height)

  <g
    class="speaker"
    class.chosen={is_chosen}
    role="presentation"
    transform={frame.figure_at(place)}
    on.click={on.choose()}
  >
    if @drop <= 2.0 {
      <circle cx="-0.12" cy="-0.05" r="0.15"/>
      <path
        class="limbs"
        d="M -0.14 0.24 V {@drop * 0.52} L -0.28 {@drop - 0.05} M -0.14 {@drop * 0.52} L 0 {@drop - 0.05} M -0.14 0.28 l 0.2 0.3 l 0.28 -0.12"
      />
    } else {
      <path class="wire" d="M -0.25 0 V {meters(place.y - plan.height)}"/>
      <path d="M -0.5 -0.18 L 0 -0.34 V 0.34 L -0.5 0.18 Z"/>
    }
  </g>
}

// A listener, and the badge below the floor that gives the row's number and verdict. The rows'
// cards do the same job for the keyboard.
pub view Listener(
  ruling: Ruling,
  names: Names,
  frame: Frame,
  spacing: Int,
  is_chosen: Bool,
  on.choose,
) {
  live x = frame.x(ruling.deciding.ear.x)
  live width = meters(spacing) * frame.scale
  live top = frame.y(ruling.deciding.ear.y + 400)

  <g
    class="listener {ruling.verdict().kind().name}"
    class.chosen={is_chosen}
    role="presentation"
    data-row="{ruling.row_number()}"
    on.click={on.choose()}
  >
    <title>"Row {ruling.row_number()}: {words.headline(ruling.verdict(), names)}"</title>
    <rect
      class="column"
      x={@x - @width / 2.0}
      y={@top}
      width={@width}
      height={frame.ground + 56.0 - @top}
      rx="6"
    />
    <g transform={frame.figure_at(ruling.deciding.ear)}>
      <path class="chair" d="M 0.2 0.3 L 0.16 0.82 H -0.24 M 0.02 0.82 V 1.2"/>
      <circle class="head" r="0.14"/>
      <path class="limbs" d="M 0.03 0.26 L 0.02 0.68 H -0.36 V 1.12"/>
    </g>
    <g transform="translate({@x} {frame.ground + 24.0})">
      <Badge kind={ruling.verdict().kind()}/>
      <text y="25" text-anchor="middle">"{ruling.row_number()}"</text>
    </g>
  </g>
}

// The marks differ in shape, so that a verdict doesn't rest on color alone.
table mark(kind: Kind) -> Str {
  :helped  => "M -4 0.5 L -1.2 3.2 L 4 -3"
  :echo    => "M 0 -4.2 V 0.8 M 0 4.1 V 4.2"
  :nothing => "M -3.5 0 H 3.5"
}

pub view Badge(kind: Kind) {
  <circle class="disc" r="9"/>
  <path class="mark" d={mark(kind)}/>
}
