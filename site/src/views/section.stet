// The hall in side view.
import ../rules/panel { Panel }
import ../state/design
import ../state/selection
import ./frame { Frame, width }
import ./rays { Coverage, Paths }
import ./room { Listener, Room, Speaker }

pub view Section() {
  live frame = Frame(design.hall)

  <svg
    class="section"
    viewBox="0 0 {width} {@frame.height()}"
    role="group"
    aria-label="The hall in side view"
  >
    <Room plan={design.hall} frame={@frame}/>
    <Coverage rows={design.rows} limits={design.limits} frame={@frame}/>
    for row in design.rows {
      <Listener
        row={row}
        frame={@frame}
        spacing={design.hall.seating.spacing}
        is_chosen={row.number == selection.row.number}
        on.choose={selection.choose_row(row.number)}
      />
    }
    <Paths row={selection.row} speaker={design.hall.speaker} limits={design.limits} frame={@frame}/>
    <Speaker plan={design.hall} frame={@frame}/>
    for panel in design.hall.panels { <HangingPanel panel={panel} frame={@frame}/> }
  </svg>
}

view HangingPanel(panel: Panel, frame: Frame) {
  live apex = panel.arc().apex.nearest_point()
  live roof = frame.y(design.hall.height)

  <g class="panel" data-panel={panel.letter.name}>
    <path
      class="rods"
      d="M {frame.pair(panel.front)} V {@roof} M {frame.pair(panel.rear)} V {@roof}"
    />
    <polyline class="face finish-{panel.finish.name}" points={frame.points(panel.arc().outline())}/>
    <text x={frame.x(@apex.x)} y={frame.y(@apex.y) - 16.0} text-anchor="middle">
      {panel.letter.capital()}
    </text>
  </g>
}
