// The hall in side view, with the totals and the controls around it.
import extra/zoomable { Zoomable }
import ../state/dragging
import ../state/studio
import ../state/selection
import ./clap { Clap, ClapButton }
import ./frame { Frame, width }
import ./handles { HangingPanel, Knobs, Readout }
import ./picker { PositionPicker }
import ./rays { Coverage, Paths }
import ./room { Listener, Room, Speaker }
import ./tally { Tally }

pub view Drawing() {
  <section class="drawing" aria-label="Drawing">
    <header><Tally rulings={studio.rulings}/><ClapButton/></header>
    <PositionPicker/>
    <Zoomable label="Drawing"><SideView/></Zoomable>
    <footer>
      <p>"Drag a panel, its ends ● or its bulge ◆, the speaker, or the slope ▲. Click a seat."</p>
      <Legend/>
    </footer>
  </section>
}

view Legend() {
  <ul class="legend" aria-label="Lines in the drawing">
    <li class="direct">"direct"</li>
    <li class="helpful">"helpful"</li>
    <li class="echo">"echo"</li>
    <li class="in_between">"in between"</li>
    <li class="faint">"faint"</li>
    <li class="blocked">"blocked"</li>
  </ul>
}

view SideView() {
  live frame = Frame(studio.hall)
  live speaking = selection.position.number

  <svg
    class="section"
    class.clapping={clap.is_clapping}
    viewBox="0 0 {width} {@frame.height()}"
    role="group"
    aria-label="The hall in side view"
    on.pointermove={dragging.move(event, @frame.scale * event.width / width)}
    on.pointerup={dragging.release(event)}
    on.pointercancel={dragging.cancel()}
  >
    <Room plan={studio.hall} frame={@frame}/>
    <Coverage rows={selection.survey.rows} limits={studio.limits} frame={@frame}/>
    for ruling in studio.rulings key ruling.row_number() {
      <Listener
        ruling={ruling}
        names={studio.names}
        frame={@frame}
        spacing={studio.hall.seating.spacing}
        is_chosen={ruling.row_number() == selection.row_number}
        on.choose={selection.choose_row(ruling.row_number())}
      />
    }
    <Paths
      row={selection.survey_row}
      speaker={selection.position.place}
      limits={studio.limits}
      frame={@frame}
    />
    <Clap plan={studio.hall} speaker={selection.position.place} frame={@frame}/>
    // The chosen position is drawn last, in front of any that it coincides with.
    for position in studio.hall.positions.sorted_by(it => it.number == @speaking) {
      <Speaker
        place={position.place}
        plan={studio.hall}
        frame={@frame}
        is_chosen={position.number == @speaking}
        on.choose={selection.choose_position(position.number)}
      />
    }
    for panel in studio.hall.panels {
      <HangingPanel
        panel={panel}
        plan={studio.hall}
        frame={@frame}
        is_chosen={panel.letter == selection.panel?.letter}
      />
    }
    <Knobs plan={studio.hall} frame={@frame} chosen={selection.panel?.letter} speaking={@speaking}/>
    if dragging.held is some(handle) {
      <Readout handle={handle} plan={studio.hall} frame={@frame}/>
    }
  </svg>
}
