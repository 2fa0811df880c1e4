// For paper, all that has to be typed to enter the design again. The limits are printed as they
// are.
import ../rules/panel { Finish }
import ../rules/setting { Setting, settings_of }
import ../state/studio

pub view Figures() {
  live hall = studio.hall

  <section class="sheet figures" aria-labelledby="figures-title">
    <h2 id="figures-title">"The design"</h2>
    <div class="parts">
      <Part title="Room" settings={[:length, :height]}>
        <FinishLine label="Front wall" finish={@hall.front_wall}/>
        <FinishLine label="Roof" finish={@hall.roof}/>
        <FinishLine label="Rear wall" finish={@hall.rear_wall}/>
      </Part>
      <Part title="Seats" settings={[:rows, :first_row, :spacing, :rise]}></Part>
    </div>
    <div class="parts">
      for it in @hall.positions_in_order() {
        <Part
          title="Position {it.number}"
          settings={[:speaker_x(it.number), :speaker_y(it.number)]}
        ></Part>
      }
    </div>
    <div class="parts">
      for panel in @hall.panels {
        <Part title={panel.label()} settings={settings_of(panel.letter)}>
          <FinishLine label="Finish" finish={panel.finish}/>
        </Part>
      }
    </div>
  </section>
}

view Part(title: Str, settings: [Setting], children: view()) {
  <div class="part">
    <h3>{title}</h3>
    <dl>
      for setting in settings key setting {
        figure = setting.text_in(studio.design) else continue
        <div><dt>{setting.label}</dt><dd>{"{figure} {setting.unit}".trim()}</dd></div>
      }
      children()
    </dl>
  </div>
}

view FinishLine(label: Str, finish: Finish) {
  <div><dt>{label}</dt><dd>{finish.label}</dd></div>
}
