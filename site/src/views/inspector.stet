// The exact figures behind the drawing.
import icons { Icon }
import widgets/tabs
import ../rules/hall { Plan }
import ../rules/panel { Panel }
import ../rules/rigging { free_letter }
import ../state/panels
import ../state/selection
import ../state/studio
import ./inputs { Fields, FinishField, PanelFields }
import ./warnings { Warnings }

table Tab | label: Str {
  panels  | "Panels"
  seats   | "Seats and speaker"
  room    | "Room"
}

pub view Inspector() {
  var tab = Tab.panels

  <aside class="inspector" aria-label="Settings">
    <div class="sheet">
      <tabs.Tabs
        id="parts"
        aria-label="Parts"
        items={Tab.all}
        selected={@tab}
        on.select={@tab = value}
      >
        view label(tab) { "{tab.label}" }
      </tabs.Tabs>
      <tabs.Panel id="parts" class="stack">
        match @tab {
          :panels => <Panels/>
          :seats => <Seats/>
          :room => <Shell/>
        }
      </tabs.Panel>
    </div>
    <div class="sheet stack">
      <h2>"Limits"</h2>
      <Fields settings={[:helpful_within, :helpful_from, :echo_after, :echo_from]}/>
      <p class="hint">
        "Delay and strength are measured against the direct sound. One echo outweighs any help."
      </p>
    </div>
    <Warnings/>
  </aside>
}

view Panels() {
  <div class="letters" role="group" aria-label="Panels">
    for panel in studio.hall.panels {
      <button
        aria-label={panel.label()}
        aria-pressed={panel.letter == selection.panel?.letter}
        on.click={selection.choose_panel(panel.letter)}
      >
        {panel.letter.capital()}
      </button>
    }
    <button
      class="ghost"
      aria-label="Add a panel"
      disabled={free_letter(studio.hall) is none}
      on.click={panels.add()}
    >
      <Icon name={icons.plus}/>"Add"
    </button>
  </div>
  if selection.panel is some(panel) {
    <PanelFields
      panel={panel}
      on.finish={studio.propose(studio.hall.with_panel(Panel { ..panel, finish: value }))}
    />
    <PanelButtons panel={panel}/>
  } else {
    <p class="hint">"This hall has no panels yet. Add one, and drag it into place."</p>
  }
}

view PanelButtons(panel: Panel) {
  <div class="row">
    <button on.click={panels.aim(panel)}>
      <Icon name={icons.crosshair}/>"Aim at row {selection.row_number}"
    </button>
    <button class="ghost end" aria-label="Remove {panel.label()}" on.click={panels.remove(panel)}>
      <Icon name={icons.trash_2}/>"Remove"
    </button>
  </div>
  if studio.hall.has_several_positions() {
    <p class="hint">"It's aimed from " <b>"position {selection.position.number}"</b> "."</p>
  }
}

view Seats() {
  live number = selection.position.number

  <Fields
    settings={[:rows, :first_row, :spacing, :rise, :speaker_x(@number), :speaker_y(@number)]}
  />
  if studio.hall.has_several_positions() {
    <p class="hint">"The speaker's figures are for " <b>"position {@number}"</b> "."</p>
  }
  <p class="hint">
    "The seats slope at {studio.hall.seating.degrees().to_fixed(1)}°, and ears are 1.2 m above each step. The stage is 0.6 m high, and ends 2 m before the first row."
  </p>
}

view Shell() {
  live hall = studio.hall

  <Fields settings={[:length, :height]}/>
  <FinishField
    label="Front wall"
    finish={@hall.front_wall}
    on.choose={studio.propose(Plan { ..@hall, front_wall: value })}
  />
  <FinishField
    label="Roof"
    finish={@hall.roof}
    on.choose={studio.propose(Plan { ..@hall, roof: value })}
  />
  <FinishField
    label="Rear wall"
    finish={@hall.rear_wall}
    on.choose={studio.propose(Plan { ..@hall, rear_wall: value })}
  />
}
