// The fields that the inspector is made of.
import ../rules/panel { Finish, Panel }
import ../rules/setting { Setting, settings_of }
import ../state/entries { Field }
import ../state/studio

// Fields in pairs, and below them the reason why the last entry was refused.
pub view Fields(settings: [Setting]) {
  <div class="fields">
    for setting in settings key setting { <FigureField setting={setting}/> }
  </div>
  for setting in settings key setting { <Complaint field={:figure(setting)}/> }
}

// The same for a panel, which has a name and a finish too.
pub view PanelFields(panel: Panel, on.finish: Finish) {
  live settings = settings_of(panel.letter)

  <div class="fields">
    <NameField panel={panel} key={panel.letter}/>
    for setting in @settings key setting { <FigureField setting={setting}/> }
    <FinishField label="Finish" finish={panel.finish} on.choose={on.finish(value)}/>
  </div>
  <Complaint field={:name(panel.letter)}/>
  for setting in @settings key setting { <Complaint field={:figure(setting)}/> }
}

view Complaint(field: Field) {
  if entries.complaint_about(field) is some(reason) {
    <p class="alert danger" role="alert">{reason}</p>
  }
}

view NameField(panel: Panel) {
  live field = Field.name(panel.letter)

  <label class="name">{@field.label()}<Input field={@field} text="{panel.name}"/></label>
}

// A browser's own number field silently drops what it doesn't know, such as "−" or a comma. So a
// figure is typed as text, and a phone's keypad is only asked for where its lack of a minus sign
// doesn't matter.
view FigureField(setting: Setting) {
  text = setting.text_in(studio.design) else return

  <label>
    {setting.label}
    <Input
      field={:figure(setting)}
      text={text}
      unit={setting.unit}
      inputmode={if setting.may_be_negative() { "text" } else { "decimal" }}
      on.keydown={entries.press_key(setting, value, event)}
    />
  </label>
}

view Input(field: Field, text: Str, unit: Str = "", ...input) {
  <span class="input">
    <input
      ...
      type="text"
      autocapitalize="off"
      aria-label={field.label()}
      value={text}
      on.change={entries.enter(field, value)}
    />
    <span>{unit}</span>
  </span>
}

pub view FinishField(label: Str, finish: Finish, on.choose: Finish) {
  <label>
    {label}
    <select value={finish} on.change={on.choose(value)}>
      for choice in Finish.all { <option value={choice.name}>{choice.label}</option> }
    </select>
  </label>
}
