// The fields that the inspector is made of.
import ../rules/panel { Finish }
import ../rules/setting { Setting }
import ../state/entries
import ../state/studio

// Fields in pairs, and below them the reason why the last entry was refused.
pub view Fields(settings: [Setting], children: view()) {
  <div class="fields">
    for setting in settings key setting { <Field setting={setting}/> }
    children()
  </div>
  for setting in settings key setting {
    if entries.complaint_about(setting) is some(reason) {
      <p class="alert danger" role="alert">{reason}</p>
    }
  }
}

view Field(setting: Setting) {
  text = setting.text_in(studio.design) else return
  is_name = setting is :panel_name(_)

  <label class.name={is_name}>
    {setting.label}
    <span class="input">
      <input
        type={if is_name { "text" } else { "number" }}
        step={if is_name { none } else { setting.step() }}
        autocapitalize="off"
        aria-label={setting.label}
        value={text}
        on.change={entries.enter(setting, value)}
      />
      <span>{setting.unit}</span>
    </span>
  </label>
}

pub view FinishField(label: Str, finish: Finish, on.choose: Finish) {
  <label>
    {label}
    <select value={finish} on.change={on.choose(value)}>
      for choice in Finish.all { <option value={choice.name}>{choice.label}</option> }
    </select>
  </label>
}
