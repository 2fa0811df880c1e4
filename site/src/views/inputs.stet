// The fields that the inspector is made of.
import ../rules/panel { Finish }
import ../rules/setting { Setting }
import ../state/entries
import ../state/studio

// Fields in pairs, and below them the reason why the last entry was refused.
pub view Fields(settings: [Setting], children: view()) {
  <div class="fields">
    for setting in settings key setting { <Field setting={setting}/> }
    children()
  </div>
  for setting in settings key setting {
    if entries.complaint_about(setting) is some(reason) {
      <p class="alert danger" role="alert">{reason}</p>
    }
  }
}

// A browser's own number field silently drops what it doesn't know, such as "−" or a comma. So a
// figure is typed as text, and a phone's keypad is only asked for where its lack of a minus sign
// doesn't matter.
view Field(setting: Setting) {
  text = setting.text_in(studio.design) else return
  is_name = setting is :panel_name(_)

  <label class.name={is_name}>
    {setting.label}
    <span class="input">
      <input
        type="text"
        inputmode={if is_name or setting.may_be_negative() { "text" } else { "decimal" }}
        autocapitalize="off"
        aria-label={setting.label}
        value={text}
        on.change={entries.enter(setting, value)}
        on.keydown={if not is_name { entries.press_key(setting, value, event) }}
      />
      <span>{setting.unit}</span>
    </span>
  </label>
}

pub view FinishField(label: Str, finish: Finish, on.choose: Finish) {
  <label>
    {label}
    <select value={finish} on.change={on.choose(value)}>
      for choice in Finish.all { <option value={choice.name}>{choice.label}</option> }
    </select>
  </label>
}
