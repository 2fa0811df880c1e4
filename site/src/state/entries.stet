// Takes what's typed into the fields.
import browser
import widgets/toasts
import ../rules/naming { renamed }
import ../rules/panel { Letter }
import ../rules/setting { Setting }
import ./studio

pub type Field = figure(Setting) | name(Letter)

pub fn Field.label(self) -> Text {
  match self {
    :figure(setting) => setting.label
    :name(_) => "Name"
  }
}

data Complaint { field: Field, reason: Text }

var latest: Complaint? = none

pub fn complaint_about(field: Field) -> Text? {
  complaint = try @latest
  if complaint.field == field { complaint.reason } else { none }
}

// A complaint is only shown until the design next changes.
task forget_complaint {
  restart on studio.design

  @latest = none
}

pub fn enter(field: Field, typed: Str) {
  @latest = none
  changed = match field {
    :figure(setting) => setting.entered(studio.design, typed)
    :name(letter) => renamed(studio.design, letter, typed)
  } catch e {
    complain(field, e.reason)
    return
  }

  studio.change(changed)
}

// The up and down keys step the figure that's in the field, whether or not it has been entered.
pub fn press_key(setting: Setting, typed: Str, event: KeyEvent) {
  steps = match event.key {
    "ArrowUp" => 1
    "ArrowDown" => -1
    else => return
  }

  if event.alt or event.ctrl or event.meta { return }
  event.prevent_default()
  enter(:figure(setting), setting.stepped(typed, steps))

  // A step that changes nothing draws nothing, which would leave what was typed in the field.
  if focused_field() is some(input) { input.value = setting.text_in(studio.design) else return }
}

pub fn focused_field() -> HTMLInputElement? { document.active_element?.as<HTMLInputElement>() }

// The reason goes under the field only while the person is still in it. A click that leaves the
// field may take it away, and a line that appeared just then would move what's being clicked.
fn complain(field: Field, reason: Str) {
  if Window.find("input:focus", "").is_empty() {
    toasts.show("{field.label()} wasn't changed. {reason}", kind: :warning)
  } else {
    @latest = Complaint { field, reason }
  }
}
