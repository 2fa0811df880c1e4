// Takes what's typed into the settings' fields.
import ../rules/setting { Setting }
import ./studio

data Complaint { setting: Setting, reason: Text }

var latest: Complaint? = none

pub fn complaint_about(setting: Setting) -> Text? {
  complaint = try @latest
  if complaint.setting == setting { complaint.reason } else { none }
}

// A complaint is only shown until the design next changes.
task forget_complaint {
  restart on studio.design

  @latest = none
}

pub fn enter(setting: Setting, typed: Str) {
  @latest = none
  changed = setting.entered(studio.design, typed) catch e {
    @latest = Complaint { setting, reason: e.reason }
    return
  }

  studio.change(changed)
}
