// What the buttons for panels do.
import widgets/toasts
import ../rules/aim { aimed }
import ../rules/panel { Panel }
import ../rules/rigging { free_letter, with_new_panel, without_panel }
import ./selection
import ./studio

pub fn add() {
  letter = free_letter(studio.hall) else return
  hall = with_new_panel(studio.hall) else {
    toasts.show("There's no room for another panel.", kind: :warning)
    return
  }

  studio.change_hall(hall)
  selection.choose_panel(letter)
}

pub fn remove(panel: Panel) { studio.propose(without_panel(studio.hall, panel.letter)) }

// The way may be blocked, or the panel may be too short to aim finely in whole centimeters.
pub fn aim(panel: Panel) {
  turned = aimed(panel, selection.position.place, selection.survey_row.ear)
  if not studio.propose(studio.hall.with_panel(turned)) { return }
  heard = selection.survey_row.heard
  if heard.any(path => path.second is none and path.strikes(:panel(panel.letter))) { return }
  toasts.show(
    "{panel.label()} is tilted toward row {selection.row_number}, but its reflection doesn't get there.",
    kind: :warning,
  )
}
