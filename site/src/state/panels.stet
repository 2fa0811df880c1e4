// What the buttons for panels do.
import widgets/toasts
import ../rules/panel { Panel }
import ../rules/rigging { aimed, free_letter, with_new_panel, without_panel }
import ./selection
import ./studio

pub fn add() {
  letter = free_letter(studio.hall) else return
  hall = with_new_panel(studio.hall) else {
    toasts.show("There's no room for another panel.", kind: :warning)
    return
  }

  studio.change_hall(hall)
  selection.choose_panel(letter)
}

pub fn remove(panel: Panel) { studio.propose(without_panel(studio.hall, panel.letter)) }

pub fn aim(panel: Panel) {
  studio.propose(studio.hall.with_panel(aimed(panel, studio.hall.speaker, selection.row.ear)))
}
