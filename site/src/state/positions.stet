// What the buttons for positions do.
import ../rules/positioning { next_position, with_new_position, without_position }
import ./selection
import ./studio

pub fn add() {
  position = next_position(studio.hall, selection.position.place) else return
  if studio.propose(with_new_position(studio.hall, position)) {
    selection.choose_position(position.number)
  }
}

pub fn remove() {
  if studio.propose(without_position(studio.hall, selection.position.number)) {
    selection.choose_position(studio.hall.positions_in_order()[0].number)
  }
}
