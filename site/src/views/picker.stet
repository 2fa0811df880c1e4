// The buttons that choose, add and remove the speaker's positions, and the note that names one.
import icons { Icon }
import ../rules/position { Number }
import ../rules/positioning { free_number }
import ../state/positions
import ../state/selection
import ../state/studio

pub view PositionPicker() {
  <div class="picker">
    <div class="numbers" role="group" aria-label="Speaker positions">
      <span>"Speaking from position"</span>
      for position in studio.hall.positions_in_order() {
        <button
          class="small"
          aria-label="Position {position.number}"
          aria-pressed={position.number == selection.position.number}
          on.click={selection.choose_position(position.number)}
        >
          "{position.number}"
        </button>
      }
    </div>
    <div class="row tools">
      <button
        class="ghost small"
        disabled={free_number(studio.hall) is none}
        on.click={positions.add()}
      >
        <Icon name={icons.plus}/>"Add position"
      </button>
      <button
        class="ghost small"
        disabled={not studio.hall.has_several_positions()}
        on.click={positions.remove()}
      >
        <Icon name={icons.trash_2}/>"Remove position"
      </button>
    </div>
  </div>
}

// This follows a verdict or a warning. A lone position isn't named.
pub view PositionNote(number: Number) {
  if studio.hall.has_several_positions() { " " <span class="unbroken">"(position {number})"</span> }
}
