// The buttons that choose, add and remove the speaker's positions.
import icons { Icon }
import ../rules/staging { free_number }
import ../state/positions
import ../state/selection
import ../state/studio

pub view PositionPicker() {
  <div class="picker">
    <div class="numbers" role="group" aria-label="Speaker positions">
      <span>"Speaking from position"</span>
      for position in studio.hall.positions_in_order() {
        <button
          class="small"
          aria-label="Position {position.number}"
          aria-pressed={position.number == selection.position.number}
          on.click={selection.choose_position(position.number)}
        >
          "{position.number}"
        </button>
      }
    </div>
    <div class="row tools">
      <button
        class="ghost small"
        disabled={free_number(studio.hall) is none}
        on.click={positions.add()}
      >
        <Icon name={icons.plus}/>"Add position"
      </button>
      <button
        class="ghost small"
        disabled={not studio.hall.has_several_positions()}
        on.click={positions.remove()}
      >
        <Icon name={icons.trash_2}/>"Remove position"
      </button>
    </div>
  </div>
}
