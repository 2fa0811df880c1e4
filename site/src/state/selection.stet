// What the person is looking at.
import ../rules/panel { Letter }
import ../rules/position { Number }
import ./studio

var wanted_position: Number = 1

// This falls back on the lowest position.
pub live position = studio.hall.position(@wanted_position) else studio.hall.positions_in_order()[0]

pub fn choose_position(number: Number) { @wanted_position = number }

// What every row hears from the chosen position.
pub live survey =
  studio.surveys.first_where(it => it.position == @position.number) else panic("each is surveyed")

var wanted_row = 7

// There's always a row to look at, even after rows are taken away.
pub live row_number = @wanted_row.clamp(1, studio.rulings.size)

pub live ruling = studio.rulings[@row_number - 1]
pub live survey_row = @survey.rows[@row_number - 1]

// Chooses the position that decides the row too. Past either end there's no row, so nothing
// changes.
pub fn choose_row(number: Int) {
  choose_row_from(number, studio.rulings.get(number - 1)?.deciding.position else return)
}

pub fn choose_row_from(number: Int, from: Number) {
  @wanted_row = number
  choose_position(from)
}

var wanted_panel = Letter.a

// This falls back on the first panel, and is none only if there are no panels.
pub live panel = studio.hall.panel(@wanted_panel) else studio.hall.panels.first()

pub fn choose_panel(letter: Letter) { @wanted_panel = letter }
