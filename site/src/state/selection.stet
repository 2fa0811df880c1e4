// What the person is looking at.
import ../rules/panel { Letter }
import ./studio

var wanted_row = 7

// There's always a row to look at, even after rows are taken away.
pub live row = studio.rows[@wanted_row.clamp(1, studio.rows.size) - 1]

pub fn choose_row(number: Int) { @wanted_row = number }

var wanted_panel = Letter.a

// This falls back on the first panel, and is none only if there are no panels.
pub live panel = studio.hall.panel(@wanted_panel) else studio.hall.panels.first()

pub fn choose_panel(letter: Letter) { @wanted_panel = letter }

pub live position = studio.hall.positions_in_order()[0]
