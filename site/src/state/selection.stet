// What the person is looking at.
import ./design

var wanted_row = 7

// There's always a row to look at, even after rows are taken away.
pub live row = design.rows[@wanted_row.clamp(1, design.rows.size) - 1]

pub fn choose_row(number: Int) { @wanted_row = number }
