// Halls that the tests share.
import ./hall { Hall, Plan }
import ./panel { Letter, Panel }
import ./seating { Seating }
import ./segment { Point }

// A bare room with a level floor. The ears are 1.2 m up, at 6, 7 … 15 m from the front wall.
pub fn box() -> Plan {
  Plan {
    length: 20_000,
    height: 8000,
    seating: Seating { rows: 10, first_row: 6000, spacing: 1000, rise: 0 },
    speaker: Point { x: 2000, y: 2200 },
  }
}

pub fn panel_at(letter: Letter, front: (Int, Int), rear: (Int, Int), bulge: Int = 0) -> Panel {
  Panel {
    letter,
    front: Point { x: front.0, y: front.1 },
    rear: Point { x: rear.0, y: rear.1 },
    bulge,
  }
}

pub fn box_with(panels: List<Panel>) -> Hall {
  Hall.of(Plan { ..box(), panels }) else panic("those panels don't fit the box")
}

// As many rows and panels as a hall can have, with every panel deeply curved.
pub fn largest() -> Hall {
  panels = Letter.all.map(letter => {
    (x, y) = (1000 + Int(letter) * 5200, 9000 + Int(letter) * 800)
    panel_at(
      letter,
      (x, y),
      (x + 5000, y + 500),
      bulge: if Int(letter) % 3 == 1 { -900 } else { 700 },
    )
  })

  seating = Seating { rows: 30, first_row: 7000, spacing: 1250, rise: 300 }
  Hall.of(Plan { ..box(), length: 45_000, height: 18_000, seating, panels }) else panic("it fits")
}
