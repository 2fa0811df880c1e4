// Halls that the tests share.
import random
import ./examples { Example }
import ./hall { Hall, Plan }
import ./panel { Finish, Letter, Names, Panel }
import ./position { Position }
import ./seating { Seating }
import ./segment { Point }
import ./survey { SurveyRow, survey }
import ./verdict { Limits }

pub const unnamed = Names([])

// The positions of a hall that has just one.
pub fn only(speaker: Point) -> List<Position> { [Position { number: 1, place: speaker }] }

// The hall with these positions in place of its own, each as its number, along and up.
pub fn spoken_from(plan: Plan, positions: [(Int, Int, Int)]) -> Plan {
  Plan {
    ..plan,
    positions: positions.map(((number, x, y)) => Position { number, place: Point { x, y } }),
  }
}

fn only_position(plan: Plan) -> Position {
  [position] = plan.positions else panic("this is for a hall with one position")
  position
}

pub fn speaker_in(plan: Plan) -> Point { only_position(plan).place }

pub fn rows_of(plan: Plan, limits: Limits) -> List<SurveyRow> {
  survey(plan, only_position(plan), limits).rows
}

// A bare room with a level floor. The ears are 1.2 m up, at 6, 7 … 15 m from the front wall.
pub fn box() -> Plan {
  Plan {
    length: 20_000,
    height: 8000,
    seating: Seating { rows: 10, first_row: 6000, spacing: 1000, rise: 0 },
    positions: only(Point { x: 2000, y: 2200 }),
  }
}

pub fn panel_at(letter: Letter, front: (Int, Int), rear: (Int, Int), bulge: Int = 0) -> Panel {
  Panel {
    letter,
    front: Point { x: front.0, y: front.1 },
    rear: Point { x: rear.0, y: rear.1 },
    bulge,
  }
}

pub fn box_with(panels: List<Panel>) -> Hall {
  Hall.of(Plan { ..box(), panels }) else panic("those panels don't fit the box")
}

// "A bare room", which is the other examples' hall with nothing in it.
pub fn bare_with(panels: List<Panel>, roof: Finish = :plaster) -> Hall {
  Hall.of(Plan { ..Example.bare.hall(), panels, roof }) else panic("those panels don't fit")
}

// Row 17's ear is at (22, 6), on the line from a speaker at (2, 2) to the corner at (42, 10).
pub fn long_hall(height: Int, speaker_up: Int, panels: List<Panel>, rear_wall: Finish) -> Hall {
  seating = Seating { rows: 17, first_row: 6000, spacing: 1000, rise: 300 }
  speaker = Point { x: 2000, y: speaker_up }
  Hall.of(Plan { length: 42_000, height, seating, positions: only(speaker), panels, rear_wall })
    else panic("it fits")
}

// The finished example, with both ends of Panel D at this height. The step under its rear end is
// 1.98 m up.
pub fn finished_with_d_at(height: Int) -> Hall {
  panel = panel_at(:d, (13_000, height), (16_400, height), bulge: 20)
  Hall.of(Example.finished.hall().with_panel(panel)) else panic("it fits")
}

// As many rows and panels as a hall can have, with every panel deeply curved.
pub fn largest() -> Hall {
  panels = Letter.all.map(letter => {
    (x, y) = (1000 + Int(letter) * 5200, 9000 + Int(letter) * 800)
    panel_at(
      letter,
      (x, y),
      (x + 5000, y + 500),
      bulge: if Int(letter) % 3 == 1 { -900 } else { 700 },
    )
  })

  seating = Seating { rows: 30, first_row: 7000, spacing: 1250, rise: 300 }
  Hall.of(Plan { ..box(), length: 45_000, height: 18_000, seating, panels }) else panic("it fits")
}

pub fn largest_with_four() -> Hall {
  positions = [(1, 2000, 2200), (2, 3500, 2200), (3, 5000, 2200), (4, 1000, 6000)]
  Hall.of(spoken_from(largest(), positions)) else panic("they're in range")
}

// A hall of any size, crowded with flat and curved panels of every finish.
pub fn random_hall(seed: Int) -> Hall {
  var rng = random.new(seed)
  seating = Seating {
    rows: rng.between(2, 12),
    first_row: rng.between(400, 900) * 10,
    spacing: rng.between(80, 150) * 10,
    rise: rng.between(0, 60) * 10,
  }

  height = max(seating.level_of(seating.rows) + rng.between(240, 1100) * 10, 4000)
  var plan = Plan {
    length: max(seating.last_ear().x + rng.between(50, 1200) * 10, 10_000),
    height,
    seating,
    positions: only(Point {
      x: rng.between(50, seating.stage_edge() / 10) * 10,
      y: rng.between(160, if rng.chance(0.8) { 240 } else { height / 10 - 50 }) * 10,
    }),
    front_wall: random_finish(edit rng),
    roof: random_finish(edit rng),
    rear_wall: random_finish(edit rng),
  }

  for letter in rng.sample(Letter.all, rng.between(2, 8)) {
    for _ in 0..10 {
      panels = copy plan.panels + [random_panel(edit rng, letter, plan)]
      plan = Hall.of(Plan { ..plan, panels }) else continue
      break
    }
  }

  Hall.of(plan) else panic("the seats and the speaker fit")
}

fn random_panel(edit rng: random.Rng, letter: Letter, plan: Plan) -> Panel {
  (x, y) = (rng.between(1, plan.length / 10) * 10, rng.between(100, plan.height / 10 - 1) * 10)
  (width, climb) = (rng.between(0, 600) * 10, rng.between(-200, 200) * 10)

  // A drag leaves a panel resting against whatever stops it.
  (front, rear) = match rng.below(12) {
    0 => ((x, plan.height), (x + width, plan.height))
    1 => ((plan.length, y), (plan.length, y - width))
    2 => ((0, y - width), (0, y))
    else => ((x, y), (x + width, y + climb))
  }

  bulge = if rng.chance(0.4) { 0 } else { rng.between(-80, 80) * 10 }
  Panel { ..panel_at(letter, front, rear, bulge: bulge), finish: random_finish(edit rng) }
}

fn random_finish(edit rng: random.Rng) -> Finish { Finish.all[rng.below(Finish.all.size)] }

// Two to four positions anywhere in range, listed in any order.
pub fn with_random_positions(hall: Hall, seed: Int) -> Hall {
  var rng = random.new(seed), positions = List<(Int, Int, Int)>()
  for number in rng.sample([1, 2, 3, 4], rng.between(2, 4)) {
    x = rng.between(50, hall.seating.stage_edge() / 10) * 10
    y = rng.between(160, if rng.chance(0.8) { 240 } else { hall.height / 10 - 50 }) * 10
    positions.push((number, x, y))
  }

  Hall.of(spoken_from(hall, positions)) else panic("they're in range")
}
