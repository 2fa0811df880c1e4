// Halls to start from.
import ./hall { Hall, Plan }
import ./panel { Letter, Panel }
import ./position { Position }
import ./seating { Seating }
import ./segment { Coordinate, Point }

pub table Example | title: Str {
  first_sketch    | "A first sketch"
  finished        | "The same hall, finished"
  vault           | "A vault that focuses"
  bare            | "A bare room"
}

pub fn Example.hall(self) -> Hall {
  plan = match self {
    :first_sketch => Plan {
      ..lecture_hall,
      panels: [
        hang(:a, (1500, 5000), (5000, 6300), bulge: 60),
        hang(:b, (6000, 6800), (9500, 7400), bulge: 60),
        hang(:c, (11_000, 7800), (14_500, 7600), bulge: 0),
      ],
    }
    :finished => Plan {
      ..lecture_hall,
      rear_wall: :absorber,
      panels: [
        hang(:a, (2200, 4500), (5600, 5000), bulge: 60),
        hang(:b, (6000, 5700), (8700, 6200), bulge: 20),
        hang(:c, (9300, 6800), (12_300, 7200), bulge: 20),
        hang(:d, (13_000, 7700), (16_400, 7900), bulge: 20),
      ],
    }
    :vault => Plan {
      ..lecture_hall,
      height: 15_500,
      rear_wall: :absorber,
      panels: [hang(:a, (1000, 13_800), (12_600, 13_800), bulge: -1000)],
    }
    :bare => lecture_hall
  }

  Hall.of(plan) else panic("an example has a flaw")
}

const lecture_hall = Plan {
  length: 25_000,
  height: 10_000,
  seating: Seating { rows: 16, first_row: 7000, spacing: 1050, rise: 220 },
  positions: [Position { number: 1, place: Point { x: 3000, y: 2250 } }],
}

type Pair = (Coordinate, Coordinate)

fn hang(letter: Letter, front: Pair, rear: Pair, bulge: Coordinate = 0) -> Panel {
  Panel {
    letter,
    front: Point { x: front.0, y: front.1 },
    rear: Point { x: rear.0, y: rear.1 },
    bulge,
  }
}
