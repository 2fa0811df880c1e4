import json { Json }
import ./arc { Arc }
import ./name { Name, no_name }
import ./segment { Coordinate, Point, Segment, chain }
import ./vector { Vector, centimeter, meters, millimeters }

// The share of the sound's energy that a finish reflects is typical of speech, around 1 kHz.
pub table Finish | label: Str         | reflects: F64 {
  plaster        | "Plaster"          | 0.97
  timber         | "Timber"           | 0.90
  perforated     | "Perforated board" | 0.40
  absorber       | "Fabric absorber"  | 0.05
}

pub Finish is Json

// A panel keeps its letter while others come and go.
pub type Letter = a | b | c | d | e | f | g | h
pub Letter is Json

pub fn Letter.capital(self) -> Text { @name.upper_ascii() }

pub const shortest = 500
pub const longest = 12_000

// A positive bulge hangs down toward the seats and spreads sound. A negative one gathers it.
pub data Panel {
  key letter: Letter,
  front: Point,
  rear: Point,
  bulge: Coordinate = 0,
  finish: Finish = :timber,
  name: Name = no_name,
}

pub Panel is Json

// What the page calls the panel.
pub fn Panel.label(self) -> Text { label_for(@letter, @name) }

// A name could be another panel's or a wall's, so it never stands without its letter.
fn label_for(letter: Letter, name: Name) -> Text {
  if name == no_name { "Panel {letter.capital()}" } else { "{name} ({letter.capital()})" }
}

// The names of a hall's panels, for wording whatever knows a panel only by its letter.
pub type Names { by_letter: Map<Letter, Name> }

pub fn Names.new(panels: [Panel]) -> Names {
  Names { by_letter: Map.of(panels, panel => (panel.letter, panel.name)) }
}

pub fn Names.label(self, letter: Letter) -> Text {
  label_for(letter, @by_letter.get(letter) else no_name)
}

pub fn Panel.arc(self) -> Arc {
  Arc(Vector.of(@front), Vector.of(@rear), bulge: meters(@bulge))
}

// The straight distance between the ends.
pub fn Panel.chord(self) -> Int { millimeters(Vector.of(@front).distance_to(Vector.of(@rear))) }

// A panel can be bent by a quarter of its chord either way.
const chord_per_bulge = 4

// This is in whole centimeters.
pub fn Panel.deepest_bulge(self) -> Int { @chord() / (chord_per_bulge * centimeter) * centimeter }

// How short the panel may be made, and still have all of its bulge.
pub fn Panel.shortest_chord(self) -> Int { max(shortest, chord_per_bulge * @bulge.abs()) }

// A panel that has been shortened gives up as much of its bulge as it has to.
pub fn Panel.eased(self) -> Panel {
  Panel { ..self, bulge: @bulge.clamp(-@deepest_bulge(), @deepest_bulge()) }
}

// The same curve, with the end that's nearer the front wall as its front end.
pub fn Panel.front_first(self) -> Panel {
  if @front.x <= @rear.x {
    self
  } else {
    Panel { ..self, front: @rear, rear: @front, bulge: -@bulge }
  }
}

pub fn Panel.pieces(self) -> List<Segment> { chain(@arc().outline()) }

// The shape as someone underneath sees it.
pub fn Panel.shape(self) -> Text {
  if @bulge == 0 { return "Flat" }
  radius = (1.0 / @arc().curvature.abs()).to_fixed(1)
  "{if @bulge > 0 { "Convex" } else { "Concave" }}, radius {radius} m"
}
