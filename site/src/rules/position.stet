// The places that people speak from.
import json { Json }
import ./segment { Point }

pub const most_positions = 4

// A position keeps its number while others come and go.
pub type Number = Int where 1 <= it <= most_positions

pub data Position { key number: Number, place: Point }
pub Position is Json
