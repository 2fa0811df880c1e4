// A hall in side view, and what makes one fit to study. Lengths are in millimeters.
import json { Json }
import ./name { Name }
import ./panel { Finish, Letter, Names, Panel, longest, shortest }
import ./position { Number, Position }
import ./seating { Seating, stage_height }
import ./segment { Point, Segment, chains_touch }

// People need this much height wherever they walk.
pub const walking_height = 2400

// The last row and the speaker keep this far from the walls and the roof.
const margin = 500

const lowest_mouth = stage_height + 1000

pub type Length = Int where 10_000 <= it <= 45_000
pub type Height = Int where 4000 <= it <= 18_000

// A plan may not make sense, as when its seats run through the rear wall. A Hall always does.
pub data Plan {
  length: Length,
  height: Height,
  seating: Seating,
  // A file may list these in any order.
  positions: List<Position>,
  panels: List<Panel> = [],
  front_wall: Finish = :timber,
  roof: Finish = :plaster,
  rear_wall: Finish = :plaster,
}

pub Plan is Json {
  version = 2

  fn upgrade(take old: PlanV1) -> Plan {
    Plan {
      length: old.length,
      height: old.height,
      seating: old.seating,
      positions: [Position { number: 1, place: old.speaker }],
      panels: old.panels,
      front_wall: old.front_wall,
      roof: old.roof,
      rear_wall: old.rear_wall,
    }
  }
}

// A plan as it was saved when there was one speaker.
data PlanV1 {
  length: Length,
  height: Height,
  seating: Seating,
  speaker: Point,
  panels: List<Panel> = [],
  front_wall: Finish = :timber,
  roof: Finish = :plaster,
  rear_wall: Finish = :plaster,
}

pub PlanV1 is Json

pub type Hall = Plan where it.flaw() is none, "The parts of this hall don't fit together."

pub type Flaw =
  | seats_too_long
  | seats_too_high
  | misnumbered
  | speaker_off_stage
  | position_off_stage(Number)
  | letter_repeated(Letter)
  | wrong_size(Letter)
  | reversed(Letter)
  | too_bent(Letter)
  | outside(Letter)
  | crossed(Letter, Letter)

const speaking_range = "over the stage, at least 1 m above it and 0.5 m from the wall and the roof"

pub fn Flaw.explanation(self, names: Names) -> Text {
  match self {
    :seats_too_long => "The last row has to be at least 0.5 m from the rear wall."
    :seats_too_high => "The last row needs 2.4 m of headroom under the roof."
    :misnumbered => "There has to be a position, and no two can have the same number."
    :speaker_off_stage => "The speaker has to be {speaking_range}."
    :position_off_stage(number) => "Position {number} has to be {speaking_range}."
    :letter_repeated(letter) => "There can only be one Panel {letter.capital()}."
    :wrong_size(letter) => "{names.label(letter)} has to be 0.5 to 12 m long."
    :reversed(letter) => "The front end of {names.label(letter)} can't be behind its rear end."
    :too_bent(letter) => "{names.label(letter)} can bulge by at most a quarter of its length."
    :outside(letter) => "{names.label(letter)} has to stay inside the hall."
    :crossed(one, other) => "{names.label(one)} can't pass through {names.label(other)}."
  }
}

// What a Hall promises, in the figures that its refusals give.
spec fn fits_together(plan: Plan) -> Bool {
  plan.seating.last_ear().x + 500 <= plan.length
    and plan.seating.level_of(plan.seating.rows) + 2400 <= plan.height
    and are_numbered(plan.positions)
    and every position in plan.positions { can_speak_at(position.place, plan) }
    and every panel in plan.panels { can_hang(panel, plan) }
    and are_apart(plan.panels)
}

spec fn are_numbered(positions: [Position]) -> Bool {
  positions.size >= 1
    and every it in positions { positions.count(other => other.number == it.number) <= 1 }
}

spec fn can_speak_at(place: Point, plan: Plan) -> Bool {
  500 <= place.x <= plan.seating.stage_edge() and 1600 <= place.y <= plan.height - 500
}

spec fn can_hang(panel: Panel, plan: Plan) -> Bool {
  plan.panels.count(other => other.letter == panel.letter) <= 1
    and panel.front.x <= panel.rear.x
    and 500 <= panel.chord() <= 12_000
    and panel.bulge.abs() <= panel.chord() / 40 * 10
    and is_inside(panel.front, plan)
    and is_inside(panel.rear, plan)
    and every point in panel.arc().outline() { is_inside(point, plan) }
}

spec fn is_inside(point: Point, plan: Plan) -> Bool {
  point.x >= 0 and point.x <= plan.length and point.y >= 0 and point.y <= plan.height
}

spec fn are_apart(panels: [Panel]) -> Bool {
  every later in 0..panels.size {
    every earlier in 0..later { not meet(panels[earlier].pieces(), panels[later].pieces()) }
  }
}

spec fn meet(these: [Segment], those: [Segment]) -> Bool {
  any this in these {
    any that in those { this.touches(that) }
  }
}

pub fn Plan.flaw(self) -> Flaw? {
  claim (result is none) == fits_together(self)

  if @seating.last_ear().x > @length - margin { return :seats_too_long }
  if @seating.level_of(@seating.rows) > @height - walking_height { return :seats_too_high }
  if @positions.is_empty() or @positions.any(it => @repeats(it.number)) { return :misnumbered }
  if @lowest_off_stage() is some(number) {
    return if @has_several_positions() { :position_off_stage(number) } else { :speaker_off_stage }
  }

  for panel in @panels {
    if @flaw_in(panel) is some(flaw) { return flaw }
  }

  @crossing()
}

fn Plan.repeats(self, number: Number) -> Bool { @positions.count(it => it.number == number) > 1 }

fn Plan.lowest_off_stage(self) -> Number? {
  claim every it in @positions {
    can_speak_at(it.place, self) or (result is some(lowest) and lowest <= it.number)
  }

  claim if result is some(lowest) {
    any it in @positions { it.number == lowest and not can_speak_at(it.place, self) }
  }

  @positions.filter(it => not @is_on_stage(it.place)).min_by(it => it.number)?.number
}

fn Plan.is_on_stage(self, place: Point) -> Bool {
  margin <= place.x <= @seating.stage_edge() and lowest_mouth <= place.y <= @height - margin
}

fn Plan.crossing(self) -> Flaw? {
  claim (result is none) == are_apart(@panels)

  pieces = @panels.map(panel => panel.pieces())
  for later in 0..pieces.size {
    for earlier in 0..later {
      if chains_touch(pieces[earlier], pieces[later]) {
        return :crossed(@panels[earlier].letter, @panels[later].letter)
      }
    }
  }

  none
}

fn Plan.flaw_in(self, panel: Panel) -> Flaw? {
  claim (result is none) == can_hang(panel, self)

  letter = panel.letter
  if @panels.count(other => other.letter == letter) > 1 { return :letter_repeated(letter) }
  if not @encloses(panel.front) or not @encloses(panel.rear) { return :outside(letter) }
  if panel.front.x > panel.rear.x { return :reversed(letter) }
  if not (shortest <= panel.chord() <= longest) { return :wrong_size(letter) }
  if panel.bulge.abs() > panel.deepest_bulge() { return :too_bent(letter) }
  if not panel.arc().outline().all(point => @encloses(point)) { return :outside(letter) }
  none
}

fn Plan.encloses(self, point: Point) -> Bool { 0 <= point.x <= @length and 0 <= point.y <= @height }

pub fn Plan.panel(self, letter: Letter) -> edit Panel? {
  @panels[try @panels.find_where(panel => panel.letter == letter)]
}

// Returns the plan with this panel in place of the one that has its letter.
pub fn Plan.with_panel(self, panel: Panel) -> Plan {
  panels = @panels.map(other => if other.letter == panel.letter { panel } else { other })
  Plan { ..self, panels }
}

pub fn Plan.with_name(self, letter: Letter, name: Name) -> Plan {
  claim result == Plan { ..self, panels: result.panels } and result.panels.size == @panels.size
  claim every i, was in @panels {
    result.panels[i] == Panel { ..was, name: if was.letter == letter { name } else { was.name } }
  }

  panels =
    @panels.map(panel => if panel.letter == letter { Panel { ..panel, name } } else { panel })
  Plan { ..self, panels }
}

// The harm to rule out is a hall that's refused, or no longer opens, because of a name.
pub proof fn a_name_is_no_flaw(plan: Plan, letter: Letter, name: Name) {
  claim fits_together(plan.with_name(letter, name)) == fits_together(plan)
}

// With just one, the page speaks of "the speaker", and names no position.
pub fn Plan.has_several_positions(self) -> Bool { @positions.size > 1 }

pub fn Plan.positions_in_order(self) -> List<Position> { @positions.sorted_by(it => it.number) }

pub fn Plan.position(self, number: Number) -> edit Position? {
  @positions[try @positions.find_where(it => it.number == number)]
}

// The plan as it would be if this were its only position. It has none if it had no such number.
pub fn Plan.alone(self, number: Number) -> Plan {
  Plan { ..self, positions: @positions.filter(it => it.number == number) }
}

// Returns the plan with this position in place of the one that has its number.
pub fn Plan.with_position(self, position: Position) -> Plan {
  positions =
    @positions.map(other => if other.number == position.number { position } else { other })
  Plan { ..self, positions }
}
