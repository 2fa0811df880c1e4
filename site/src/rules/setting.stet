// The figures that can be typed, and how each is read into a design.
import unicode
import ./change { checked, refusal, sinks_nothing }
import ./design { Design }
import ./hall { Height, Length, Plan }
import ./panel { Letter }
import ./position { Number }
import ./reflection { Decibels, Milliseconds, tenths }
import ./seating { FirstRow, Rise, RowCount, Spacing }
import ./vector { in_meters, millimeters }
import ./verdict { DelayLimit, LevelLimit, Limits }

pub table Setting   | label: Str        | unit: Str {
  length            | "Length"          | "m"
  height            | "Roof height"     | "m"
  rows              | "Rows"            | ""
  first_row         | "First row at"    | "m"
  spacing           | "Row spacing"     | "m"
  rise              | "Rise per row"    | "m"
  speaker_x(Number) | "Speaker along"   | "m"
  speaker_y(Number) | "Speaker up"      | "m"
  front_x(Letter)   | "Front end along" | "m"
  front_y(Letter)   | "Front end up"    | "m"
  rear_x(Letter)    | "Rear end along"  | "m"
  rear_y(Letter)    | "Rear end up"     | "m"
  bulge(Letter)     | "Bulge"           | "m"
  helpful_within    | "Helpful within"  | "ms"
  helpful_from      | "Helpful from"    | "dB"
  echo_after        | "Echo after"      | "ms"
  echo_from         | "Echo from"       | "dB"
}

// The finest difference that's kept.
fn Setting.step(self) -> F64 {
  match self {
    :rows => 1.0
    :helpful_within | :helpful_from | :echo_after | :echo_from => 0.1
    else => 0.01
  }
}

pub fn Setting.may_be_negative(self) -> Bool { self is :bulge(_) | :helpful_from | :echo_from }

// A figure is digits, with or without a sign, a decimal point or comma, and the setting's unit.
fn Setting.number_in(self, typed: Str) -> F64? {
  entry = unicode.trim(typed)
  figure = unicode.trim(entry.strip_suffix(@unit) else entry).replace("−", "-").replace(",", ".")

  // to_float would take an exponent too.
  if figure.bytes.all(c => c is '0'..='9' | '.' | '+' | '-') { figure.to_float() } else { none }
}

// The entry that's this many steps from what's typed. One that isn't a number stays as it is.
pub fn Setting.stepped(self, typed: Str, steps: Int) -> Text {
  number = @number_in(typed) else return typed
  (number + F64(steps) * @step()).to_fixed(2)
}

pub fn settings_of(letter: Letter) -> List<Setting> {
  [:front_x(letter), :front_y(letter), :rear_x(letter), :rear_y(letter), :bulge(letter)]
}

// This is none for a position or a panel that isn't there.
pub fn Setting.text_in(self, design: Design) -> Text? {
  (hall, limits) = (design.hall, design.limits)
  length = match self {
    :length => hall.length
    :height => hall.height
    :first_row => hall.seating.first_row
    :spacing => hall.seating.spacing
    :rise => hall.seating.rise
    :speaker_x(number) => try hall.position(number)?.place.x
    :speaker_y(number) => try hall.position(number)?.place.y
    :front_x(letter) => try hall.panel(letter)?.front.x
    :front_y(letter) => try hall.panel(letter)?.front.y
    :rear_x(letter) => try hall.panel(letter)?.rear.x
    :rear_y(letter) => try hall.panel(letter)?.rear.y
    :bulge(letter) => try hall.panel(letter)?.bulge
    :rows => return "{hall.seating.rows}"
    :helpful_within => return "{limits.helpful_within}"
    :helpful_from => return "{limits.helpful_from}"
    :echo_after => return "{limits.echo_after}"
    :echo_from => return "{limits.echo_from}"
  }

  "{in_meters(length)}"
}

// Fails with a Refusal if the entry can't be used.
pub fn Setting.entered(self, design: Design, typed: Str) -> Design {
  claim if succeeds { sinks_nothing(design.hall, result.hall) }

  number = @number_in(typed) else fail refusal("{@label} has to be a number.")
  length = millimeters((number * 100.0).round() / 100.0)
  limits = design.limits
  var plan: Plan = design.hall
  match self {
    :length => plan.length = Length.of(length) else fail refusal("A hall is 10 to 45 m long.")
    :height => plan.height = Height.of(length) else fail refusal("The roof is 4 to 18 m high.")
    :rows =>
      plan.seating.rows = row_count(number) else fail refusal("A hall has 2 to 30 whole rows.")
    :first_row => plan.seating.first_row =
      FirstRow.of(length) else fail refusal("The first row is 4 to 15 m from the front wall.")
    :spacing =>
      plan.seating.spacing = Spacing.of(length) else fail refusal("Rows are 0.8 to 1.5 m apart.")
    :rise => plan.seating.rise = Rise.of(length) else fail refusal("Each row rises by 0 to 0.6 m.")
    :speaker_x(which) => if edit plan.position(which) is some(it) { it.place.x = length }
    :speaker_y(which) => if edit plan.position(which) is some(it) { it.place.y = length }
    :front_x(letter) => if edit plan.panel(letter) is some(it) { it.front.x = length }
    :front_y(letter) => if edit plan.panel(letter) is some(it) { it.front.y = length }
    :rear_x(letter) => if edit plan.panel(letter) is some(it) { it.rear.x = length }
    :rear_y(letter) => if edit plan.panel(letter) is some(it) { it.rear.y = length }
    :bulge(letter) => if edit plan.panel(letter) is some(it) { it.bulge = length }
    :helpful_within => return with_delays(design, delay_limit(number), limits.echo_after)
    :echo_after => return with_delays(design, limits.helpful_within, delay_limit(number))
    :helpful_from => return with_levels(design, level_limit(number), limits.echo_from)
    :echo_from => return with_levels(design, limits.helpful_from, level_limit(number))
  }

  Design { hall: checked(design.hall, plan), limits }
}

fn row_count(number: F64) -> RowCount? {
  if number == number.round() { RowCount.of(try number.to_int()) } else { none }
}

fn with_delays(design: Design, helpful_within: DelayLimit, echo_after: DelayLimit) -> Design {
  if helpful_within > echo_after {
    fail refusal("Echoes can't begin before helpful reflections end.")
  }

  Design { ..design, limits: Limits { ..design.limits, helpful_within, echo_after } }
}

fn with_levels(design: Design, helpful_from: LevelLimit, echo_from: LevelLimit) -> Design {
  Design { ..design, limits: Limits { ..design.limits, helpful_from, echo_from } }
}

fn delay_limit(number: F64) -> DelayLimit {
  DelayLimit.of(Milliseconds.units(tenths(number)))
    else fail refusal("A delay limit is 1 to 150 ms.")
}

fn level_limit(number: F64) -> LevelLimit {
  LevelLimit.of(Decibels.units(tenths(number)))
    else fail refusal("A strength limit is −30 to +6 dB.")
}
