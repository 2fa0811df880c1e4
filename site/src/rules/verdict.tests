import ./reflection { Contact }
import ./segment { Point }

const limits = Limits { helpful_within: 30, helpful_from: -6, echo_after: 50, echo_from: -12 }

fn off(surface: Surface, delay: Milliseconds, level: Decibels) -> Reflection {
  place = Point { x: 0, y: 0 }
  Reflection {
    speaker: place,
    first: Contact { surface, stance: :level, spot: place, point: place },
    ear: place,
    delay,
    level,
  }
}

fn effect(delay: Milliseconds, level: Decibels) -> Effect {
  limits.effect_of(off(:roof, delay, level))
}

test "a reflection that's exactly on a limit" {
  expect [effect(30.0, -6.0), effect(30.1, -6.0), effect(30.0, -6.1)]
    == [:helpful, :in_between, :faint]
  expect [effect(50.1, -12.0), effect(50.0, -12.0), effect(50.1, -12.1)]
    == [:echo, :in_between, :faint]
}

test "a row that hears nothing, or nothing that matters, gets nothing" {
  expect judge([], limits) == :nothing
  expect judge([off(:roof, 40.0, 0.0), off(:roof, 90.0, -20.0)], limits) == :nothing
}

test "the strongest echo is named, however much help there is" {
  help = off(:panel(:a), 10.0, 3.0)
  loud = off(:rear_wall, 70.0, -8.0)
  expect judge([off(:roof, 5.0, -4.0), help], limits) == :helped(help)
  expect judge([help, off(:roof, 55.0, -11.0), loud, off(:roof, 90.0, -9.0)], limits)
    == :echo(:rear_wall, loud)
}
