// How figures and verdicts are put into words.
import ../rules/reflection { Decibels, Reflection }
import ../rules/verdict { Verdict }

pub fn signed(level: Decibels) -> Text {
  if level < 0 { "−{level.abs()}" } else if level > 0 { "+{level}" } else { "{level}" }
}

pub fn headline(verdict: Verdict) -> Text {
  match verdict {
    :helped(strongest) =>
      "Helped by {strongest.contacts().map(it => it.surface.phrase()).join(" and ")}"
    :echo(culprit, _) => "Echo from {culprit.phrase()}"
    :nothing => "Nothing helpful"
  }
}

// A length in meters, to the nearest centimeter.
pub type Meters = Decimal(2)

pub fn in_meters(millimeters: Int) -> Meters { Meters.units((millimeters + 5).floor_div(10)) }
