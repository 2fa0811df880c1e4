// How figures, verdicts and lists of rows are put into words.
import ../rules/panel { Names }
import ../rules/reflection { Decibels, Reflection }
import ../rules/verdict { Limits, Verdict }

pub fn signed(level: Decibels) -> Text {
  if level < 0 { "−{level.abs()}" } else if level > 0 { "+{level}" } else { "{level}" }
}

pub fn headline(verdict: Verdict, names: Names) -> Text {
  match verdict {
    :helped(strongest) =>
      "Helped by {strongest.contacts().map(it => it.surface.phrase(names)).join(" and ")}"
    :echo(culprit, _) => "Echo from {culprit.phrase(names)}"
    :nothing => "Nothing helpful"
  }
}

// Why a row has its verdict.
pub fn reason(verdict: Verdict, limits: Limits, names: Names) -> Text {
  match verdict {
    :helped(strongest) => "The strongest help comes {timing(strongest)}."
    :echo(culprit, strongest) => {
      others = strongest.contacts().filter(contact => contact.surface != culprit)
      way = others.map(other => ", by way of {other.surface.phrase(names)}").join("")
      "It comes {timing(strongest)}{way}."
    }
    :nothing =>
      "No reflection within {limits.helpful_within} ms reaches {signed(limits.helpful_from)} dB."
  }
}

fn timing(path: Reflection) -> Text {
  "{path.delay} ms after the direct sound, at {signed(path.level)} dB"
}

// Writes ascending numbers as in "1–3, 7".
pub fn runs(numbers: [Int]) -> Text {
  var spans = List<(Int, Int)>()
  for number in numbers {
    if edit spans.last() is some(span) and span.1 + 1 == number {
      span.1 = number
    } else {
      spans.push((number, number))
    }
  }

  spans.map(((first, last)) => if first == last { "{first}" } else { "{first}–{last}" }).join(", ")
}
