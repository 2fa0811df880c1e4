// The hanging schedule as CSV, with a line for each rod.
import csv
import ./panel { Names }
import ./schedule { Hanging }

// The first character tells a spreadsheet that the text is UTF-8.
pub fn to_csv(hangings: [Hanging]) -> Text {
  names = Names(hangings.map(it => it.panel))
  var sheet = csv.Writer.for_people(',', [
    :words, :words, :general, :general, :general, :general, :general, :general, :general, :words,
  ])
  sheet.write_row([
    "Panel",
    "Point",
    "From front wall (m)",
    "Height (m)",
    "Rod (m)",
    "Shape",
    "Finish",
    "Headroom (m)",
    "Warning",
    "Name",
  ])
  for it in hangings {
    for (point, at) in [("Front end", it.front), ("Middle", it.middle), ("Rear end", it.rear)] {
      figures = [at.along, at.height, at.rod].map(length => "{length}")
      warnings: List<Text?> = [it.lowness()?.label, at.warning(names)]
      warning = warnings.filter_map(words => words).join("; ")
      sheet.write_row(
        [it.panel.letter.capital(), point]
          + figures
          + [it.panel.shape(), it.panel.finish.label, "{it.headroom}", warning, "{it.panel.name}"]
      )
    }
  }

  "\u{feff}{sheet.take_text()}"
}
