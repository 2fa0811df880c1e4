// Opens examples and files, and saves the design to one.
import browser
import json
import widgets/toasts
import ../rules/design { Design }
import ../rules/examples { Example }
import ./studio

// A design is about a kilobyte, so a file that's larger than this is something else.
const largest_file = 100_000

pub fn open_example(example: Example) {
  if not studio.change(Design { hall: example.hall(), limits: studio.limits }) { return }
  toasts.show("Opened “{example.title}”. Undo brings back the hall you had.")
}

pub fn save() {
  Files.download(File([json.encode(studio.design)], "ceiling.json"))
}

pub action open(file: File) {
  queue if running

  text = if Files.size(file) <= largest_file { await Files.read_text(file) } else { none }
  if json.try_decode<Design>(text else "") is some(design) {
    if not studio.change(design) { return }
    toasts.show("Opened {Files.name(file)}. Undo brings back the design you had.")
  } else {
    toasts.show("{Files.name(file)} isn't a design that this page can open.", kind: :error)
  }
}
