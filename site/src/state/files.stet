// Opens examples, files and earlier designs, and saves the design to one.
import browser
import json
import widgets/toasts
import ../rules/design { Design }
import ../rules/examples { Example }
import ./shelf
import ./studio

// A design is about a kilobyte, so a file that's larger than this is something else.
const largest_file = 100_000

pub fn open_example(example: Example) {
  switch_to(Design { hall: example.hall(), limits: studio.limits }, "“{example.title}”")
}

pub fn open_earlier(design: Design) { switch_to(design, "your earlier design") }

fn switch_to(next: Design, name: Str) {
  replaced = copy studio.design
  if not studio.change(next) { return }
  if next == replaced {
    toasts.show("You already have {name} open.")
  } else {
    shelf.set_aside(replaced, next)
    toasts.show("Opened {name}. Undo brings back the design you had, and it's under Examples too.")
  }
}

pub fn save() {
  Files.download(File([json.encode(studio.design)], "ceiling.json"))
}

pub action open(file: File) {
  queue if running

  text = if Files.size(file) <= largest_file { await Files.read_text(file) } else { none }
  if json.try_decode<Design>(text else "") is some(design) {
    switch_to(design, Files.name(file))
  } else {
    toasts.show("{Files.name(file)} isn't a design that this page can open.", kind: :error)
  }
}
