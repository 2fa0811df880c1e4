// What the page tests share.
import json
import test_tabs { BrowserTab, css, open_tab }
import ./rules/design { Design }
import ./rules/hall { Hall, Plan }
import ./rules/halls { spoken_from }
import ./rules/verdict { Limits }

pub fn open_with(hall: Hall, limits: Limits = Limits {}, browser: Str = "tab") -> BrowserTab {
  tab = open_tab("/", browser: browser)
  tab.store(:unsent, "design", json.encode(Design { hall, limits }))
  tab.reload()
  tab
}

// Opens an example's plan with positions 1, 2 and so on this far along, at the usual height.
pub fn open_spoken_from(plan: Plan, alongs: [Int]) -> BrowserTab {
  positions = List.filled_by(alongs.size, i => (i + 1, alongs[i], 2250))
  open_with(Hall.of(spoken_from(plan, positions)) else panic("they're in range"))
}

pub fn open_file(tab: BrowserTab, text: Str) {
  tab.add_file("hall.json", "application/json", text.bytes)
  tab.type(css("input[type=file]"), "hall.json")
}

pub fn enter(tab: BrowserTab, label: Str, text: Str) {
  tab.type(label, text)
  tab.press("enter")
}

pub fn choose_panel(tab: BrowserTab, letter: Str) {
  tab.click(css(".letters [aria-pressed]", text: letter))
}

pub fn saved(tab: BrowserTab) -> Design {
  json.try_decode<Design>(tab.stored(:unsent, "design") else "") else panic("no design is saved")
}

// The first letter of each row's verdict, as the drawing shows it.
pub fn verdicts(tab: BrowserTab) -> Text {
  var letters = ""
  for row in 1..=tab.count(css(".listener")) {
    for kind in ["helped", "echo", "nothing"] {
      letters.add(kind[..1].repeat(tab.count(css(".listener.{kind}[data-row='{row}']"))))
    }
  }

  letters
}

// Each line of the chosen row's table.
pub fn arrivals(tab: BrowserTab) -> List<Text> {
  tab.texts(css(".arrivals tbody td")).chunks(4).map(line => line.join(" | ")).list()
}

// Each saved position, as its number, along and up.
pub fn places(tab: BrowserTab) -> List<(Int, Int, Int)> {
  saved(tab).hall.positions.map(it => (Int(it.number), Int(it.place.x), Int(it.place.y)))
}

pub fn chosen_position(tab: BrowserTab) -> Text {
  tab.texts(css(".numbers [aria-pressed=true]")).join(" and ")
}
