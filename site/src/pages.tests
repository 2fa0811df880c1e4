// What the page tests share: first the ways to open the page, then the steps that a person takes,
// and then what can be read back.
import json
import test_tabs { BrowserTab, css, open_tab }
import ./rules/design { Design }
import ./rules/examples { Example }
import ./rules/hall { Hall, Plan }
import ./rules/halls { spoken_from }
import ./rules/verdict { Limits }

pub fn open_with(hall: Hall, limits: Limits = Limits {}, browser: Str = "tab") -> BrowserTab {
  tab = open_tab("/", browser: browser)
  tab.store(:unsent, "design", json.encode(Design { hall, limits }))
  tab.reload()
  tab
}

// Opens an example's plan with positions 1, 2 and so on this far along, at the usual height.
pub fn open_spoken_from(plan: Plan, alongs: [Int]) -> BrowserTab {
  positions = List.filled_by(alongs.size, i => (i + 1, alongs[i], 2250))
  open_with(Hall.of(spoken_from(plan, positions)) else panic("they're in range"))
}

pub fn enter(tab: BrowserTab, label: Str, text: Str) {
  tab.type(label, text)
  tab.press("enter")
}

pub fn choose_panel(tab: BrowserTab, letter: Str) {
  tab.click(css(".letters [aria-pressed]", text: letter))
}

pub fn choose_row(tab: BrowserTab, row: Int) { tab.click(css(".row-card:nth-child({row})")) }

pub fn choose_example(tab: BrowserTab, example: Example) {
  tab.click("Examples")
  tab.click(example.title)
}

// Opens the menu of earlier designs, and returns its lines.
pub fn list_earlier_designs(tab: BrowserTab) -> List<Text> {
  tab.click("Examples")
  tab.click("Your earlier designs")
  tab.texts(css(".earlier-designs [role=menuitem]"))
}

// Places count from the bottom of the list, so they stay put when another design is set aside.
pub fn bring_back(tab: BrowserTab, place: Int) {
  _ = list_earlier_designs(tab)
  tab.click(css(".earlier-designs [role=menuitem]:nth-last-child({place})"))
}

pub fn open_file(tab: BrowserTab, text: Str) {
  tab.add_file("hall.json", "application/json", text.bytes)
  tab.type(css("input[type=file]"), "hall.json")
}

pub fn save_file(tab: BrowserTab) -> Text { download(tab, "Save to a file") }
pub fn download_csv(tab: BrowserTab) -> Text { download(tab, "Download CSV") }

fn download(tab: BrowserTab, button: Str) -> Text {
  tab.click(button)
  (tab.downloads().last() else panic("nothing was downloaded")).text()
}

pub fn saved(tab: BrowserTab) -> Design {
  json.try_decode<Design>(tab.stored(:unsent, "design") else "") else panic("no design is saved")
}

pub fn saved_names(tab: BrowserTab) -> List<Text> { saved(tab).hall.panels.map(it => "{it.name}") }

// Each saved position, as its number, along and up.
pub fn places(tab: BrowserTab) -> List<(Int, Int, Int)> {
  saved(tab).hall.positions.map(it => (Int(it.number), Int(it.place.x), Int(it.place.y)))
}

pub fn chosen_position(tab: BrowserTab) -> Text {
  tab.texts(css(".numbers [aria-pressed=true]")).join(" and ")
}

// The first letter of each row's verdict, as the drawing shows it.
pub fn verdicts(tab: BrowserTab) -> Text {
  var letters = ""
  for row in 1..=tab.count(css(".listener")) {
    for kind in ["helped", "echo", "nothing"] {
      letters.add(kind[..1].repeat(tab.count(css(".listener.{kind}[data-row='{row}']"))))
    }
  }

  letters
}

pub fn totals(tab: BrowserTab) -> List<Text> { tab.texts(css(".tally li")) }
pub fn row_cards(tab: BrowserTab) -> List<Text> { tab.texts(css(".row-card small")) }
pub fn warning_lines(tab: BrowserTab) -> List<Text> { tab.texts(css(".warning-line")) }

// The chosen row's verdict that stands, and below that its verdict from the chosen position.
pub fn row_heading(tab: BrowserTab) -> Text { tab.texts(css(".chosen-row h2")).join(" and ") }
pub fn position_heading(tab: BrowserTab) -> Text { tab.texts(css(".chosen-row h3")).join(" and ") }

// Each line of the chosen row's table.
pub fn arrivals(tab: BrowserTab) -> List<Text> {
  tab.texts(css(".arrivals tbody td")).chunks(4).map(line => line.join(" | ")).list()
}

// Three columns of the hanging heights.
pub fn hung_panels(tab: BrowserTab) -> List<Text> { tab.texts(css(".hanging td:first-child b")) }

pub fn helped_rows(tab: BrowserTab) -> List<Text> {
  tab.texts(css(".hanging td:nth-last-child(2)"))
}

pub fn echoed_rows(tab: BrowserTab) -> List<Text> { tab.texts(css(".hanging td:last-child")) }
