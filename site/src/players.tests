// Steps that the page tests share. They're played on "silent horn 42", unless a test names a seed.
import json
import test_tabs { BrowserTab, TabStorageArea, css, open_tab, wait }
import ./route { Route }
import ./rules/climb { Report }
import ./rules/grid { Mark }
import ./rules/helpers
import ./rules/seed
import ./rules/sketch { Sketch }

pub const silent_horn = "silent horn 42"
pub const gentle_horn = "gentle horn 7"

// To `report` or `fill_in` on another mountain, add it here.
pub table rows_of(mountain: Str) -> Str {
  "silent horn 42" => "13452 24315 41523 52134 35241"
  "gentle horn 7"  => "15432 31254 52143 24315 43521"
  else             => panic("its rows aren't listed")
}

pub fn address(team: Str, on: Str = silent_horn, has_guide: Bool = false) -> Text {
  "/?seed={on.replace(" ", "-")}&team={team}{if has_guide { "&with=guide" } else { "" }}"
}

pub fn join(
  team: Str,
  on: Str = silent_horn,
  has_guide: Bool = false,
  browser: Str = "laptop",
) -> BrowserTab {
  open_tab(address(team, on: on, has_guide: has_guide), browser: browser)
}

fn mountain_of(tab: BrowserTab) -> Text { tab.texts(css("h1")).join("") }

pub fn write(tab: BrowserTab, cell: Str, height: Int) {
  tab.click(css("#cell-{cell}"))
  tab.click("Write {height}")
}

// What a screen reader says of a cell.
pub fn square(tab: BrowserTab, cell: Str) -> Text {
  tab.attribute(css("#cell-{cell}"), "aria-label") else ""
}

pub fn hear(tab: BrowserTab, call: Str) {
  tab.type(css("#heard"), call)
  tab.click("Enter")
}

pub fn advice(tab: BrowserTab) -> Text { tab.texts(css(".hint .words")).join("") }

pub fn hint(tab: BrowserTab) -> Text {
  tab.click("Hint")
  advice(tab)
}

pub type Controls = buttons | keys

// Writes each height that a hint gives, until there's none or the summit shows.
pub fn follow_hints(tab: BrowserTab, controls: Controls) {
  while tab.count(css(".summit")) == 0 {
    if controls == :keys { tab.press("h") } else { tab.click("Hint") }
    if not advice(tab).starts_with("You can work out") { return }
    if controls == :keys { tab.press("h") } else { tab.click("Show me why") }
    expect not tab.address().contains("gentle") or tab.count(css(".hint li")) <= 2

    // The reasoning ends with the height and a full stop.
    reasoning = advice(tab)
    height = reasoning[reasoning.size - 2..reasoning.size - 1]
    if controls == :keys { tab.press(height) } else { tab.click("Write {height}") }
  }
}

pub fn true_height(tab: BrowserTab, cell: Str) -> Int {
  helpers.heights_of(rows_of(mountain_of(tab)))[helpers.at(cell)]
}

pub fn start_over(tab: BrowserTab) {
  for button in ["Start over", "Wipe them"] { tab.click(button) }
}

// Writes the true heights of cells such as "B3 D3", and reports them.
pub fn report(tab: BrowserTab, cells: Str) {
  for cell in cells.words() {
    write(tab, cell, true_height(tab, cell))
    tab.click("Report {cell} is {true_height(tab, cell)}")
  }
}

// Writes the true height in every blank cell.
pub fn fill_in(tab: BrowserTab) {
  width = rows_of(mountain_of(tab)).words().list().size
  for column in "ABCDEF"[..width].chars {
    for row in 1..=width {
      cell = "{column}{row}"
      if square(tab, cell).ends_with("blank") { write(tab, cell, true_height(tab, cell)) }
    }
  }
}

// Takes north to the summit of "silent horn 42", on the fewest reports that will do.
pub fn climb_north(tab: BrowserTab) {
  report(tab, "B3")
  hear(tab, "C4 1 walnut, D4 3 carrot, A4 5 velvet, A5 3 window")
  report(tab, "D3")
  hear(tab, "E1 2 forest")
  fill_in(tab)
}

// The key of the game that a tab shows, whatever keys the page uses. saving.tests spells them out.
fn game_of(tab: BrowserTab) -> Text {
  Route {
    seed: seed.parse(mountain_of(tab)) else panic("not a seed"),
    team: if tab.address().contains("team=north") { :north } else { :south },
    has_guide: tab.address().contains("with=guide"),
  }.key()
}

// Saves a log and heights in pen, as another tab or an older page would. Either may be left out.
// They go under the tab's own game, unless another is named.
pub fn plant(
  tab: BrowserTab,
  log: List<Report>? = none,
  written: List<Mark>? = none,
  game: Str? = none,
  area: TabStorageArea = :unsent,
  is_heard: Bool = true,
) {
  key: Text = game else game_of(tab)
  if written is some(marks) {
    var drawn = Sketch {}
    for mark in marks { drawn.draw(mark.cell, :ink(mark.height)) }
    tab.store(area, "sketch/{key}", json.encode(drawn), is_heard: is_heard)
  }

  if log is some(reports) {
    tab.store(area, "log/{key}", json.encode(reports), is_heard: is_heard)
  }

  wait(1s)
}

// Opens north's summit of any mountain, with every height heard from south.
pub fn at_summit_of(text: Str) -> BrowserTab {
  tab = join("north", on: text)
  made = helpers.puzzle_for(text)
  heard = made.marks().filter(mark => not made.north.marks().has(mark))
  plant(tab, log: heard.map(mark => Report { from: :south, mark }))
  tab
}
