// Steps that the page tests share. They're played on "silent horn 42", unless a test names a seed.
import json
import test_tabs { BrowserTab, css, open_tab, wait }
import ./expedition { Route }
import ./rules/climb { Report }
import ./rules/helpers
import ./rules/seed

pub const silent_horn = "silent horn 42"
pub const gentle_horn = "gentle horn 7"

// To `report` or `fill_in` on another mountain, add it here.
pub table rows_of(mountain: Str) -> Str {
  "silent horn 42" => "13452 24315 41523 52134 35241"
  "gentle horn 7"  => "15432 31254 52143 24315 43521"
  else             => panic("its rows aren't listed")
}

pub fn address(team: Str, on: Str = silent_horn, has_guide: Bool = false) -> Text {
  "/?seed={on.replace(" ", "-")}&team={team}{if has_guide { "&with=guide" } else { "" }}"
}

pub fn join(
  team: Str,
  on: Str = silent_horn,
  has_guide: Bool = false,
  browser: Str = "laptop",
) -> BrowserTab {
  open_tab(address(team, on: on, has_guide: has_guide), browser: browser)
}

fn mountain_of(tab: BrowserTab) -> Text { tab.texts(css("h1")).join("") }

pub fn write(tab: BrowserTab, cell: Str, height: Int) {
  tab.click(css("#cell-{cell}"))
  tab.click("Write {height}")
}

// What a screen reader says of a cell.
pub fn square(tab: BrowserTab, cell: Str) -> Text {
  tab.attribute(css("#cell-{cell}"), "aria-label") else ""
}

pub fn hear(tab: BrowserTab, call: Str) {
  tab.type(css("#heard"), call)
  tab.click("Enter")
}

pub fn advice(tab: BrowserTab) -> Text { tab.texts(css(".hint .words")).join("") }

pub fn hint(tab: BrowserTab) -> Text {
  tab.click("Hint")
  advice(tab)
}

pub type Controls = buttons | keys

// Writes each height that a hint gives, until there's none or the summit shows.
pub fn follow_hints(tab: BrowserTab, controls: Controls) {
  while tab.count(css(".summit")) == 0 {
    if controls == :keys { tab.press("h") } else { tab.click("Hint") }
    if not advice(tab).starts_with("You can work out") { return }
    if controls == :keys { tab.press("h") } else { tab.click("Show me why") }
    expect not tab.address().contains("gentle") or tab.count(css(".hint li")) <= 2

    // The reasoning ends with the height and a full stop.
    reasoning = advice(tab)
    height = reasoning[reasoning.size - 2..reasoning.size - 1]
    if controls == :keys { tab.press(height) } else { tab.click("Write {height}") }
  }
}

pub fn true_height(tab: BrowserTab, cell: Str) -> Int {
  helpers.heights_of(rows_of(mountain_of(tab)))[helpers.at(cell)]
}

pub fn start_over(tab: BrowserTab) {
  for button in ["Start over", "Wipe them"] { tab.click(button) }
}

// Writes the true heights of cells such as "B3 D3", and reports them.
pub fn report(tab: BrowserTab, cells: Str) {
  for cell in cells.words() {
    write(tab, cell, true_height(tab, cell))
    tab.click("Report {cell} is {true_height(tab, cell)}")
  }
}

// Writes the true height in every blank cell.
pub fn fill_in(tab: BrowserTab) {
  width = rows_of(mountain_of(tab)).words().list().size
  for column in "ABCDEF"[..width].chars {
    for row in 1..=width {
      cell = "{column}{row}"
      if square(tab, cell).ends_with("blank") { write(tab, cell, true_height(tab, cell)) }
    }
  }
}

// Takes north to the summit of "silent horn 42", on the fewest reports that will do.
pub fn climb_north(tab: BrowserTab) {
  report(tab, "B3")
  hear(tab, "C4 1 walnut, D4 3 carrot, A4 5 velvet, A5 3 window")
  report(tab, "D3")
  hear(tab, "E1 2 forest")
  fill_in(tab)
}

// Opens north's summit of any mountain, with every height heard from south.
pub fn at_summit_of(text: Str) -> BrowserTab {
  named = seed.parse(text) else panic("not a seed")
  route = Route { seed: named, team: :north, has_guide: false }
  tab = open_tab("/{route.address()}")
  made = helpers.puzzle_for(text)
  heard = made.marks().filter(mark => not made.north.marks().has(mark))
  tab.store(:unsent, "log/{route.key()}", json.encode(heard.map(mark => Report {
    from: :south,
    mark,
  })))

  wait(1s)
  tab
}
