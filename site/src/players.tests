// Steps that the page tests share. They're played on "silent horn 42", whose rows are below.
import json
import test_tabs { BrowserTab, css, open_tab, wait }
import ./expedition { Route }
import ./rules/climb { Report }
import ./rules/helpers
import ./rules/seed

pub const rows: List<Text> = ["13452", "24315", "41523", "52134", "35241"]

pub fn join(team: Str, browser: Str = "laptop") -> BrowserTab {
  open_tab("/?seed=silent-horn-42&team={team}", browser: browser)
}

// This one is "gentle horn 7", whose rows are 15432 31254 52143 24315 43521.
pub fn join_gentle(team: Str) -> BrowserTab { open_tab("/?seed=gentle-horn-7&team={team}") }

pub fn write(tab: BrowserTab, cell: Str, height: Int) {
  tab.click(css("#cell-{cell}"))
  tab.click("Write {height}")
}

// What a screen reader says of a cell.
pub fn square(tab: BrowserTab, cell: Str) -> Text {
  tab.attribute(css("#cell-{cell}"), "aria-label") else ""
}

pub fn hear(tab: BrowserTab, call: Str) {
  tab.type(css("#heard"), call)
  tab.click("Enter")
}

pub fn advice(tab: BrowserTab) -> Text { tab.texts(css(".hint .words")).join("") }

pub fn hint(tab: BrowserTab) -> Text {
  tab.click("Hint")
  advice(tab)
}

pub fn height_of(cell: Str) -> Int { rows[cell[1] - '1'][cell[0] - 'A'] - '0' }

// Writes the true heights of cells such as "B3 D3", and reports them.
pub fn report(tab: BrowserTab, cells: Str) {
  for cell in cells.words() {
    write(tab, cell, height_of(cell))
    tab.click("Report {cell} is {height_of(cell)}")
  }
}

// Writes the true height in every blank cell.
pub fn fill_in(tab: BrowserTab) {
  for column in "ABCDE".chars {
    for row in 1..=5 {
      cell = "{column}{row}"
      if square(tab, cell).ends_with("blank") { write(tab, cell, height_of(cell)) }
    }
  }
}

// Takes north to the summit, on the fewest reports that will do.
pub fn climb_north(tab: BrowserTab) {
  report(tab, "B3")
  hear(tab, "C4 1 walnut, D4 3 carrot, A4 5 velvet, A5 3 window")
  report(tab, "D3")
  hear(tab, "E1 2 forest")
  fill_in(tab)
}

// Opens north's summit of any mountain, with every height heard from south.
pub fn at_summit_of(text: Str) -> BrowserTab {
  named = seed.parse(text) else panic("not a seed")
  route = Route { seed: named, team: :north, has_guide: false }
  tab = open_tab("/{route.address()}")
  made = helpers.puzzle_for(text)
  heard = made.marks().filter(mark => not made.north.marks().has(mark))
  tab.store(:unsent, "log/{route.key()}", json.encode(heard.map(mark => Report {
    from: :south,
    mark,
  })))

  wait(1s)
  tab
}
