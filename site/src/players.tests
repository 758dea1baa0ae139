// Steps that the page tests share. They're played on "silent horn 42", whose rows are below.
import test_tabs { BrowserTab, css, open_tab }

pub const rows: List<Text> = ["13452", "24315", "41523", "52134", "35241"]

pub fn join(team: Str, browser: Str = "laptop") -> BrowserTab {
  open_tab("/?seed=silent-horn-42&team={team}", browser: browser)
}

pub fn write(tab: BrowserTab, cell: Str, height: Int) {
  tab.click(css("#cell-{cell}"))
  tab.click("Write {height}")
}

// What a screen reader says of a cell.
pub fn square(tab: BrowserTab, cell: Str) -> Text {
  tab.attribute(css("#cell-{cell}"), "aria-label") else ""
}

pub fn hear(tab: BrowserTab, call: Str) {
  tab.type(css("#heard"), call)
  tab.click("Enter")
}

pub fn advice(tab: BrowserTab) -> Text { tab.texts(css(".hint .words")).join("") }
