// A height goes into the selected square, so the selection mustn't move behind the player's back.
import random { Rng }
import test_tabs { BrowserTab, css }
import ./players { gentle_horn, join, square }
import ./rules/grid { Cell }
import ./rules/helpers

with test_tabs

// test/selection.mjs has the same with a look at another tab, which test_tabs can't take.
test "after a hint by the H key, and then Enter, a height goes into the hint's square" {
  tab = join("north", on: gentle_horn)
  tab.click(css("#cell-B3"))
  for key in ["2", "h", "h", "enter"] { tab.press(key) }
  expect tab.attribute(css(".selected"), "id") == "cell-B2"
  tab.press("1")
  expect square(tab, "B2") == "B2 is 1" and square(tab, "B3") == "B3 is 2"
}

test "a hint leaves a focus that's off the map where it is, and an arrow key brings it back" {
  tab = join("north", on: gentle_horn)
  tab.click("Pencil")
  tab.press("h")
  expect tab.attribute(css(".selected"), "id") == "cell-B3" and tab.is_focused("Pencil")
  tab.press("up")
  expect tab.attribute(css(".selected"), "id") == "cell-B2" and tab.is_focused(css("#cell-B2"))
}

type Spot = Int where 0 <= it < 5

type Gesture =
  | click(row: Spot, column: Spot)
  // A screen reader can move the focus without a click.
  | focus(row: Spot, column: Spot)
  | arrow(is_down: Bool)
  | hint_key
  // Some browsers leave the focus where it was when a button is pressed.
  | hint_button(takes_focus: Bool)
  | height_key(Spot)
  | height_button(Spot)
  | undo
  | tab_away_and_back
  | radio_and_back
  | press_square(is_enter: Bool)
  // A browser does this on coming back from another tab or window.
  | regain_focus

fn square_with(tab: BrowserTab, state: Str) -> Cell? {
  if tab.count(css(".square{state}")) == 0 { return none }
  helpers.at((tab.attribute(css(".square{state}"), "id") else panic("no id"))["cell-".size..])
}

fn other_heights(tab: BrowserTab) -> List<Text> { tab.texts(css(".square:not(.selected)")) }

// Returns the square that should be selected afterward.
fn make(tab: BrowserTab, gesture: Gesture, selected: Cell) -> Cell {
  match gesture {
    :click(row, column) | :focus(row, column) => {
      target = css("#cell-{grid.name(grid.cell_at(row, column))}")
      if gesture is :click(_, _) { tab.click(target) } else { tab.focus(target) }
      return grid.cell_at(row, column)
    }
    :arrow(is_down) => {
      tab.press(if is_down { "down" } else { "left" })
      (down, right) = if is_down { (1, 0) } else { (0, -1) }
      return grid.step_from(selected, down, right, 5) else selected
    }
    :hint_key => {
      tab.press("h")
      return square_with(tab, ".hinted") else selected
    }
    :hint_button(takes_focus) => if tab.count(css(".hint button")) == 1 {
      button = css(".hint button")
      if takes_focus { tab.click(button) } else { tab.fire_event(button, "click") }
      return square_with(tab, ".hinted") else selected
    }
    :height_key(index) | :height_button(index) => if tab.is_enabled("Write 1") {
      (others, height) = (other_heights(tab), index + 1)
      if gesture is :height_key(_) { tab.press("{height}") } else { tab.click("Write {height}") }
      expect square(tab, grid.name(selected)).starts_with("{grid.name(selected)} is {height}")
      expect other_heights(tab) == others
    }
    :undo => tab.press("ctrl+z")
    :tab_away_and_back => for key in ["tab", "shift+tab"] { tab.press(key) }
    :radio_and_back => {
      tab.type(css("#heard"), "h1")
      tab.click(css(".square.selected"))
    }
    :press_square(is_enter) => if square_with(tab, ":focus") is not none {
      tab.press(if is_enter { "enter" } else { "space" })
    }
    :regain_focus => if square_with(tab, ":focus") is not none {
      tab.fire_event(css(".square:focus"), "focus")
    }
  }

  selected
}

fn draw_gesture(edit rng: Rng) -> Gesture {
  (first, second, flag) = (Spot(rng.below(5)), Spot(rng.below(5)), rng.below(2) == 0)
  all: List<Gesture> = [
    :click(first, second), :focus(first, second), :arrow(flag), :hint_key, :hint_button(flag),
    :height_key(first), :height_button(first), :undo, :tab_away_and_back, :radio_and_back,
    :press_square(flag), :regain_focus,
  ]
  all[rng.below(all.size)]
}

test "only a choice or a hint moves the selection, and a height goes there" {
  set_time_limit(120s)
  tab = join("south")
  tab.set_frame_rate(2)
  var selected = helpers.at("C3")
  var rng = random.new(u64(each(0..4)))
  for _ in 0..100 {
    selected = make(tab, draw_gesture(edit rng), selected)
    expect square_with(tab, ".selected") == selected

    // Enter, or a look at another tab, would choose the square that has the focus.
    expect (square_with(tab, ":focus") else selected) == selected
  }
}
