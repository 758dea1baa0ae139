// Which square is selected, and the focus that goes with it.
import ./rules/grid { Cell, Width }

// The id of a square's button on the map.
pub fn square_id(cell: Cell) -> HtmlName { "cell-{grid.name(cell)}" }

pub helper selected_square(width: Width) {
  pub var cell: Cell = grid.cell_at(2, 2)

  pub fn select(cell: Cell) { @cell = cell }

  // An arrow key brings the focus to the map from wherever it was, even at the map's edge.
  pub fn move(down: Int, right: Int) {
    @cell = grid.step_from(@cell, down, right, width) else @cell
    focus()
  }

  // Enter, or coming back from another tab, selects the square that has the focus. So the focus
  // mustn't stay behind when a hint moves the selection.
  task keep_focus_on_selection {
    restart on @cell

    if Window.find(".square", "id").any(((_, has_focus)) => has_focus) { focus() }
  }

  fn focus() { Window.focus(square_id(@cell)) }
}
