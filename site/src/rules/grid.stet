// The squares of the map, their names, and the rule that every mountain keeps.
import json { Json }

part proofs/grid

pub const max_width = 6
pub const max_cells = max_width * max_width

// A map has this many rows, columns and heights.
pub type Width = Int where 4 <= it <= max_width
pub type Index = Int where 0 <= it < max_width
pub type Height = Int where 1 <= it <= max_width

// Cells are numbered as they are on the widest map, so a cell's name doesn't depend on its map.
pub type Cell = Int where 0 <= it < max_cells

// A height for each cell. Those that are off the map mean nothing.
pub type Heights = [Height; max_cells]

// The statement that a cell has a height, such as "C3 is 4".
pub data Mark { cell: Cell, height: Height }
Mark is Json

pub fn cell_at(row: Index, column: Index) -> Cell { row * max_width + column }
pub fn row_of(cell: Cell) -> Index { cell / max_width }
pub fn column_of(cell: Cell) -> Index { cell % max_width }

pub fn is_on_map(cell: Cell, width: Width) -> Bool {
  row_of(cell) < width and column_of(cell) < width
}

// Lists a map's cells in reading order.
pub fn cells(width: Width) -> List<Cell> {
  claim every cell: Cell { result.has(cell) == is_on_map(cell, width) }

  var found = List<Cell>()
  for cell in 0..max_cells {
    if is_on_map(cell, width) { found.push(cell) }
  }

  found
}

// Returns the cell that's this far away, or none if that's off the map.
pub fn step_from(cell: Cell, down: Int, right: Int, width: Width) -> Cell? {
  next = cell_at(try Index.of(row_of(cell) + down), try Index.of(column_of(cell) + right))
  if is_on_map(next, width) { next } else { none }
}

pub fn neighbors(cell: Cell, width: Width) -> List<Cell> {
  [(-1, 0), (0, -1), (0, 1), (1, 0)].filter_map(
    ((down, right)) => step_from(cell, down, right, width)
  )
}

// Whether two different cells share a row or a column, and so can't have the same height.
pub fn are_in_line(a: Cell, b: Cell) -> Bool {
  a != b and (row_of(a) == row_of(b) or column_of(a) == column_of(b))
}

// Grows with the square of a row's or a column's distance from the middle of the map.
pub fn off_center(index: Index, width: Width) -> Int { (2 * index - (width - 1)).pow(2) }

pub type Direction = row | column

// Returns the cell at this position in the row or column that runs through `cell`.
pub fn along(cell: Cell, direction: Direction, position: Index) -> Cell {
  match direction {
    :row => cell_at(row_of(cell), position)
    :column => cell_at(position, column_of(cell))
  }
}

pub fn column_name(column: Index) -> Text { "{Char(u8('A' + column))}" }
pub fn name(cell: Cell) -> Text { "{column_name(column_of(cell))}{row_of(cell) + 1}" }

pub fn Mark.words(self) -> Text { "{name(@cell)} is {@height}" }

// Every row and every column has each height from 1 to the map's width, exactly once.
pub fn is_mountain(heights: Heights, width: Width) -> Bool {
  cells(width).all(cell => {
    heights[cell] <= width
      and cells(width).all(other => not are_in_line(cell, other) or heights[other] != heights[cell])
      and has_each_height(heights, width, cell, :row)
      and has_each_height(heights, width, cell, :column)
  })
}

pub fn has_each_height(heights: Heights, width: Width, cell: Cell, direction: Direction) -> Bool {
  claim result == every height in 1..=width {
    any position in 0..width { heights[along(cell, direction, position)] == height }
  }

  for height in 1..=width {
    if not line_has(heights, width, cell, direction, height) { return false }
  }

  true
}

fn line_has(
  heights: Heights,
  width: Width,
  cell: Cell,
  direction: Direction,
  height: Height,
) -> Bool {
  claim result == any position in 0..width { heights[along(cell, direction, position)] == height }

  for position in 0..width {
    if heights[along(cell, direction, position)] == height { return true }
  }

  false
}
