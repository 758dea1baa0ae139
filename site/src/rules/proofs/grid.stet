// Every other claim leans on `is_mountain`, so this checks it against the rule as players know it.
part of grid

pub proof fn mountains_are_latin_squares(heights: Heights, width: Width) {
  claim is_mountain(heights, width) == is_latin_square(heights, width)

  if is_latin_square(heights, width) {
    prove every a: Cell { heights[a] == height_at(heights, row_of(a), column_of(a)) }
    prove every cell: Cell, direction: Direction {
      if is_on_map(cell, width) { has_each_height(heights, width, cell, direction) }
    } by {
      no_height_is_missing(heights, width, cell, direction)
    }
  }

  if is_mountain(heights, width) {
    prove every row in 0..width, column in 0..width { cells(width).has(cell_at(row, column)) }
  }
}

spec fn is_latin_square(heights: Heights, width: Width) -> Bool {
  every row in 0..width, column in 0..width {
    height = height_at(heights, row, column)
    height <= width and every other in 0..width {
      (other == column or height_at(heights, row, other) != height)
        and (other == row or height_at(heights, other, column) != height)
    }
  }
}

spec fn height_at(heights: Heights, row: Index, column: Index) -> Height {
  heights[row * max_width + column]
}

// A line has as many cells as there are heights, so if none repeats then each is there.
internal proof fn no_height_is_missing(
  heights: Heights,
  width: Width,
  cell: Cell,
  direction: Direction,
) {
  require is_on_map(cell, width)
  require every a: Cell {
    if is_on_map(a, width) { heights[a] <= width }
  }

  require every a: Cell, b: Cell {
    if is_on_map(a, width) and is_on_map(b, width) and are_in_line(a, b) {
      heights[a] != heights[b]
    }
  }

  claim has_each_height(heights, width, cell, direction)

  line = range_list(0, width).map(position => heights[along(cell, direction, position)])

  pigeonhole_in_range(line, height => height, 1, width + 1)
}
