// Draws a random mountain, and the clues that could be given about it.
import random { Rng }
import ./clues { Clue, Ridge, Slope }
import ./grid { Heights, Mark, Width }
import ./options

const mountains_compared = 40

// Draws several mountains, and returns the one that rises most toward its middle.
pub fn draw_mountain(edit rng: Rng, width: Width) -> Heights {
  var best = draw_heights(edit rng, width)
  for _ in 1..mountains_compared {
    other = draw_heights(edit rng, width)
    if mass_at_corners(other, width) < mass_at_corners(best, width) { best = other }
  }

  best
}

// Every line has the same sum, so the less there is at the corners, the more is in the middle.
fn mass_at_corners(heights: Heights, width: Width) -> Int {
  grid.cells(width).sum(cell => {
    heights[cell] * grid.off_center(grid.row_of(cell), width)
      * grid.off_center(grid.column_of(cell), width)
  })
}

// Fills the map a cell at a time. At a dead end it starts the row again, which always works out,
// since any full rows that don't clash can be given another.
fn draw_heights(edit rng: Rng, width: Width) -> Heights {
  cells = grid.cells(width)
  var heights: Heights = [1; grid.max_cells]
  var done = 0
  while done < cells.size {
    cell = cells[done]
    var free = options.up_to(width)
    for other in cells[..done] {
      if grid.are_in_line(cell, other) {
        free = options.without(free, options.only(heights[other]))
      }
    }

    if pick(edit rng, options.list(free)) is some(height) {
      heights[cell] = height
      done += 1
    } else {
      done -= grid.column_of(cell)
    }
  }

  heights
}

// Unlike `Rng.choice`, `Rng.below` promises the same numbers in every release of Stet.
pub fn pick<T: Copy>(edit rng: Rng, items: [T]) -> T? {
  if items.is_empty() { none } else { items[rng.below(items.size)] }
}

// A steep mountain's one tent is at the bottom of one of the valleys.
pub fn draw_valley_tent(edit rng: Rng, heights: Heights, width: Width) -> Clue {
  valleys = grid.cells(width).filter(cell => heights[cell] == 1)
  :mark(Mark { cell: pick(edit rng, valleys) else panic("every row has a 1"), height: 1 })
}

// A gentle mountain's tents may be at any height.
pub fn draw_tent(edit rng: Rng, heights: Heights, width: Width) -> Clue {
  cell = grid.cell_at(rng.below(width), rng.below(width))
  :mark(Mark { cell, height: heights[cell] })
}

// Lists the slope between each pair of cells that touch.
pub fn all_slopes(heights: Heights, width: Width) -> List<Clue> {
  var slopes = List<Clue>()
  for low in grid.cells(width) {
    for high in grid.neighbors(low, width) {
      if heights[low] < heights[high] { slopes.push(:slope(Slope { low, high })) }
    }
  }

  slopes
}

// Draws a path of two or three cells from anywhere on the map.
pub fn draw_ridge(edit rng: Rng, heights: Heights, width: Width) -> Clue {
  first = grid.cell_at(rng.below(width), rng.below(width))
  second = pick(edit rng, grid.neighbors(first, width)) else panic("every cell has a neighbor")
  onward = grid.neighbors(second, width).filter(cell => cell != first)
  third = if rng.below(2) == 0 { pick(edit rng, onward) } else { none }
  path = Ridge { first, second, third, total: 2 }
  :ridge(Ridge { ..path, total: path.sum(heights) })
}
