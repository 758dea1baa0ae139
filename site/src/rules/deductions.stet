// The ways to cross off heights. Each returns the options that it leaves a cell. It claims that the
// cell's height in any mountain that's still possible is among them, and that it has crossed off
// all that its rule can.
import ./clues { Clue, Ridge, Total }
import ./grid { Cell, Direction, Height, Heights, Width }
import ./options { Chart, Options }

// Whether these heights make a mountain that includes the cell, and that the chart still allows.
spec fn is_possible(heights: Heights, chart: Chart, cell: Cell, width: Width) -> Bool {
  grid.is_mountain(heights, width)
    and grid.is_on_map(cell, width)
    and options.allows(chart, heights, width)
}

// Whether another cell of this line has been settled at this height.
pub spec fn is_taken(
  chart: Chart,
  cell: Cell,
  direction: Direction,
  width: Width,
  height: Height,
) -> Bool {
  any position in 0..width {
    other = grid.along(cell, direction, position)
    other != cell and options.sole(chart[other]) == height
  }
}

// Whether another cell of this line could still have this height.
pub spec fn has_other_place(
  chart: Chart,
  cell: Cell,
  direction: Direction,
  width: Width,
  height: Height,
) -> Bool {
  any position in 0..width {
    other = grid.along(cell, direction, position)
    other != cell and options.has(chart[other], height)
  }
}

// Whether the rest of a clue's cells have options that would make it true, if `cell` had this
// height.
pub spec fn can_meet(chart: Chart, cell: Cell, height: Height, clue: Clue) -> Bool {
  match clue {
    :mark(mark) if cell == mark.cell => height == mark.height
    :slope(slope) if cell == slope.high => any low in 1..height {
      options.has(chart[slope.low], low)
    }
    :slope(slope) if cell == slope.low => any high in height + 1..=grid.max_width {
      options.has(chart[slope.high], high)
    }
    :ridge(ridge) if cell == ridge.first =>
      can_add_up(chart, cell, height, ridge.second, ridge.third, ridge.total)
    :ridge(ridge) if cell == ridge.second =>
      can_add_up(chart, cell, height, ridge.first, ridge.third, ridge.total)
    :ridge(ridge) if cell == ridge.third =>
      can_add_up(chart, cell, height, ridge.first, ridge.second, ridge.total)
    else => true
  }
}

spec fn can_add_up(
  chart: Chart,
  cell: Cell,
  height: Height,
  second: Cell,
  third: Cell?,
  total: Total,
) -> Bool {
  any next: Height {
    options.has(chart[second], next)
      and (next != height or not grid.are_in_line(cell, second))
      and if third is some(last) {
        rest = total - height - next
        1 <= rest <= grid.max_width
          and options.has(chart[last], rest)
          and (rest != height or not grid.are_in_line(cell, last))
          and (rest != next or not grid.are_in_line(second, last))
      } else {
        height + next == total
      }
  }
}

// A height that's settled elsewhere in a cell's row or column can't be used again.
pub fn untaken(chart: Chart, cell: Cell, direction: Direction, width: Width) -> Options {
  claim every heights: Heights {
    if is_possible(heights, chart, cell, width) { options.has(result, heights[cell]) }
  }

  claim every height: Height {
    options.has(result, height)
      == (options.has(chart[cell], height) and not is_taken(chart, cell, direction, width, height))
  }

  var left = chart[cell]
  for position in 0..width {
    invariant every heights: Heights {
      if is_possible(heights, chart, cell, width) { options.has(left, heights[cell]) }
    }

    other = grid.along(cell, direction, position)
    if other != cell and options.sole(chart[other]) is some(height) {
      prove grid.are_in_line(cell, other)
      prove if grid.is_on_map(cell, width) { grid.is_on_map(other, width) }
      left = options.without(left, options.only(height))
    }
  }

  left
}

// A height that has no room in the rest of a line has to go in this cell.
pub fn only_place(chart: Chart, cell: Cell, direction: Direction, width: Width) -> Options {
  claim every heights: Heights {
    if is_possible(heights, chart, cell, width) { options.has(result, heights[cell]) }
  }

  claim every height in 1..=width {
    if not has_other_place(chart, cell, direction, width, height) {
      options.sole(result) is not none
    }
  }

  claim if every height in 1..=width { has_other_place(chart, cell, direction, width, height) } {
    result == chart[cell]
  }

  elsewhere = room_elsewhere(chart, cell, direction, width)
  for height in 1..=width {
    if not options.has(elsewhere, height) {
      // The height is somewhere in the line, so this is the cell that has it.
      prove every heights: Heights {
        if is_possible(heights, chart, cell, width) {
          grid.has_each_height(heights, width, cell, direction)
        }
      }

      return options.only(height)
    }
  }

  chart[cell]
}

fn room_elsewhere(chart: Chart, cell: Cell, direction: Direction, width: Width) -> Options {
  claim every position in 0..width {
    every height: Height {
      other = grid.along(cell, direction, position)
      if other != cell and options.has(chart[other], height) { options.has(result, height) }
    }
  }

  claim every height: Height {
    if options.has(result, height) { has_other_place(chart, cell, direction, width, height) }
  }

  var room = options.nothing
  for position in 0..width {
    other = grid.along(cell, direction, position)
    if other != cell { room = options.either(room, chart[other]) }
  }

  room
}

pub fn by_clue(chart: Chart, cell: Cell, clue: Clue, width: Width) -> Options {
  claim every heights: Heights {
    if is_possible(heights, chart, cell, width) and clue.is_true(heights, width) {
      options.has(result, heights[cell])
    }
  }

  claim every height: Height {
    if options.has(result, height) { can_meet(chart, cell, height, clue) }
  }

  claim every height: Height {
    if options.has(chart[cell], height) and can_meet(chart, cell, height, clue) {
      options.has(result, height)
    }
  }

  match clue {
    :mark(mark) if cell == mark.cell => options.only(mark.height)
    :slope(slope) if cell == slope.high => options.above_any(chart[slope.low])
    :slope(slope) if cell == slope.low => options.below_any(chart[slope.high])
    :ridge(ridge) => by_ridge(chart, cell, ridge, width)
    else => chart[cell]
  }
}

// The heights of `cell` with which the rest of a ridge can make up its total.
fn by_ridge(chart: Chart, cell: Cell, ridge: Ridge, width: Width) -> Options {
  claim every heights: Heights {
    if is_possible(heights, chart, cell, width) and Clue.ridge(ridge).is_true(heights, width) {
      options.has(result, heights[cell])
    }
  }

  claim every height: Height {
    options.has(result, height)
      == (options.has(chart[cell], height) and can_meet(chart, cell, height, :ridge(ridge)))
  }

  if cell == ridge.first {
    return heights_that_total(chart, cell, ridge.second, ridge.third, ridge.total)
  }

  if cell == ridge.second {
    return heights_that_total(chart, cell, ridge.first, ridge.third, ridge.total)
  }

  if cell == ridge.third {
    return heights_that_total(chart, cell, ridge.first, ridge.second, ridge.total)
  }

  chart[cell]
}

// The order of a ridge makes no difference to its total, so this takes `cell` as the first.
fn heights_that_total(
  chart: Chart,
  cell: Cell,
  second: Cell,
  third: Cell?,
  total: Total,
) -> Options {
  claim every height: Height {
    options.has(result, height)
      == (options.has(chart[cell], height)
        and can_add_up(chart, cell, height, second, third, total))
  }

  var left = chart[cell]
  for height in 1..grid.max_width + 1 {
    if options.has(left, height) and not can_total(chart, cell, height, second, third, total) {
      left = options.without(left, options.only(height))
    }
  }

  left
}

fn can_total(
  chart: Chart,
  cell: Cell,
  height: Height,
  second: Cell,
  third: Cell?,
  total: Total,
) -> Bool {
  claim result == can_add_up(chart, cell, height, second, third, total)

  for next in 1..grid.max_width + 1 {
    if completes(chart, cell, height, second, next, third, total) { return true }
  }

  false
}

// Whether a ridge can have `height` at `cell` and `next` at `second`.
fn completes(
  chart: Chart,
  cell: Cell,
  height: Height,
  second: Cell,
  next: Height,
  third: Cell?,
  total: Total,
) -> Bool {
  if not options.has(chart[second], next) or clash(cell, height, second, next) { return false }
  last = third else return height + next == total
  rest = Height.of(total - height - next) else return false
  options.has(chart[last], rest)
    and not clash(cell, height, last, rest)
    and not clash(second, next, last, rest)
}

fn clash(a: Cell, a_height: Height, b: Cell, b_height: Height) -> Bool {
  a_height == b_height and grid.are_in_line(a, b)
}
