// Short finds, which are all that a gentle mountain asks of a player. One is a height that follows
// in at most two moves, once the known heights are ruled out of their rows and columns.
//
// Nothing is kept in pencil from one find to the next. So in a chart that's called `known`, each
// cell has either one height or all of them.
import ./clues { Sheet }
import ./deductions
import ./grid { Cell, Heights, Mark, Width }
import ./options { Chart }
import ./solver { Move }

pub data Find { mark: Mark, moves: List<Move> }

// Returns the chart at which short finds run out.
pub fn solve(sheet: Sheet) -> Chart {
  claim every heights: Heights {
    if sheet.fits(heights) { options.allows(result, heights, sheet.width) }
  }

  // A height that's on the sheet is a find of one move.
  var known = options.blank_chart(sheet.width)
  settle(edit known, solver.moves_for(sheet), sheet.width)
  known
}

// Writes in short finds until there are none.
pub fn settle(edit known: Chart, moves: [Move], width: Width) {
  while next(known, moves, width) is some(found) {
    known[found.mark.cell] = options.only(found.mark.height)
  }
}

// Returns a short find that has as few moves as any.
pub fn next(known: Chart, moves: [Move], width: Width) -> Find? {
  claim if result is some(found) {
    found.moves.size <= 2 and every move in found.moves { moves.has(move) }
  }

  start = at_a_glance(known, width)
  for cell in grid.cells(width) {
    if options.sole(known[cell]) is none and options.sole(start[cell]) is some(height) {
      return Find { mark: Mark { cell, height }, moves: [] }
    }
  }

  open = moves.filter(move => options.sole(start[move.cell]) is none)
  var useful = List<Move>()
  for move in open {
    left = solver.left_by(start, move, width)
    if options.sole(left) is some(height) {
      return Find { mark: Mark { cell: move.cell, height }, moves: [move] }
    }

    if left != start[move.cell] { useful.push(move) }
  }

  for first in useful {
    if next_after(start, first, open, width) is some(found) { return found }
  }

  none
}

// No move settles a cell by itself, so a second one has to use what the first crossed off.
fn next_after(take chart: Chart, first: Move, moves: [Move], width: Width) -> Find? {
  solver.make(edit chart, first, width)
  for second in moves {
    if looks_at(second, first.cell)
        and options.sole(solver.left_by(chart, second, width)) is some(height) {
      return Find { mark: Mark { cell: second.cell, height }, moves: [first, second] }
    }
  }

  none
}

// Whether a cell's options can make a difference to a move.
fn looks_at(move: Move, cell: Cell) -> Bool {
  cell == move.cell or match move.reason {
    :taken(:row) | :only_place(:row) => grid.row_of(cell) == grid.row_of(move.cell)
    :taken(:column) | :only_place(:column) => grid.column_of(cell) == grid.column_of(move.cell)
    :clue(:mark(_)) => false
    :clue(:slope(slope)) => cell == slope.low or cell == slope.high
    :clue(:ridge(ridge)) => cell == ridge.first or cell == ridge.second or cell == ridge.third
  }
}

pub fn chart_of(marks: [Mark], width: Width) -> Chart {
  claim every heights: Heights {
    if grid.is_mountain(heights, width) and are_true(marks, heights) {
      options.allows(result, heights, width)
    }
  }

  var known = options.blank_chart(width)
  for mark in marks { known[mark.cell] = options.only(mark.height) }
  known
}

spec fn are_true(marks: [Mark], heights: Heights) -> Bool {
  every mark in marks { heights[mark.cell] == mark.height }
}

// What anyone can see without thinking: a known height isn't anywhere else in its row or column.
pub fn at_a_glance(known: Chart, width: Width) -> Chart {
  claim every heights: Heights {
    if grid.is_mountain(heights, width) and options.allows(known, heights, width) {
      options.allows(result, heights, width)
    }
  }

  var chart = copy known
  for cell in grid.cells(width) {
    if options.sole(known[cell]) is not none { continue }
    chart[cell] = options.both(
      deductions.untaken(known, cell, :row, width),
      deductions.untaken(known, cell, :column, width),
    )
  }

  chart
}
