// Decides what a team has proved. People can reason in ways that the solver doesn't, so this asks
// only whether any mountain that fits their sheet disagrees, and tries them all to find out.
import ./clues { Sheet }
import ./grid { Cell, Heights, Mark, Width }
import ./options { Chart }
import ./solver { Move }

part proofs/certainty

// Whether a mountain fits the sheet, and yet doesn't have this height at this cell.
pub spec fn is_in_doubt(sheet: Sheet, mark: Mark) -> Bool {
  any heights: Heights { sheet.fits(heights) and heights[mark.cell] != mark.height }
}

// Whether every mountain that fits the sheet has this height at this cell.
pub fn is_proved(sheet: Sheet, mark: Mark) -> Bool {
  claim every heights: Heights {
    if result and sheet.fits(heights) { heights[mark.cell] == mark.height }
  }

  // However clever the reasoning, a height that follows is never refused.
  claim if not result and sheet.is_on_map() and grid.is_on_map(mark.cell, sheet.width) {
    is_in_doubt(sheet, mark)
  }

  if not grid.is_on_map(mark.cell, sheet.width) { return false }
  var chart = options.blank_chart(sheet.width)
  chart[mark.cell] = options.without(chart[mark.cell], options.only(mark.height))
  other = filled(chart, solver.moves_for(sheet), sheet.width) else return true
  proof finished_search_leaves_doubt(other, sheet, mark)
  false
}

// The same for several heights. Those that the solver finds need no search.
pub fn are_proved(sheet: Sheet, marks: [Mark]) -> Bool {
  claim every heights: Heights {
    if result and sheet.fits(heights) {
      every mark in marks { heights[mark.cell] == mark.height }
    }
  }

  claim if not result and sheet.is_on_map() {
    any mark in marks {
      not grid.is_on_map(mark.cell, sheet.width) or is_in_doubt(sheet, mark)
    }
  }

  chart = solver.solve(sheet)
  marks.all(
    mark => grid.is_on_map(mark.cell, sheet.width)
      and (options.sole(chart[mark.cell]) == mark.height or is_proved(sheet, mark))
  )
}

// Finds a way to settle every cell that no move objects to.
fn filled(take chart: Chart, moves: [Move], width: Width) -> Chart? {
  claim every heights: Heights {
    if solver.are_fair(moves, heights, width) and options.allows(old chart, heights, width) {
      result is not none
    }
  }

  claim if result is some(full) {
    options.is_within(full, old chart) and every move in moves {
      options.sole(full[move.cell]) is not none and solver.is_spent(move, full, width)
    }
  }

  solver.settle(edit chart, moves, width)
  cells = grid.cells(width)
  if cells.any(cell => chart[cell] == options.nothing) { return none }
  cell = cell_to_guess(chart, moves) else return chart
  guess = options.only(options.list(chart[cell])[0])
  filled(narrowed(chart, cell, guess), moves, width)
    else filled(narrowed(chart, cell, options.without(chart[cell], guess)), moves, width)
}

// Clues' moves come first. Guessing at those cells finds a dead end before the rest of the map has
// been filled in thousands of ways that make no difference to it.
fn cell_to_guess(chart: Chart, moves: [Move]) -> Cell? {
  moves.first_where(move => options.sole(chart[move.cell]) is none)?.cell
}

fn narrowed(take chart: Chart, cell: Cell, left: options.Options) -> Chart {
  chart[cell] = left
  chart
}
