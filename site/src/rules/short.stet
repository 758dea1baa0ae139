// Short finds, which are all that a gentle mountain asks of a player. One is a height that follows
// in at most two moves, once the known heights are ruled out of their rows and columns.
//
// Nothing is kept in pencil from one find to the next, so each starts from a chart that's `known`,
// as in glance.stet.
import ./clues { Sheet }
import ./deductions
import ./glance { at_a_glance, is_open }
import ./grid { Cell, Height, Heights, Mark, Width }
import ./options { Chart }
import ./solver { Move, after }

part proofs/short

pub data Find { mark: Mark, moves: List<Move> }

// Whether a cell is settled after these two moves, which may be the same one.
pub spec fn is_settled_by(
  known: Chart,
  first: Move,
  second: Move,
  cell: Cell,
  width: Width,
) -> Bool {
  options.sole(after(after(at_a_glance(known, width), first, width), second, width)[cell])
    is not none
}

// Whether no cell that's still open is settled at a glance, or by any two of a sheet's moves.
pub spec fn is_stalled(known: Chart, sheet: Sheet) -> Bool {
  every cell: Cell {
    if is_open(known, cell, sheet.width) {
      options.sole(at_a_glance(known, sheet.width)[cell]) is none
        and every first: Move, second: Move {
          if solver.is_allowed(first, sheet) and solver.is_allowed(second, sheet) {
            not is_settled_by(known, first, second, cell, sheet.width)
          }
        }
    }
  }
}

// The same for a list of moves.
pub spec fn are_spent(moves: [Move], known: Chart, width: Width) -> Bool {
  every cell: Cell {
    if is_open(known, cell, width) { not follows(known, moves, cell, width) }
  }
}

pub spec fn follows(known: Chart, moves: [Move], cell: Cell, width: Width) -> Bool {
  options.sole(at_a_glance(known, width)[cell]) is not none or any first in moves {
    any second in moves { is_settled_by(known, first, second, cell, width) }
  }
}

// Whether these heights are a mountain that agrees with the moves and with what's known.
pub spec fn is_possible(heights: Heights, known: Chart, moves: [Move], width: Width) -> Bool {
  grid.is_mountain(heights, width)
    and solver.are_fair(moves, heights, width)
    and options.allows(known, heights, width)
}

// Returns the chart at which short finds run out.
pub fn solve(sheet: Sheet) -> Chart {
  claim every heights: Heights {
    if sheet.fits(heights) { options.allows(result, heights, sheet.width) }
  }

  claim every heights: Heights {
    if sheet.fits(heights) { is_stalled(result, sheet) }
  }

  // A height that's on the sheet is a find of one move.
  var known = options.blank_chart(sheet.width)
  moves = solver.moves_for(sheet)
  settle(edit known, moves, sheet.width)
  prove every heights: Heights {
    if sheet.fits(heights) { is_stalled(known, sheet) }
  } by {
    prove is_possible(heights, options.blank_chart(sheet.width), moves, sheet.width)
    spent_moves_stall(known, sheet, moves)
  }

  known
}

// Writes in short finds until there are none.
pub fn settle(edit known: Chart, moves: [Move], width: Width) {
  claim every heights: Heights {
    if is_possible(heights, old known, moves, width) {
      options.allows(known, heights, width) and are_spent(moves, known, width)
    }
  }

  claim every heights: Heights {
    if is_possible(heights, old known, moves, width) and options.is_from_blank(old known, width) {
      options.is_from_blank(known, width)
    }
  }

  // The order of the finds makes no difference. Whoever knew as much, and has run out of them, has
  // all that this does.
  claim every heights: Heights, other: Chart {
    if is_possible(heights, other, moves, width)
        and are_spent(moves, other, width)
        and options.is_within(other, old known) {
      options.is_within(other, known)
    }
  }

  loop {
    invariant every heights: Heights {
      if is_possible(heights, old known, moves, width) { options.allows(known, heights, width) }
    }

    invariant every heights: Heights, other: Chart {
      if is_possible(heights, other, moves, width)
          and are_spent(moves, other, width)
          and options.is_within(other, old known) {
        options.is_within(other, known)
      }
    }

    found = next(known, moves, width) else return
    prove every heights: Heights, other: Chart {
      if is_possible(heights, other, moves, width) and options.is_within(other, known) {
        follows(other, moves, found.mark.cell, width)
          and heights[found.mark.cell] == found.mark.height
          and grid.is_on_map(found.mark.cell, width)
      }
    } by {
      knowing_more_loses_no_find(other, known, moves, found.mark.cell, heights, width)
    }

    known[found.mark.cell] = options.only(found.mark.height)
  }
}

// Returns a short find that has as few moves as any.
pub fn next(known: Chart, moves: [Move], width: Width) -> Find? {
  claim if result is some(found) {
    found.moves.size <= 2 and every move in found.moves { moves.has(move) }
  }

  claim every heights: Heights {
    if is_possible(heights, known, moves, width) and result is some(found) {
      heights[found.mark.cell] == found.mark.height
        and is_open(known, found.mark.cell, width)
        and follows(known, moves, found.mark.cell, width)
    }
  }

  claim every heights: Heights {
    if is_possible(heights, known, moves, width) and result is none {
      are_spent(moves, known, width)
    }
  }

  start = at_a_glance(known, width)
  for cell in grid.cells(width) {
    if options.sole(known[cell]) is none and options.sole(start[cell]) is some(height) {
      return Find { mark: Mark { cell, height }, moves: [] }
    }
  }

  open = moves.filter(move => options.sole(start[move.cell]) is none)
  var useful = List<Move>()
  for done, move in open {
    invariant every it in open[..done] {
      options.sole(solver.left_by(start, it, width)) is none
        and (useful.has(it) or solver.left_by(start, it, width) == start[it.cell])
    }

    left = solver.left_by(start, move, width)
    if options.sole(left) is some(height) {
      prove every heights: Heights {
        if is_possible(heights, known, moves, width) {
          is_settled_by(known, move, move, move.cell, width)
        }
      } by {
        move_keeps_the_order(start, start, move, heights, width)
      }

      return Find { mark: Mark { cell: move.cell, height }, moves: [move] }
    }

    if left != start[move.cell] { useful.push(move) }
  }

  for done, first in useful {
    invariant every earlier in useful[..done] { leads_nowhere(start, earlier, open, width) }

    found = next_after(start, first, open, width) else continue
    prove found.moves.size == 2 and moves.has(found.moves[1]) and moves.has(first)
    prove is_settled_by(known, first, found.moves[1], found.mark.cell, width)
    return found
  }

  prove every heights: Heights, first: Move, second: Move, cell: Cell {
    if is_possible(heights, known, moves, width)
        and moves.has(first)
        and moves.has(second)
        and options.sole(start[cell]) is none {
      not is_settled_by(known, first, second, cell, width)
    }
  } by {
    no_pair_is_missed(start, open, first, second, cell, heights, width)
  }

  none
}

// No move settles a cell by itself, so a second one has to use what the first crossed off.
fn next_after(start: Chart, first: Move, moves: [Move], width: Width) -> Find? {
  claim if result is some(found) {
    any second in moves {
      found.moves == [first, second]
        and found.mark.cell == second.cell
        and options.sole(solver.left_by(after(start, first, width), second, width))
          == found.mark.height
    }
  } else {
    leads_nowhere(start, first, moves, width)
  }

  chart = after(start, first, width)
  for second in moves {
    if looks_at(second, first.cell)
        and options.sole(solver.left_by(chart, second, width)) is some(height) {
      return Find { mark: Mark { cell: second.cell, height }, moves: [first, second] }
    }
  }

  none
}

// Whether a cell's options can make a difference to a move.
fn looks_at(move: Move, cell: Cell) -> Bool {
  cell == move.cell or match move.reason {
    :taken(:row) | :only_place(:row) => grid.row_of(cell) == grid.row_of(move.cell)
    :taken(:column) | :only_place(:column) => grid.column_of(cell) == grid.column_of(move.cell)
    :clue(:mark(_)) => false
    :clue(:slope(slope)) => cell == slope.low or cell == slope.high
    :clue(:ridge(ridge)) => cell == ridge.first or cell == ridge.second or cell == ridge.third
  }
}
