// A steep mountain's hint is a chain of the solver's moves, with none that it could do without.
import ./clues { Sheet }
import ./glance
import ./grid { Cell, Heights, Mark, Width }
import ./hints { Hint }
import ./options { Chart }
import ./solver { Move }
import ./step { replay }

// Of the cells that the solver settles, only this many of the first are compared.
const cells_compared = 8

internal fn find(sheet: Sheet, written: [Mark]) -> Hint {
  proved require hints.has_no_guess(written, sheet)
  claim result is not :unproved(_)
  claim if result is :reasoning(_, steps) {
    every step in steps { solver.is_from(step.move, sheet) }
  }

  claim every heights: Heights {
    if sheet.fits(heights) { hints.is_true(result, heights, sheet.width) }
  }

  claim every heights: Heights {
    if result is :stalled and sheet.fits(heights) {
      any chart: Chart {
        hints.is_out_of_finds(chart, written, sheet, :steep, heights)
      }
    }
  }

  known = sheet.marks() + written
  start = glance.at_a_glance(glance.chart_of(sheet, written), sheet.width)
  if solver.settled_marks(start, sheet.width).first_where(mark => not known.has(mark))
      is some(mark) {
    return :last_height(mark)
  }

  trail = useful_moves(start, solver.moves_for(sheet), sheet.width)
  (mark, moves) = shortest_route(start, trail, sheet.width) else {
    spec end = after_all(start, trail, sheet.width)
    prove every heights: Heights {
      if sheet.fits(heights) { hints.is_out_of_finds(end, written, sheet, :steep, heights) }
    } by {
      prove glance.are_true(written, heights)
      prove options.is_from_blank(start, sheet.width)
      prove options.is_from_blank(end, sheet.width)
    }

    return :stalled
  }

  :reasoning(mark, replay(start, moves, sheet.width))
}

// The chart after each of these moves in turn.
spec fn after_all(start: Chart, moves: [Move], width: Width) -> Chart {
  claim options.is_within(result, start)
  claim every cell: Cell {
    if every move in moves { move.cell != cell } { result[cell] == start[cell] }
  }

  claim every heights: Heights {
    if solver.are_fair(moves, heights, width) and options.allows(start, heights, width) {
      options.allows(result, heights, width)
    }
  }

  last = moves.last() else return start
  solver.after(after_all(start, moves[..moves.size - 1], width), last, width)
}

// Runs the solver, and lists the moves that crossed something off.
fn useful_moves(take chart: Chart, moves: [Move], width: Width) -> List<Move> {
  claim every move in result { moves.has(move) }
  claim every move in moves {
    solver.is_spent(move, after_all(old chart, result, width), width)
  }

  var trail = List<Move>()
  loop {
    invariant chart == after_all(old chart, trail, width)

    before = trail.size
    for done, move in moves {
      invariant chart == after_all(old chart, trail, width) and trail.size >= before
      invariant trail.size > before
        or every it in moves[..done] { solver.is_spent(it, chart, width) }

      if solver.make(edit chart, move, width) { trail.push(move) }
    }

    if trail.size == before { return trail }
  }
}

fn shortest_route(start: Chart, trail: [Move], width: Width) -> (Mark, List<Move>)? {
  claim if result is some((_, moves)) {
    every move in moves { trail.has(move) }
  }

  claim every heights: Heights {
    if result is some((mark, _))
        and solver.are_fair(trail, heights, width)
        and options.allows(start, heights, width) {
      heights[mark.cell] == mark.height
    }
  }

  claim if result is none { settles_no_more(after_all(start, trail, width), start) }

  var routes = List<(Mark, List<Move>)>()
  var chart = copy start
  for i, move in trail {
    invariant chart == after_all(start, trail[..i], width)
    invariant if routes.is_empty() { settles_no_more(chart, start) }
    invariant every heights: Heights {
      if solver.are_fair(trail, heights, width) and options.allows(start, heights, width) {
        options.allows(chart, heights, width)
          and every route in routes { heights[route.0.cell] == route.0.height }
      }
    }

    solver.make(edit chart, move, width)
    height = options.sole(chart[move.cell]) else continue
    routes.push(
      (Mark { cell: move.cell, height }, trimmed(start, trail[..i + 1], move.cell, width))
    )
    if routes.size == cells_compared { break }
  }

  routes.min_by(((_, moves)) => moves.size)
}

spec fn settles_no_more(chart: Chart, start: Chart) -> Bool {
  every cell: Cell {
    options.sole(chart[cell]) is none or chart[cell] == start[cell]
  }
}

// Drops each move that the target can be settled without.
fn trimmed(start: Chart, moves: [Move], target: Cell, width: Width) -> List<Move> {
  claim every move in result { moves.has(move) }

  var kept: List<Move> = copy moves
  for i in reverse 0..moves.size {
    dropped = kept.remove(i)
    if not settles(start, kept, target, width) { kept.insert(i, dropped) }
  }

  kept
}

fn settles(take chart: Chart, moves: [Move], target: Cell, width: Width) -> Bool {
  for move in moves { solver.make(edit chart, move, width) }
  options.sole(chart[target]) is not none
}
