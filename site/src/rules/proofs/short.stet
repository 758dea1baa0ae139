// Why the search misses no short find, and why knowing more never loses one.
part of short

spec fn is_subset(fewer: options.Options, more: options.Options) -> Bool {
  every height: Height {
    if options.has(fewer, height) { options.has(more, height) }
  }
}

// With fewer options in the cells that a move looks at, it leaves no more than it did.
proof fn fewer_options_leave_fewer(a: Chart, b: Chart, move: Move, heights: Heights, width: Width) {
  require solver.is_fair(move, heights, width)
  require options.allows(a, heights, width), options.allows(b, heights, width)
  require every cell: Cell {
    if looks_at(move, cell) { is_subset(a[cell], b[cell]) }
  }

  claim is_subset(solver.left_by(a, move, width), solver.left_by(b, move, width))

  match move.reason {
    :taken(direction) => {
      prove every height: Height {
        if deductions.is_taken(b, move.cell, direction, width, height) {
          deductions.is_taken(a, move.cell, direction, width, height)
        }
      }
    }
    :only_place(direction) => {
      prove every height: Height {
        if deductions.has_other_place(a, move.cell, direction, width, height) {
          deductions.has_other_place(b, move.cell, direction, width, height)
        }
      }
    }
    :clue(clue) => {
      prove every height: Height {
        if deductions.can_meet(a, move.cell, height, clue) {
          deductions.can_meet(b, move.cell, height, clue)
        }
      }
    }
  }
}

proof fn move_keeps_the_order(a: Chart, b: Chart, move: Move, heights: Heights, width: Width) {
  require solver.is_fair(move, heights, width), options.allows(a, heights, width)
  require options.is_within(a, b)
  claim options.is_within(after(a, move, width), after(b, move, width))
  claim options.allows(after(a, move, width), heights, width)

  fewer_options_leave_fewer(a, b, move, heights, width)
}

proof fn glance_keeps_the_order(a: Chart, b: Chart, heights: Heights, width: Width) {
  require grid.is_mountain(heights, width), options.allows(a, heights, width)
  require options.is_within(a, b)
  claim options.is_within(at_a_glance(a, width), at_a_glance(b, width))

  prove options.allows(b, heights, width)
  prove every cell: Cell, direction: grid.Direction, height: Height {
    if grid.is_on_map(cell, width) and deductions.is_taken(b, cell, direction, width, height) {
      deductions.is_taken(a, cell, direction, width, height)
    }
  }
}

proof fn knowing_more_loses_no_find(
  more: Chart,
  known: Chart,
  moves: [Move],
  cell: Cell,
  heights: Heights,
  width: Width,
) {
  require is_possible(heights, more, moves, width), options.is_within(more, known)
  require grid.is_on_map(cell, width), follows(known, moves, cell, width)
  claim follows(more, moves, cell, width)

  glance_keeps_the_order(more, known, heights, width)
  (a, b) = (at_a_glance(more, width), at_a_glance(known, width))
  prove every first: Move, second: Move {
    if moves.has(first) and moves.has(second) and is_settled_by(known, first, second, cell, width) {
      is_settled_by(more, first, second, cell, width)
    }
  } by {
    move_keeps_the_order(a, b, first, heights, width)
    move_keeps_the_order(after(a, first, width), after(b, first, width), second, heights, width)
  }
}

// Whether none of the moves that look at the first one's cell would then settle their own.
spec fn leads_nowhere(start: Chart, first: Move, moves: [Move], width: Width) -> Bool {
  every second in moves {
    if looks_at(second, first.cell) {
      options.sole(solver.left_by(after(start, first, width), second, width)) is none
    }
  }
}

// The search skips a move on a settled cell, a first move that does nothing, and a second that
// doesn't look at the first's cell. None of those pairs settles a cell.
proof fn no_pair_is_missed(
  start: Chart,
  open: [Move],
  first: Move,
  second: Move,
  cell: Cell,
  heights: Heights,
  width: Width,
) {
  require solver.is_fair(first, heights, width), solver.is_fair(second, heights, width)
  require options.allows(start, heights, width), options.sole(start[cell]) is none
  require open.has(first) or options.sole(start[first.cell]) is not none
  require open.has(second) or options.sole(start[second.cell]) is not none
  require every move in open {
    options.sole(solver.left_by(start, move, width)) is none
      and (solver.left_by(start, move, width) == start[move.cell]
        or leads_nowhere(start, move, open, width))
  }

  claim options.sole(after(after(start, first, width), second, width)[cell]) is none

  middle = after(start, first, width)
  if cell == second.cell {
    if not open.has(first)
        or solver.left_by(start, first, width) == start[first.cell]
        or not looks_at(second, first.cell) {
      fewer_options_leave_fewer(start, middle, second, heights, width)
    }
  }
}

// A height that's on a true sheet is settled.
pub proof fn marks_are_settled(sheet: Sheet, known: Chart, heights: Heights, mark: Mark) {
  require sheet.fits(heights), options.allows(known, heights, sheet.width)
  require is_stalled(known, sheet), sheet.clues.has(:mark(mark))
  claim options.sole(known[mark.cell]) == mark.height

  move = Move { cell: mark.cell, reason: :clue(:mark(mark)) }
  prove solver.is_allowed(move, sheet) and solver.is_fair(move, heights, sheet.width)
  prove is_settled_by(known, move, move, mark.cell, sheet.width)
}

pub proof fn known_heights_are_no_help(known: Chart, sheet: Sheet, more: Sheet, heights: Heights) {
  require is_stalled(known, sheet), options.allows(known, heights, sheet.width)
  require more.fits(heights), sheet.fits(heights), more.width == sheet.width
  require every clue in more.clues {
    sheet.clues.has(clue) or clue is :mark(mark) and options.sole(known[mark.cell]) == mark.height
  }

  claim is_stalled(known, more)

  prove every cell: Cell, first: Move, second: Move {
    if is_open(known, cell, sheet.width)
        and solver.is_allowed(first, more)
        and solver.is_allowed(second, more) {
      not is_settled_by(known, first, second, cell, sheet.width)
    }
  } by {
    width = sheet.width
    start = at_a_glance(known, width)
    prove solver.is_fair(first, heights, width) and solver.is_fair(second, heights, width)

    // A move that the first sheet doesn't allow is on a settled cell, and changes nothing.
    if not solver.is_allowed(first, sheet) {
      prove options.sole(start[first.cell]) is not none
      settled_cell_stays(start, first, heights, width)
      if solver.is_allowed(second, sheet) {
        one_move_settles_nothing(known, sheet, second, cell, heights)
      } else {
        prove second.cell != cell
      }
    } else if not solver.is_allowed(second, sheet) {
      prove second.cell != cell
      one_move_settles_nothing(known, sheet, first, cell, heights)
    }
  }
}

proof fn settled_cell_stays(chart: Chart, move: Move, heights: Heights, width: Width) {
  require solver.is_fair(move, heights, width), options.allows(chart, heights, width)
  require options.sole(chart[move.cell]) is not none
  claim after(chart, move, width) == chart

  prove solver.left_by(chart, move, width) == chart[move.cell]
}

proof fn one_move_settles_nothing(
  known: Chart,
  sheet: Sheet,
  move: Move,
  cell: Cell,
  heights: Heights,
) {
  require is_stalled(known, sheet), options.allows(known, heights, sheet.width)
  require solver.is_allowed(move, sheet), solver.is_fair(move, heights, sheet.width)
  require is_open(known, cell, sheet.width)
  claim options.sole(after(at_a_glance(known, sheet.width), move, sheet.width)[cell]) is none

  start = at_a_glance(known, sheet.width)
  prove not is_settled_by(known, move, move, cell, sheet.width)
  move_keeps_the_order(start, start, move, heights, sheet.width)
}

pub proof fn stalled_moves_are_spent(known: Chart, sheet: Sheet, moves: [Move]) {
  require is_stalled(known, sheet), every move in moves { solver.is_allowed(move, sheet) }
  claim are_spent(moves, known, sheet.width)
}

proof fn spent_moves_stall(known: Chart, sheet: Sheet, moves: [Move]) {
  require are_spent(moves, known, sheet.width)
  require every move: Move {
    if solver.is_allowed(move, sheet) { moves.has(move) }
  }

  claim is_stalled(known, sheet)
}
