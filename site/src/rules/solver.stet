// A solver that reasons as a person does. It crosses off heights a cell at a time, and never
// guesses, so it stalls when no single rule can cross off any more.
import ./clues { Clue, Sheet }
import ./deductions
import ./grid { Cell, Direction, Height, Heights, Mark, Width }
import ./options { Chart, Options }

part proofs/solver

pub type Reason = taken(Direction) | only_place(Direction) | clue(Clue)

// One way to narrow the options of one cell.
pub data Move { cell: Cell, reason: Reason }

// Whether every one of these moves rests on something that's true of these heights.
pub spec fn are_fair(moves: [Move], heights: Heights, width: Width) -> Bool {
  every move in moves { is_fair(move, heights, width) }
}

pub spec fn is_fair(move: Move, heights: Heights, width: Width) -> Bool {
  grid.is_mountain(heights, width)
    and grid.is_on_map(move.cell, width)
    and if move.reason is :clue(clue) { clue.is_true(heights, width) } else { true }
}

// Whether a move needs no clue but those on this sheet.
pub spec fn is_from(move: Move, sheet: Sheet) -> Bool {
  if move.reason is :clue(clue) { sheet.clues.has(clue) } else { true }
}

// Whether a move has nothing left to cross off.
pub spec fn is_spent(move: Move, chart: Chart, width: Width) -> Bool {
  left = chart[move.cell]
  match move.reason {
    :taken(direction) => every height: Height {
      if options.has(left, height) {
        not deductions.is_taken(chart, move.cell, direction, width, height)
      }
    }
    :only_place(direction) => every height in 1..=width {
      if not deductions.has_other_place(chart, move.cell, direction, width, height) {
        left == options.nothing or options.sole(left) is not none
      }
    }
    :clue(clue) => every height: Height {
      if options.has(left, height) { deductions.can_meet(chart, move.cell, height, clue) }
    }
  }
}

// Whether these moves and this chart are true of these heights, and none of the moves would help.
pub spec fn are_spent(moves: [Move], chart: Chart, heights: Heights, width: Width) -> Bool {
  are_fair(moves, heights, width)
    and options.allows(chart, heights, width)
    and every move in moves { is_spent(move, chart, width) }
}

// Whether a move is about one of a clue's own cells, or about a line through a cell of the map.
pub spec fn is_allowed(move: Move, sheet: Sheet) -> Bool {
  if move.reason is :clue(clue) {
    sheet.clues.has(clue) and clue.cells().has(move.cell)
  } else {
    grid.is_on_map(move.cell, sheet.width)
  }
}

// Whether no move that the sheet allows would help.
pub spec fn is_stalled(chart: Chart, sheet: Sheet) -> Bool {
  every move: Move {
    if is_allowed(move, sheet) { is_spent(move, chart, sheet.width) }
  }
}

// Lists every move that a sheet allows.
pub fn moves_for(sheet: Sheet) -> List<Move> {
  claim every move in result { is_from(move, sheet) }
  claim every move: Move { result.has(move) == is_allowed(move, sheet) }

  claim every heights: Heights {
    if sheet.fits(heights) { are_fair(result, heights, sheet.width) }
  }

  var moves = List<Move>()
  for done, clue in sheet.clues {
    invariant every earlier in sheet.clues[..done] {
      every cell in earlier.cells() { moves.has(Move { cell, reason: :clue(earlier) }) }
    }

    for cell in clue.cells() { moves.push(Move { cell, reason: :clue(clue) }) }
  }

  cells = grid.cells(sheet.width)
  for done, cell in cells {
    invariant every earlier in cells[..done], direction: Direction {
      moves.has(Move { cell: earlier, reason: :taken(direction) })
        and moves.has(Move { cell: earlier, reason: :only_place(direction) })
    }

    for direction in Direction.all {
      moves.push(Move { cell, reason: :taken(direction) })
      moves.push(Move { cell, reason: :only_place(direction) })
    }
  }

  moves
}

// Makes moves until none of them helps.
pub fn settle(edit chart: Chart, moves: [Move], width: Width) {
  claim every heights: Heights {
    if are_fair(moves, heights, width) and options.allows(old chart, heights, width) {
      options.allows(chart, heights, width)
    }
  }

  claim every move in moves { is_spent(move, chart, width) }
  claim options.is_within(chart, old chart)
  claim every cell: Cell {
    if every move in moves { move.cell != cell } { chart[cell] == (old chart)[cell] }
  }

  // The order of the moves makes no difference. Whoever knew as much, and has run out of them, has
  // all that this does.
  claim every heights: Heights, other: Chart {
    if are_spent(moves, other, heights, width) and options.is_within(other, old chart) {
      options.is_within(other, chart)
    }
  }

  var has_changed = true
  while has_changed {
    has_changed = false
    for move in moves {
      prove every heights: Heights, other: Chart {
        if are_spent(moves, other, heights, width) and options.is_within(other, chart) {
          every height: Height {
            if options.has(other[move.cell], height) {
              options.has(left_by(chart, move, width), height)
            }
          }
        }
      } by {
        spent_move_takes_nothing_more(other, chart, move, heights, width)
      }

      if make(edit chart, move, width) { has_changed = true }
    }
  }
}

// Returns whether the move crossed anything off.
pub fn make(edit chart: Chart, move: Move, width: Width) -> ignorable Bool {
  claim every heights: Heights {
    if is_fair(move, heights, width) and options.allows(old chart, heights, width) {
      options.allows(chart, heights, width)
    }
  }

  claim if not result { chart == old chart and is_spent(move, chart, width) }
  claim options.is_within(chart, old chart)

  before = chart[move.cell]
  chart[move.cell] = left_by(chart, move, width)
  chart[move.cell] != before
}

// The chart as a move would leave it.
pub fn after(take chart: Chart, move: Move, width: Width) -> Chart {
  chart[move.cell] = left_by(chart, move, width)
  chart
}

// The options that a move would leave its cell.
pub fn left_by(chart: Chart, move: Move, width: Width) -> Options {
  claim every heights: Heights {
    if is_fair(move, heights, width) and options.allows(chart, heights, width) {
      options.has(result, heights[move.cell])
    }
  }

  claim every height: Height {
    if options.has(result, height) { options.has(chart[move.cell], height) }
  }

  options.both(chart[move.cell], permitted(chart, move, width))
}

// Returns the chart at which the solver stalls.
pub fn solve(sheet: Sheet) -> Chart {
  // The solver never crosses off a height that some mountain could have.
  claim every heights: Heights {
    if sheet.fits(heights) { options.allows(result, heights, sheet.width) }
  }

  // It stops only when no move helps.
  claim is_stalled(result, sheet)
  claim every cell: Cell {
    if sheet.is_on_map() and not grid.is_on_map(cell, sheet.width) {
      result[cell] == options.up_to(sheet.width)
    }
  }

  var chart = options.blank_chart(sheet.width)
  settle(edit chart, moves_for(sheet), sheet.width)
  chart
}

// A height that's on a true sheet is settled.
pub proof fn marks_are_settled(sheet: Sheet, chart: Chart, heights: Heights, mark: Mark) {
  require sheet.fits(heights), options.allows(chart, heights, sheet.width)
  require is_stalled(chart, sheet), sheet.clues.has(:mark(mark))
  claim options.sole(chart[mark.cell]) == mark.height

  prove is_spent(Move { cell: mark.cell, reason: :clue(:mark(mark)) }, chart, sheet.width)
}

// Lists the cells that have just one height left.
pub fn settled_marks(chart: Chart, width: Width) -> List<Mark> {
  claim every mark: Mark {
    result.has(mark)
      == (grid.is_on_map(mark.cell, width) and options.sole(chart[mark.cell]) == mark.height)
  }

  grid.cells(width)
    .filter_map(cell => options.sole(chart[cell]).map(height => Mark { cell, height }))
}

pub fn is_complete(chart: Chart, width: Width) -> Bool {
  claim result == every cell: Cell {
    if grid.is_on_map(cell, width) { options.sole(chart[cell]) is not none }
  }

  grid.cells(width).all(cell => options.sole(chart[cell]) is not none)
}

fn permitted(chart: Chart, move: Move, width: Width) -> Options {
  match move.reason {
    :taken(direction) => deductions.untaken(chart, move.cell, direction, width)
    :only_place(direction) => deductions.only_place(chart, move.cell, direction, width)
    :clue(clue) => deductions.by_clue(chart, move.cell, clue, width)
  }
}
