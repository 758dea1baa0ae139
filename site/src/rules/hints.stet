// Finds the shortest piece of reasoning that settles one more cell. Nothing here is ever given the
// mountain or the partner's sheet, so a hint has no way to give them away.
import ./certainty
import ./clues { Sheet }
import ./glance
import ./grade { Grade }
import ./grid { Cell, Heights, Mark, Width }
import ./options { Chart }
import ./short
import ./solver { Move }
import ./wording

// A move, and the chart just after it.
pub data Step { move: Move, chart: Chart }

pub type Hint =
  // A height that the player has written down doesn't follow from what they know.
  | unproved(Mark)
  // Every other height is already in this cell's row or column.
  | last_height(Mark)
  | reasoning(mark: Mark, steps: List<Step>)
  | stalled

// The cell that a hint is about.
pub fn Hint.cell(self) -> Cell? {
  match self {
    :unproved(mark) | :last_height(mark) | :reasoning(mark, _) => mark.cell
    :stalled => none
  }
}

// Of the cells that the solver settles, only this many of the first are compared.
const cells_compared = 8

pub fn find(sheet: Sheet, written: [Mark], grade: Grade) -> Hint {
  claim if grade == :gentle and result is :reasoning(_, steps) { steps.size <= 2 }
  claim if result is :reasoning(_, steps) {
    every step in steps { solver.is_from(step.move, sheet) }
  }

  // A hint is true of every mountain that fits the sheet, and so is each of its steps.
  claim every heights: Heights {
    if sheet.fits(heights) { is_true(result, heights, sheet.width) }
  }

  // A gentle hint gives a new height whenever there's a short find.
  claim every heights: Heights {
    if grade == :gentle and sheet.fits(heights) {
      match result {
        :last_height(mark) | :reasoning(mark, _) => grid.is_on_map(mark.cell, sheet.width)
          and not written.has(mark)
          and not sheet.clues.has(:mark(mark))
        :stalled => short.is_stalled(glance.chart_of(sheet, written), sheet)
        :unproved(_) => true
      }
    }
  }

  // On either grade, it sends a player to the radio only when their reasoning would give no more.
  claim every heights: Heights {
    if result is :stalled and sheet.fits(heights) {
      any chart: Chart { is_out_of_finds(chart, written, sheet, grade, heights) }
    }
  }

  // Any guess is pointed out first.
  claim result is :unproved(_) or every mark in written { certainty.is_proved(sheet, mark) }

  // A player is never told to erase a height that they have proved.
  claim if result is :unproved(mark)
      and sheet.is_on_map()
      and grid.is_on_map(mark.cell, sheet.width) {
    written.has(mark) and certainty.is_in_doubt(sheet, mark)
  }

  if written.first_where(mark => not certainty.is_proved(sheet, mark)) is some(guess) {
    return :unproved(guess)
  }

  if grade == :gentle {
    chart = glance.chart_of(sheet, written)
    hint = short_hint(sheet, chart)
    prove every heights: Heights {
      if hint is :stalled and sheet.fits(heights) {
        is_out_of_finds(chart, written, sheet, grade, heights)
      }
    }

    return hint
  }

  known = sheet.marks() + written
  start = glance.at_a_glance(glance.chart_of(sheet, written), sheet.width)
  if solver.settled_marks(start, sheet.width).first_where(mark => not known.has(mark))
      is some(mark) {
    return :last_height(mark)
  }

  trail = useful_moves(start, solver.moves_for(sheet), sheet.width)
  (mark, moves) = shortest_route(start, trail, sheet.width) else {
    spec end = after_all(start, trail, sheet.width)
    prove every heights: Heights {
      if sheet.fits(heights) { is_out_of_finds(end, written, sheet, grade, heights) }
    } by {
      prove glance.are_true(written, heights)
      prove options.is_from_blank(start, sheet.width)
      prove options.is_from_blank(end, sheet.width)
    }

    return :stalled
  }

  :reasoning(mark, replay(start, moves, sheet.width))
}

// Whether a player stalls at a chart that has settled just the heights on their sheet and their
// map.
pub spec fn is_out_of_finds(
  chart: Chart,
  written: [Mark],
  sheet: Sheet,
  grade: Grade,
  heights: Heights,
) -> Bool {
  grade.is_stalled(chart, sheet, heights) and every cell: Cell {
    mark = Mark { cell, height: heights[cell] }
    if grid.is_on_map(cell, sheet.width) {
      (options.sole(chart[cell]) is not none) == (sheet.clues.has(:mark(mark)) or written.has(mark))
    }
  }
}

// The chart after each of these moves in turn.
spec fn after_all(start: Chart, moves: [Move], width: Width) -> Chart {
  claim options.is_within(result, start)
  claim every cell: Cell {
    if every move in moves { move.cell != cell } { result[cell] == start[cell] }
  }

  claim every heights: Heights {
    if solver.are_fair(moves, heights, width) and options.allows(start, heights, width) {
      options.allows(result, heights, width)
    }
  }

  last = moves.last() else return start
  solver.after(after_all(start, moves[..moves.size - 1], width), last, width)
}

spec fn is_true(hint: Hint, heights: Heights, width: Width) -> Bool {
  match hint {
    :last_height(mark) => heights[mark.cell] == mark.height
    :reasoning(mark, steps) => heights[mark.cell] == mark.height
      and every step in steps { options.allows(step.chart, heights, width) }
    :unproved(_) | :stalled => true
  }
}

fn short_hint(sheet: Sheet, known: Chart) -> Hint {
  claim result is not :unproved(_)
  claim if result is :reasoning(_, steps) {
    steps.size <= 2 and every step in steps { solver.is_from(step.move, sheet) }
  }

  claim every heights: Heights {
    if sheet.fits(heights) and options.allows(known, heights, sheet.width) {
      is_true(result, heights, sheet.width)
        and if result.cell() is some(cell) {
          glance.is_open(known, cell, sheet.width)
        } else {
          short.is_stalled(known, sheet)
        }
    }
  }

  found = short.next(known, solver.moves_for(sheet), sheet.width) else return :stalled
  if found.moves.is_empty() { return :last_height(found.mark) }
  :reasoning(found.mark, replay(glance.at_a_glance(known, sheet.width), found.moves, sheet.width))
}

// Runs the solver, and lists the moves that crossed something off.
fn useful_moves(take chart: Chart, moves: [Move], width: Width) -> List<Move> {
  claim every move in result { moves.has(move) }
  claim every move in moves {
    solver.is_spent(move, after_all(old chart, result, width), width)
  }

  var trail = List<Move>()
  loop {
    invariant chart == after_all(old chart, trail, width)

    before = trail.size
    for done, move in moves {
      invariant chart == after_all(old chart, trail, width) and trail.size >= before
      invariant trail.size > before
        or every it in moves[..done] { solver.is_spent(it, chart, width) }

      if solver.make(edit chart, move, width) { trail.push(move) }
    }

    if trail.size == before { return trail }
  }
}

fn shortest_route(start: Chart, trail: [Move], width: Width) -> (Mark, List<Move>)? {
  claim if result is some((_, moves)) {
    every move in moves { trail.has(move) }
  }

  claim every heights: Heights {
    if result is some((mark, _))
        and solver.are_fair(trail, heights, width)
        and options.allows(start, heights, width) {
      heights[mark.cell] == mark.height
    }
  }

  claim if result is none { settles_no_more(after_all(start, trail, width), start) }

  var routes = List<(Mark, List<Move>)>()
  var chart = copy start
  for i, move in trail {
    invariant chart == after_all(start, trail[..i], width)
    invariant if routes.is_empty() { settles_no_more(chart, start) }
    invariant every heights: Heights {
      if solver.are_fair(trail, heights, width) and options.allows(start, heights, width) {
        options.allows(chart, heights, width)
          and every route in routes { heights[route.0.cell] == route.0.height }
      }
    }

    solver.make(edit chart, move, width)
    height = options.sole(chart[move.cell]) else continue
    routes.push(
      (Mark { cell: move.cell, height }, trimmed(start, trail[..i + 1], move.cell, width))
    )
    if routes.size == cells_compared { break }
  }

  routes.min_by(((_, moves)) => moves.size)
}

spec fn settles_no_more(chart: Chart, start: Chart) -> Bool {
  every cell: Cell {
    options.sole(chart[cell]) is none or chart[cell] == start[cell]
  }
}

// Drops each move that the target can be settled without.
fn trimmed(start: Chart, moves: [Move], target: Cell, width: Width) -> List<Move> {
  claim every move in result { moves.has(move) }

  var kept: List<Move> = copy moves
  for i in reverse 0..moves.size {
    dropped = kept.remove(i)
    if not settles(start, kept, target, width) { kept.insert(i, dropped) }
  }

  kept
}

fn settles(take chart: Chart, moves: [Move], target: Cell, width: Width) -> Bool {
  for move in moves { solver.make(edit chart, move, width) }
  options.sole(chart[target]) is not none
}

fn replay(take chart: Chart, moves: [Move], width: Width) -> List<Step> {
  claim result.size == moves.size and every step in result { moves.has(step.move) }
  claim every heights: Heights {
    if solver.are_fair(moves, heights, width) and options.allows(old chart, heights, width) {
      every step in result { options.allows(step.chart, heights, width) }
    }
  }

  var steps = List<Step>()
  for move in moves {
    invariant every heights: Heights {
      if solver.are_fair(moves, heights, width) and options.allows(old chart, heights, width) {
        options.allows(chart, heights, width)
          and every step in steps { options.allows(step.chart, heights, width) }
      }
    }

    solver.make(edit chart, move, width)
    steps.push(Step { move, chart })
  }

  steps
}

// Puts a step into a sentence.
pub fn Step.words(self) -> Text {
  cell = @move.cell
  name = grid.name(cell)
  left = one_of(options.list(@chart[cell]))
  match @move.reason {
    :taken(direction) => "The rest of {line_name(cell, direction)} leaves {name} only {left}."
    :only_place(direction) => "In {line_name(cell, direction)}, only {name} has room for a {left}."
    :clue(:mark(_)) => "{name} is known to be {left}."
    :clue(:slope(slope)) if cell == slope.high => {
      low = bound("at least", options.list(@chart[slope.low]))
      "{name} is higher than {grid.name(slope.low)}, which is {low}, so {name} is {left}."
    }
    :clue(:slope(slope)) => {
      high = bound("at most", options.list(@chart[slope.high]).reversed())
      "{name} is lower than {grid.name(slope.high)}, which is {high}, so {name} is {left}."
    }
    :clue(:ridge(ridge)) =>
      "For the ridge {ridge.name()} to total {ridge.total}, {name} has to be {left}."
  }
}

fn bound(phrase: Str, heights: [grid.Height]) -> Text {
  if heights.size == 1 { "{heights[0]}" } else { "{phrase} {heights[0]}" }
}

fn line_name(cell: Cell, direction: grid.Direction) -> Text {
  match direction {
    :row => "row {grid.row_of(cell) + 1}"
    :column => "column {grid.column_name(grid.column_of(cell))}"
  }
}

fn one_of(heights: [grid.Height]) -> Text {
  wording.listed(heights.map(height => "{height}"), "or")
}
