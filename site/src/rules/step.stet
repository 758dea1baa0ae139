// The numbered steps of a hint, and their words.
import ./grid { Cell, Heights, Width }
import ./options { Chart }
import ./solver { Move }
import ./wording

// A move, and the chart just after it.
pub data Step { move: Move, chart: Chart }

// Makes each move in turn.
internal fn replay(take chart: Chart, moves: [Move], width: Width) -> List<Step> {
  claim result.size == moves.size and every step in result { moves.has(step.move) }
  claim every heights: Heights {
    if solver.are_fair(moves, heights, width) and options.allows(old chart, heights, width) {
      every step in result { options.allows(step.chart, heights, width) }
    }
  }

  var steps = List<Step>()
  for move in moves {
    invariant every heights: Heights {
      if solver.are_fair(moves, heights, width) and options.allows(old chart, heights, width) {
        options.allows(chart, heights, width)
          and every step in steps { options.allows(step.chart, heights, width) }
      }
    }

    solver.make(edit chart, move, width)
    steps.push(Step { move, chart })
  }

  steps
}

// Puts a step into a sentence.
pub fn Step.words(self) -> Text {
  cell = @move.cell
  name = grid.name(cell)
  left = one_of(options.list(@chart[cell]))
  match @move.reason {
    :taken(direction) => "The rest of {line_name(cell, direction)} leaves {name} only {left}."
    :only_place(direction) => "In {line_name(cell, direction)}, only {name} has room for a {left}."
    :clue(:mark(_)) => "{name} is known to be {left}."
    :clue(:slope(slope)) if cell == slope.high => {
      low = bound("at least", options.list(@chart[slope.low]))
      "{name} is higher than {grid.name(slope.low)}, which is {low}, so {name} is {left}."
    }
    :clue(:slope(slope)) => {
      high = bound("at most", options.list(@chart[slope.high]).reversed())
      "{name} is lower than {grid.name(slope.high)}, which is {high}, so {name} is {left}."
    }
    :clue(:ridge(ridge)) =>
      "For the ridge {ridge.name()} to total {ridge.total}, {name} has to be {left}."
  }
}

fn bound(phrase: Str, heights: [grid.Height]) -> Text {
  if heights.size == 1 { "{heights[0]}" } else { "{phrase} {heights[0]}" }
}

fn line_name(cell: Cell, direction: grid.Direction) -> Text {
  match direction {
    :row => "row {grid.row_of(cell) + 1}"
    :column => "column {grid.column_name(grid.column_of(cell))}"
  }
}

fn one_of(heights: [grid.Height]) -> Text {
  wording.listed(heights.map(height => "{height}"), "or")
}
