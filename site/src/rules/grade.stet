// How long a chain of reasoning a mountain asks for.
import ./clues { Sheet }
import ./grid { Heights, Mark, Width }
import ./options { Chart }
import ./short
import ./solver { Move }

pub type Grade = gentle | steep

// Returns the chart at which a player stalls, if they do only the reasoning that a grade asks for.
pub fn Grade.solve(self, sheet: Sheet) -> Chart {
  claim every heights: Heights {
    if sheet.fits(heights) { options.allows(result, heights, sheet.width) }
  }

  claim every heights: Heights, mark: Mark {
    if sheet.fits(heights) and sheet.clues.has(:mark(mark)) {
      options.sole(result[mark.cell]) == mark.height
    }
  }

  chart = match self {
    :gentle => short.solve(sheet)
    :steep => solver.solve(sheet)
  }

  prove every heights: Heights, mark: Mark {
    if sheet.fits(heights) and sheet.clues.has(:mark(mark)) {
      options.sole(chart[mark.cell]) == mark.height
    }
  } by {
    match self {
      :gentle => short.marks_are_settled(sheet, chart, heights, mark)
      :steep => solver.marks_are_settled(sheet, chart, heights, mark)
    }
  }

  chart
}

// The same, going on from where the player last stalled.
pub fn Grade.settle(self, edit chart: Chart, moves: [Move], width: Width) {
  match self {
    :gentle => short.settle(edit chart, moves, width)
    :steep => solver.settle(edit chart, moves, width)
  }
}
