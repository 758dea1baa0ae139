// How long a chain of reasoning a mountain asks for.
import ./clues { Sheet }
import ./grid { Heights, Mark, Width }
import ./options { Chart }
import ./short
import ./solver { Move }

part proofs/grade

pub type Grade = gentle | steep

// Whether a sheet and a chart are true of these heights, and a grade's reasoning gets no further.
pub spec fn Grade.is_stalled(self, chart: Chart, sheet: Sheet, heights: Heights) -> Bool {
  sheet.fits(heights)
    and options.allows(chart, heights, sheet.width)
    and options.is_from_blank(chart, sheet.width)
    and match self {
      :gentle => short.is_stalled(chart, sheet)
      :steep => solver.is_stalled(chart, sheet)
    }
}

// Whether a player has a height by the time that they stall, whatever order they reason in.
pub spec fn Grade.leads_to(self, sheet: Sheet, mark: Mark, heights: Heights) -> Bool {
  grid.is_on_map(mark.cell, sheet.width) and every chart: Chart {
    if @is_stalled(chart, sheet, heights) { options.sole(chart[mark.cell]) == mark.height }
  }
}

// Returns the chart at which a player stalls, if they do only the reasoning that a grade asks for.
pub fn Grade.solve(self, sheet: Sheet) -> Chart {
  claim every heights: Heights {
    if sheet.fits(heights) { options.allows(result, heights, sheet.width) }
  }

  claim every heights: Heights, mark: Mark {
    if sheet.fits(heights) and sheet.clues.has(:mark(mark)) {
      options.sole(result[mark.cell]) == mark.height
    }
  }

  claim every heights: Heights {
    if sheet.fits(heights) { @is_stalled(result, sheet, heights) }
  }

  // Nobody stalls any sooner, whatever order they reason in.
  claim every heights: Heights, other: Chart {
    if @is_stalled(other, sheet, heights) { options.is_within(other, result) }
  }

  chart = match self {
    :gentle => short.solve(sheet)
    :steep => solver.solve(sheet)
  }

  prove every heights: Heights, other: Chart {
    if @is_stalled(other, sheet, heights) { options.is_within(other, chart) }
  } by {
    stalled_moves_are_spent(self, other, sheet, solver.moves_for(sheet), heights)
  }

  prove every heights: Heights, mark: Mark {
    if sheet.fits(heights) and sheet.clues.has(:mark(mark)) {
      options.sole(chart[mark.cell]) == mark.height
    }
  } by {
    match self {
      :gentle => short.marks_are_settled(sheet, chart, heights, mark)
      :steep => solver.marks_are_settled(sheet, chart, heights, mark)
    }
  }

  chart
}

// The same, going on from where the player last stalled.
pub fn Grade.settle(self, edit chart: Chart, moves: [Move], width: Width) {
  match self {
    :gentle => short.settle(edit chart, moves, width)
    :steep => solver.settle(edit chart, moves, width)
  }
}

// Lists the new heights that a player gets from a sheet and some known ones.
pub fn Grade.finds(self, sheet: Sheet, known: [Mark]) -> List<Mark> {
  spec given = sheet.knowing(known)
  claim every heights: Heights, mark: Mark {
    if given.fits(heights) {
      result.has(mark) == (@leads_to(given, mark, heights) and not known.has(mark))
        and if result.has(mark) { heights[mark.cell] == mark.height }
    }
  }

  // So does anyone who has all of that, and more.
  claim every heights: Heights, more: Sheet, mark: Mark {
    if more.includes(given) and result.has(mark) { @leads_to(more, mark, heights) }
  }

  reached = @solve(sheet.knowing(known))
  prove every heights: Heights, more: Sheet, chart: Chart {
    if more.includes(given) and @is_stalled(chart, more, heights) {
      options.is_within(chart, reached)
    }
  } by {
    fewer_clues_stall_too(self, chart, given, more, heights)
  }

  solver.settled_marks(reached, sheet.width).filter(mark => not known.has(mark))
}
