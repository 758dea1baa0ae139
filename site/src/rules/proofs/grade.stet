// Why more clues never lose a height, on either grade.
part of grade

pub proof fn fewer_clues_stall_too(
  grade: Grade,
  chart: Chart,
  fewer: Sheet,
  more: Sheet,
  heights: Heights,
) {
  require grade.is_stalled(chart, more, heights), more.includes(fewer)
  claim grade.is_stalled(chart, fewer, heights)
}

// What `short.settle` and `solver.settle` each ask of someone who has run out of moves.
pub spec fn Grade.are_spent(
  self,
  moves: [Move],
  chart: Chart,
  heights: Heights,
  width: Width,
) -> Bool {
  match self {
    :gentle =>
      short.is_possible(heights, chart, moves, width) and short.are_spent(moves, chart, width)
    :steep => solver.are_spent(moves, chart, heights, width)
  }
}

pub proof fn stalled_moves_are_spent(
  grade: Grade,
  chart: Chart,
  sheet: Sheet,
  moves: [Move],
  heights: Heights,
) {
  require grade.is_stalled(chart, sheet, heights)
  require every move in moves { solver.is_allowed(move, sheet) }
  claim grade.are_spent(moves, chart, heights, sheet.width)

  if grade == :gentle { short.stalled_moves_are_spent(chart, sheet, moves) }
}

// Being told a height that's already settled is no help.
pub proof fn known_heights_are_no_help(
  grade: Grade,
  chart: Chart,
  sheet: Sheet,
  more: Sheet,
  heights: Heights,
) {
  require grade.is_stalled(chart, sheet, heights), more.fits(heights), more.width == sheet.width
  require every clue in more.clues {
    sheet.clues.has(clue) or clue is :mark(mark) and options.sole(chart[mark.cell]) == mark.height
  }

  claim grade.is_stalled(chart, more, heights)

  if grade == :gentle { short.known_heights_are_no_help(chart, sheet, more, heights) }
}

// A player is sure to get just the heights that `solve` settles.
pub proof fn solve_is_the_limit(
  grade: Grade,
  sheet: Sheet,
  chart: Chart,
  heights: Heights,
  mark: Mark,
) {
  require sheet.fits(heights), chart == grade.solve(sheet)
  require grid.is_on_map(mark.cell, sheet.width), heights[mark.cell] == mark.height
  claim grade.leads_to(sheet, mark, heights) == (options.sole(chart[mark.cell]) is not none)

  prove grade.is_stalled(chart, sheet, heights)
  prove every other: Chart {
    if grade.is_stalled(other, sheet, heights) { options.is_within(other, chart) }
  }
}
