// Why more clues never lose a height, on either grade.
part of grade

pub proof fn fewer_clues_stall_too(
  grade: Grade,
  chart: Chart,
  fewer: Sheet,
  more: Sheet,
  heights: Heights,
) {
  require grade.is_stalled(chart, more, heights), more.includes(fewer)
  claim grade.is_stalled(chart, fewer, heights)
}

pub proof fn stalled_moves_are_spent(
  grade: Grade,
  chart: Chart,
  sheet: Sheet,
  moves: [Move],
  heights: Heights,
) {
  require grade.is_stalled(chart, sheet, heights)
  require every move in moves { solver.is_allowed(move, sheet) }
  claim match grade {
    :gentle => short.is_possible(heights, chart, moves, sheet.width)
      and short.are_spent(moves, chart, sheet.width)
    :steep => solver.are_spent(moves, chart, heights, sheet.width)
  }

  if grade == :gentle { short.stalled_moves_are_spent(chart, sheet, moves) }
}
