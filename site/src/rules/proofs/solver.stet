// Why the order of the solver's moves makes no difference.
part of solver

// A move that's no use to someone who knows more can't cross off a height that they still have.
proof fn spent_move_takes_nothing_more(
  more: Chart,
  chart: Chart,
  move: Move,
  heights: Heights,
  width: Width,
) {
  require is_fair(move, heights, width), options.allows(more, heights, width)
  require is_spent(move, more, width), options.is_within(more, chart)
  claim every height: Height {
    if options.has(more[move.cell], height) { options.has(left_by(chart, move, width), height) }
  }

  match move.reason {
    :taken(direction) => {
      prove every height: Height {
        if deductions.is_taken(chart, move.cell, direction, width, height) {
          deductions.is_taken(more, move.cell, direction, width, height)
        }
      }
    }
    :only_place(direction) => {
      prove every height: Height {
        if deductions.has_other_place(more, move.cell, direction, width, height) {
          deductions.has_other_place(chart, move.cell, direction, width, height)
        }
      }
    }
    :clue(clue) => {
      prove every height: Height {
        if deductions.can_meet(more, move.cell, height, clue) {
          deductions.can_meet(chart, move.cell, height, clue)
        }
      }
    }
  }
}
