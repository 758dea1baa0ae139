// Why a hint that says "may still need you" always has reports to name.
part of reporting

// At the summit, a hint asks for reports just when the partner may still need the player.
pub proof fn hints_ask_while_needed(side: Climb, shown: [Mark]) {
  require sketch.is_at_summit(side, shown)
  claim if reports_wanted(side, shown) returns wanted and side.can_partner_finish() returns can {
    wanted.is_empty() == can
  }

  (finds, shared, mountain) = (side.partner_finds(), side.shared(), side.puzzle.mountain)
  wanted = reports_wanted(side, shown)
  theirs = side.puzzle.sheet(side.team.partner()).knowing(shared)
  chart = side.seed.grade().solve(theirs)
  prove theirs.fits(mountain)
  prove side.seems_possible(side.team, mountain)
  prove every mark: Mark {
    shown.has(mark)
      == (grid.is_on_map(mark.cell, side.width()) and mountain[mark.cell] == mark.height)
  }

  prove every mark in shown {
    (shared.has(mark) or finds.has(mark)) == (options.sole(chart[mark.cell]) is not none)
  } by {
    grade.solve_is_the_limit(side.seed.grade(), theirs, chart, mountain, mark)
  }

  prove every cell: Cell {
    if grid.is_on_map(cell, side.width()) {
      wanted.has(Mark { cell, height: mountain[cell] }) == (options.sole(chart[cell]) is none)
    }
  }

  prove side.can_partner_finish() == solver.is_complete(chart, side.width())
  if wanted.first() is some(first) { prove wanted.has(first) }
}
