// Why the reports that the hints ask for are enough.
part of arrival

// Play goes on until neither hint gives a height or asks for a report, and every report has been
// entered. However they came to that, both friends are then on the summit.
pub proof fn hints_strand_nobody(north: Climb, south: Climb, north_map: [Mark], south_map: [Mark]) {
  require climb.are_partners(north, south), north.puzzle.has_same_tents()
  require every report in north.log { south.log.any(other => other.mark == report.mark) }
  require every report in south.log { north.log.any(other => other.mark == report.mark) }
  require every mark in north.shared() { north_map.has(mark) }
  require every mark in south.shared() { south_map.has(mark) }
  require north.hint(north_map) == :stalled, reports_wanted(north, north_map).is_empty()
  require south.hint(south_map) == :stalled, reports_wanted(south, south_map).is_empty()

  // No proof says that the searches for spare heights end.
  require north.common_finds() returns _, north.partner_finds() returns _
  require south.common_finds() returns _, south.partner_finds() returns _
  claim if arrive(north, north_map) returns end { end is not none }
  claim if arrive(south, south_map) returns end { end is not none }

  climb.spares_need_no_report(north, south, north_map, south_map)
}

// At the summit, a hint asks for reports just when the partner may still need the player.
pub proof fn hints_ask_while_needed(side: Climb, shown: [Mark]) {
  require sketch.is_at_summit(side, shown)
  claim if reports_wanted(side, shown) returns wanted and side.can_partner_finish() returns can {
    wanted.is_empty() == can
  }

  (finds, shared, mountain) = (side.partner_finds(), side.shared(), side.puzzle.mountain)
  wanted = reports_wanted(side, shown)
  theirs = side.puzzle.sheet(side.team.partner()).knowing(shared)
  chart = side.seed.grade().solve(theirs)
  prove theirs.fits(mountain)
  prove side.seems_possible(side.team, mountain)
  prove every mark: Mark {
    shown.has(mark)
      == (grid.is_on_map(mark.cell, side.width()) and mountain[mark.cell] == mark.height)
  }

  prove every mark in shown {
    (shared.has(mark) or finds.has(mark)) == (options.sole(chart[mark.cell]) is not none)
  } by {
    grade.solve_is_the_limit(side.seed.grade(), theirs, chart, mountain, mark)
  }

  prove every cell: Cell {
    if grid.is_on_map(cell, side.width()) {
      wanted.has(Mark { cell, height: mountain[cell] }) == (options.sole(chart[cell]) is none)
    }
  }

  prove side.can_partner_finish() == solver.is_complete(chart, side.width())
  if wanted.first() is some(first) { prove wanted.has(first) }
}
