// Why two friends who follow the hints both finish. The promise comes first, and the rest is its
// steps.
part of reporting

// Play goes on until neither hint gives a height or asks for a report, and every report has been
// entered. However they came to that, both friends are then on the summit.
pub proof fn hints_strand_nobody(north: Climb, south: Climb, north_map: [Mark], south_map: [Mark]) {
  require are_partners(north, south), north.puzzle.has_same_tents()
  require has_heard_all(north, south), has_heard_all(south, north)
  require is_stalled(north, north_map), reports_wanted(north, north_map).is_empty()
  require is_stalled(south, south_map), reports_wanted(south, south_map).is_empty()

  // No proof says that the searches for spare heights end.
  require north.common_finds() returns _, north.partner_finds() returns _
  require south.common_finds() returns _, south.partner_finds() returns _
  claim if arrival.arrive(north, north_map) returns end { end is not none }
  claim if arrival.arrive(south, south_map) returns end { end is not none }

  // Each has all that's on the other's map, and two maps that agree can't both stall unfinished.
  partner_has_the_map(north, south, north_map, south_map)
  partner_has_the_map(south, north, south_map, north_map)
  same_maps_are_finished(north, south, north_map, south_map)
}

spec fn are_partners(north: Climb, south: Climb) -> Bool {
  north.team == :north
    and south.team == :south
    and north.seed == south.seed
    and north.puzzle == south.puzzle
    and (north.seed.grade() == :steep or north.puzzle.is_gentle())
}

// Whether the listener's log has every height that the speaker's does.
spec fn has_heard_all(listener: Climb, speaker: Climb) -> Bool {
  every report in speaker.log { listener.log.any(other => other.mark == report.mark) }
}

// Whether a map shows all that's shared, and a hint has no height to add to it.
spec fn is_stalled(side: Climb, shown: [Mark]) -> Bool {
  side.hint(shown) returns _
    and side.shared() returns _
    and side.hint(shown) == :stalled
    and every mark in side.shared() { shown.has(mark) }
}

// A stalled partner has been told each height, or has worked it out. It makes no difference whether
// a height is spare as it is below the summit, or as it is at the summit.
proof fn partner_has_the_map(side: Climb, partner: Climb, shown: [Mark], theirs: [Mark]) {
  require side.seed == partner.seed, side.puzzle == partner.puzzle
  require partner.team == side.team.partner(), side.puzzle.has_same_tents()
  require has_heard_all(partner, side), is_stalled(partner, theirs)
  require are_shared_or_spare(shown, side.shared(), side.common_finds(), side.partner_finds())
  claim every mark in shown { theirs.has(mark) }

  stalled_on_the_map(partner, theirs)
  prove every mark in side.shared() { theirs.has(mark) }
  own = side.puzzle.sheet(partner.team)
  told = own.knowing(side.shared())
  prove every chart: Chart {
    if own_clues_stop_at(chart, partner, theirs) {
      side.seed.grade().is_stalled(chart, told, side.puzzle.mountain)
    }
  } by {
    prove told.fits(side.puzzle.mountain)
    prove every mark in side.shared() { options.sole(chart[mark.cell]) == mark.height }
    grade.known_heights_are_no_help(side.seed.grade(), chart, own, told, side.puzzle.mountain)
  }
}

spec fn are_shared_or_spare(
  shown: [Mark],
  shared: [Mark],
  spare_below: [Mark],
  spare_at_summit: [Mark],
) -> Bool {
  every mark in shown {
    shared.has(mark) or spare_below.has(mark) or spare_at_summit.has(mark)
  }
}

// Otherwise they'd be at a dead end, and `puzzle.accept` takes no puzzle that has one.
proof fn same_maps_are_finished(north: Climb, south: Climb, north_map: [Mark], south_map: [Mark]) {
  require are_partners(north, south), is_stalled(north, north_map), is_stalled(south, south_map)
  require every mark: Mark { north_map.has(mark) == south_map.has(mark) }
  claim if sketch.is_at_summit(north, north_map) returns is_up { is_up }
  claim if sketch.is_at_summit(south, south_map) returns is_up { is_up }

  stalled_on_the_map(north, north_map)
  stalled_on_the_map(south, south_map)
  prove every north_end: Chart, south_end: Chart, cell: Cell {
    if own_clues_stop_at(north_end, north, north_map)
        and own_clues_stop_at(south_end, south, south_map)
        and grid.is_on_map(cell, north.width()) {
      north_map.has(Mark { cell, height: north.puzzle.mountain[cell] })
    }
  } by {
    made = north.puzzle
    grade = north.seed.grade()
    prove relay.is_dead_end(north_end, south_end, made.north, made.south, grade, made.mountain)
    prove puzzle.has_no_dead_end(made.north, made.south, grade, made.mountain)
  }

  // North has proved a whole map.
  whole_map_is_the_summit(north, north_map)

  // So has south.
  whole_map_is_the_summit(south, south_map)
}

// Whether a team's own clues get no further than a chart, which has settled just what's shown.
spec fn own_clues_stop_at(chart: Chart, side: Climb, shown: [Mark]) -> Bool {
  mountain = side.puzzle.mountain
  side.seed.grade().is_stalled(chart, side.puzzle.sheet(side.team), mountain) and every cell: Cell {
    if grid.is_on_map(cell, side.width()) {
      (options.sole(chart[cell]) is not none) == shown.has(Mark { cell, height: mountain[cell] })
    }
  }
}

proof fn stalled_on_the_map(side: Climb, shown: [Mark]) {
  require is_stalled(side, shown)
  claim every mark in shown {
    side.can_prove(side.team, mark) and side.puzzle.mountain[mark.cell] == mark.height
  }

  claim any chart: Chart { own_clues_stop_at(chart, side, shown) }

  (sheet, mountain) = (side.sheet(), side.puzzle.mountain)
  prove side.seems_possible(side.team, mountain)
  prove every mark: Mark {
    if sheet.clues.has(:mark(mark)) { shown.has(mark) }
  }

  prove every chart: Chart {
    if hints.is_out_of_finds(chart, shown, sheet, side.seed.grade(), mountain) {
      own_clues_stop_at(chart, side, shown)
    }
  } by {
    own = side.puzzle.sheet(side.team)
    grade.fewer_clues_stall_too(side.seed.grade(), chart, own, sheet, mountain)
  }
}

proof fn whole_map_is_the_summit(side: Climb, shown: [Mark]) {
  require every mark in shown { side.can_prove(side.team, mark) }
  require every cell: Cell {
    if grid.is_on_map(cell, side.width()) {
      shown.has(Mark { cell, height: side.puzzle.mountain[cell] })
    }
  }

  claim if sketch.is_at_summit(side, shown) returns is_up { is_up }

  prove every cell in grid.cells(side.width()) { sketch.height_at(shown, cell) is not none }
}
