// Why two friends who follow the hints can't get stuck, even if they report no spare height.
part of climb

// Play goes on until both hints say to use the radio, every report has been entered, and whatever
// is left to report is spare. However they came to that, both friends are then on the summit.
pub proof fn spares_need_no_report(
  north: Climb,
  south: Climb,
  north_map: [Mark],
  south_map: [Mark],
) {
  require are_partners(north, south), north.puzzle.has_same_tents()
  require every report in north.log { south.log.any(other => other.mark == report.mark) }
  require every report in south.log { north.log.any(other => other.mark == report.mark) }
  require every mark in north.shared() { north_map.has(mark) }
  require every mark in south.shared() { south_map.has(mark) }
  require north.hint(north_map) == :stalled, south.hint(south_map) == :stalled

  // A height may be spare as it is below the summit, or as it is at the summit.
  require is_among(north_map, north.shared(), north.common_finds(), north.partner_finds())
  require is_among(south_map, south.shared(), south.common_finds(), south.partner_finds())
  claim if sketch.is_at_summit(north, north_map) returns is_up { is_up }
  claim if sketch.is_at_summit(south, south_map) returns is_up { is_up }

  partner_has_the_spares(north, south, north_map, south_map)
  partner_has_the_spares(south, north, south_map, north_map)
  hints_reach_the_summit(north, south, north_map, south_map)
}

// The same if the two maps agree, whatever was reported.
pub proof fn hints_reach_the_summit(
  north: Climb,
  south: Climb,
  north_map: [Mark],
  south_map: [Mark],
) {
  require are_partners(north, south)
  require every mark: Mark { north_map.has(mark) == south_map.has(mark) }
  require every mark in north.shared() { north_map.has(mark) }
  require every mark in south.shared() { south_map.has(mark) }
  require north.hint(north_map) == :stalled, south.hint(south_map) == :stalled
  claim if sketch.is_at_summit(north, north_map) returns is_up { is_up }
  claim if sketch.is_at_summit(south, south_map) returns is_up { is_up }

  stalled_on_the_map(north, north_map)
  stalled_on_the_map(south, south_map)
  prove every north_end: Chart, south_end: Chart, cell: Cell {
    if own_clues_stop_at(north_end, north, north_map)
        and own_clues_stop_at(south_end, south, south_map)
        and grid.is_on_map(cell, north.width()) {
      north_map.has(Mark { cell, height: north.puzzle.mountain[cell] })
    }
  } by {
    made = north.puzzle
    grade = north.seed.grade()
    prove relay.is_dead_end(north_end, south_end, made.north, made.south, grade, made.mountain)
    prove puzzle.has_no_dead_end(made.north, made.south, grade, made.mountain)
  }

  // North has proved a whole map.
  whole_map_is_the_summit(north, north_map)

  // So has south.
  whole_map_is_the_summit(south, south_map)
}

pub spec fn are_partners(north: Climb, south: Climb) -> Bool {
  north.team == :north
    and south.team == :south
    and north.seed == south.seed
    and north.puzzle == south.puzzle
    and (north.seed.grade() == :steep or north.puzzle.is_gentle())
}

spec fn is_among(marks: [Mark], first: [Mark], second: [Mark], third: [Mark]) -> Bool {
  every mark in marks { first.has(mark) or second.has(mark) or third.has(mark) }
}

// Whether a team's own clues get no further than a chart, which has settled just what's shown.
spec fn own_clues_stop_at(chart: Chart, side: Climb, shown: [Mark]) -> Bool {
  mountain = side.puzzle.mountain
  side.seed.grade().is_stalled(chart, side.puzzle.sheet(side.team), mountain) and every cell: Cell {
    if grid.is_on_map(cell, side.width()) {
      (options.sole(chart[cell]) is not none) == shown.has(Mark { cell, height: mountain[cell] })
    }
  }
}

proof fn stalled_on_the_map(side: Climb, shown: [Mark]) {
  require side.hint(shown) == :stalled, every mark in side.shared() { shown.has(mark) }
  claim every mark in shown {
    side.can_prove(side.team, mark) and is_true(mark, side.puzzle)
  }

  claim any chart: Chart { own_clues_stop_at(chart, side, shown) }

  (sheet, mountain) = (side.sheet(), side.puzzle.mountain)
  prove side.seems_possible(side.team, mountain)
  prove every mark: Mark {
    if sheet.clues.has(:mark(mark)) { shown.has(mark) }
  }

  prove every chart: Chart {
    if hints.is_out_of_finds(chart, shown, sheet, side.seed.grade(), mountain) {
      own_clues_stop_at(chart, side, shown)
    }
  } by {
    own = side.puzzle.sheet(side.team)
    grade.fewer_clues_stall_too(side.seed.grade(), chart, own, sheet, mountain)
  }
}

proof fn partner_has_the_spares(side: Climb, partner: Climb, shown: [Mark], theirs: [Mark]) {
  require side.seed == partner.seed, side.puzzle == partner.puzzle
  require partner.team == side.team.partner()
  require side.puzzle.has_same_tents()
  require every report in side.log { partner.log.any(other => other.mark == report.mark) }
  require is_among(shown, side.shared(), side.common_finds(), side.partner_finds())
  require partner.hint(theirs) == :stalled, every mark in partner.shared() { theirs.has(mark) }
  claim every mark in shown { theirs.has(mark) }

  stalled_on_the_map(partner, theirs)
  prove every mark in side.shared() { theirs.has(mark) }
  own = side.puzzle.sheet(partner.team)
  told = own.knowing(side.shared())
  prove every chart: Chart {
    if own_clues_stop_at(chart, partner, theirs) {
      side.seed.grade().is_stalled(chart, told, side.puzzle.mountain)
    }
  } by {
    grade.known_heights_are_no_help(side.seed.grade(), chart, own, told, side.puzzle.mountain)
  }
}

proof fn whole_map_is_the_summit(side: Climb, shown: [Mark]) {
  require every mark in shown { side.can_prove(side.team, mark) }
  require every cell: Cell {
    if grid.is_on_map(cell, side.width()) {
      shown.has(Mark { cell, height: side.puzzle.mountain[cell] })
    }
  }

  claim if sketch.is_at_summit(side, shown) returns is_up { is_up }

  prove every cell in grid.cells(side.width()) { sketch.height_at(shown, cell) is not none }
}
