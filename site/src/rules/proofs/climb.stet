// Why two friends who follow a gentle mountain's hints can't get stuck.
part of climb

// Each hint gives a new height that will send, so play goes on until the two maps agree, and both
// hints say to use the radio. However they came to that, both friends are then on the summit.
pub proof fn gentle_hints_reach_the_summit(
  north: Climb,
  south: Climb,
  north_map: [Mark],
  south_map: [Mark],
) {
  require north.team == :north,
    south.team == :south,
    north.seed == south.seed,
    north.puzzle == south.puzzle
  require north.seed.grade() == :gentle, north.puzzle.is_gentle()
  require every mark: Mark { north_map.has(mark) == south_map.has(mark) }
  require every mark in north.shared() { north_map.has(mark) }
  require every mark in south.shared() { south_map.has(mark) }
  require north.hint(north_map) == :stalled, south.hint(south_map) == :stalled
  claim if sketch.is_at_summit(north, north_map) returns is_up { is_up }
  claim if sketch.is_at_summit(south, south_map) returns is_up { is_up }

  made = north.puzzle
  north_knows = short.chart_of(north.sheet(), north_map)
  south_knows = short.chart_of(south.sheet(), south_map)
  stalled_on_the_map(north, north_map, north_knows)
  stalled_on_the_map(south, south_map, south_knows)
  same_maps_same_chart(north_knows, south_knows, north_map, south_map, made.mountain, made.width())
  dead_end_is_the_whole_map(made, north_knows, north_map)

  // North has proved a whole map.
  whole_map_is_the_summit(north, north_map)

  // So has south.
  whole_map_is_the_summit(south, south_map)
}

// Whether a chart has this mountain's height in each cell that's shown, and every height in the
// rest.
spec fn is_chart_of(known: Chart, shown: [Mark], mountain: Heights, width: Width) -> Bool {
  every cell: Cell {
    known[cell]
      == if shown.has(Mark { cell, height: mountain[cell] }) {
        options.only(mountain[cell])
      } else {
        options.up_to(width)
      }
  }
}

proof fn stalled_on_the_map(side: Climb, shown: [Mark], known: Chart) {
  require side.seed.grade() == :gentle, side.hint(shown) == :stalled
  require every mark in side.shared() { shown.has(mark) }
  require known == short.chart_of(side.sheet(), shown)
  claim every mark in shown {
    side.can_prove(side.team, mark) and is_true(mark, side.puzzle)
  }

  claim is_chart_of(known, shown, side.puzzle.mountain, side.width())
  claim short.is_stalled(known, side.puzzle.sheet(side.team))

  prove every mark in shown { side.can_prove(side.team, mark) }
  prove side.seems_possible(side.team, side.puzzle.mountain)
  prove short.are_true(shown, side.puzzle.mountain)
  prove side.sheet().fits(side.puzzle.mountain)
  prove every mark: Mark {
    if side.sheet().clues.has(:mark(mark)) { shown.has(mark) }
  }

  short.fewer_clues_stall_too(known, side.puzzle.sheet(side.team), side.sheet())
}

proof fn same_maps_same_chart(
  a: Chart,
  b: Chart,
  a_map: [Mark],
  b_map: [Mark],
  mountain: Heights,
  width: Width,
) {
  require is_chart_of(a, a_map, mountain, width), is_chart_of(b, b_map, mountain, width)
  require every mark: Mark { a_map.has(mark) == b_map.has(mark) }
  claim a == b
}

proof fn dead_end_is_the_whole_map(made: Puzzle, known: Chart, shown: [Mark]) {
  require made.is_gentle(), is_chart_of(known, shown, made.mountain, made.width())
  require every mark in shown { is_true(mark, made) }
  require short.is_stalled(known, made.north), short.is_stalled(known, made.south)
  claim every cell: Cell {
    if grid.is_on_map(cell, made.width()) { shown.has(Mark { cell, height: made.mountain[cell] }) }
  }

  prove every cell: Cell {
    if grid.is_on_map(cell, made.width()) { made.mountain[cell] <= made.width() }
  }

  prove options.allows(known, made.mountain, made.width())
  prove options.is_within(known, options.blank_chart(made.width()))
  prove relay.is_dead_end(known, made.north, made.south, made.mountain)

  // A gentle puzzle has no dead end but the full map.
  prove solver.is_complete(known, made.width())
  prove every cell: Cell {
    if grid.is_on_map(cell, made.width()) {
      not options.has(known[cell], 1) or not options.has(known[cell], 2)
    }
  }
}

proof fn whole_map_is_the_summit(side: Climb, shown: [Mark]) {
  require every mark in shown { side.can_prove(side.team, mark) }
  require every cell: Cell {
    if grid.is_on_map(cell, side.width()) {
      shown.has(Mark { cell, height: side.puzzle.mountain[cell] })
    }
  }

  claim if sketch.is_at_summit(side, shown) returns is_up { is_up }

  prove every cell in grid.cells(side.width()) { sketch.height_at(shown, cell) is not none }
}
