// Plays out a whole climb with the solver on both sides, or at the gentle grade with short finds.
// Each team works until it stalls, and then they exchange every height that they have proved.
import ./clues { Sheet, Team }
import ./grade { Grade, stalled_moves_are_spent }
import ./grid { Cell, Heights }
import ./options { Chart }
import ./solver

// How many heights each team has to tell the other, once both have stalled.
pub data Exchange { from_north: Size, from_south: Size }

// `chart` is where both teams stand once neither has anything left to tell.
pub data Relay { exchanges: List<Exchange>, chart: Chart }

pub fn play(north: Sheet, south: Sheet, grade: Grade) -> Relay {
  require north.width == south.width
  claim every heights: Heights {
    if north.fits(heights) and south.fits(heights) {
      options.allows(result.chart, heights, north.width)
    }
  }

  claim if result.exchanges.first() is some(opening) { is_opening(opening, north, south, grade) }
  claim every exchange in result.exchanges { exchange.from_north + exchange.from_south > 0 }

  // Any other order of finds and reports gets as far, if it goes on until both teams are stalled.
  claim every heights: Heights, north_end: Chart, south_end: Chart {
    if is_dead_end(north_end, south_end, north, south, grade, heights) {
      options.is_within(north_end, result.chart)
    }
  }

  width = north.width
  north_moves = solver.moves_for(north)
  south_moves = solver.moves_for(south)
  prove every heights: Heights, north_end: Chart, south_end: Chart {
    if is_dead_end(north_end, south_end, north, south, grade, heights) {
      grade.are_spent(north_moves, north_end, heights, width)
        and grade.are_spent(south_moves, south_end, heights, width)
    }
  } by {
    stalled_moves_are_spent(grade, north_end, north, north_moves, heights)
    stalled_moves_are_spent(grade, south_end, south, south_moves, heights)
  }

  var north_chart = options.blank_chart(width), south_chart = options.blank_chart(width)
  var exchanges = List<Exchange>()
  loop {
    invariant every heights: Heights {
      if north.fits(heights) and south.fits(heights) {
        options.allows(north_chart, heights, width) and options.allows(south_chart, heights, width)
      }
    }

    invariant every heights: Heights, north_end: Chart, south_end: Chart {
      if is_dead_end(north_end, south_end, north, south, grade, heights) {
        options.is_within(north_end, north_chart) and options.is_within(south_end, south_chart)
      }
    }

    invariant if exchanges.first() is some(opening) {
      is_opening(opening, north, south, grade)
    } else {
      north_chart == options.blank_chart(width) and south_chart == options.blank_chart(width)
    }

    grade.settle(edit north_chart, north_moves, width)
    prove every heights: Heights, north_end: Chart, south_end: Chart {
      if is_dead_end(north_end, south_end, north, south, grade, heights) {
        options.is_within(north_end, north_chart)
      }
    } by {
      prove grade.are_spent(north_moves, north_end, heights, width)
    }

    grade.settle(edit south_chart, south_moves, width)
    prove every heights: Heights, north_end: Chart, south_end: Chart {
      if is_dead_end(north_end, south_end, north, south, grade, heights) {
        options.is_within(south_end, south_chart)
      }
    } by {
      prove grade.are_spent(south_moves, south_end, heights, width)
    }

    prove every heights: Heights, north_end: Chart, south_end: Chart {
      if is_dead_end(north_end, south_end, north, south, grade, heights) {
        not has_news_for(north_chart, south_end) and not has_news_for(south_chart, north_end)
      }
    } by {
      known_heights_are_no_news(north_chart, north_end, south_end, heights, width)
      known_heights_are_no_news(south_chart, south_end, north_end, heights, width)
    }

    from_north = tell(north_chart, edit south_chart)
    from_south = tell(south_chart, edit north_chart)
    if from_north == 0 and from_south == 0 { return Relay { exchanges, chart: north_chart } }
    exchanges.push(Exchange { from_north, from_south })
  }
}

// Whether both teams have stalled with the same heights settled, so neither has any to tell.
pub spec fn is_dead_end(
  north_end: Chart,
  south_end: Chart,
  north: Sheet,
  south: Sheet,
  grade: Grade,
  heights: Heights,
) -> Bool {
  grade.is_stalled(north_end, north, heights)
    and grade.is_stalled(south_end, south, heights)
    and every cell: Cell {
      options.sole(north_end[cell]) == options.sole(south_end[cell])
    }
}

// Whether the speaker has settled a cell at which the listener has any other height left.
spec fn has_news_for(speaker: Chart, listener: Chart) -> Bool {
  any cell: Cell {
    options.sole(speaker[cell]) is not none
      and options.sole(listener[cell]) != options.sole(speaker[cell])
  }
}

// A team that's on its way to a dead end has nothing to tell a partner who is already there.
proof fn known_heights_are_no_news(
  chart: Chart,
  own_end: Chart,
  partners_end: Chart,
  heights: Heights,
  width: grid.Width,
) {
  require options.is_within(own_end, chart), options.allows(own_end, heights, width)
  require options.is_from_blank(own_end, width)
  require every cell: Cell {
    options.sole(own_end[cell]) == options.sole(partners_end[cell])
  }

  claim not has_news_for(chart, partners_end)

  prove every cell: Cell {
    grid.is_on_map(cell, width) or (options.has(chart[cell], 1) and options.has(chart[cell], 2))
  }
}

// Whether each team has news just if, working alone, it settles a cell that the other doesn't.
spec fn is_opening(exchange: Exchange, north: Sheet, south: Sheet, grade: Grade) -> Bool {
  (exchange.from_north > 0) == has_news(grade.solve(north), grade.solve(south))
    and (exchange.from_south > 0) == has_news(grade.solve(south), grade.solve(north))
}

// Whether the speaker has settled a cell that the listener hasn't.
spec fn has_news(speaker: Chart, listener: Chart) -> Bool {
  any cell: Cell { is_news(speaker, listener, cell) }
}

spec fn is_news(speaker: Chart, listener: Chart, cell: Cell) -> Bool {
  options.sole(speaker[cell]) is not none and options.sole(listener[cell]) is none
}

// Passes on the speaker's settled heights, and returns how many were news to the listener.
fn tell(speaker: Chart, edit listener: Chart) -> Size {
  claim every cell: Cell {
    listener[cell]
      == if is_news(speaker, old listener, cell) { speaker[cell] } else { (old listener)[cell] }
  }

  claim result == range_list(0, grid.max_cells).count(cell => is_news(speaker, old listener, cell))
  claim (result > 0) == has_news(speaker, old listener)

  var news = 0
  for cell, left in speaker {
    if options.sole(left) is not none and options.sole(listener[cell]) is none {
      listener[cell] = left
      news += 1
    }
  }

  news
}

// How many times a team got going again after an exchange, and proved something that the other
// team couldn't. The first exchange only carries what each proved alone, so it doesn't count.
pub fn Relay.unlocks(self, team: Team) -> Size {
  if @exchanges.is_empty() { return 0 }
  @exchanges[1..].count(exchange => exchange.news_from(team) > 0)
}

pub fn Exchange.news_from(self, team: Team) -> Size {
  match team {
    :north => @from_north
    :south => @from_south
  }
}
