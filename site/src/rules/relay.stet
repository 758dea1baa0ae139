// Plays out a whole climb with the solver on both sides, or at the gentle grade with short finds.
// Each team works until it stalls, and then they exchange every height that they have proved.
import ./clues { Sheet, Team }
import ./grade { Grade }
import ./grid { Cell, Heights }
import ./options { Chart }
import ./short
import ./solver

// How many heights each team has to tell the other, once both have stalled.
pub data Exchange { from_north: Size, from_south: Size }

// `chart` is where both teams stand once neither has anything left to tell.
pub data Relay { exchanges: List<Exchange>, chart: Chart }

pub fn play(north: Sheet, south: Sheet, grade: Grade = :steep) -> Relay {
  require north.width == south.width
  claim every heights: Heights {
    if north.fits(heights) and south.fits(heights) {
      options.allows(result.chart, heights, north.width)
    }
  }

  claim if result.exchanges.first() is some(opening) { is_opening(opening, north, south, grade) }
  claim every exchange in result.exchanges { exchange.from_north + exchange.from_south > 0 }

  // Any other order of finds and reports gets as far, if it goes on until both teams are stalled.
  claim every heights: Heights, known: Chart {
    if grade == :gentle and is_dead_end(known, north, south, heights) {
      options.is_within(known, result.chart)
    }
  }

  width = north.width
  north_moves = solver.moves_for(north)
  south_moves = solver.moves_for(south)
  prove every heights: Heights, known: Chart {
    if is_dead_end(known, north, south, heights) {
      short.is_possible(heights, known, north_moves, width)
        and short.are_spent(north_moves, known, width)
        and short.is_possible(heights, known, south_moves, width)
        and short.are_spent(south_moves, known, width)
    }
  } by {
    // This only makes the proof quicker.
    short.stalled_moves_are_spent(known, north, north_moves)

    // So does this.
    short.stalled_moves_are_spent(known, south, south_moves)
  }

  var north_chart = options.blank_chart(width), south_chart = options.blank_chart(width)
  var exchanges = List<Exchange>()
  loop {
    invariant every heights: Heights {
      if north.fits(heights) and south.fits(heights) {
        options.allows(north_chart, heights, width) and options.allows(south_chart, heights, width)
      }
    }

    invariant every heights: Heights, known: Chart {
      if grade == :gentle and is_dead_end(known, north, south, heights) {
        options.is_within(known, north_chart) and options.is_within(known, south_chart)
      }
    }

    invariant if exchanges.first() is some(opening) {
      is_opening(opening, north, south, grade)
    } else {
      north_chart == options.blank_chart(width) and south_chart == options.blank_chart(width)
    }

    grade.settle(edit north_chart, north_moves, width)
    grade.settle(edit south_chart, south_moves, width)
    from_north = tell(north_chart, edit south_chart)
    from_south = tell(south_chart, edit north_chart)
    if from_north == 0 and from_south == 0 { return Relay { exchanges, chart: north_chart } }
    exchanges.push(Exchange { from_north, from_south })
  }
}

// Whether both teams know these true heights, and neither has a short find left.
pub spec fn is_dead_end(known: Chart, north: Sheet, south: Sheet, heights: Heights) -> Bool {
  north.fits(heights)
    and south.fits(heights)
    and options.allows(known, heights, north.width)
    and options.is_within(known, options.blank_chart(north.width))
    and short.is_stalled(known, north)
    and short.is_stalled(known, south)
}

// Whether each team has news just if, working alone, it settles a cell that the other doesn't.
spec fn is_opening(exchange: Exchange, north: Sheet, south: Sheet, grade: Grade) -> Bool {
  (exchange.from_north > 0) == has_news(grade.solve(north), grade.solve(south))
    and (exchange.from_south > 0) == has_news(grade.solve(south), grade.solve(north))
}

// Whether the speaker has settled a cell that the listener hasn't.
spec fn has_news(speaker: Chart, listener: Chart) -> Bool {
  any cell: Cell { is_news(speaker, listener, cell) }
}

spec fn is_news(speaker: Chart, listener: Chart, cell: Cell) -> Bool {
  options.sole(speaker[cell]) is not none and options.sole(listener[cell]) is none
}

// Passes on the speaker's settled heights, and returns how many were news to the listener.
fn tell(speaker: Chart, edit listener: Chart) -> Size {
  claim every cell: Cell {
    listener[cell]
      == if is_news(speaker, old listener, cell) { speaker[cell] } else { (old listener)[cell] }
  }

  claim result == range_list(0, grid.max_cells).count(cell => is_news(speaker, old listener, cell))
  claim (result > 0) == has_news(speaker, old listener)

  var news = 0
  for cell, left in speaker {
    if options.sole(left) is not none and options.sole(listener[cell]) is none {
      listener[cell] = left
      news += 1
    }
  }

  news
}

// How many times a team got going again after an exchange, and proved something that the other
// team couldn't. The first exchange only carries what each proved alone, so it doesn't count.
pub fn Relay.unlocks(self, team: Team) -> Size {
  if @exchanges.is_empty() { return 0 }
  @exchanges[1..].count(exchange => exchange.news_from(team) > 0)
}

pub fn Exchange.news_from(self, team: Team) -> Size {
  match team {
    :north => @from_north
    :south => @from_south
  }
}
