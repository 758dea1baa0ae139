// A mountain and its two sheets. `accept` is the only way to make one.
import ./certainty
import ./clues { Sheet, Team }
import ./grade { Grade }
import ./grid { Cell, Height, Heights, Mark, Width }
import ./options { Chart }
import ./relay
import ./solver

pub type Puzzle {
  pub readonly mountain: Heights,
  pub readonly north: Sheet,
  pub readonly south: Sheet,
}
  claim @north.width == @south.width
  claim @north.fits(@mountain) and @south.fits(@mountain)
  // North sees no ridges, and south sees no slopes.
  claim every clue in @north.clues { clue is not :ridge(_) }
  claim every clue in @south.clues { clue is not :slope(_) }
  // The solver stalls on either sheet alone, and finishes after several exchanges.
  claim stalls(@north) and stalls(@south)
  claim solver.is_complete(relay.play(@north, @south, :steep).chart, @north.width)
  claim relay.play(@north, @south, :steep).exchanges.size >= 3
  claim every team: Team { relay.play(@north, @south, :steep).unlocks(team) >= 2 }
  claim relay.play(@north, @south, :steep).exchanges[1..].count(it => it.from_north > 0) >= 2
  claim relay.play(@north, @south, :steep).exchanges[1..].count(it => it.from_south > 0) >= 2
  claim has_no_dead_end(@north, @south, :steep, @mountain)
  // Neither player begins by waiting for the other.
  claim can_open(@north, @south) and can_open(@south, @north)
  // Even a player who outthinks the solver needs a partner.
  claim fits_another(@north, @mountain) and fits_another(@south, @mountain)
  claim has_open_cell(@north) and has_open_cell(@south)
  // Nobody has to guess, since no other mountain fits both sheets.
  claim every other: Heights, cell: Cell {
    if @north.fits(other) and @south.fits(other) and grid.is_on_map(cell, @north.width) {
      other[cell] == @mountain[cell]
    }
  }

// Whatever they found first, the two never both run out of reasoning before the map is full.
pub spec fn has_no_dead_end(north: Sheet, south: Sheet, grade: Grade, mountain: Heights) -> Bool {
  every north_end: Chart, south_end: Chart, cell: Cell {
    if relay.is_dead_end(north_end, south_end, north, south, grade, mountain)
        and grid.is_on_map(cell, north.width) {
      options.sole(north_end[cell]) is not none
    }
  }
}

spec fn fits_another(sheet: Sheet, mountain: Heights) -> Bool {
  any other: Heights, cell: Cell {
    sheet.fits(other) and grid.is_on_map(cell, sheet.width) and other[cell] != mountain[cell]
  }
}

// Whether the solver, with no move left to make, still has two heights for some cell.
spec fn has_open_cell(sheet: Sheet) -> Bool {
  chart = solver.solve(sheet)
  solver.is_stalled(chart, sheet) and any cell: Cell, low: Height, high: Height {
    grid.is_on_map(cell, sheet.width)
      and low < high
      and options.has(chart[cell], low)
      and options.has(chart[cell], high)
  }
}

// Whether the solver gets a height from this sheet alone that it can't get from the partner's.
spec fn can_open(sheet: Sheet, partner: Sheet) -> Bool {
  any cell: Cell {
    grid.is_on_map(cell, sheet.width)
      and options.sole(solver.solve(sheet)[cell]) is not none
      and options.sole(solver.solve(partner)[cell]) is none
  }
}

pub const min_unlocks = 2
pub const max_tents = 3

// Returns none unless these sheets make a puzzle that needs both teams, again and again.
pub fn accept(mountain: Heights, north: Sheet, south: Sheet) -> Puzzle? {
  claim if result is some(made) {
    made.mountain == mountain and made.north == north and made.south == south
  }

  if north.width != south.width or not north.fits(mountain) or not south.fits(mountain) {
    return none
  }

  if north.clues.any(clue => clue is :ridge(_)) or south.clues.any(clue => clue is :slope(_)) {
    return none
  }

  if not stalls(north) or not stalls(south) { return none }

  if not leaves_doubt(north, mountain) or not leaves_doubt(south, mountain) { return none }

  played = relay.play(north, south, :steep)
  if not solver.is_complete(played.chart, north.width) { return none }
  if played.unlocks(:north) < min_unlocks or played.unlocks(:south) < min_unlocks { return none }

  // Neither player should begin by waiting for the other.
  opening = played.exchanges[0]
  if opening.from_north == 0 or opening.from_south == 0 { return none }

  // The solver left each cell one height, and never crossed off one that a fitting mountain has.
  prove every cell: Cell {
    if grid.is_on_map(cell, north.width) { options.sole(played.chart[cell]) == mountain[cell] }
  }

  Puzzle { mountain, north, south }
}

// So each team knows the other's tents, without seeing its sheet.
pub spec fn Puzzle.has_same_tents(self) -> Bool {
  every mark: Mark {
    @north.clues.has(:mark(mark)) == @south.clues.has(:mark(mark))
  }
}

// What a gentle puzzle has, besides all that any puzzle has.
pub spec fn Puzzle.is_gentle(self) -> Bool {
  played = relay.play(@north, @south, :gentle)
  solver.is_complete(played.chart, @width())
    and played.exchanges.first() is some(opening)
    and opening.from_north > 0
    and opening.from_south > 0
    and @north.marks() == @south.marks()
    and @north.marks().size <= max_tents
    and has_no_dead_end(@north, @south, :gentle, @mountain)
}

// Returns none unless `accept` takes these sheets, and short finds are enough for them too.
pub fn accept_gentle(mountain: Heights, north: Sheet, south: Sheet) -> Puzzle? {
  claim if result is some(made) { made.is_gentle() and accept(mountain, north, south) == made }

  made = try accept(mountain, north, south)
  if north.marks() != south.marks() or north.marks().size > max_tents { return none }

  played = relay.play(north, south, :gentle)
  opening = try played.exchanges.first()
  if opening.from_north == 0 or opening.from_south == 0 { return none }
  if solver.is_complete(played.chart, north.width) { made } else { none }
}

fn stalls(sheet: Sheet) -> Bool { not solver.is_complete(solver.solve(sheet), sheet.width) }

// A person may be cleverer than the solver, so each sheet must really fit another mountain too.
fn leaves_doubt(sheet: Sheet, mountain: Heights) -> Bool {
  claim if sheet.fits(mountain) { result == fits_another(sheet, mountain) }

  grid.cells(sheet.width)
    .any(cell => not certainty.is_proved(sheet, Mark { cell, height: mountain[cell] }))
}

pub fn Puzzle.width(self) -> Width { @north.width }

pub fn Puzzle.marks(self) -> List<Mark> {
  grid.cells(@width()).map(cell => Mark { cell, height: @mountain[cell] })
}

// Every row has a highest cell, and the one that's nearest the middle of the map gets the flag.
pub fn Puzzle.summit(self) -> Cell {
  peaks = grid.cells(@width()).filter(cell => @mountain[cell] == @width())
  peaks.min_by(
    cell => grid.off_center(grid.row_of(cell), @width())
      + grid.off_center(grid.column_of(cell), @width())
  ) else panic("every row has a peak")
}

pub fn Puzzle.sheet(self, team: Team) -> Sheet {
  match team {
    :north => @north
    :south => @south
  }
}
