// Ways to write cells, clues, mountains and climbs in tests.
import random
import ./climb { Climb, Report }
import ./clues { Clue, Ridge, Sheet, Slope, Team }
import ./generator
import ./grade { Grade }
import ./grid { Cell, Height, Heights, Mark }
import ./novice
import ./puzzle
import ./seed
import ./solver
import ./terrain

pub fn at(name: Str) -> Cell {
  grid.cells(6).first_where(cell => grid.name(cell) == name) else panic("no such cell")
}

pub fn mark(name: Str, height: Height) -> Mark { Mark { cell: at(name), height } }
pub fn tent(name: Str, height: Height) -> Clue { :mark(mark(name, height)) }
pub fn slope(low: Str, high: Str) -> Clue { :slope(Slope { low: at(low), high: at(high) }) }

// Reads a path such as "A1 A2 B2".
pub fn ridge(path: Str, total: clues.Total) -> Clue {
  cells = path.words().list().map(name => at(name))
  :ridge(Ridge { first: cells[0], second: cells[1], third: cells.get(2), total })
}

// Reads rows such as "1234 2143 3412 4321".
pub fn heights_of(rows: Str) -> Heights {
  var heights: Heights = [1; grid.max_cells]
  for row, digits in rows.words().list() {
    for column, digit in digits.bytes { heights[grid.cell_at(row, column)] = digit - '0' }
  }

  heights
}

pub fn rows_of(heights: Heights, width: grid.Width) -> Text {
  grid.cells(width).map(cell => "{heights[cell]}").chunks(width).map(row => row.join("")).join(" ")
}

// Writes a sheet's clues as in "A1=1, A2<B2, C1+C2=7".
pub fn written(sheet: Sheet) -> Text {
  sheet.clues
    .map(clue => match clue {
      :mark(it) => "{grid.name(it.cell)}={it.height}"
      :slope(it) => "{grid.name(it.low)}<{grid.name(it.high)}"
      :ridge(it) => "{it.cells().map(grid.name).join("+")}={it.total}"
    })
    .join(", ")
}

// A few heights, slopes and ridges that are all true of one mountain.
pub fn random_sheet(number: u32, width: grid.Width) -> Sheet {
  var rng = random.new(number)
  truth = terrain.draw_mountain(edit rng, width)
  var given: List<Clue> = rng.sample(terrain.all_slopes(truth, width), rng.below(2 * width))
  for _ in 0..rng.below(width) { given.push(terrain.draw_ridge(edit rng, truth, width)) }
  known = rng.sample(grid.cells(width), rng.below(2 * width))
  Sheet { width, clues: given }.knowing(known.map(cell => Mark { cell, height: truth[cell] }))
}

pub fn puzzle_for(text: Str) -> puzzle.Puzzle {
  generator.generate(seed.parse(text) else panic("not a seed")) else panic("no puzzle")
}

// The heights that a sheet has or leads to. Short finds are worked out by the pencil model.
pub fn worked_out(sheet: Sheet, grade: Grade) -> List<Mark> {
  match grade {
    :gentle => novice.reach(sheet)
    :steep => solver.settled_marks(solver.solve(sheet), sheet.width)
  }
}

pub fn from_north(name: Str, height: Height) -> Report {
  Report { from: :north, mark: mark(name, height) }
}

pub fn from_south(name: Str, height: Height) -> Report {
  Report { from: :south, mark: mark(name, height) }
}

pub fn start(text: Str, team: Team) -> Climb {
  Climb(seed.parse(text) else panic("not a seed"), puzzle_for(text), team, [])
}

// Either team's climb of the same mountain, with another log.
pub fn with_log(game: Climb, team: Team, log: [Report]) -> Climb {
  Climb(game.seed, game.puzzle, team, log)
}

// A climb of "silent horn 42", which is steep.
pub fn steeply(team: Team, log: [Report]) -> Climb {
  with_log(start("silent horn 42", team), team, log)
}

// A climb on the same sheets, by the rules of a gentle mountain.
pub fn gently(team: Team, log: [Report]) -> Climb {
  Climb(seed.parse("gentle") else panic("not a seed"), puzzle_for("silent horn 42"), team, log)
}

// Plays a game in which, at each exchange, both teams report whatever the other can't work out.
pub fn played(text: Str, team: Team) -> Climb {
  first = start(text, team)
  var log = List<Report>()
  loop {
    before = log.size
    sides = Team.all.map(listener => with_log(first, listener, log))
    for side in reverse sides {
      for call in side.guide_calls() {
        log.push(Report { from: side.team.partner(), mark: call.mark })
      }
    }

    if log.size == before { return with_log(first, team, log) }
  }
}
