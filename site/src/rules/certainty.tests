import random
import ./clues { Clue }
import ./helpers { mark, puzzle_for, ridge }
import ./terrain

test "a height counts as proved even if the solver can't see why" {
  // A row adds up to 21, so these two ridges leave 3 for its last cell.
  sheet = Sheet { width: 6, clues: [ridge("A1 B1", 7), ridge("C1 D1 E1", 11)] }
  expect options.sole(solver.solve(sheet)[helpers.at("F1")]) is none
  expect is_proved(sheet, mark("F1", 3))
  expect not is_proved(sheet, mark("A1", 1)) and not is_proved(sheet, mark("F1", 4))
}

expect not is_proved(Sheet { width: 4, clues: [] }, mark("F6", 1))

// Lists all 576 mountains that are four cells wide, without any help from the solver.
fn small_mountains(heights: Heights = [1; grid.max_cells], done: Size = 0) -> List<Heights> {
  cells = grid.cells(4)
  cell = cells.get(done) else return [heights]
  var found = List<Heights>()
  for height in 1..=4 {
    if cells[..done].any(other => grid.are_in_line(cell, other) and heights[other] == height) {
      continue
    }

    var next = copy heights
    next[cell] = height
    found.append(small_mountains(heights: next, done: done + 1))
  }

  found
}

const all_small = small_mountains()

expect all_small.size == 576

test "a height is proved just when every mountain that fits the sheet agrees on it" {
  var rng = random.new(each(0..60))
  truth = all_small[rng.below(all_small.size)]
  var given: List<Clue> = rng.sample(terrain.all_slopes(truth, 4), rng.below(6))
  for _ in 0..rng.below(5) { given.push(terrain.draw_ridge(edit rng, truth, 4)) }
  sheet = Sheet { width: 4, clues: given }
  fitting = all_small.filter(heights => given.all(clue => clue.is_true(heights, 4)))
  for cell in grid.cells(4) {
    for height in 1..=4 {
      expect is_proved(sheet, Mark { cell, height })
        == fitting.all(heights => heights[cell] == height)
    }
  }
}

test "no reasoning at all could finish either sheet alone" {
  set_time_limit(120s)
  made = puzzle_for("{each("", "great")} peak {each(0..10)}")
  for sheet in [made.north, made.south] {
    expect grid.cells(made.width())
      .any(cell => not is_proved(sheet, Mark { cell, height: made.mountain[cell] }))
  }
}
