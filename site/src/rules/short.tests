import ./helpers { tent, mark, random_sheet, slope }
import ./novice

fn reached(sheet: Sheet) -> List<Mark> { solver.settled_marks(solve(sheet), sheet.width) }

test "each height that's found counts as known for the next" {
  run = [slope("A1", "B1"), slope("B1", "C1"), slope("D1", "E1")]
  expect reached(Sheet { width: 5, clues: [tent("A1", 3)] + run })
    == [mark("A1", 3), mark("B1", 4), mark("C1", 5), mark("D1", 1), mark("E1", 2)]
}

test "a height that takes three steps isn't reached" {
  run = [slope("A1", "B1"), slope("B1", "C1"), slope("C1", "D1")]
  sheet = Sheet { width: 5, clues: [tent("A1", 2)] + run }
  expect solver.settled_marks(solver.solve(sheet), 5).has(mark("D1", 5))
  expect reached(sheet) == [mark("A1", 2)]
}

expect reached(Sheet { width: 6, clues: [] }).is_empty()

test "a find is made just when the model has one, and in as few steps" (number: u32, width: Width) {
  set_time_limit(120s)
  sheet = random_sheet(number, width)
  found = next(glance.chart_of(sheet, []), solver.moves_for(sheet), width)
  expect found?.moves.size
    == [0, 1, 2].first_where(steps => not novice.finds(sheet, steps: steps).is_empty())
  if found is some(it) {
    expect novice.finds(sheet, steps: it.moves.size).has(it.mark)
  }
}

test "short finds reach just what the model does" (number: u32, width: Width) {
  set_time_limit(120s)
  sheet = random_sheet(number, width)
  expect reached(sheet) == novice.reach(sheet)
}
