import ./grid { Height }
import ./helpers { at, tent, ridge, slope }

fn left_at(name: Str, width: Width, clues: [Clue]) -> List<Height> {
  options.list(solve(Sheet { width, clues })[at(name)])
}

test "a settled height is crossed off along its row and its column" {
  expect left_at("B2", 4, [tent("D2", 1), tent("B4", 3), tent("A1", 2)]) == [2, 4]
}

test "a height goes in the only cell of a line that has room for it" {
  expect left_at("A1", 4, [tent("B2", 4), tent("C3", 4), tent("D1", 1)]) == [4]
  expect left_at("A1", 4, [tent("B2", 4), tent("C3", 4), tent("A4", 1)]) == [4]
}

test "a run of slopes squeezes its cells from both ends" {
  run = [slope("A1", "B1"), slope("B1", "B2")]
  expect left_at("A1", 5, run) == [1, 2, 3]
  expect left_at("B1", 5, run) == [2, 3, 4]
  expect left_at("B2", 5, run) == [3, 4, 5]
}

test "a ridge can repeat a height only round a bend" {
  expect left_at("A1", 5, [ridge("A1 B1", 4)]) == [1, 3]
  expect left_at("A1", 5, [ridge("A1 B1 C1", 7)]) == [1, 2, 4]
  expect left_at("A1", 5, [ridge("A1 B1 B2", 4)]) == [1]
  expect left_at("B1", 5, [ridge("A1 B1 B2", 4)]) == [2]
  expect left_at("B2", 6, [ridge("A1 B1 B2", 17)]) == [6]
}

test "a blank sheet settles nothing" {
  expect settled_marks(solve(Sheet { width: 6, clues: [] }), 6).is_empty()
}
