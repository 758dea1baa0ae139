import ./climb { Report }
import ./helpers { at, mark, ridge, slope, start }

fn square_after(strokes: [Stroke]) -> (Height?, List<Height>) {
  var sketch = Sketch {}
  for stroke in strokes { sketch.draw(0, stroke) }
  (sketch.squares[0].height, options.list(sketch.squares[0].pencil))
}

expect square_after([:ink(3), :ink(4), :ink(4)]) == (4, [])
expect square_after([:pencil(1), :pencil(2), :pencil(1)]) == (none, [2])
expect square_after([:pencil(2), :ink(3), :erase]) == (none, [2])
expect square_after([:pencil(2), :ink(3), :erase, :erase]) == (none, [])
expect square_after([:pencil(2), :ink(3), :pencil(2)]) == (none, [2])

test "tents and reports cover what was written, and nothing shows off the map" {
  var north = start("silent horn 42", :north)
  north.receive(north.call_for(Report { from: :south, mark: mark("C4", 1) }))
  var sketch = Sketch {}
  for name in ["A1", "D2", "C4", "F6"] { sketch.draw(at(name), :ink(5)) }
  expect sketch.shown(north) == [mark("A1", 5), mark("D2", 1), mark("C4", 1)]
}

test "a clue is judged once it's filled" {
  shown = [mark("A1", 2), mark("B1", 3)]
  expect standing(slope("A1", "B1"), shown) == :met
    and standing(slope("B1", "A1"), shown) == :broken
  expect standing(ridge("A1 B1", 5), shown) == :met
    and standing(ridge("A1 B1", 6), shown) == :broken
  expect standing(ridge("A1 B1 C1", 6), shown) == :open
}

test "the right heights reach the summit only once they're proved" {
  var north = start("silent horn 42", :north)
  right = grid.cells(5).map(cell => Mark { cell, height: north.puzzle.mountain[cell] })
  expect not is_at_summit(north, right)
  for heard in right[10..] {
    north.receive(north.call_for(Report { from: :south, mark: heard }))
  }

  expect is_at_summit(north, right)
  expect not is_at_summit(north, right[1..])
  expect not is_at_summit(north, [mark("A1", 2)] + right[1..])
}
