import ./helpers { puzzle_for, rows_of, written }
import ./novice

// Friends may have different builds of the page, and climbs are saved by their seeds. So a change
// that alters these mountains breaks something, even if the new ones are as good.
test "a seed always gives the same mountain and the same sheets" {
  small = puzzle_for("silent horn 42")
  expect rows_of(small.mountain, 5) == "13452 24315 41523 52134 35241"
  expect written(small.north) == "D2=1, A1<B1, A5<B5, B1<B2, D3<D4, C4<B4, C2<C3"
  expect written(small.south) == "D2=1, E5+D5+C5=7, A2+A3=6, D4+C4=4, D1+E1=7"
  great = puzzle_for("Great Iron Crown 17")
  expect rows_of(great.mountain, 6) == "236451 351264 563142 412536 624315 145623"
  expect written(great.north)
    == "D3=1, B5<C5, B4<B5, B2<B3, F2<E2, F1<F2, C2<C1, A6<A5, F6<F5, A2<B2, D5<D6, F5<F4, A4<A3, E4<D4, C4<D4, E4<E3, F3<F4, A3<B3"
  expect written(great.south)
    == "D3=1, D4+C4=7, A6+B6=5, F5+F6+E6=10, B2+B1+A1=10, D3+D2=3, B4+A4=5, E1+E2=11, D6+D5+E5=10"
}

expect rows_of(puzzle_for("my gentle horn").mountain, 5) == "23514 52341 41253 34125 15432"

test "a gentle seed always gives the same mountain and the same sheets" {
  set_time_limit(120s)
  small = puzzle_for("gentle horn 7")
  expect rows_of(small.mountain, 5) == "15432 31254 52143 24315 43521"
  expect written(small.north) == "C4=3, B5=3, B4=4, B2<B3, E1<E2, B5<C5, D4<D3, B3<B4"
  expect written(small.south) == "C4=3, B5=3, B4=4, D3+C3=5, E4+E5+D5=8, A4+B4=6, A1+B1=6"
  expect puzzle_for("GENTLE-HORN 7!") == small
  great = puzzle_for("gentle great horn 7")
  expect rows_of(great.mountain, 6) == "125463 561342 432156 614235 253614 346521"
  expect written(great.north) == "C4=4, D5=6, D4=2, D3<D4, D1<E1, A5<A6, A3<A2, F4<F3, B4<C4"
  expect written(great.south)
    == "C4=4, D5=6, D4=2, E4+E5=4, C5+C4=7, B4+A4+A3=11, C3+C2=3, D1+C1=9, D2+E2+E1=13"
}

test "each of many seeds has a puzzle, with clues that can be drawn" {
  set_time_limit(120s)
  made = puzzle_for("{each("", "great")} peak {each(0..25)}")
  expect made.north.marks() == made.south.marks() and made.north.marks().map(it => it.height) == [1]
  expect_drawable(made)
}

test "each of many gentle seeds has a puzzle that the model opens from both faces, and finishes" {
  set_time_limit(120s)
  made = puzzle_for("gentle {each("", "great")} peak {each(0..8)}")
  expect made.north.marks() == made.south.marks() and Set.of(made.north.marks()).size == 3
  expect_drawable(made)

  var north = novice.reach(made.north), south = novice.reach(made.south)
  expect north.any(it => not south.has(it)) and south.any(it => not north.has(it))
  while north != south {
    told = north + south
    (north, south) =
      (novice.reach(made.north.knowing(told)), novice.reach(made.south.knowing(told)))
  }

  expect north == made.marks()
}

fn expect_drawable(made: Puzzle) {
  width = made.width()
  for clue in made.north.clues {
    if clue is :slope(slope) { expect grid.neighbors(slope.low, width).has(slope.high) }
  }

  var covered = Set<grid.Cell>()
  for clue in made.south.clues.filter(it => it is :ridge(_)) {
    path = clue.cells()
    for i, cell in path {
      expect not covered.has(cell)
      expect i == 0 or grid.neighbors(path[i - 1], width).has(cell)
      covered.add(cell)
    }
  }
}

test "more than half of the drafts are accepted" {
  set_time_limit(120s)
  width: Width = each(5, 6)
  grade = each(Grade.all)
  var rng = random.new(1)
  var accepted = 0
  for _ in 0..20 {
    if draft(edit rng, width, grade) is not none { accepted += 1 }
  }

  expect accepted > 10
}
