import ./helpers { puzzle_for, rows_of, written }

// Friends may have different builds of the page, and climbs are saved by their seeds. So a change
// that alters these mountains breaks something, even if the new ones are as good.
test "a seed always gives the same mountain and the same sheets" {
  small = puzzle_for("silent horn 42")
  expect rows_of(small.mountain, 5) == "13452 24315 41523 52134 35241"
  expect written(small.north) == "D2=1, A1<B1, A5<B5, B1<B2, D3<D4, C4<B4, C2<C3"
  expect written(small.south) == "D2=1, E5+D5+C5=7, A2+A3=6, D4+C4=4, D1+E1=7"
  great = puzzle_for("Great Iron Crown 17")
  expect rows_of(great.mountain, 6) == "236451 351264 563142 412536 624315 145623"
  expect written(great.north)
    == "D3=1, B5<C5, B4<B5, B2<B3, F2<E2, F1<F2, C2<C1, A6<A5, F6<F5, A2<B2, D5<D6, F5<F4, A4<A3, E4<D4, C4<D4, E4<E3, F3<F4, A3<B3"
  expect written(great.south)
    == "D3=1, D4+C4=7, A6+B6=5, F5+F6+E6=10, B2+B1+A1=10, D3+D2=3, B4+A4=5, E1+E2=11, D6+D5+E5=10"
}

test "each of many seeds has a puzzle, with clues that can be drawn" {
  set_time_limit(120s)
  made = puzzle_for("{each("", "great")} peak {each(0..25)}")
  width = made.width()
  expect made.north.marks() == made.south.marks() and made.north.marks().map(it => it.height) == [1]
  for clue in made.north.clues {
    if clue is :slope(slope) { expect grid.neighbors(slope.low, width).has(slope.high) }
  }

  var covered = Set<grid.Cell>()
  for clue in made.south.clues.filter(it => it is :ridge(_)) {
    path = clue.cells()
    for i, cell in path {
      expect not covered.has(cell)
      expect i == 0 or grid.neighbors(path[i - 1], width).has(cell)
      covered.add(cell)
    }
  }
}

test "more than half of the drafts are accepted" {
  set_time_limit(120s)
  width: Width = each(5, 6)
  var rng = random.new(1)
  var accepted = 0
  for _ in 0..20 {
    if draft(edit rng, width) is not none { accepted += 1 }
  }

  expect accepted > 10
}
