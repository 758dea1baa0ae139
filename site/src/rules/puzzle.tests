import ./clues { Clue }
import ./helpers { cairn, heights_of, ridge, slope }

const mountain = heights_of("13452 24315 41523 52134 35241")

const north_clues: List<Clue> = [
  cairn("D2", 1), slope("A1", "B1"), slope("A5", "B5"), slope("B1", "B2"), slope("D3", "D4"),
  slope("C4", "B4"), slope("C2", "C3"),
]

const south_clues: List<Clue> = [
  cairn("D2", 1), ridge("E5 D5 C5", 7), ridge("A2 A3", 6), ridge("D4 C4", 4), ridge("D1 E1", 7),
]

fn is_accepted(north: [Clue], south: [Clue]) -> Bool {
  accept(mountain, Sheet { width: 5, clues: north }, Sheet { width: 5, clues: south }) is not none
}

fn cairns(count: Size) -> List<Clue> {
  grid.cells(5)[..count].map(cell => Clue.mark(grid.Mark { cell, height: mountain[cell] }))
}

expect is_accepted(north_clues, south_clues)

test "a sheet that can be finished alone is refused" {
  expect not is_accepted(north_clues + cairns(20), south_clues)
  expect not is_accepted(north_clues, south_clues + cairns(20))
}

test "a sheet that stalls the solver leaves no doubt if only one mountain fits it" {
  sheet = Sheet { width: 5, clues: south_clues + [cairn("B2", 4), cairn("C3", 5)] }
  expect stalls(sheet) and not leaves_doubt(sheet, mountain)
  expect leaves_doubt(Sheet { width: 5, clues: south_clues }, mountain)
}

test "sheets that can't be finished together are refused" {
  expect not is_accepted(north_clues, south_clues[..4])
}

test "sheets that finish after just two exchanges are refused" {
  north = Sheet { width: 5, clues: north_clues + cairns(3) }
  south = Sheet { width: 5, clues: south_clues }
  climb = relay.play(north, south)
  expect stalls(north) and stalls(south) and solver.is_complete(climb.chart, 5)
  expect climb.exchanges.size == 2
  expect accept(mountain, north, south) is none
}

test "sheets are refused if one team has nothing to report at the start" {
  (idle, slopes, ridges) = each(
    (
      Team.north,
      north_clues.filter(it => it != slope("A1", "B1")) + [slope("C1", "D1")],
      south_clues + [ridge("B1 B2 B3", 8)],
    ),
    (
      Team.south,
      north_clues + [slope("C4", "C5")],
      south_clues.filter(it => it != ridge("D4 C4", 4)) + [ridge("A3 B3", 5)],
    ),
  )
  (north, south) = (Sheet { width: 5, clues: slopes }, Sheet { width: 5, clues: ridges })
  climb = relay.play(north, south)
  expect leaves_doubt(north, mountain) and leaves_doubt(south, mountain)
  expect solver.is_complete(climb.chart, 5) and Team.all.all(team => climb.unlocks(team) >= 2)
  expect Team.all.filter(team => climb.exchanges[0].news_from(team) == 0) == [idle]
  expect accept(mountain, north, south) is none
}

test "a false clue is refused, and so is a clue on the wrong sheet" {
  expect not is_accepted(north_clues + [slope("B1", "A1")], south_clues)
  expect not is_accepted(south_clues, north_clues)
}

test "the flag goes on the highest cell that's nearest the middle" {
  made =
    accept(mountain, Sheet { width: 5, clues: north_clues }, Sheet { width: 5, clues: south_clues })
  expect made?.summit() == helpers.at("C3")
}
