import ./clues { Clue }
import ./grade { Grade }
import ./helpers { tent, heights_of, ridge, slope }

const mountain = heights_of("13452 24315 41523 52134 35241")

const north_clues: List<Clue> = [
  tent("D2", 1), slope("A1", "B1"), slope("A5", "B5"), slope("B1", "B2"), slope("D3", "D4"),
  slope("C4", "B4"), slope("C2", "C3"),
]

const south_clues: List<Clue> = [
  tent("D2", 1), ridge("E5 D5 C5", 7), ridge("A2 A3", 6), ridge("D4 C4", 4), ridge("D1 E1", 7),
]

fn is_accepted(north: [Clue], south: [Clue]) -> Bool {
  accept(mountain, Sheet { width: 5, clues: north }, Sheet { width: 5, clues: south }) is not none
}

fn tents(count: Size) -> List<Clue> {
  grid.cells(5)[..count].map(cell => Clue.mark(grid.Mark { cell, height: mountain[cell] }))
}

expect is_accepted(north_clues, south_clues)

test "a sheet that can be finished alone is refused" {
  expect not is_accepted(north_clues + tents(20), south_clues)
  expect not is_accepted(north_clues, south_clues + tents(20))
}

test "a sheet that stalls the solver leaves no doubt if only one mountain fits it" {
  sheet = Sheet { width: 5, clues: south_clues + [tent("B2", 4), tent("C3", 5)] }
  expect stalls(sheet) and not leaves_doubt(sheet, mountain)
  expect leaves_doubt(Sheet { width: 5, clues: south_clues }, mountain)
}

test "sheets that can't be finished together are refused" {
  expect not is_accepted(north_clues, south_clues[..4])
}

test "sheets that finish after just two exchanges are refused" {
  north = Sheet { width: 5, clues: north_clues + tents(3) }
  south = Sheet { width: 5, clues: south_clues }
  played = relay.play(north, south, :steep)
  expect stalls(north) and stalls(south) and solver.is_complete(played.chart, 5)
  expect played.exchanges.size == 2
  expect accept(mountain, north, south) is none
}

test "sheets are refused if one team has nothing to report at the start" {
  (idle, slopes, ridges) = each(
    (
      Team.north,
      north_clues.filter(it => it != slope("A1", "B1")) + [slope("C1", "D1")],
      south_clues + [ridge("B1 B2 B3", 8)],
    ),
    (
      Team.south,
      north_clues + [slope("C4", "C5")],
      south_clues.filter(it => it != ridge("D4 C4", 4)) + [ridge("A3 B3", 5)],
    ),
  )
  (north, south) = (Sheet { width: 5, clues: slopes }, Sheet { width: 5, clues: ridges })
  played = relay.play(north, south, :steep)
  expect leaves_doubt(north, mountain) and leaves_doubt(south, mountain)
  expect solver.is_complete(played.chart, 5) and Team.all.all(team => played.unlocks(team) >= 2)
  expect Team.all.filter(team => played.exchanges[0].news_from(team) == 0) == [idle]
  expect accept(mountain, north, south) is none
}

test "a false clue is refused, and so is a clue on the wrong sheet" {
  expect not is_accepted(north_clues + [slope("B1", "A1")], south_clues)
  expect not is_accepted(south_clues, north_clues)
}

test "the flag goes on the highest cell that's nearest the middle" {
  made =
    accept(mountain, Sheet { width: 5, clues: north_clues }, Sheet { width: 5, clues: south_clues })
  expect made?.summit() == helpers.at("C3")
}

const gentle_mountain = heights_of("32541 45132 51324 23415 14253")

const gentle_clues: List<Clue> = [
  tent("E3", 4), tent("E2", 2), tent("A2", 4), slope("C5", "B5"), slope("A2", "B2"),
  slope("E5", "D5"), slope("C2", "D2"), slope("D4", "E4"), ridge("A3 A2", 9), ridge("B2 B1", 7),
  ridge("E3 D3", 6), ridge("B5 A5", 5),
]

fn dealt(clues: [Clue]) -> (Sheet, Sheet) {
  (
    Sheet { width: 5, clues: clues.filter(it => it is not :ridge(_)) },
    Sheet { width: 5, clues: clues.filter(it => it is not :slope(_)) },
  )
}

fn is_accepted_as(grade: Grade, sheets: (Sheet, Sheet)) -> Bool {
  match grade {
    :gentle => accept_gentle(gentle_mountain, sheets.0, sheets.1) is not none
    :steep => accept(gentle_mountain, sheets.0, sheets.1) is not none
  }
}

fn swapped(dropped: Clue, added: Clue) -> (Sheet, Sheet) {
  dealt(gentle_clues.filter(it => it != dropped) + [added])
}

expect is_accepted_as(:gentle, dealt(gentle_clues))
expect is_accepted_as(:gentle, swapped(tent("E2", 2), ridge("C2 C3", 4)))

// Whether short finds finish, and whether north and south each have news at the first exchange.
fn by_short_finds(sheets: (Sheet, Sheet)) -> (Bool, Bool, Bool) {
  played = relay.play(sheets.0, sheets.1, :gentle)
  opening = played.exchanges[0]
  (solver.is_complete(played.chart, 5), opening.from_north > 0, opening.from_south > 0)
}

test "sheets aren't gentle if short finds don't finish them, or leave a team waiting at the start" {
  (sheets, outcome) = each(
    (swapped(slope("C2", "D2"), slope("B3", "B4")), (false, true, true)),
    (swapped(tent("A2", 4), tent("D5", 5)), (true, false, true)),
  )
  expect by_short_finds(sheets) == outcome
  expect is_accepted_as(:steep, sheets) and not is_accepted_as(:gentle, sheets)
}

test "sheets aren't gentle with a fourth tent, or with a tent that only one of them has" {
  two_tents = swapped(tent("E2", 2), ridge("C2 C3", 4))
  sheets = each(
    dealt(gentle_clues + [tent("D3", 2)]),
    (two_tents.0, two_tents.1.knowing([helpers.mark("D3", 2)])),
  )
  expect by_short_finds(sheets) == (true, true, true)
  expect is_accepted_as(:steep, sheets) and not is_accepted_as(:gentle, sheets)
}

test "sheets that suit short finds still have to pass the full solver's checks" {
  sheets = swapped(slope("E5", "D5"), ridge("B2 B3 C3", 9))
  expect by_short_finds(sheets) == (true, true, true) and not is_accepted_as(:gentle, sheets)
}
