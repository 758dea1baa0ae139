import ./helpers { at, cairn, slope }

// South's cairn starts north's slope, and north's answer starts south's.
test "heights go back and forth until neither team has news" {
  north = Sheet { width: 5, clues: [slope("B1", "A1")] }
  south = Sheet { width: 5, clues: [cairn("A1", 2), helpers.ridge("B1 B2", 6)] }
  played = play(north, south)
  expect played.exchanges.map(it => (it.from_north, it.from_south)) == [(0, 1), (1, 0), (0, 1)]
  expect options.list(played.chart[at("B2")]) == [5]
  expect played.unlocks(:north) == 1 and played.unlocks(:south) == 1
}

test "what both teams prove for themselves isn't exchanged" {
  sheet = Sheet { width: 4, clues: [cairn("A1", 2), slope("B1", "A1")] }
  expect play(sheet, sheet).exchanges.is_empty()
  expect play(sheet, sheet).unlocks(:north) == 0
}
