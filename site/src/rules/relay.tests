import ./grid { Mark }
import ./helpers { at, tent, puzzle_for, slope, worked_out }

// South's tent starts north's slope, and north's answer starts south's.
test "heights go back and forth until neither team has news" {
  north = Sheet { width: 5, clues: [slope("B1", "A1")] }
  south = Sheet { width: 5, clues: [tent("A1", 2), helpers.ridge("B1 B2", 6)] }
  played = play(north, south, :steep)
  expect played.exchanges.map(it => (it.from_north, it.from_south)) == [(0, 1), (1, 0), (0, 1)]
  expect options.list(played.chart[at("B2")]) == [5]
  expect played.unlocks(:north) == 1 and played.unlocks(:south) == 1
}

test "what both teams prove for themselves isn't exchanged" {
  sheet = Sheet { width: 4, clues: [tent("A1", 2), slope("B1", "A1")] }
  expect play(sheet, sheet, :steep).exchanges.is_empty()
  expect play(sheet, sheet, :steep).unlocks(:north) == 0
}

// At each exchange, a team here starts afresh from its sheet and what it has heard.
test "the exchanges are those of two teams who pass each other lists of heights" {
  set_time_limit(120s)
  (prefix, grade) = each(("", Grade.steep), ("gentle", Grade.steep), ("gentle", Grade.gentle))
  made = puzzle_for("{prefix} {each("", "great")} peak {each(0..5)}")
  var told_north = List<Mark>(), told_south = List<Mark>()
  var expected = List<Exchange>()
  loop {
    north = worked_out(made.north.knowing(told_north), grade)
    south = worked_out(made.south.knowing(told_south), grade)
    from_north = north.filter(it => not south.has(it))
    from_south = south.filter(it => not north.has(it))
    if from_north.is_empty() and from_south.is_empty() {
      expect north == made.marks() and south == made.marks()
      break
    }

    expected.push(Exchange { from_north: from_north.size, from_south: from_south.size })
    told_south.append(from_north)
    told_north.append(from_south)
  }

  expect play(made.north, made.south, grade).exchanges == expected
}

// North's D1 takes three steps, until south has said what B1 is.
test "at the gentle grade, only short finds are news" {
  run = [slope("A1", "B1"), slope("B1", "C1"), slope("C1", "D1")]
  north = Sheet { width: 5, clues: [tent("A1", 2)] + run }
  south = Sheet { width: 5, clues: [tent("A1", 2), helpers.ridge("A1 B1", 5)] }
  expect play(north, south, :steep).exchanges.map(it => (it.from_north, it.from_south)) == [(3, 0)]
  expect play(north, south, :gentle).exchanges.map(it => (it.from_north, it.from_south))
    == [(0, 1), (3, 0)]
}
