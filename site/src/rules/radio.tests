import ./helpers { mark }

fn seed_for(text: Str) -> Seed { seed.parse(text) else panic("not a seed") }

test "a call can be typed in many ways" {
  text = each("C3 is 4, otter", "c3 4 otter", "C34Otter", " “C3 = 4 (otter).” ")
  expect parse(text) == [Call { mark: mark("C3", 4), word: "otter" }]
}

test "several calls can be pasted at once" {
  expect parse("A2 is 1, goat\nF6 is 5, echo").map(call => call.words())
    == ["A2 is 1, goat", "F6 is 5, echo"]
}

test "a call that can't be read is refused" {
  expect parse(
    each(
      "",
      "hello",
      "C3",
      "G1 is 2 goat",
      "A7 is 2 goat",
      "A0 is 2 goat",
      "A1 is 7 goat",
      "3C is 4 otter",
    )
  ) fails Garble.unreadable
}

expect parse("C3 is 4") fails Garble.no_call_word
expect parse("C3 is 4, B2 is 1") fails Garble.no_call_word

test "every call reads back as it was written" (from: Team, said: Mark, number: u16) {
  call = call_for(seed_for("peak {number}"), from, said)
  expect parse(call.words()) == [call]
}

test "a cell has a different word for each team and height" (cell: grid.Cell, number: u16) {
  var words = Set<Text>()
  for from in Team.all {
    for height in 1..=6 {
      words.add(call_for(seed_for("peak {number}"), from, Mark { cell, height }).word)
    }
  }

  expect words.size == 12
}
