import ./helpers { mark }

fn seed_for(text: Str) -> Seed { seed.parse(text) else panic("not a seed") }

test "a call can be typed in many ways" {
  text = each("C3 is 4, otter", "c3 4 otter", "C34Otter", " “C3 = 4 (otter).” ")
  expect parse(text) == [Call { mark: mark("C3", 4), word: "otter" }]
}

test "several calls can be pasted at once" {
  expect parse("A2 is 1, goat\nF6 is 5, echo").map(call => call.words())
    == ["A2 is 1, goat", "F6 is 5, echo"]
}

test "a call that can't be read is refused" {
  expect parse(
    each(
      "",
      "hello",
      "C3",
      "G1 is 2 goat",
      "A7 is 2 goat",
      "A0 is 2 goat",
      "A1 is 7 goat",
      "3C is 4 otter",
    )
  ) fails Garble.unreadable
}

expect parse("C3 is 4") fails Garble.no_call_word
expect parse("C3 is 4, B2 is 1") fails Garble.no_call_word

test "every call reads back as it was written" (from: Team, said: Mark, number: u16) {
  call = call_for(seed_for("peak {number}"), from, said)
  expect parse(call.words()) == [call]
}

test "a cell has a different word for each team and height" (cell: grid.Cell, number: u16) {
  var words = Set<Text>()
  for from in Team.all {
    for height in 1..=6 {
      words.add(call_for(seed_for("peak {number}"), from, Mark { cell, height }).word)
    }
  }

  expect words.size == 12
}

fn word_at(text: Str, cell: grid.Cell) -> Text {
  call_for(seed_for(text), :north, Mark { cell, height: 1 }).word
}

fn all_words(text: Str) -> List<Text> { grid.cells(5).map(cell => word_at(text, cell)) }

fn words_in_common(a: Str, b: Str) -> Int {
  grid.cells(5).count(cell => word_at(a, cell) == word_at(b, cell))
}

// On a phone, 1 is a long press on q.
expect words_in_common("silent horn 41", "silent horn 4q") <= 5

test "call words are the same however a seed is typed" {
  size = each("", "great")
  expect all_words("{size}SILENTHORN-42!") == all_words("{size} silent horn 42")
}

test "a slip in any one letter or digit of a seed changes nearly all of its call words" {
  key = each("silenthorn42", "greatironcrown17")
  words = all_words(key)
  var in_common = 0, compared = 0
  for place in 0..key.size {
    for letter in "abcdefghijklmnopqrstuvwxyz0123456789".chars {
      slipped = "{key[..place]}{letter}{key[place + 1..]}"
      if slipped == key { continue }

      // By chance, about one slip in 500,000 would share more.
      expect words_in_common(key, slipped) <= 5
      in_common += words_in_common(key, slipped)
      compared += words.size
    }
  }

  // There are only 64 words, so one in 64 is the same by chance.
  expect in_common * 50 < compared
}
