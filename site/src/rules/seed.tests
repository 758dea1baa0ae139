fn seed(text: Str) -> Seed { parse(text) else panic("not a seed") }

test "a seed is the same however it's spelled out" {
  text = each("Silent Horn 42", " silent-horn-42!", "SILENTHORN42", "silent_horn, 42")
  expect seed(text).key() == "silenthorn42"
  expect seed(text).number() == seed("silent horn 42").number()
}

test "seeds in any alphabet are told apart" {
  expect seed("富士山").key() != seed("阿蘇山").key()
  expect seed("Écrins").key() == seed("e\u{301}crins").key()
}

expect parse("") is none and parse(" ?! ") is none
expect seed("Silent  Horn 42").slug() == "silent-horn-42"
expect seed("silent horn").width() == 5 and seed("Great silent horn").width() == 6

test "a seed survives being put in a link" (text: Text) {
  if parse(text) is some(typed) { expect seed(typed.slug()).key() == typed.key() }
}

test "an invented seed has the size that was asked for" (number: u32, is_great: Bool) {
  var rng = random.new(number)
  expect invent(edit rng, is_great).width() == if is_great { 6 } else { 5 }
}
