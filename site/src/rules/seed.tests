fn seed(text: Str) -> Seed { parse(text) else panic("not a seed") }

test "a seed is the same however it's spelled out" {
  text = each("Silent Horn 42", " silent-horn-42!", "SILENTHORN42", "silent_horn, 42")
  expect seed(text).key() == "silenthorn42"
  expect seed(text).number() == seed("silent horn 42").number()
}

test "an emoji, a stray accent or a character that can't be seen isn't part of a seed" {
  text = each(
    "🏔\u{fe0f} peak",
    "peak🏔\u{fe0f}",
    "#\u{fe0f}\u{20e3}peak",
    "❤\u{fe0f}\u{200d}🔥 peak",
    "\u{301}peak =\u{338}",
    "pe\u{fe0f}a\u{ad}k",
    "\u{3164}peak",
  )
  expect seed(text).key() == "peak" and seed(text).phrase() == "peak"
}

expect seed("peak 1\u{fe0f}\u{20e3}").key() == "peak1"
expect seed("🏔\u{fe0f} great peak").width() == 6
expect parse("🏔\u{fe0f}") is none

test "a space or a capital doesn't change a Greek seed" {
  expect seed(each("ΑΓΙΟΣ ΟΡΟΣ", "ΑΓΙΟΣΟΡΟΣ", "αγιος ορος", "αγιοσορος")).key() == "αγιοσοροσ"
}

test "every character either shows in a seed and counts, or does neither" {
  set_time_limit(120s)

  // Unicode has nothing but Han characters, private ones and gaps in its other planes.
  plane = each(0, 1, 14)
  for code in plane * 0x10000..(plane + 1) * 0x10000 {
    letter = Char.of(code) else continue
    alone = seed("{letter} peak")
    is_spelled = unicode.category(letter).label is "Lu" | "Ll" | "Lt" | "Lm" | "Lo" | "Nd" | "Nl"
      and not unicode.is_default_ignorable(letter)
    expect (alone.key() != "peak") == is_spelled and (alone.phrase() != "peak") == is_spelled

    // A partner gets the seed from its title or its link.
    within = seed("a{letter}b")
    expect seed(within.phrase()).key() == within.key() and seed(within.slug()).key() == within.key()
  }
}

test "a letter and its capital make the same seed" {
  set_time_limit(120s)
  for code in 0..0x20000 {
    letter = Char.of(code) else continue
    capital = unicode.upper_char(letter)

    // Turkish pairs I with ı, but other languages pair it with i.
    if capital == letter or letter == 'ı' { continue }
    expect seed("a{capital}b").key() == seed("a{letter}b").key()
  }
}

test "seeds in any alphabet are told apart" {
  expect seed("कि").key() != seed("का").key() and seed("écrins").key() != seed("ecrins").key()
  expect seed("富士山").key() != seed("阿蘇山").key()
  expect seed("Écrins").key() == seed("e\u{301}crins").key()
}

expect parse("") is none and parse(" ?! ") is none
expect seed("Silent  Horn 42").slug() == "silent-horn-42"
expect seed("silent horn").width() == 5 and seed("Great silent horn").width() == 6

test "a seed's first words give its grade and its size" {
  (text, grade, width) = each(
    ("gentle horn 7", Grade.gentle, 5),
    ("GENTLE-HORN 7!", Grade.gentle, 5),
    ("Gentleman", Grade.gentle, 5),
    ("🏔\u{fe0f} gen tle", Grade.gentle, 5),
    ("gentle horn great", Grade.gentle, 5),
    ("gentle great horn 7", Grade.gentle, 6),
    ("great gentle horn 7", Grade.gentle, 6),
    ("Great, GENTLE!", Grade.gentle, 6),
    ("my gentle horn", Grade.steep, 5),
    ("gently", Grade.steep, 5),
    ("great horn gentle", Grade.steep, 6),
    ("great great gentle", Grade.steep, 6),
  )
  expect seed(text).grade() == grade and seed(text).width() == width
}

test "a seed survives being put in a link" (text: Text) {
  if parse(text) is some(typed) { expect seed(typed.slug()).key() == typed.key() }
}

test "an invented seed has the grade and the size that were asked for" (
  number: u32,
  grade: Grade,
  is_great: Bool,
) {
  var rng = random.new(number)
  made = invent(edit rng, grade, is_great)
  expect made.grade() == grade and made.width() == if is_great { 6 } else { 5 }
}
