// The words that name a mountain.
import fnv
import random { Rng }
import unicode
import ./grade { Grade }
import ./grid { Width }

// A seed is often read aloud, so capitals, spaces and punctuation make no difference to it, and nor
// does anything that can't be seen. `spelling` is all that's left of the text without them.
pub type Seed { pub readonly spelling: Text, words: List<Text> }

// Returns none if there are no letters or digits in the text.
pub fn parse(text: Str) -> Seed? {
  claim (result is none) == letters_and_digits(text).is_empty()
  claim if result is some(made) { made.spelling == letters_and_digits(text) }

  var spelling = "", spaced = ""
  var is_in_word = false
  for letter in text.chars {
    invariant spelling + spelled(utf8_chars(_rest), is_in_word) == letters_and_digits(text)

    // An emoji often ends in one of these, which Unicode files with the accents.
    if unicode.is_default_ignorable(letter) { continue }
    if not is_accent(letter) { is_in_word = is_letter_or_digit(letter) }
    if is_in_word { spelling.push_char(letter) }
    spaced.push_char(if is_in_word { letter } else { ' ' })
  }

  if spelling.is_empty() { return none }
  Seed { spelling, words: spaced.words().list().map(word => unicode.nfc(unicode.lower(word))) }
}

// A text's visible letters and digits, in any script, with the accents that are on them.
pub spec fn letters_and_digits(text: Str) -> [u8] { spelled(utf8_chars(text), false) }

spec fn spelled(codes: [Int], is_in_word: Bool) -> [u8] {
  code = codes.first() else return []
  letter = Char.of(code) else return []
  if unicode.is_default_ignorable(letter) { return spelled(codes[1..], is_in_word) }
  if (is_accent(letter) and is_in_word) or (not is_accent(letter) and is_letter_or_digit(letter)) {
    return "{letter}".bytes + spelled(codes[1..], true)
  }

  spelled(codes[1..], false)
}

fn is_letter_or_digit(letter: Char) -> Bool {
  unicode.is_letter(letter) or unicode.category(letter) is :decimal_number | :letter_number
}

// Many scripts write their vowels this way. It leaves out the box round a keycap emoji's digit.
fn is_accent(letter: Char) -> Bool { unicode.category(letter) is :nonspacing_mark | :spacing_mark }

// Two seeds name the same mountain if they have the same key. Folding is for Greek, where the small
// form of Σ depends on whether a space follows it.
pub fn Seed.key(self) -> Text {
  unicode.nfc(unicode.fold_simple(unicode.nfc(unicode.lower(@spelling))))
}

pub fn Seed.slug(self) -> Text { @words.join("-") }
pub fn Seed.phrase(self) -> Text { @words.join(" ") }
internal fn Seed.number(self) -> u64 { fnv.hash_64(@key()) }

// The size and the grade are part of the seed, so that two friends have only one thing to agree on.
pub fn Seed.width(self) -> Width {
  if @key().starts_with("great") or @key().starts_with("gentlegreat") { 6 } else { 5 }
}

pub fn Seed.grade(self) -> Grade {
  if @key().starts_with("gentle") or @key().starts_with("greatgentle") { :gentle } else { :steep }
}

// Such as "gentle 5 × 5".
pub fn Seed.kind(self) -> Text { "{@grade().name} {@width()} × {@width()}" }

const moods: List<Text> = [
  "amber", "ancient", "bitter", "broken", "burning", "cloudy", "copper", "crooked", "distant",
  "frozen", "golden", "hidden", "hollow", "howling", "iron", "lonely", "misty", "painted",
  "restless", "silent", "silver", "sleeping", "stormy", "wild",
]

const landforms: List<Text> = [
  "anvil", "bell", "castle", "crag", "crest", "crown", "dome", "fang", "giant", "horn", "needle",
  "pillar", "saddle", "spire", "tooth", "tower",
]

// Makes up a seed such as "silent horn 42" or "gentle great iron crown 17".
pub fn invent(edit rng: Rng, grade: Grade, is_great: Bool) -> Seed {
  prefix = "{if grade == :gentle { "gentle" } else { "" }} {if is_great { "great" } else { "" }}"
  mood = moods[rng.below(moods.size)]
  landform = landforms[rng.below(landforms.size)]
  parse("{prefix} {mood} {landform} {rng.between(10, 99)}") else panic("it has letters")
}
