// The words that name a mountain.
import fnv
import random { Rng }
import unicode
import ./grid { Width }

// A seed is often read aloud, so capitals, spaces and punctuation make no difference to it.
pub type Seed { words: List<Text> }

// Returns none if there are no letters or digits in the text.
pub fn parse(text: Str) -> Seed? {
  var spaced = ""
  for letter in unicode.nfc(unicode.lower(text)).chars {
    spaced.push_char(if unicode.is_word_char(letter) and letter != '_' { letter } else { ' ' })
  }

  words: List<Text> = spaced.words().list().map(word => "{word}")
  if words.is_empty() { none } else { Seed { words } }
}

// Two seeds name the same mountain if they have the same key.
pub fn Seed.key(self) -> Text { @words.join("") }

pub fn Seed.slug(self) -> Text { @words.join("-") }
pub fn Seed.phrase(self) -> Text { @words.join(" ") }
pub fn Seed.number(self) -> u64 { fnv.hash_64(@key()) }

// The size is part of the seed, so that two friends have only one thing to agree on.
pub fn Seed.width(self) -> Width {
  if @key().starts_with("great") { 6 } else { 5 }
}

const moods: List<Text> = [
  "amber", "ancient", "bitter", "broken", "burning", "cloudy", "copper", "crooked", "distant",
  "frozen", "golden", "hidden", "hollow", "howling", "iron", "lonely", "misty", "painted",
  "restless", "silent", "silver", "sleeping", "stormy", "wild",
]

const landforms: List<Text> = [
  "anvil", "bell", "castle", "crag", "crest", "crown", "dome", "fang", "giant", "horn", "needle",
  "pillar", "saddle", "spire", "tooth", "tower",
]

// Makes up a seed such as "silent horn 42".
pub fn invent(edit rng: Rng, is_great: Bool) -> Seed {
  words = [
    moods[rng.below(moods.size)],
    landforms[rng.below(landforms.size)],
    "{rng.between(10, 99)}",
  ]
  Seed { words: if is_great { ["great"] + words } else { words } }
}
