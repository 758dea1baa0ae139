// The wording of radio reports. Each ends in a call word that both devices can work out from the
// seed, so a slip of the tongue is caught, and finding a height takes trying every word as well.
import fnv
import random
import ./clues { Team }
import ./grid { Height, Index, Mark }
import ./seed { Seed }

// These are easy to spell, and no two sound alike.
const call_words: List<Text> = [
  "acorn", "alpine", "anchor", "apple", "badger", "banjo", "beacon", "biscuit", "blanket", "boots",
  "button", "cabin", "camera", "candle", "canyon", "carrot", "cocoa", "comet", "compass", "cricket",
  "daisy", "dragon", "eagle", "echo", "falcon", "feather", "forest", "fossil", "ginger", "glacier",
  "goat", "hammer", "helmet", "honey", "igloo", "jacket", "kettle", "ladder", "lantern", "lemon",
  "magnet", "maple", "meadow", "mitten", "noodle", "orange", "otter", "pencil", "pepper", "picnic",
  "puffin", "rabbit", "radish", "river", "rocket", "sunset", "teapot", "thunder", "tiger", "tulip",
  "velvet", "walnut", "window", "zebra",
]

// What someone says over the radio, such as "C3 is 4, otter".
pub data Call { mark: Mark, word: Text }

pub fn Call.words(self) -> Text { "{@mark.words()}, {@word}" }

pub fn call_for(seed: Seed, from: Team, mark: Mark) -> Call {
  // The hash's own bits are too alike for seeds that differ only at the end, so they're mixed.
  var rng = random.new(fnv.hash_64("{mark.cell} {seed.key()}"))
  first = rng.below(call_words.size)

  // Each team and height is a different distance from a cell's first word, so none share a word.
  distance = 5 * (mark.height + grid.max_width * Int(from))
  Call { mark, word: call_words[(first + distance) % call_words.size] }
}

pub type Garble = no_call_word | unreadable

// Reads any number of calls. Capitals, punctuation and the word "is" are optional.
pub fn parse(text: Str) -> List<Call> {
  pieces = split_pieces(text.lower_ascii()).filter(piece => piece != "is")
  if pieces.is_empty() { fail Garble.unreadable }
  var calls = List<Call>()
  for group in pieces.chunks(4) {
    mark = parse_mark(group) else fail Garble.unreadable
    word = group.get(3) else fail Garble.no_call_word
    if word.size == 1 { fail Garble.no_call_word }
    calls.push(Call { mark, word })
  }

  calls
}

fn parse_mark(pieces: [Text]) -> Mark? {
  [letter, row, height, ..] = pieces else return none
  if letter.size != 1 { return none }
  column = try Index.of(Int(letter[0]) - 'a')
  Mark {
    cell: grid.cell_at(try Index.of(try row.to_int() - 1), column),
    height: try Height.of(try height.to_int()),
  }
}

// Splits text into runs of letters and single digits, and drops everything else.
fn split_pieces(text: Str) -> List<Text> {
  var spaced = ""
  for letter in text.chars {
    match letter {
      'a'..='z' => spaced.push_char(letter)
      '0'..='9' => spaced.add(" {letter} ")
      else => spaced.add(" ")
    }
  }

  spaced.words().list().map(piece => "{piece}")
}
