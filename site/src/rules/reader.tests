// A careful player, who checks each sentence of a hint against their sheet with pencil marks. It
// goes by the words alone, and uses nothing of the solver's.
import ./clues { Sheet }
import ./grid { Cell, Mark }
import ./helpers { at, ridge, slope }

// The heights that are left in each square, by its name.
type Pencil = Map<Text, List<Int>>

// Returns the heights that are left at `target` after these sentences.
pub fn follow(sheet: Sheet, written: [Mark], sentences: [Text], target: Cell) -> List<Int> {
  known = Map.of(sheet.marks() + written, mark => (grid.name(mark.cell), Int(mark.height)))
  var pencil = Pencil()
  for name in grid.cells(sheet.width).map(grid.name) {
    pencil[name] = List.filled_by(sheet.width, i => i + 1).filter(height => {
      if known.get(name) is some(own) { return height == own }
      not known.any((other, taken) => taken == height and share_a_line(name, other))
    })
  }

  for sentence in sentences {
    (name, left, said) = read(sentence, sheet, pencil)
    expect left == said and left != pencil[name]
    pencil[name] = left
  }

  pencil[grid.name(target)]
}

// Returns the square that a sentence is about, what its reason leaves there, and what it says is
// left.
fn read(sentence: Str, sheet: Sheet, pencil: Pencil) -> (Text, List<Int>, List<Int>) {
  words: List<Text> =
    sentence.replace(",", "").replace(".", "").words().list().map(word => "{word}")
  match words {
    ["The", "rest", "of", kind, line, "leaves", name, "only", ..] => {
      others = rest_of_line(kind, line, name, pencil)
      (name, pencil[name].filter(height => not others.has([height])), numbers(words[8..]))
    }
    ["In", kind, line, "only", name, "has", "room", "for", "a", _] => {
      others = rest_of_line(kind, line, name, pencil)
      (
        name,
        pencil[name].filter(height => others.all(it => not it.has(height))),
        numbers(words[9..]),
      )
    }
    [name, "is", side, "than", other, "which", "is", ..] => {
      so = words.find("so") else panic("it has no conclusion")
      is_higher = side == "higher"
      limit = if is_higher { pencil[other][0] } else { pencil[other].reversed()[0] }
      hedge = if pencil[other].size == 1 {
        ""
      } else if is_higher {
        "at least "
      } else {
        "at most "
      }

      expect sheet.clues.has(if is_higher { slope(other, name) } else { slope(name, other) })
      expect words[7..so + 3].join(" ") == "{hedge}{limit} so {name} is"
      left = pencil[name].filter(height => if is_higher { height > limit } else { height < limit })
      (name, left, numbers(words[so + 3..]))
    }
    ["For", "the", "ridge", path, "to", "total", _, name, "has", "to", "be", ..] => {
      total = numbers(words)[0]
      expect sheet.clues.has(ridge(path.replace("–", " "), total))
      names: List<Text> = path.replace("–", " ").words().list().map(word => "{word}")
      place = names.find(name) else panic("it isn't on the ridge")
      ways = fillings(names, pencil).filter(way => way.sum() == total)
      (
        name,
        pencil[name].filter(height => ways.any(way => way[place] == height)),
        numbers(words[11..]),
      )
    }
    else => panic("can't follow “{sentence}”")
  }
}

fn numbers(words: [Text]) -> List<Int> { words.filter_map(word => word.to_int()) }
fn share_a_line(a: Str, b: Str) -> Bool { a[0] == b[0] or a[1] == b[1] }

fn rest_of_line(kind: Str, line: Str, name: Str, pencil: Pencil) -> List<List<Int>> {
  names = pencil.keys()
    .filter(it => if kind == "row" { it.ends_with(line) } else { it.starts_with(line) })
  expect names.has(name)
  names.filter(other => other != name).map(other => pencil[other])
}

// Lists the ways to give these squares heights, with none twice in a line.
fn fillings(names: [Text], pencil: Pencil) -> List<List<Int>> {
  var ways: List<List<Int>> = [[]]
  for name in names {
    var longer = List<List<Int>>()
    for way in ways {
      var free = copy pencil[name]
      for i, used in way {
        if share_a_line(name, names[i]) { free.retain(height => height != used) }
      }

      for height in free { longer.push(way + [height]) }
    }

    ways = longer
  }

  ways
}
