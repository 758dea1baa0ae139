// A slow, plain model of a short find. It tries every step and every pair of steps in pencil, and
// uses nothing of the solver's.
import ./clues { Sheet }
import ./grid { Cell, Mark }

// The heights that are left in each square of the map.
type Pencil = Map<Cell, List<Int>>

// Lists each height that isn't on the sheet, and that follows in at most this many steps.
pub fn finds(sheet: Sheet, steps: Size = 2) -> List<Mark> {
  known = sheet.marks()
  var pencil = Pencil()
  for cell in grid.cells(sheet.width) {
    pencil[cell] = List.filled_by(sheet.width, i => i + 1).filter(height => {
      if known.first_where(it => it.cell == cell) is some(own) { return height == own.height }
      not known.any(it => it.height == height and grid.are_in_line(it.cell, cell))
    })
  }

  var found = List<Mark>()
  explore(sheet, pencil, steps, edit found)
  found.filter(it => not known.has(it))
}

// Lists, in reading order, the sheet's heights and all that one short find after another leads to.
pub fn reach(take sheet: Sheet) -> List<Mark> {
  loop {
    found = finds(sheet)
    if found.is_empty() { break }
    sheet = sheet.knowing(found)
  }

  grid.cells(sheet.width).filter_map(cell => sheet.marks().first_where(it => it.cell == cell))
}

fn explore(sheet: Sheet, pencil: Pencil, steps: Size, edit found: List<Mark>) {
  for cell, left in pencil {
    if left is [height] {
      if not found.has(Mark { cell, height }) { found.push(Mark { cell, height }) }
    } else if steps > 0 {
      for fewer in steps_at(cell, sheet, pencil).filter(it => it != left) {
        var after = copy pencil
        after[cell] = fewer
        explore(sheet, after, steps - 1, edit found)
      }
    }
  }
}

// What each sentence that a hint could say about a square would leave there.
fn steps_at(cell: Cell, sheet: Sheet, pencil: Pencil) -> List<List<Int>> {
  own = pencil[cell]
  var results = List<List<Int>>()
  for direction in grid.Direction.all {
    rest = List
      .filled_by(sheet.width, position => grid.along(cell, direction, position))
      .filter(other => other != cell)
    results.push(own.filter(height => not rest.any(other => pencil[other] == [height])))
    for height in own {
      if not rest.any(other => pencil[other].has(height)) { results.push([height]) }
    }
  }

  for clue in sheet.clues {
    path = clue.cells()
    place = path.find(cell) else continue
    ways = fillings(path, pencil).filter(way => match clue {
      :mark(mark) => way[0] == mark.height
      :slope(_) => way[0] < way[1]
      :ridge(ridge) => way.sum() == ridge.total
    })

    results.push(own.filter(height => ways.any(way => way[place] == height)))
  }

  results
}

// Lists the ways to give these squares heights, with none twice in a line.
fn fillings(path: [Cell], pencil: Pencil) -> List<List<Int>> {
  last = path.last() else return [[]]
  var ways = List<List<Int>>()
  for way in fillings(path[..path.size - 1], pencil) {
    var free = copy pencil[last]
    for i, used in way {
      if grid.are_in_line(last, path[i]) { free.retain(height => height != used) }
    }

    for height in free { ways.push(way + [height]) }
  }

  ways
}
