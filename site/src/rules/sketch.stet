// What a player has written on their own map, which may be right or wrong.
import json { Json }
import ./certainty
import ./climb { Climb }
import ./clues { Clue, Sheet }
import ./grid { Cell, Height, Mark }
import ./options { Options }

// Pencil marks are kept under a height, and come back if it's erased.
pub data Square { height: Height? = none, pencil: Options = 0 }
Square is Json

pub data Sketch { squares: [Square; grid.max_cells] = [Square {}; grid.max_cells] }
Sketch is Json

pub type Stroke = ink(Height) | pencil(Height) | erase

pub fn Sketch.draw(edit self, cell: Cell, stroke: Stroke) {
  // A stroke never touches the player's work in another square.
  claim every other: Cell { other == cell or @squares[other] == (old @squares)[other] }
  claim @squares[cell].height == if stroke is :ink(height) { height } else { none }

  edit square = @squares[cell]
  match stroke {
    :ink(height) => square.height = height
    :pencil(height) => {
      if square.height is none {
        square.pencil ^= options.only(height)
      } else {
        square.pencil |= options.only(height)
      }

      square.height = none
    }
    :erase if square.height is none => square.pencil = options.nothing
    :erase => square.height = none
  }
}

// Lists the heights that show on the map. One that both teams share covers whatever was written.
pub fn Sketch.shown(self, climb: Climb) -> List<Mark> {
  claim every mark: Mark {
    result.has(mark)
      == (grid.is_on_map(mark.cell, climb.width())
        and if climb.is_shared(mark.cell) {
          climb.puzzle.mountain[mark.cell] == mark.height
        } else {
          @squares[mark.cell].height == mark.height
        })
  }

  shared = climb.shared()
  grid.cells(climb.width()).filter_map(cell => {
    Mark { cell, height: try (height_at(shared, cell) else @squares[cell].height) }
  })
}

pub fn height_at(marks: [Mark], cell: Cell) -> Height? {
  marks.first_where(mark => mark.cell == cell)?.height
}

// A team is at the summit once it has proved a height for every cell. A lucky guess won't do.
pub fn is_at_summit(climb: Climb, shown: [Mark]) -> Bool {
  claim if result {
    every cell: Cell {
      if grid.is_on_map(cell, climb.width()) {
        height_at(shown, cell) == climb.puzzle.mountain[cell]
      }
    }
  }

  // A lucky guess doesn't reach it, and nobody who has proved their whole map is kept from it.
  claim result
    == ((every cell in grid.cells(climb.width()) { height_at(shown, cell) is not none })
      and every mark in shown { climb.can_prove(climb.team, mark) })

  if grid.cells(climb.width()).any(cell => height_at(shown, cell) is none) { return false }
  sheet = climb.sheet()
  prove sheet.is_on_map()
  prove every mark in shown {
    if certainty.is_in_doubt(sheet, mark) { not climb.can_prove(climb.team, mark) }
  }

  certainty.are_proved(sheet, shown)
}

pub fn is_repeated(shown: [Mark], mark: Mark) -> Bool {
  shown.any(other => other.height == mark.height and grid.are_in_line(other.cell, mark.cell))
}

pub type Standing = open | met | broken

// A clue is judged only once all of its cells are filled.
pub fn standing(clue: Clue, shown: [Mark]) -> Standing {
  var heights: grid.Heights = [1; grid.max_cells]
  for cell in clue.cells() { heights[cell] = height_at(shown, cell) else return :open }
  if clue.is_true(heights, grid.max_width) { :met } else { :broken }
}

// Whether a height plainly breaks a rule or one of the player's own clues.
pub fn is_in_conflict(sheet: Sheet, shown: [Mark], mark: Mark) -> Bool {
  is_repeated(shown, mark)
    or sheet.clues.any(clue => clue.cells().has(mark.cell) and standing(clue, shown) == :broken)
}
