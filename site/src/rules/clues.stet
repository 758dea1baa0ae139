// What a clue sheet can say about a mountain.
import json { Json }
import ./grid { Cell, Heights, Mark, Width }

pub table Team | title: Str {
  north        | "North"
  south        | "South"
}

Team is Json

pub fn Team.partner(self) -> Team {
  if self == :north { :south } else { :north }
}

// Two cells that touch, of which one is higher.
pub data Slope { low: Cell, high: Cell }

pub type Total = Int where 2 <= it <= 3 * grid.max_width

// A path of two or three cells, and the sum of their heights.
pub data Ridge { first: Cell, second: Cell, third: Cell? = none, total: Total }

// A mark is a tent that both teams can see, or a height that came over the radio.
pub type Clue = mark(Mark) | slope(Slope) | ridge(Ridge)

// All that one team knows.
pub data Sheet { width: Width, clues: List<Clue> }

pub fn Ridge.cells(self) -> List<Cell> {
  if @third is some(third) { [@first, @second, third] } else { [@first, @second] }
}

pub fn Ridge.name(self) -> Text { @cells().map(grid.name).join("–") }

pub fn Ridge.sum(self, heights: Heights) -> Int {
  heights[@first] + heights[@second] + if @third is some(third) { heights[third] } else { 0 }
}

pub fn Clue.cells(self) -> List<Cell> {
  match self {
    :mark(mark) => [mark.cell]
    :slope(slope) => [slope.low, slope.high]
    :ridge(ridge) => ridge.cells()
  }
}

pub fn Clue.words(self) -> Text {
  match self {
    :mark(mark) => "{mark.words()}."
    :slope(slope) => "{grid.name(slope.high)} is higher than {grid.name(slope.low)}."
    :ridge(ridge) => "The ridge {ridge.name()} totals {ridge.total}."
  }
}

pub fn Clue.is_true(self, heights: Heights, width: Width) -> Bool {
  @cells().all(cell => grid.is_on_map(cell, width)) and match self {
    :mark(mark) => heights[mark.cell] == mark.height
    :slope(slope) => heights[slope.low] < heights[slope.high]
    :ridge(ridge) => ridge.sum(heights) == ridge.total
  }
}

// Whether these heights make a mountain of which every clue is true.
pub fn Sheet.fits(self, heights: Heights) -> Bool {
  grid.is_mountain(heights, @width) and @clues.all(clue => clue.is_true(heights, @width))
}

// Whether every clue is about cells that are on the map.
pub spec fn Sheet.is_on_map(self) -> Bool {
  every clue in @clues {
    every cell in clue.cells() { grid.is_on_map(cell, @width) }
  }
}

// Whether a sheet has every clue of another, for the same map.
pub spec fn Sheet.includes(self, other: Sheet) -> Bool {
  @width == other.width and every clue in other.clues { @clues.has(clue) }
}

pub fn Sheet.knowing(self, marks: [Mark]) -> Sheet {
  claim result.width == @width
  claim every clue: Clue {
    result.clues.has(clue) == (@clues.has(clue) or (clue is :mark(mark) and marks.has(mark)))
  }

  claim every mark in marks { result.clues.has(:mark(mark)) }
  claim every heights: Heights {
    result.fits(heights)
      == (@fits(heights) and every mark in marks {
        grid.is_on_map(mark.cell, @width) and heights[mark.cell] == mark.height
      })
  }

  Sheet { width: @width, clues: @clues + marks.map(mark => Clue.mark(mark)) }
}

pub fn Sheet.marks(self) -> List<Mark> {
  claim every mark: Mark { result.has(mark) == @clues.has(:mark(mark)) }

  @clues.filter_map(clue => if clue is :mark(mark) { mark } else { none })
}
