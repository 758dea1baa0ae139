// Draws slopes and ridges, to lie over a map of the same width.
import ../rules/clues { Clue, Ridge, Slope }
import ../rules/grid { Cell, Mark, Width }
import ../rules/sketch

// A cell is this many units across.
const cell_size = 100

// How far a badge moves to keep clear of a height, or of another badge.
const aside = 34

// How far across and down a total is from the middle of the cell where its ridge bends.
const to_corner = 31

pub view ClueMarks(clues: [Clue], width: Width, shown: [Mark]) {
  <svg viewBox="0 0 {width * cell_size} {width * cell_size}" aria-hidden="true">
    for i, clue in clues key i {
      standing = sketch.standing(clue, shown)
      match clue {
        :slope(slope) => <g class="slope {standing.name}">
          <SlopeSign slope={slope} clues={clues}/>
        </g>
        :ridge(ridge) => <g class="ridge {standing.name}">
          <RidgeBand ridge={ridge}/>
        </g>
        :mark(_) => {}
      }
    }
  </svg>
}

// The arrow points downhill, so it can also be read as "<".
view SlopeSign(slope: Slope, clues: [Clue]) {
  (x, y) = slope_place(slope, clues)
  across = (x_of(slope.high) - x_of(slope.low)) / cell_size * 6
  down = (y_of(slope.high) - y_of(slope.low)) / cell_size * 6

  <circle cx={x} cy={y} r="16"/>
  <polyline points="{x + across + down},{y + down + across} {x - across},{y - down} {x + across - down},{y + down - across}"/>
}

view RidgeBand(ridge: Ridge) {
  (x, y) = total_place(ridge)

  <polyline points={ridge.cells().map(cell => "{x_of(cell)},{y_of(cell)}").join(" ")}/>
  <circle cx={x} cy={y} r={if ridge.third is none { 17 } else { 15 }}/>
  <text x={x} y={y} class.compact={ridge.third is not none}>"{ridge.total}"</text>
}

fn x_of(cell: Cell) -> Int { grid.column_of(cell) * cell_size + cell_size / 2 }
fn y_of(cell: Cell) -> Int { grid.row_of(cell) * cell_size + cell_size / 2 }

fn edge_between(a: Cell, b: Cell) -> (Int, Int) {
  ((x_of(a) + x_of(b)) / 2, (y_of(a) + y_of(b)) / 2)
}

// A total is as far from one end of its ridge as from the other. So with three cells it's in the
// middle one, beside the height, and away from the top left corner, which has other uses.
fn total_place(ridge: Ridge) -> (Int, Int) {
  last = ridge.third else return edge_between(ridge.first, ridge.second)
  (x, y) = (x_of(ridge.second), y_of(ridge.second))
  if y_of(ridge.first) == y_of(last) { return (x, y + aside) }
  if x_of(ridge.first) == x_of(last) { return (x + aside, y) }
  is_rising = (x_of(ridge.first) < x_of(last)) == (y_of(ridge.first) > y_of(last))
  (if is_rising { x + to_corner } else { x - to_corner }, y + to_corner)
}

// Says where a total is within this cell, if one is, so that its pencil marks can make room.
pub fn total_side(clues: [Clue], cell: Cell) -> Literal? {
  for clue in clues {
    if clue is :ridge(ridge) and ridge.third is not none and ridge.second == cell {
      return if total_place(ridge).1 > y_of(cell) { "below" } else { "right" }
    }
  }

  none
}

// A slope sits on the edge between its cells. On the summit's map a total may be in the way, and
// then it moves along the edge, if it can to the end that has no cell's name.
fn slope_place(slope: Slope, clues: [Clue]) -> (Int, Int) {
  (x, y) = edge_between(slope.low, slope.high)
  is_upright = x_of(slope.low) == x_of(slope.high)
  places = [0, aside, -aside].map(nudge => if is_upright { (x + nudge, y) } else { (x, y + nudge) })
  places.first_where(place => not clues.any(clue => has_total_near(clue, place))) else (x, y)
}

fn has_total_near(clue: Clue, place: (Int, Int)) -> Bool {
  :ridge(ridge) = clue else return false
  (x, y) = total_place(ridge)
  (x - place.0).pow(2) + (y - place.1).pow(2) < aside.pow(2)
}
