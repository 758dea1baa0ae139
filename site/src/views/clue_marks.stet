// Draws slopes and ridges, to lie over a map of the same width.
import ../rules/clues { Clue, Ridge, Slope }
import ../rules/grid { Cell, Mark, Width }
import ../rules/sketch

// A cell is this many units across.
const cell_size = 100

pub view ClueMarks(clues: [Clue], width: Width, shown: [Mark]) {
  <svg viewBox="0 0 {width * cell_size} {width * cell_size}" aria-hidden="true">
    for i, clue in clues key i {
      standing = sketch.standing(clue, shown)
      match clue {
        :slope(slope) => <g class="slope {standing.name}">
          <SlopeSign slope={slope} clues={clues}/>
        </g>
        :ridge(ridge) => <g class="ridge {standing.name}">
          <RidgeBand ridge={ridge} clues={clues}/>
        </g>
        :mark(_) => {}
      }
    }
  </svg>
}

// The arrow points downhill, so it can also be read as "<".
view SlopeSign(slope: Slope, clues: [Clue]) {
  (x, y) = badge_place(slope.low, slope.high, clues, -19)
  across = (x_of(slope.high) - x_of(slope.low)) / cell_size * 6
  down = (y_of(slope.high) - y_of(slope.low)) / cell_size * 6

  <circle cx={x} cy={y} r="16"/>
  <polyline points="{x + across + down},{y + down + across} {x - across},{y - down} {x + across - down},{y + down - across}"/>
}

view RidgeBand(ridge: Ridge, clues: [Clue]) {
  (x, y) = badge_place(ridge.first, ridge.second, clues, 19)

  <polyline points={ridge.cells().map(cell => "{x_of(cell)},{y_of(cell)}").join(" ")}/>
  <circle cx={x} cy={y} r="17"/>
  <text x={x} y={y}>"{ridge.total}"</text>
}

fn x_of(cell: Cell) -> Int { grid.column_of(cell) * cell_size + cell_size / 2 }
fn y_of(cell: Cell) -> Int { grid.row_of(cell) * cell_size + cell_size / 2 }

// A badge sits on the edge between two cells. On the summit's map a slope and a ridge may want the
// same edge, and then each moves along it by its own `nudge`.
fn badge_place(a: Cell, b: Cell, clues: [Clue], nudge: Int) -> (Int, Int) {
  (x, y) = ((x_of(a) + x_of(b)) / 2, (y_of(a) + y_of(b)) / 2)
  badges = clues.count(
    clue => clue.cells() is [first, second, ..]
      and [first, second].has(a)
      and [first, second].has(b)
  )
  if badges < 2 { return (x, y) }
  if x_of(a) == x_of(b) { (x + nudge, y) } else { (x, y + nudge) }
}
