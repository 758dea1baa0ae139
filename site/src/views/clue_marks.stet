// Draws slopes and ridges, to lie over a map of the same width.
import ../rules/clues { Clue, Ridge, Slope }
import ../rules/grid { Cell, Mark, Width }
import ../rules/sketch

// A cell is this many units across.
const cell_size = 100

pub view ClueMarks(clues: [Clue], width: Width, shown: [Mark]) {
  <svg viewBox="0 0 {width * cell_size} {width * cell_size}" aria-hidden="true">
    for i, clue in clues key i {
      standing = sketch.standing(clue, shown)
      match clue {
        :slope(slope) => <g class="slope {standing.name}"><SlopeSign slope={slope}/></g>
        :ridge(ridge) => <g class="ridge {standing.name}"><RidgeBand ridge={ridge}/></g>
        :mark(_) => {}
      }
    }
  </svg>
}

// The arrow points downhill, so it can also be read as "<".
view SlopeSign(slope: Slope) {
  (x, y) = between(slope.low, slope.high)
  across = (x_of(slope.high) - x_of(slope.low)) / cell_size * 6
  down = (y_of(slope.high) - y_of(slope.low)) / cell_size * 6

  <circle cx={x} cy={y} r="16"/>
  <polyline points="{x + across + down},{y + down + across} {x - across},{y - down} {x + across - down},{y + down - across}"/>
}

view RidgeBand(ridge: Ridge) {
  (x, y) = between(ridge.first, ridge.second)

  <polyline points={ridge.cells().map(cell => "{x_of(cell)},{y_of(cell)}").join(" ")}/>
  <circle cx={x} cy={y} r="17"/>
  <text x={x} y={y}>"{ridge.total}"</text>
}

fn x_of(cell: Cell) -> Int { grid.column_of(cell) * cell_size + cell_size / 2 }
fn y_of(cell: Cell) -> Int { grid.row_of(cell) * cell_size + cell_size / 2 }
fn between(a: Cell, b: Cell) -> (Int, Int) { ((x_of(a) + x_of(b)) / 2, (y_of(a) + y_of(b)) / 2) }
