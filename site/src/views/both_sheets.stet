// The finished map. It shows both teams' clues together, or just those behind one discovery.
import ../rules/arrival { Arrival }
import ../rules/climb { Climb }
import ../rules/clues { Clue }
import ../rules/grid { Cell }
import ../rules/story { Discovery }
import ./clue_marks { ClueMarks }

pub view BothSheets(arrival: Arrival, discovery: Discovery?) {
  live drawn: List<Clue> = if discovery is some(it) {
    arrival.clues_behind(it)
  } else {
    arrival.puzzle().south.clues + arrival.puzzle().north.clues
  }

  climb = arrival.climb

  <div class="sheet" style.--width={climb.width()}>
    for cell in grid.cells(climb.width()) {
      <div
        class="cell {finder(climb, cell)}"
        class.found={discovery?.report.mark.cell == cell}
        class.faded={discovery is some(it) and not is_involved(cell, it, @drawn)}
      >
        <small>{grid.name(cell)}</small>
        <b>"{arrival.puzzle().mountain[cell]}"</b>
      </div>
    }
    <ClueMarks clues={@drawn} width={climb.width()} shown={[]}/>
  </div>
}

fn finder(climb: Climb, cell: Cell) -> Literal {
  match climb.log.first_where(report => report.mark.cell == cell)?.from {
    some(:north) => "north"
    some(:south) => "south"
    none => "unreported"
  }
}

// Whether a cell is the one that was found, or had a height that was known and used.
fn is_involved(cell: Cell, discovery: Discovery, used: [Clue]) -> Bool {
  discovery.report.mark.cell == cell
    or discovery.needs.any(need => need.cell == cell)
    or used.any(clue => clue is :mark(mark) and mark.cell == cell)
}
