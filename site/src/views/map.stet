// The paper map, on which a player writes heights.
import icons { Icon }
import ../expedition { expedition }
import ../rules/grid { Cell, Height, Mark }
import ../rules/options
import ../rules/sketch
import ../selection { square_id }
import ./clue_marks { ClueMarks }

pub view PaperMap(game: expedition) {
  live width = game.climb.width()

  <div class="map" style.--width={@width}>
    <div class="letters" aria-hidden="true">
      for column in 0..@width { <span>{grid.column_name(column)}</span> }
    </div>
    <div class="numbers" aria-hidden="true">
      for row in 0..@width { <span>"{row + 1}"</span> }
    </div>
    <div class="field" role="group" aria-label="Map">
      for cell in grid.cells(@width) { <Square game={game} cell={cell}/> }
      <ClueMarks clues={game.sheet.clues} width={@width} shown={game.shown}/>
    </div>
  </div>
}

view Square(game: expedition, cell: Cell) {
  live height = sketch.height_at(game.shown, cell)
  live pencil = options.list(game.pad.sketch.squares[cell].pencil)
  live is_wrong =
    @height is some(height) and sketch.is_in_conflict(game.sheet, game.shown, Mark { cell, height })
  live is_selected = game.selection.cell == cell

  <button
    id={square_id(cell)}
    class="plain square"
    class.selected={@is_selected}
    class.hinted={game.hint.current?.cell() == cell}
    class.wrong={@is_wrong}
    data-band={@height.map(height => band(height, game.climb.width()))}
    tabindex={if @is_selected { 0 } else { -1 }}
    aria-label={describe(cell, @height, @pencil, @is_wrong)}
    on.click={game.selection.select(cell)}
    on.focus={game.selection.select(cell)}
  >
    if @height is some(height) {
      <span class="height">"{height}"</span>
    } else {
      <span class="pencil" data-total={clue_marks.total_side(game.sheet.clues, cell)}>
        for height in @pencil {
          <span class.ruled-out={sketch.is_repeated(game.shown, Mark { cell, height })}>
            "{height}"
          </span>
        }
      </span>
    }
    if game.climb.log.first_where(report => report.mark.cell == cell) is some(report) {
      <span class="source {report.from.name}"><Icon name={icons.radio}/></span>
    } else if game.climb.is_shared(cell) {
      <span class="source tent"><Icon name={icons.tent}/></span>
    }
  </button>
}

// The map is tinted in six bands, and the highest cells get the last whatever its width.
fn band(height: Height, width: grid.Width) -> Int {
  if height == width { grid.max_width } else { height }
}

fn describe(cell: Cell, height: Height?, pencil: [Height], is_wrong: Bool) -> Text {
  name = grid.name(cell)
  if height is some(known) {
    return if is_wrong { "{name} is {known}, which clashes" } else { "{name} is {known}" }
  }

  if pencil.is_empty() { return "{name} is blank" }
  "{name} may be {pencil.map(it => "{it}").join(" or ")}"
}
