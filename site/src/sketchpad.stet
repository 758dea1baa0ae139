// Writing on the map in pen or pencil, and taking it back.
import extra/undo
import ./rules/grid { Cell, Height }
import ./rules/sketch { Sketch, Stroke }
import ./saves { saved_game }

pub helper sketchpad(saved: saved_game) {
  var history = undo.History<Sketch>.new()
  pub var is_penciling = false

  pub live sketch = saved.sketch.value
  pub live can_undo = @history.can_undo()
  pub live can_redo = @history.can_redo()

  pub fn toggle_pencil() { @is_penciling = not @is_penciling }

  pub fn write(cell: Cell, height: Height) {
    draw(cell, if @is_penciling { :pencil(height) } else { :ink(height) })
  }

  pub fn erase(cell: Cell) { draw(cell, :erase) }

  fn draw(cell: Cell, stroke: Stroke) {
    before = saved.sketch.change(it => {
      found = copy it
      it.draw(cell, stroke)
      found
    })

    if before != @sketch { @history.record(before) }
  }

  pub fn undo() {
    var next = copy @sketch
    if @history.undo(edit next) { restore(next) }
  }

  pub fn redo() {
    var next = copy @sketch
    if @history.redo(edit next) { restore(next) }
  }

  // It does nothing if another tab has changed the map since this one last saw it.
  fn restore(version: Sketch) {
    seen = copy @sketch
    saved.sketch.change(it => if it == seen { it = copy version })
  }

  pub fn forget_steps() { @history.clear() }

  pub fn wipe() {
    saved.sketch.set(Sketch {})
    forget_steps()
  }
}
