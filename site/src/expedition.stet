// The state of one player's game, which is saved on their device as it changes.
import storage
import extra/undo
import ./route { Route }
import ./rules/arrival
import ./rules/climb { Climb, Report }
import ./rules/grid { Cell, Height, Mark }
import ./rules/hints { Hint }
import ./rules/radio { Call }
import ./rules/reporting
import ./rules/sketch { Sketch, Stroke }

// What a crash took from `:unsent` is put back a moment after the page opens, but not over anything
// that has been saved since. So no game may be played until then.
pub var are_saves_back = false

// Nothing announces that moment. But a tab's calls to the disk happen in order, so it has passed
// once any file has been looked for.
task wait_for_saves {
  _ = await Storage.get_file("none")
  @are_saves_back = true
}

// A hint holds only while the map and the log are as they were when it was asked for.
data GivenHint { hint: Hint, shown: List<Mark>, reports: Size, is_explained: Bool = false }

// A tab may miss another's save, so each move is made on the newest one, by `change`.
pub helper expedition(route: Route, start: Climb) {
  // A game is saved in `:unsent`, the one area that outlasts a killed browser. Until it has been,
  // it's read from `:local`, where older pages saved it.
  live older_sketch = storage.slot("sketch/{route.key()}", Sketch {})
  live older_log = storage.slot("log/{route.key()}", List<Report>())

  // Undo would erase another tab's work, so it forgets its steps when there's been any.
  live saved_sketch = storage.slot(
    "sketch/{route.key()}",
    @older_sketch.value,
    area: :unsent,
    on.outside_change: @history.clear(),
  )

  live saved_log = storage.slot("log/{route.key()}", @older_log.value, area: :unsent)
  var history = undo.History<Sketch>.new()
  var given: GivenHint? = none
  pub var selected: Cell = grid.cell_at(2, 2)
  pub var is_penciling = false

  pub live climb = start.resumed(@saved_log.value)
  pub live has_guide = route.has_guide
  pub live sheet = @climb.sheet()
  pub live sketch = @saved_sketch.value
  pub live shown = @sketch.shown(@climb)
  pub live arrival = arrival.arrive(@climb, @shown)
  pub live is_at_summit = @arrival is not none
  pub live is_full = @shown.size == start.width() * start.width()
  pub live can_write = not @climb.is_shared(@selected)

  // This is apart so that it's worked out again only when the log or the arrival changes.
  live spare_marks = reporting.spare_marks(@climb, @arrival)
  pub live unsent = reporting.unsent(@climb, @shown, @spare_marks)

  // Whether to tell a player who has finished that their partner may still need them.
  pub live is_still_needed =
    not route.has_guide and @arrival is some(it) and not it.can_partner_finish()

  pub live hint: Hint? = if @given is some(it)
      and it.shown == @shown
      and it.reports == @climb.log.size {
    it.hint
  } else {
    none
  }

  pub live can_explain =
    @hint is some(:last_height(_) | :reasoning(_, _)) and @given?.is_explained == false

  pub live can_undo = @history.can_undo()
  pub live can_redo = @history.can_redo()

  pub fn select(cell: Cell) { @selected = cell }
  pub fn toggle_pencil() { @is_penciling = not @is_penciling }

  pub fn write(height: Height) {
    draw(if @is_penciling { :pencil(height) } else { :ink(height) })
  }

  pub fn erase() { draw(:erase) }

  fn draw(stroke: Stroke) {
    if not @can_write { return }
    cell = @selected
    before = @saved_sketch.change(it => {
      found = copy it
      it.draw(cell, stroke)
      found
    })

    if before != @sketch { @history.record(before) }
  }

  pub fn undo() {
    var next = copy @sketch
    if @history.undo(edit next) { restore(next) }
  }

  pub fn redo() {
    var next = copy @sketch
    if @history.redo(edit next) { restore(next) }
  }

  // It does nothing if another tab has changed the map since this one last saw it.
  fn restore(version: Sketch) {
    seen = copy @sketch
    @saved_sketch.change(it => if it == seen { it = copy version })
  }

  pub fn send(mark: Mark) { change_climb(it => it.send(mark)) }
  pub fn receive(call: Call) { change_climb(it => it.receive(call)) }

  // Returns whether the guide had anything to say.
  pub fn ask_guide() -> Bool {
    change_climb(it => {
      calls = it.guide_calls()
      for call in calls {
        it.receive(call) catch _ { panic("the guide only reports true news") }
      }

      not calls.is_empty()
    })
  }

  fn change_climb<R: Owned, E>(make_change: pure fn(edit Climb) -> R fails E) -> R fails E {
    fresh = copy start
    @saved_log.change(log => {
      var next = fresh.resumed(log)
      answer = make_change(edit next)
      log = next.log
      answer
    })
  }

  // Asking again gives the reasoning.
  pub fn ask_for_hint() {
    is_repeat = @hint is not none
    next = @hint else @climb.hint(@shown)
    @given = GivenHint {
      hint: next,
      shown: @shown,
      reports: @climb.log.size,
      is_explained: is_repeat,
    }

    if next.cell() is some(cell) { @selected = cell }
  }

  pub fn start_over() {
    @saved_log.set([])
    @saved_sketch.set(Sketch {})
    @history.clear()
    @given = none
  }
}
