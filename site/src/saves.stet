// Where a game is kept in the browser, and when it's safe to read.
import storage
import ./route { Route }
import ./rules/climb { Report }
import ./rules/sketch { Sketch }

// What a crash took from `:unsent` is put back a moment after the page opens, but not over anything
// that has been saved since. So no game may be played until then.
pub var are_saves_back = false

// Nothing announces that moment. But a tab's calls to the disk happen in order, so it has passed
// once any file has been looked for.
task wait_for_saves {
  _ = await Storage.get_file("none")
  @are_saves_back = true
}

// A game is saved in `:unsent`, the one area that outlasts a killed browser. Until it has been,
// it's read from `:local`, where older pages saved it.
//
// A tab may miss another's save, so make each move on the newest one, by a slot's `change`.
pub helper saved_game(route: Route, on.outside_drawing) {
  live older_sketch = storage.slot("sketch/{route.key()}", Sketch {})
  live older_log = storage.slot("log/{route.key()}", List<Report>())

  pub live sketch = storage.slot(
    "sketch/{route.key()}",
    @older_sketch.value,
    area: :unsent,
    on.outside_change: on.outside_drawing(),
  )

  pub live log = storage.slot("log/{route.key()}", @older_log.value, area: :unsent)
}
