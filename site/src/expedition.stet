// One player's game. It joins the saves, the sketchpad, the selection and the hint to the climb,
// and works the radio.
import ./hinting { asked_hint }
import ./route { Route }
import ./rules/arrival
import ./rules/climb { Climb }
import ./rules/grid { Height, Mark }
import ./rules/radio { Call }
import ./rules/reporting
import ./saves { saved_game }
import ./selection { selected_square }
import ./sketchpad { sketchpad }

pub helper expedition(route: Route, start: Climb) {
  // Undo would erase another tab's work, so it forgets its steps when there's been any.
  live saved = saved_game(route, on.outside_drawing: @pad.forget_steps())
  pub live pad = sketchpad(@saved)
  pub live selection = selected_square(start.width())

  pub live climb = start.resumed(@saved.log.value)
  pub live has_guide = route.has_guide
  pub live sheet = @climb.sheet()
  pub live shown = @pad.sketch.shown(@climb)
  pub live arrival = arrival.arrive(@climb, @shown)
  pub live is_at_summit = @arrival is not none
  pub live is_full = @shown.size == start.width() * start.width()
  pub live can_write = not @climb.is_shared(@selection.cell)

  // This is apart so that it's worked out again only when the log or the arrival changes.
  live spare_marks = reporting.spare_marks(@climb, @arrival)
  pub live unsent = reporting.unsent(@climb, @shown, @spare_marks)

  // Whether to tell a player who has finished that their partner may still need them.
  pub live is_still_needed =
    not route.has_guide and @arrival is some(it) and not it.can_partner_finish()

  pub live hint = asked_hint(@climb, @shown)

  pub fn write(height: Height) {
    if @can_write { @pad.write(@selection.cell, height) }
  }

  pub fn erase() {
    if @can_write { @pad.erase(@selection.cell) }
  }

  pub fn send(mark: Mark) { change_climb(it => it.send(mark)) }
  pub fn receive(call: Call) { change_climb(it => it.receive(call)) }

  // Returns whether the guide had anything to say.
  pub fn ask_guide() -> Bool {
    change_climb(it => {
      calls = it.guide_calls()
      for call in calls {
        it.receive(call) catch _ { panic("the guide only reports true news") }
      }

      not calls.is_empty()
    })
  }

  fn change_climb<R: Owned, E>(make_change: pure fn(edit Climb) -> R fails E) -> R fails E {
    fresh = copy start
    @saved.log.change(log => {
      var next = fresh.resumed(log)
      answer = make_change(edit next)
      log = next.log
      answer
    })
  }

  pub fn ask_for_hint() {
    if @hint.ask() is some(cell) { @selection.select(cell) }
  }

  pub fn start_over() {
    @saved.log.set([])
    @pad.wipe()
    @hint.forget()
  }
}
