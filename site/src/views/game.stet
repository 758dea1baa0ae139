// One team's screen.
import widgets/dialog
import widgets/shortcuts
import widgets/toasts
import ../expedition { expedition }
import ../route { Route }
import ../rules/climb { Climb }
import ../saves
import ./briefing { Briefing }
import ./hint_note { HintNote }
import ./keypad { Keypad }
import ./map { PaperMap }
import ./radio_set { RadioSet }
import ./summit { Summit }
import ./top_bar { TopBar }

pub view Game(route: Route) {
  live start = climb.set_out(route.seed, route.team)

  if @start is some(start) {
    if saves.are_saves_back { <Ascent route={route} start={start}/> }
  } else {
    <main class="flow narrow">
      <h1>"There's no way up this mountain"</h1>
      <a href="./">"Choose another seed"</a>
    </main>
  }
}

view Ascent(route: Route, start: Climb) {
  live game = expedition(route, start)
  var has_left_summit = false
  live shows_summit = @game.is_at_summit and not @has_left_summit
  live commands = if @shows_summit { [] } else { keypad.commands(start.width()) }
  var listener = shortcuts.Listener()

  fn start_over() {
    @game.start_over()
    @has_left_summit = false
  }

  <div
    class="game {route.team.name}"
    on.keydown={
      if @listener.press(event, @commands) is some(command) { keypad.run(@game, command) }
    }
  >
    <title>"{route.team.title} face of {route.seed.phrase()}"</title>
    <TopBar route={route} on.restart={start_over()}/>
    if @shows_summit and @game.arrival is some(arrival) {
      <Summit
        arrival={arrival}
        is_still_needed={@game.is_still_needed}
        on.leave={@has_left_summit = true}
      />
    } else {
      <Desk game={@game} on.summit={@has_left_summit = false}/>
    }
    <toasts.ToastList/>
    <dialog.ConfirmDialog/>
  </div>
}

view Desk(game: expedition, on.summit) {
  <main>
    <section class="desk" aria-label="Your map">
      <PaperMap game={game}/>
      <Keypad game={game}/>
    </section>
    <aside>
      if game.is_at_summit {
        <p class="notice">
          "Your map is finished."
          <button class="team" on.click={on.summit()}>"See the summit"</button>
        </p>
      } else if game.is_full {
        <p class="notice" role="status">
          "Every square is filled, but not every height is proved. A hint will show you one that isn't."
        </p>
      }
      <section class="panel"><Briefing game={game}/><HintNote game={game}/></section>
      <RadioSet game={game}/>
    </aside>
  </main>
}
