// The mountain's name, and the buttons that are about the game as a whole.
import browser
import icons { Icon }
import widgets/dialog
import widgets/shortcuts
import ../route { Route, lobby_address }
import ./clipboard
import ./how_to_play { HowToPlay }
import ./keypad

pub view TopBar(route: Route, on.restart) {
  var shows_help = false

  fn invite() {
    theirs = Route { ..route, team: route.team.partner() }
    link = "{window.location.origin}{window.location.pathname}{theirs.address()}"
    clipboard.put(
      link,
      "Copied a link that opens the {theirs.team.name} face. Send it to your partner.",
    )
  }

  action restart() {
    skip if running

    warning = if route.has_guide { "" } else { " Your partner should start over too." }
    if await dialog.confirm(
      "Start this climb over?",
      detail: "Your map and your radio log will be wiped.{warning}",
      accept: "Wipe them",
      is_destructive: true,
    ) {
      await on.restart()
    }
  }

  <header>
    <a
      class="button ghost icon"
      href={lobby_address(route.seed, route.has_guide)}
      aria-label="Choose another mountain or face"
    >
      <Icon name={icons.arrow_left}/>
    </a>
    <hgroup>
      <p class="eyebrow">"{route.team.title} face · {route.seed.grade().name}"</p>
      <h1>{route.seed.phrase()}</h1>
    </hgroup>
    if not route.has_guide {
      <button class="ghost" aria-label="Invite partner" on.click={invite()}>
        <Icon name={icons.link}/><span>"Invite partner"</span>
      </button>
    }
    <button class="ghost" aria-label="How to play" on.click={@shows_help = true}>
      <Icon name={icons.book_open}/><span>"How to play"</span>
    </button>
    <button class="ghost" aria-label="Start over" on.click={restart()}>
      <Icon name={icons.rotate_ccw}/><span>"Start over"</span>
    </button>
  </header>
  if @shows_help {
    <dialog.Dialog aria-label="The rules" on.close={@shows_help = false}>
      <div class="stack">
        <h2 tabindex="-1" autofocus>"The rules"</h2>
        <HowToPlay/>
        <details class="wide-only">
          <summary>"Keys"</summary>
          <shortcuts.Sheet commands={keypad.commands(route.seed.width())}/>
        </details>
        <button class="team" on.click={@shows_help = false}>"Back to the climb"</button>
      </div>
    </dialog.Dialog>
  }
}
