// A hint comes in two stages: first where to look, and then the reasoning.
import icons { Icon }
import ../expedition { expedition }
import ../rules/grid
import ../rules/hints { Hint }
import ../rules/wording

pub view HintNote(game: expedition) {
  <div class="hint" class.open={game.hint.current is not none}>
    <div class="words" aria-live="polite">
      if game.hint.current is some(hint) {
        <Advice game={game} hint={hint}/>
      } else {
        <p class="muted">"Hints use only your own sheet."</p>
      }
    </div>
    if game.hint.current is none or game.hint.can_explain {
      <button on.click={game.ask_for_hint()}>
        <Icon name={icons.lightbulb}/>
        if game.hint.current is none { "Hint" } else { "Show me why" }
      </button>
    }
  </div>
}

view Advice(game: expedition, hint: Hint) {
  match hint {
    :unproved(mark) => <p>
      "“{mark.words()}” doesn't follow from what you know. Erase it, or keep it in pencil."
    </p>
    :last_height(mark) | :reasoning(mark, _) if game.hint.can_explain => <p>
      "You can work out {grid.name(mark.cell)}."
    </p>
    :last_height(mark) => <p>
      "Every other height is already in its row or column, so {mark.words()}."
    </p>
    :reasoning(_, steps) => {
      <p class="muted">"Rule out the heights that are already in each row and column. Then:"</p>
      <ol>
        for i, step in steps key i { <li>{step.words()}</li> }
      </ol>
    }
    :stalled => <p>{stalled_advice(game)}</p>
  }
}

// What to do when there's no height to give. It names the heights that the radio lists first.
fn stalled_advice(game: expedition) -> Text {
  partner = game.climb.team.partner()
  names = wording.listed(game.unsent.wanted.map(mark => grid.name(mark.cell)), "and")
  if game.is_still_needed { return "{partner.title} may still need you. Report {names}." }
  if game.is_at_summit { return "There's nothing left to find." }

  if game.unsent.is_empty() {
    return "You've reported all that you have. Now you need to hear from {partner.name}."
  }

  if game.unsent.wanted.is_empty() {
    return "{partner.title} can work out the rest. Now you need to hear from {partner.name}."
  }

  "It's time for the radio. Report {names}, and ask {partner.name} what they've proved."
}
