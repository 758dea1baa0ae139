// The hint that a player has asked for, and whether they've asked why.
import ./rules/climb { Climb }
import ./rules/grid { Cell, Mark }
import ./rules/hints { Hint }

// A hint holds only while the map and the log are as they were when it was asked for.
data GivenHint { hint: Hint, shown: List<Mark>, reports: Size, is_explained: Bool = false }

pub helper asked_hint(climb: Climb, shown: [Mark]) {
  var given: GivenHint? = none

  pub live current: Hint? = if @given is some(it)
      and it.shown == shown
      and it.reports == climb.log.size {
    it.hint
  } else {
    none
  }

  pub live can_explain =
    @current is some(:last_height(_) | :reasoning(_, _)) and @given?.is_explained == false

  // Asking again gives the reasoning. Returns the square that the hint is about, if there's one.
  pub fn ask() -> Cell? {
    is_repeat = @current is not none
    hint = @current else climb.hint(shown)
    @given = GivenHint { hint, shown, reports: climb.log.size, is_explained: is_repeat }
    hint.cell()
  }

  pub fn forget() { @given = none }
}
