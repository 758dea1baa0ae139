// What a player has left to report. The radio's list and the hints both go by this.
import ./arrival { Arrival }
import ./climb { Climb }
import ./grade
import ./grid { Cell, Mark }
import ./hints
import ./options { Chart }
import ./puzzle
import ./relay
import ./sketch
import ./solver

part proofs/asking
part proofs/finishing

// The heights on a map that aren't yet shared. Each group is in the map's order.
pub data Unsent { wanted: List<Mark>, spare: List<Mark> }

pub fn Unsent.is_empty(self) -> Bool { @wanted.is_empty() and @spare.is_empty() }
pub fn Unsent.has(self, mark: Mark) -> Bool { @wanted.has(mark) or @spare.has(mark) }

// The heights that needn't be reported. The summit has shown both sheets, so once the player has
// arrived there, the partner's clues can make a height spare too.
pub fn spare_marks(climb: Climb, arrived: Arrival?) -> List<Mark> {
  if arrived is some(it) { it.climb.partner_finds() } else { climb.common_finds() }
}

// The spare heights are passed in, since they take a search and needn't be found at every stroke.
pub fn unsent(climb: Climb, shown: [Mark], spare: [Mark]) -> Unsent {
  claim every mark: Mark {
    is_unsent = shown.has(mark) and not climb.shared().has(mark)
    result.wanted.has(mark) == (is_unsent and not spare.has(mark))
      and result.spare.has(mark) == (is_unsent and spare.has(mark))
  }

  shared = climb.shared()
  marks = shown.filter(mark => not shared.has(mark))
  Unsent {
    wanted: marks.filter(mark => not spare.has(mark)),
    spare: marks.filter(mark => spare.has(mark)),
  }
}

// The heights that the radio lists first, and that a hint asks for once it has no more to give.
// The page makes these same calls one at a time, and the proofs speak of them by this name.
internal fn reports_wanted(climb: Climb, shown: [Mark]) -> List<Mark> {
  spec is_up = sketch.is_at_summit(climb, shown)
  spec needless = if is_up { climb.partner_finds() } else { climb.common_finds() }
  claim every mark: Mark {
    result.has(mark)
      == (shown.has(mark) and not climb.shared().has(mark) and not needless.has(mark))
  }

  unsent(climb, shown, spare_marks(climb, arrival.arrive(climb, shown))).wanted
}
