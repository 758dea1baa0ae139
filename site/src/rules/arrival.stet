// The summit is where the partner's sheet and the mountain come out. Code outside this folder can
// get at a puzzle only through an Arrival, so no screen can show them any sooner.
import ./climb { Climb, Refusal, Report }
import ./clues { Clue }
import ./grade
import ./grid { Cell, Mark }
import ./options
import ./puzzle { Puzzle }
import ./radio { Call }
import ./sketch { Sketch }
import ./solver
import ./story { Discovery, Story }

part proofs/arrival
part proofs/asking

pub type Arrival { pub readonly climb: Climb }
  claim every mark in @climb.puzzle.marks() { @climb.can_prove(@climb.team, mark) }

// Returns none until every height that's shown is proved, and the map is full.
pub fn arrive(climb: Climb, shown: [Mark]) -> Arrival? {
  claim (result is not none) == sketch.is_at_summit(climb, shown)

  if sketch.is_at_summit(climb, shown) { Arrival { climb } } else { none }
}

pub fn Arrival.puzzle(self) -> read Puzzle { @climb.puzzle }
pub fn Arrival.story(self) -> Story { story.tell(@climb) }
pub fn Arrival.can_partner_finish(self) -> Bool { @climb.can_partner_finish() }

// The summit has shown both sheets, so now the partner's clues can make a height spare too.
pub fn Arrival.spare_marks(self) -> List<Mark> {
  spec theirs = @climb.puzzle.sheet(@climb.team.partner()).knowing(@climb.shared())
  claim every mark: Mark {
    result.has(mark)
      == (@climb.seed.grade().leads_to(theirs, mark, @climb.puzzle.mountain)
        and not @climb.is_shared(mark.cell))
  }

  @climb.partner_finds()
}

pub fn Arrival.clues_behind(self, discovery: Discovery) -> List<Clue> {
  story.clues_behind(@climb, discovery)
}

// The heights that a hint asks a player to report, once it has no more to give them.
pub fn reports_wanted(climb: Climb, shown: [Mark]) -> List<Mark> {
  spec is_up = sketch.is_at_summit(climb, shown)
  spec needless = if is_up { climb.partner_finds() } else { climb.spare_marks() }
  claim every mark: Mark {
    result.has(mark)
      == (shown.has(mark) and not climb.shared().has(mark) and not needless.has(mark))
  }

  spare = arrive(climb, shown)?.spare_marks() else climb.spare_marks()
  sketch.to_report(shown, climb.shared(), spare)
}
