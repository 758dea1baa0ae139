// The summit is where the partner's sheet and the mountain come out. Code outside this folder can
// get at a puzzle only through an Arrival, so no screen can show them any sooner.
import ./climb { Climb, Refusal, Report }
import ./clues { Clue }
import ./grid { Cell, Mark }
import ./puzzle { Puzzle }
import ./radio { Call }
import ./reporting { reports_wanted }
import ./sketch { Sketch }
import ./story { Discovery, Story }

part proofs/secrecy

pub type Arrival { pub readonly climb: Climb }
  claim every mark in @climb.puzzle.marks() { @climb.can_prove(@climb.team, mark) }

// Returns none until every height that's shown is proved, and the map is full.
pub fn arrive(climb: Climb, shown: [Mark]) -> Arrival? {
  claim (result is not none) == sketch.is_at_summit(climb, shown)

  if sketch.is_at_summit(climb, shown) { Arrival { climb } } else { none }
}

pub fn Arrival.puzzle(self) -> read Puzzle { @climb.puzzle }
pub fn Arrival.story(self) -> Story { story.tell(@climb) }
pub fn Arrival.can_partner_finish(self) -> Bool { @climb.can_partner_finish() }

pub fn Arrival.clues_behind(self, discovery: Discovery) -> List<Clue> {
  story.clues_behind(@climb, discovery)
}
