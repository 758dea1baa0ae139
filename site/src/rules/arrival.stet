// The summit is where the partner's sheet and the mountain come out. Code outside this folder can
// get at a puzzle only through an Arrival, so no screen can show them any sooner.
import ./climb { Climb, Refusal, Report }
import ./clues { Clue }
import ./grid { Cell, Mark }
import ./puzzle { Puzzle }
import ./radio { Call }
import ./sketch { Sketch }
import ./story { Discovery, Story }

part proofs/arrival

pub type Arrival { pub readonly climb: Climb }
  claim every mark in @climb.puzzle.marks() { @climb.can_prove(@climb.team, mark) }

// Returns none until every height that's shown is proved, and the map is full.
pub fn arrive(climb: Climb, shown: [Mark]) -> Arrival? {
  claim (result is not none) == sketch.is_at_summit(climb, shown)

  if sketch.is_at_summit(climb, shown) { Arrival { climb } } else { none }
}

pub fn Arrival.puzzle(self) -> read Puzzle { @climb.puzzle }
pub fn Arrival.story(self) -> Story { story.tell(@climb) }
pub fn Arrival.can_partner_finish(self) -> Bool { @climb.can_partner_finish() }

// The summit has shown both sheets, so now the partner's clues can make a height spare too.
pub fn Arrival.spare_marks(self) -> List<Mark> {
  spec theirs = @climb.puzzle.sheet(@climb.team.partner()).knowing(@climb.shared())
  claim every mark: Mark {
    result.has(mark)
      == (@climb.seed.grade().leads_to(theirs, mark, @climb.puzzle.mountain)
        and not @climb.is_shared(mark.cell))
  }

  @climb.partner_finds()
}

pub fn Arrival.clues_behind(self, discovery: Discovery) -> List<Clue> {
  story.clues_behind(@climb, discovery)
}

// The heights that a hint asks a player to report, once it has no more to give them.
pub fn reports_wanted(climb: Climb, shown: [Mark]) -> List<Mark> {
  if arrive(climb, shown) is not none { return [] }
  sketch.to_report(shown, climb.shared(), climb.spare_marks())
}

// Play goes on until neither hint gives a height or asks for a report, and every report has been
// entered. However they came to that, both friends are then on the summit.
pub proof fn hints_strand_nobody(north: Climb, south: Climb, north_map: [Mark], south_map: [Mark]) {
  require climb.are_partners(north, south), north.puzzle.has_same_tents()
  require every report in north.log { south.log.any(other => other.mark == report.mark) }
  require every report in south.log { north.log.any(other => other.mark == report.mark) }
  require every mark in north.shared() { north_map.has(mark) }
  require every mark in south.shared() { south_map.has(mark) }
  require north.hint(north_map) == :stalled, reports_wanted(north, north_map).is_empty()
  require south.hint(south_map) == :stalled, reports_wanted(south, south_map).is_empty()
  claim if arrive(north, north_map) returns end { end is not none }
  claim if arrive(south, south_map) returns end { end is not none }

  climb.spares_need_no_report(north, south, north_map, south_map)
}
