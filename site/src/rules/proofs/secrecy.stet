// Nothing that the screens can get from a climb before the summit depends on the partner's sheet.
// The one exception is the guide's calls, which are the partner's reports.
part of arrival

// Whether two climbs differ in nothing but the partner's sheet and the mountain.
spec fn are_alike(a: Climb, b: Climb) -> Bool {
  a.seed == b.seed
    and a.team == b.team
    and identical(a.log, b.log)
    and identical(a.puzzle.sheet(a.team), b.puzzle.sheet(b.team))
}

pub proof fn map_ignores_the_partner(a: Climb, b: Climb, drawn: Sketch, cell: Cell) {
  require are_alike(a, b)
  claim a.width() == b.width()
  claim if a.sheet() returns first and b.sheet() returns second { first == second }
  claim if a.shared() returns first and b.shared() returns second { first == second }
  claim if a.is_shared(cell) returns first and b.is_shared(cell) returns second { first == second }
  claim if drawn.shown(a) returns first and drawn.shown(b) returns second { first == second }
}

pub proof fn transcript_ignores_the_partner(a: Climb, b: Climb, report: Report) {
  require are_alike(a, b)
  claim if a.turns() returns first and b.turns() returns second { first == second }
  claim if a.call_for(report) returns first and b.call_for(report) returns second {
    first == second
  }
}

// So writing heights to see which are spare can't be used to find the partner's clues.
pub proof fn spares_ignore_the_partner(a: Climb, b: Climb) {
  require are_alike(a, b)
  claim if a.common_finds() returns first and b.common_finds() returns second { first == second }
}

// A hint can't expose the partner's clues, since it would be the same if they were different, and
// even if the mountain were.
pub proof fn hints_ignore_the_partner(a: Climb, b: Climb, written: [Mark]) {
  require a.seed.grade() == b.seed.grade() and a.team == b.team and identical(a.log, b.log)
  require identical(a.puzzle.sheet(a.team), b.puzzle.sheet(b.team))
  claim if a.hint(written) returns first and b.hint(written) returns second { first == second }
}

// With that, this covers all that a hint says below the summit.
pub proof fn asking_ignores_the_partner(a: Climb, b: Climb, shown: [Mark]) {
  require are_alike(a, b), arrive(a, shown) is none
  claim if reports_wanted(a, shown) returns first and reports_wanted(b, shown) returns second {
    first == second
  }

  arriving_ignores_the_partner(a, b, shown)
  spares_ignore_the_partner(a, b)
}

// So filling in the map can't be used to try out guesses.
pub proof fn arriving_ignores_the_partner(a: Climb, b: Climb, shown: [Mark]) {
  require are_alike(a, b)
  claim if arrive(a, shown) returns first and arrive(b, shown) returns second {
    (first is none) == (second is none)
  }
}

// So a guess is refused in the same way, whether it's right or wrong.
pub proof fn sending_ignores_the_partner(a: Climb, b: Climb, mark: Mark) {
  require are_alike(a, b)
  claim if sent(a, mark) returns first and sent(b, mark) returns second { first == second }
}

// Only a call with the partner's own call word can tell the player anything about the mountain.
pub proof fn hearing_ignores_the_partner(a: Climb, b: Climb, call: Call) {
  require are_alike(a, b)
  require a.puzzle.mountain[call.mark.cell] == b.puzzle.mountain[call.mark.cell]
    or call != a.call_for(Report { from: a.team.partner(), mark: call.mark })
  claim if heard(a, call) returns first and heard(b, call) returns second { first == second }

  // These two steps only make the proof quicker.
  map_ignores_the_partner(a, b, Sketch {}, call.mark.cell)
  transcript_ignores_the_partner(a, b, Report { from: a.team.partner(), mark: call.mark })
}

pub proof fn resuming_ignores_the_partner(a: Climb, b: Climb, saved: [Report]) {
  require are_alike(a, b), a.puzzle.mountain == b.puzzle.mountain
  claim if a.resumed(saved) returns first and b.resumed(saved) returns second {
    are_alike(first, second)
  }
}

fn sent(take side: Climb, mark: Mark) -> (List<Report>, Refusal?) {
  side.send(mark) catch refusal { return (side.log, refusal) }
  (side.log, none)
}

fn heard(take side: Climb, call: Call) -> (List<Report>, Refusal?) {
  side.receive(call) catch refusal { return (side.log, refusal) }
  (side.log, none)
}
