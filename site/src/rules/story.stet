// Works out how the two teams' discoveries depended on one another.
import ./certainty
import ./climb { Climb, Report, marks_from }
import ./clues { Clue, Sheet, Team }
import ./grade { Grade }
import ./grid { Heights, Mark }
import ./solver

// `needs` are reports from the other team that, with this team's sheet, lead to the height. A
// discovery that needed none is on pitch 0, and any other is one above the highest that it needed.
// One isn't traced if it rests on reports that the log lacked, as it may after starting over. It
// needed at least one, so it goes on pitch 1.
pub data Discovery { report: Report, needs: List<Mark>, pitch: Size, is_traced: Bool }

// `summit_needs` are the reports that lead to a whole map, for each team that has heard enough.
pub data Story { discoveries: List<Discovery>, summit_needs: List<Mark> }

internal fn tell(climb: Climb) -> Story {
  claim result.discoveries.size == climb.log.size
  claim every i, discovery in result.discoveries { is_explained(discovery, climb, i) }

  // The summit calls pitch 0 "Unaided", so a height there follows from its team's sheet alone.
  claim every discovery in result.discoveries {
    if discovery.pitch == 0 {
      proves(climb.puzzle.sheet(discovery.report.from), [], [discovery.report.mark])
    }
  }

  // A discovery is traced whenever the partner's earlier reports are enough for it.
  claim every i, discovery in result.discoveries {
    team = discovery.report.from
    heard = marks_from(climb.log[..i], team.partner())
    discovery.is_traced or not proves(climb.puzzle.sheet(team), heard, [discovery.report.mark])
  }

  var discoveries = List<Discovery>()
  for i, report in climb.log {
    invariant discoveries.size == i

    traced = reports_needed(climb, report.from, climb.log[..i], [report.mark])
    needs = traced else []
    below = discoveries.filter(earlier => needs.has(earlier.report.mark))
    lowest = if traced is some([]) { 0 } else { 1 }
    pitch = below.map(earlier => earlier.pitch + 1).max() else lowest
    discoveries.push(Discovery { report, needs, pitch, is_traced: traced is not none })
  }

  whole_map = climb.puzzle.marks()
  summit_needs =
    Team.all.flat_map(team => reports_needed(climb, team, climb.log, whole_map) else [])
  Story { discoveries, summit_needs }
}

// Whether this is the log's report at `place`, and what it needs came earlier from the other team
// and is enough.
spec fn is_explained(discovery: Discovery, climb: Climb, place: Size) -> Bool {
  team = discovery.report.from
  climb.log.get(place) == discovery.report
    and (every need in discovery.needs {
      climb.log[..place].has(Report { from: team.partner(), mark: need })
    })
    and (not discovery.is_traced
      or proves(climb.puzzle.sheet(team), discovery.needs, [discovery.report.mark]))
}

// Whether the goals follow from a sheet and some reports, by any reasoning at all.
spec fn proves(sheet: Sheet, heard: [Mark], goals: [Mark]) -> Bool {
  every heights: Heights {
    if sheet.fits(heights) and (every mark in heard { heights[mark.cell] == mark.height }) {
      every goal in goals { heights[goal.cell] == goal.height }
    }
  }
}

fn reports_needed(climb: Climb, team: Team, log: [Report], goals: [Mark]) -> List<Mark>? {
  proved require every report in log { climb.log.has(report) }
  claim if result is some(needs) {
    proves(climb.puzzle.sheet(team), needs, goals)
      and every need in needs { log.has(Report { from: team.partner(), mark: need }) }
  }

  claim if result is none and (every goal in goals { grid.is_on_map(goal.cell, climb.width()) }) {
    not proves(climb.puzzle.sheet(team), marks_from(log, team.partner()), goals)
  }

  heard = marks_from(log, team.partner()).map(mark => Clue.mark(mark))
  prove climb.puzzle.sheet(team).is_on_map()
  prove every clue in heard {
    clue is :mark(mark)
      and marks_from(log, team.partner()).has(mark)
      and grid.is_on_map(mark.cell, climb.width())
  }

  prove every mark in marks_from(log, team.partner()) { heard.has(:mark(mark)) }
  left = try needed(climb.puzzle.sheet(team), heard, goals, climb.seed.grade())
  needs = left.marks()
  prove every clue in left.clues {
    clue is :mark(mark) and needs.has(mark) and grid.is_on_map(mark.cell, climb.width())
  }

  prove every heights: Heights {
    if every mark in needs { heights[mark.cell] == mark.height } {
      every clue in left.clues { clue.is_true(heights, climb.width()) }
    }
  }

  needs
}

// The clues of a team's own that went into a discovery.
internal fn clues_behind(climb: Climb, discovery: Discovery) -> List<Clue> {
  heard = Sheet { width: climb.width(), clues: [] }.knowing(discovery.needs)
  own = climb.puzzle.sheet(discovery.report.from).clues
  needed(heard, own, [discovery.report.mark], climb.seed.grade())?.clues else []
}

// Drops each extra clue that the goals follow without, latest first, and returns those that are
// left. Returns none if the goals don't follow even with them all.
fn needed(given: Sheet, extras: [Clue], goals: [Mark], grade: Grade) -> Sheet? {
  claim if result is some(left) {
    are_enough(given, left.clues, goals) and every clue in left.clues { extras.has(clue) }
  }

  claim if result is none and is_on_map(given, extras, goals) {
    not are_enough(given, extras, goals)
  }

  route = plainest_route(given, extras, goals, grade)
  if route is none and not follows(given, extras, goals, none) { return none }

  var kept: List<Clue> = copy extras
  for i in reverse 0..extras.size {
    dropped = kept.remove(i)
    if not follows(given, kept, goals, route) { kept.insert(i, dropped) }
  }

  Sheet { width: given.width, clues: kept }
}

// A player most likely took the plainest route that there was, even where a cleverer one needs
// less. Returns none if neither short finds, on a gentle mountain, nor the solver's steps will do.
fn plainest_route(given: Sheet, extras: [Clue], goals: [Mark], grade: Grade) -> Grade? {
  if grade == :gentle and follows(given, extras, goals, :gentle) { return :gentle }
  if follows(given, extras, goals, :steep) { :steep } else { none }
}

spec fn are_enough(given: Sheet, extras: [Clue], goals: [Mark]) -> Bool {
  every heights: Heights {
    if given.fits(heights) and (every clue in extras { clue.is_true(heights, given.width) }) {
      every goal in goals { heights[goal.cell] == goal.height }
    }
  }
}

spec fn is_on_map(given: Sheet, extras: [Clue], goals: [Mark]) -> Bool {
  given.is_on_map()
    and (every clue in extras {
      every cell in clue.cells() { grid.is_on_map(cell, given.width) }
    })
    and every goal in goals { grid.is_on_map(goal.cell, given.width) }
}

// Whether the goals follow by a grade's reasoning, or with no route given, by any reasoning at all.
fn follows(given: Sheet, extras: [Clue], goals: [Mark], route: Grade?) -> Bool {
  claim if result { are_enough(given, extras, goals) }
  claim if not result and route is none and is_on_map(given, extras, goals) {
    not are_enough(given, extras, goals)
  }

  sheet = Sheet { ..given, clues: given.clues + extras }
  grade = route else return certainty.are_proved(sheet, goals)
  found = solver.settled_marks(grade.solve(sheet), sheet.width)
  goals.all(goal => found.has(goal))
}

// The partner's reports on which a team's whole map rests.
pub fn Story.summit_needs_of(self, team: Team) -> List<Mark> {
  marks_from(@discoveries.map(discovery => discovery.report), team.partner())
    .filter(mark => @summit_needs.has(mark))
}

// The discoveries that needed this one.
pub fn Story.unlocked_by(self, mark: Mark) -> List<Discovery> {
  @discoveries.filter(discovery => discovery.needs.has(mark))
}

// Some discoveries, all that they needed, all that those needed, and so on.
pub fn Story.chain_below(self, marks: [Mark]) -> List<Mark> {
  var chain: List<Mark> = copy marks
  for discovery in reverse @discoveries {
    if chain.has(discovery.report.mark) {
      chain.append(discovery.needs.filter(need => not chain.has(need)))
    }
  }

  chain
}

pub fn Story.pitches(self) -> Size {
  @discoveries.map(discovery => discovery.pitch + 1).max() else 0
}
