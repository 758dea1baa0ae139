// Works out how the two teams' discoveries depended on one another.
import ./certainty
import ./climb { Climb, Report, marks_from }
import ./clues { Clue, Sheet, Team }
import ./grid { Mark }
import ./solver

// `needs` are reports from the other team that, with this team's sheet, lead to the height. A
// discovery that needed none is on pitch 0, and any other is one above the highest that it needed.
// One isn't traced if it rests on reports that the log lacks, as it may after starting over.
pub data Discovery { report: Report, needs: List<Mark>, pitch: Size, is_traced: Bool }

// `summit_needs` are the reports that lead to a whole map, for each team that has heard enough.
pub data Story { discoveries: List<Discovery>, summit_needs: List<Mark> }

internal fn tell(climb: Climb) -> Story {
  var discoveries = List<Discovery>()
  for i, report in climb.log {
    traced = reports_needed(climb, report.from, climb.log[..i], [report.mark])
    needs = traced else []
    below = discoveries.filter(earlier => needs.has(earlier.report.mark))
    pitch = below.map(earlier => earlier.pitch + 1).max() else 0
    discoveries.push(Discovery { report, needs, pitch, is_traced: traced is not none })
  }

  whole_map = climb.puzzle.marks()
  summit_needs =
    Team.all.flat_map(team => reports_needed(climb, team, climb.log, whole_map) else [])
  Story { discoveries, summit_needs }
}

fn reports_needed(climb: Climb, team: Team, log: [Report], goals: [Mark]) -> List<Mark>? {
  heard = marks_from(log, team.partner()).map(mark => Clue.mark(mark))
  (try needed(climb.puzzle.sheet(team), heard, goals)).marks()
}

// The clues of a team's own that went into a discovery.
internal fn clues_behind(climb: Climb, discovery: Discovery) -> List<Clue> {
  heard = Sheet { width: climb.width(), clues: [] }.knowing(discovery.needs)
  needed(heard, climb.puzzle.sheet(discovery.report.from).clues, [discovery.report.mark])?.clues
    else []
}

// Drops each extra clue that the goals follow without, latest first, and returns those that are
// left. Returns none if the goals don't follow even with them all.
fn needed(given: Sheet, extras: [Clue], goals: [Mark]) -> Sheet? {
  // A player most likely took the solver's plain route, if there was one, even where a cleverer
  // route needs less.
  is_plain = follows(given, extras, goals, is_plain: true)
  if not is_plain and not follows(given, extras, goals) { return none }

  var kept: List<Clue> = copy extras
  for i in reverse 0..extras.size {
    dropped = kept.remove(i)
    if not follows(given, kept, goals, is_plain: is_plain) { kept.insert(i, dropped) }
  }

  Sheet { width: given.width, clues: kept }
}

fn follows(given: Sheet, extras: [Clue], goals: [Mark], is_plain: Bool = false) -> Bool {
  sheet = Sheet { ..given, clues: given.clues + extras }
  if not is_plain { return certainty.are_proved(sheet, goals) }
  found = solver.settled_marks(solver.solve(sheet), sheet.width)
  goals.all(goal => found.has(goal))
}

// The partner's reports on which a team's whole map rests.
pub fn Story.summit_needs_of(self, team: Team) -> List<Mark> {
  marks_from(@discoveries.map(discovery => discovery.report), team.partner())
    .filter(mark => @summit_needs.has(mark))
}

// The discoveries that needed this one.
pub fn Story.unlocked_by(self, mark: Mark) -> List<Discovery> {
  @discoveries.filter(discovery => discovery.needs.has(mark))
}

// Some discoveries, all that they needed, all that those needed, and so on.
pub fn Story.chain_below(self, marks: [Mark]) -> List<Mark> {
  var chain: List<Mark> = copy marks
  for discovery in reverse @discoveries {
    if chain.has(discovery.report.mark) {
      chain.append(discovery.needs.filter(need => not chain.has(need)))
    }
  }

  chain
}

pub fn Story.pitches(self) -> Size {
  @discoveries.map(discovery => discovery.pitch + 1).max() else 0
}
