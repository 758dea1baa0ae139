// One team's side of a game: its puzzle, and the reports that have gone over the radio.
import json { Json }
import ./certainty
import ./clues { Sheet, Team }
import ./generator
import ./glance
import ./grid { Cell, Heights, Mark, Width }
import ./hints { Hint }
import ./options { Chart }
import ./puzzle { Puzzle }
import ./radio { Call }
import ./seed { Seed }
import ./short
import ./solver

pub data Report { from: Team, mark: Mark }
Report is Json

pub type Climb {
  pub readonly seed: Seed,
  internal readonly puzzle: Puzzle,
  pub readonly team: Team,
  pub readonly log: List<Report>,
}
  // No false height ever gets into the log, whatever is typed or was saved.
  claim every report in @log { is_true(report.mark, @puzzle) }
  claim has_no_repeats(@log)

spec fn has_no_repeats(log: [Report]) -> Bool {
  every later in 0..log.size {
    every earlier in 0..later { log[earlier].mark.cell != log[later].mark.cell }
  }
}

// Whether two climbs differ in nothing but their logs.
spec fn is_same_side(a: Climb, b: Climb) -> Bool {
  a.seed == b.seed and a.puzzle == b.puzzle and a.team == b.team
}

// Whether a mountain fits a team's own clues, and all that the other team has reported.
pub spec fn Climb.seems_possible(self, team: Team, heights: Heights) -> Bool {
  @puzzle.sheet(team).fits(heights) and every report in @log {
    if report.from != team { heights[report.mark.cell] == report.mark.height }
  }
}

// Whether a team has enough to prove a height, by any reasoning at all.
pub spec fn Climb.can_prove(self, team: Team, mark: Mark) -> Bool {
  grid.is_on_map(mark.cell, @width()) and every heights: Heights {
    if @seems_possible(team, heights) { heights[mark.cell] == mark.height }
  }
}

pub type Refusal = not_proved | already_known | own_team | wrong_word

// Returns none if the seed has no puzzle.
pub fn set_out(seed: Seed, team: Team) -> Climb? {
  claim if result is some(made) {
    made.seed == seed
      and made.team == team
      and made.log.is_empty()
      and generator.generate(seed) == made.puzzle
  }

  Climb(seed, try generator.generate(seed), team, [])
}

pub fn Climb.resumed(self, saved: [Report]) -> Climb {
  claim is_same_side(result, self)

  // A reload loses no report.
  claim if has_no_repeats(saved) and saved.all(report => is_true(report.mark, @puzzle)) {
    result.log == saved
  }

  Climb(@seed, @puzzle, @team, saved)
}

// Picks up from a saved log, and leaves out anything in it that's false or repeated.
internal fn Climb.new(seed: Seed, puzzle: Puzzle, team: Team, saved: [Report]) -> Climb {
  claim result.seed == seed and result.puzzle == puzzle and result.team == team
  claim result.log == salvaged(saved, puzzle.mountain, puzzle.width())

  // A log that the game itself saved comes back whole.
  claim if has_no_repeats(saved) and saved.all(report => is_true(report.mark, puzzle)) {
    result.log == saved
  }

  var log = List<Report>()
  for report in saved {
    if is_true(report.mark, puzzle)
        and not log.any(earlier => earlier.mark.cell == report.mark.cell) {
      log.push(report)
    }
  }

  Climb { seed, puzzle, team, log }
}

// The first true report of each cell.
spec fn salvaged(saved: [Report], mountain: Heights, width: Width) -> [Report] {
  last = saved.last() else return []
  earlier = salvaged(saved[..saved.size - 1], mountain, width)
  cell = last.mark.cell
  if not grid.is_on_map(cell, width) or mountain[cell] != last.mark.height { return earlier }
  if earlier.any(report => report.mark.cell == cell) { earlier } else { earlier + [last] }
}

fn is_true(mark: Mark, puzzle: Puzzle) -> Bool {
  grid.is_on_map(mark.cell, puzzle.width()) and puzzle.mountain[mark.cell] == mark.height
}

pub fn Climb.width(self) -> Width { @puzzle.width() }

// A team's own clues, and the heights that it has heard from the other team.
internal fn Climb.known_to(self, team: Team) -> Sheet {
  claim result.fits(@puzzle.mountain) and result.width == @width()
  claim every heights: Heights { result.fits(heights) == @seems_possible(team, heights) }

  @puzzle.sheet(team).knowing(marks_from(@log, team.partner()))
}

pub fn Climb.sheet(self) -> Sheet { @known_to(@team) }

pub fn marks_from(log: [Report], team: Team) -> List<Mark> {
  claim every mark: Mark { result.has(mark) == log.has(Report { from: team, mark }) }

  log.filter(report => report.from == team).map(report => report.mark)
}

// The heights that both teams have: the tents, and whatever has been on the air.
pub fn Climb.shared(self) -> List<Mark> {
  claim every mark in result { is_true(mark, @puzzle) }
  claim every mark in @puzzle.sheet(@team).marks() { result.has(mark) }
  claim every report in @log { result.has(report.mark) }
  claim every mark in result {
    @puzzle.sheet(@team).clues.has(:mark(mark)) or any report in @log { report.mark == mark }
  }

  @puzzle.sheet(@team).marks() + @log.map(report => report.mark)
}

// Groups the log into runs of reports from the same team.
pub fn Climb.turns(self) -> List<List<Report>> {
  var turns = List<List<Report>>()
  for i, report in @log {
    if i == 0 or @log[i - 1].from != report.from { turns.push([]) }
    turns[turns.size - 1].push(report)
  }

  turns
}

pub fn Climb.is_shared(self, cell: Cell) -> Bool { @shared().any(mark => mark.cell == cell) }

// The heights that are spare below the summit, since they follow from those that both teams have.
// The partner's clues would give more, but the player could then read those clues off the answer.
internal fn Climb.common_finds(self) -> List<Mark> {
  // A height is never spare unless the partner can work it out.
  claim if @puzzle.sheet(@team.partner()).knowing(@shared()) returns theirs {
    every mark in result { @seed.grade().leads_to(theirs, mark, @puzzle.mountain) }
  }

  claim every mark in result { is_true(mark, @puzzle) }

  // It's spare just if that takes no clue.
  spec common = Sheet { width: @width(), clues: [] }.knowing(@shared())
  claim every mark: Mark {
    result.has(mark)
      == (@seed.grade().leads_to(common, mark, @puzzle.mountain) and not @is_shared(mark.cell))
  }

  found = @seed.grade().finds(Sheet { width: @width(), clues: [] }, @shared())
  prove common.fits(@puzzle.mountain)
  found
}

// The heights that are spare at the summit: every unreported one that the partner can work out.
internal fn Climb.partner_finds(self) -> List<Mark> {
  spec theirs = @puzzle.sheet(@team.partner()).knowing(@shared())
  claim every mark: Mark {
    result.has(mark)
      == (@seed.grade().leads_to(theirs, mark, @puzzle.mountain) and not @is_shared(mark.cell))
  }

  @seed.grade().finds(@puzzle.sheet(@team.partner()), @shared())
}

pub fn Climb.call_for(self, report: Report) -> Call {
  radio.call_for(@seed, report.from, report.mark)
}

// A guess is refused whether it's right or wrong, so the answer says nothing about the other sheet.
pub fn Climb.send(edit self, mark: Mark) {
  claim succeeds == (not old @is_shared(mark.cell) and certainty.is_proved(old @sheet(), mark))
  claim succeeds == (not old @is_shared(mark.cell) and (old self).can_prove(old @team, mark))
  claim if succeeds {
    @log == old @log + [Report { from: @team, mark }]
  } else {
    identical(self, old self)
  }

  claim is_same_side(self, old self)

  if @is_shared(mark.cell) { fail Refusal.already_known }
  if not certainty.is_proved(@sheet(), mark) { fail Refusal.not_proved }
  @log.push(Report { from: @team, mark })
}

pub fn Climb.receive(edit self, call: Call) {
  spec heard = Report { from: (old @team).partner(), mark: call.mark }
  claim succeeds
    == (call == @call_for(heard)
      and is_true(call.mark, @puzzle)
      and not old @is_shared(call.mark.cell))
  claim if succeeds { @log == old @log + [heard] } else { identical(self, old self) }
  claim is_same_side(self, old self)

  report = Report { from: @team.partner(), mark: call.mark }
  if call != @call_for(report) or not is_true(call.mark, @puzzle) {
    fail if call == radio.call_for(@seed, @team, call.mark) {
      Refusal.own_team
    } else {
      Refusal.wrong_word
    }
  }

  if @is_shared(call.mark.cell) { fail Refusal.already_known }
  @log.push(report)
}

pub fn Climb.hint(self, written: [Mark]) -> Hint {
  // A hint never quotes a clue of the kind that only the partner has.
  claim if result is :reasoning(_, steps) {
    every step in steps {
      if @team == :north {
        step.move.reason is not :clue(:ridge(_))
      } else {
        step.move.reason is not :clue(:slope(_))
      }
    }
  }

  // It gives only a height that the player can prove, and calls a guess only one that they can't.
  claim if result is :last_height(mark) | :reasoning(mark, _) {
    every heights: Heights {
      if @seems_possible(@team, heights) { heights[mark.cell] == mark.height }
    }
  }

  claim if result is :unproved(mark) { not @can_prove(@team, mark) }
  claim result is :unproved(_) or every mark in written { @can_prove(@team, mark) }

  // On a gentle mountain it's short, and sends the player to the radio only with no short find
  // left.
  claim if @seed.grade() == :gentle and result is :reasoning(_, steps) { steps.size <= 2 }
  claim if @seed.grade() == :gentle and result is :last_height(mark) | :reasoning(mark, _) {
    grid.is_on_map(mark.cell, @width()) and not written.has(mark)
  }

  claim if @seed.grade() == :gentle and result is :stalled {
    short.is_stalled(glance.chart_of(@sheet(), written), @sheet())
  }

  // On either grade, it does that only when the player's reasoning would give no more.
  claim if result is :stalled {
    any chart: Chart {
      hints.is_out_of_finds(chart, written, @sheet(), @seed.grade(), @puzzle.mountain)
    }
  }

  sheet = @sheet()
  prove sheet.is_on_map()
  hints.find(sheet, written, @seed.grade())
}

// Whether enough has been on the air to finish the partner's map, by the reasoning that the grade
// asks for. Their own reports count, since they may have proved some that it couldn't.
internal fn Climb.can_partner_finish(self) -> Bool {
  // Nobody is left stranded while another mountain fits all that they know.
  claim every heights: Heights, cell: Cell {
    if result
        and @puzzle.sheet(@team.partner()).fits(heights)
        and (every mark in @shared() { heights[mark.cell] == mark.height })
        and grid.is_on_map(cell, @width()) {
      heights[cell] == @puzzle.mountain[cell]
    }
  }

  // Nobody is sent back to the radio with nothing left to report.
  claim if not result {
    any cell: Cell { grid.is_on_map(cell, @width()) and not @is_shared(cell) }
  }

  theirs = @puzzle.sheet(@team.partner()).knowing(@shared())
  chart = @seed.grade().solve(theirs)
  prove theirs.fits(@puzzle.mountain)
  prove every mark in @shared() { options.sole(chart[mark.cell]) == mark.height }
  solver.is_complete(chart, @width())
}

// What the guide says when it plays the other team. It knows only that team's sheet and what it has
// been sent, and it leaves out whatever the player can already work out.
pub fn Climb.guide_calls(self) -> List<Call> {
  // It never says what its own team couldn't prove, or anything that the radio would refuse.
  claim every call in result {
    @can_prove(@team.partner(), call.mark)
      and not @is_shared(call.mark.cell)
      and call == @call_for(Report { from: @team.partner(), mark: call.mark })
  }

  // It says only what its team reaches, and gives away nothing that the player would.
  spec theirs = @seed.grade().solve(@known_to(@team.partner()))
  spec players = if @seed.grade() == :gentle {
    short.solve(@sheet().knowing(@shared()))
  } else {
    solver.solve(@sheet())
  }

  claim every call in result {
    options.sole(theirs[call.mark.cell]) == call.mark.height
      and options.sole(players[call.mark.cell]) is none
  }

  // It keeps back nothing else that its team reaches.
  claim every mark in solver.settled_marks(theirs, @width()) {
    options.sole(players[mark.cell]) is not none
      or @is_shared(mark.cell)
      or any call in result { call.mark == mark }
  }

  own = @own_reach()
  proved = solver.settled_marks(@seed.grade().solve(@known_to(@team.partner())), @width())
  news = proved.filter(mark => options.sole(own[mark.cell]) is none and not @is_shared(mark.cell))
  news.map(mark => @call_for(Report { from: @team.partner(), mark }))
}

// What the player can work out without the guide. On a gentle mountain they may have reported a
// height that took a longer chain, and their short finds go on from it.
fn Climb.own_reach(self) -> Chart {
  match @seed.grade() {
    :gentle => short.solve(@sheet().knowing(@shared()))
    :steep => solver.solve(@sheet())
  }
}
