import random
import ./helpers { from_north, from_south, gently, mark, start, steeply, with_log, worked_out }
import ./novice
import ./reporting
import ./sketch

// Its rows are 13452, 24315, 41523, 52134 and 35241. At first north can prove only that B3 is 1.
fn north_start() -> Climb { start("silent horn 42", :north) }
fn south_start() -> Climb { start("silent horn 42", :south) }

fn last_call(climb: Climb) -> Call { climb.call_for(climb.log[climb.log.size - 1]) }

test "a proved height crosses the radio, once" {
  var north = north_start(), south = south_start()
  north.send(mark("B3", 1))
  expect last_call(north).words() == "B3 is 1, otter"
  south.receive(last_call(north))
  expect south.log == north.log and south.sheet().marks().has(mark("B3", 1))
  expect north.send(mark("B3", 1)) fails Refusal.already_known
  expect south.receive(last_call(north)) fails Refusal.already_known
}

test "a guess can't be sent, whether it's right or wrong" {
  var north = north_start()
  expect north.send(mark("C4", each(1, 2, 3, 4, 5))) fails Refusal.not_proved
}

test "a call that was misheard or made up is refused" {
  var south = south_start()
  said = each(mark("B3", 2), mark("B4", 2), mark("F6", 1))
  expect south.receive(Call { mark: said, word: "otter" }) fails Refusal.wrong_word
  expect south.receive(Call { mark: mark("B3", 1), word: "goat" }) fails Refusal.wrong_word
  expect south.receive(radio.call_for(south.seed, :north, mark("B3", 2))) fails Refusal.wrong_word
}

test "two friends who chose the same team are told so" {
  var north = north_start()
  expect north.receive(Call { mark: mark("B3", 1), word: "otter" }) fails Refusal.own_team
}

test "a saved log loses whatever is false or repeated" {
  good = from_south("C4", 1)
  expect steeply(:north, [from_south("A1", 5), good, good, from_north("F6", 1)]).log == [good]
}

test "the guide has nothing more to say until it's sent something" {
  var south = south_start()
  expect south.guide_calls().map(call => call.words()) == ["B3 is 1, otter"]
  south.receive(south.guide_calls()[0])
  expect south.guide_calls().is_empty()
  for said in [mark("C4", 1), mark("D4", 3), mark("E5", 1)] { south.send(said) }
  expect not south.guide_calls().is_empty()
}

fn unsent(climb: Climb) -> List<Mark> {
  worked_out(climb.sheet(), :steep).filter(it => not climb.is_shared(it.cell))
}

test "two teams reach the top in whatever order they report" {
  set_time_limit(120s)
  text = "{each("", "great")} peak {each(0..5)}"
  var teams = [start(text, :north), start(text, :south)]
  var rng = random.new(1)
  while teams.any(team => not unsent(team).is_empty()) {
    speaker = rng.below(2)
    teams[speaker].send(rng.choice(unsent(teams[speaker])) else continue)
    call = last_call(teams[speaker])
    teams[1 - speaker].receive(call)
  }

  for team in teams {
    expect solver.is_complete(solver.solve(team.sheet()), team.width())
  }
}

// A team's reports of these squares of "silent horn 42".
fn sent(team: Team, cells: Str) -> List<Report> {
  helpers.puzzle_for("silent horn 42")
    .marks()
    .filter(it => cells.contains(grid.name(it.cell)))
    .map(it => Report { from: team, mark: it })
}

test "whether the partner can finish depends on which heights they have, and not on how many" {
  (team, enough, too_little) = each(
    (Team.north, "B2 E2", "A1 D1 E1 A2 E2 A3 B3 C3 E3 A4 C4 D4 E4 A5 B5 C5 D5 E5"),
    (Team.south, "D1 A2 E4", "A1 C1 D1 E1 B2 E2 A3 B3 C3 D3 A4 B4 C4 D4 E4 B5 D5 E5"),
  )
  expect steeply(team, sent(team, enough)).can_partner_finish()
  expect not steeply(team, sent(team, too_little)).can_partner_finish()
  expect not steeply(team, sent(team, "")).can_partner_finish()
}

test "nobody is sent back to the radio once every height has been on it" {
  set_time_limit(120s)

  // South reports all that follows, some of which is beyond the solver, and north the rest.
  fresh = start(each("peak 19", "peak 25"), :north)
  var log = List<Report>()
  for turn in 0..20 {
    side = with_log(fresh, if turn % 2 == 0 { :south } else { :north }, log)
    for it in fresh.puzzle.marks() {
      if not side.is_shared(it.cell) and certainty.is_proved(side.sheet(), it) {
        log.push(Report { from: side.team, mark: it })
      }
    }
  }

  expect log.size == 24 and with_log(fresh, :north, log).can_partner_finish()
}

test "a height that takes four steps is a steep hint and no gentle one, but it sends either way" {
  :reasoning(found, steps) = north_start().hint([]) else panic("no hint")
  expect found == mark("B3", 1) and steps.size == 4
  var north = gently(:north, [])
  expect north.hint([]) == :stalled and north.hint([found]) is not :unproved(_)
  expect north.send(found) succeeds
  expect gently(:south, []).guide_calls().is_empty()
}

// One of two friends, who writes only what the hints give.
data Player { side: Climb, written: List<Mark> = [], inbox: List<Call> = [] }

fn Player.shown(self) -> List<Mark> {
  @side.shared() + @written.filter(it => not @side.is_shared(it.cell))
}

// Returns whether the hint gave a height.
fn Player.follow_hint(edit self) -> Bool {
  hint = @side.hint(@shown())
  expect hint is not :unproved(_)
  if hint is :reasoning(_, steps) { expect @side.seed.grade() == :steep or steps.size <= 2 }
  (:last_height(found) | :reasoning(found, _)) = hint else return false
  expect not @shown().has(found)
  @written.push(found)
  true
}

fn Player.unsent(self) -> List<Mark> { @written.filter(it => not @side.is_shared(it.cell)) }

fn Player.not_spare(self) -> List<Mark> { reporting.reports_wanted(@side, @shown()) }

fn Player.asked_for(self) -> List<Mark> {
  if @side.hint(@shown()) == :stalled { @not_spare() } else { [] }
}

// Plays until neither friend has a hint to follow or a height to report. Calls wait in an inbox, so
// they may cross, or be entered in another order than they were sent.
fn play_together(fresh: Climb, order: u64, to_report: fn(Player) -> List<Mark>) -> List<Player> {
  var rng = random.new(order)
  var players = Team.all.map(team => Player { side: with_log(fresh, team, []) })
  loop {
    turn = rng.below(2)
    match rng.below(3) {
      0 => if not players[turn].follow_hint()
          and players.all(it => it.inbox.is_empty() and to_report(it).is_empty())
          and not players[1 - turn].follow_hint() {
        return players
      }
      1 => {
        players[turn].side.send(rng.choice(to_report(players[turn])) else continue)
        call = last_call(players[turn].side)
        players[1 - turn].inbox.push(call)
      }
      else => if not players[turn].inbox.is_empty() {
        place = rng.below(players[turn].inbox.size)
        call = players[turn].inbox.remove(place)
        players[turn].side.receive(call) catch refusal { expect refusal == :already_known }
      }
    }
  }
}

test "two friends who follow gentle hints reach the summit, in whatever order they report" {
  set_time_limit(120s)
  fresh = start("gentle {each("", "great")} peak {each(0..4)}", :north)
  for order in 0..4 {
    players = play_together(fresh, u64(order), it => it.unsent())
    expect players.all(it => sketch.is_at_summit(it.side, it.shown()))
  }
}

test "on either grade, two friends who never report a spare height reach the summit" {
  set_time_limit(120s)
  fresh = start("{each("", "gentle")} {each("", "great")} peak {each(0..3)}", :north)
  for order in 0..3 {
    players = play_together(fresh, u64(order), it => it.not_spare())
    expect players.all(it => sketch.is_at_summit(it.side, it.shown()))
    expect players.all(it => it.side.can_partner_finish() and not it.unsent().is_empty())
  }
}

test "on either grade, two friends who report only what the hints ask for reach the summit" {
  set_time_limit(120s)
  fresh = start("{each("", "gentle")} {each("", "great")} peak {each(0..2)}", :north)
  players = play_together(fresh, 1, it => it.asked_for())
  expect players.all(it => sketch.is_at_summit(it.side, it.shown()))
}

test "on either grade, a player who never reports a spare height reaches the summit with the guide" {
  set_time_limit(120s)
  text = "{each("", "gentle")} {each("", "great")} peak {each(0..3)}"
  var player = Player { side: start(text, each(Team.all)) }
  loop {
    if player.follow_hint() { continue }
    if sketch.is_at_summit(player.side, player.shown()) { break }
    while player.not_spare().first() is some(said) { player.side.send(said) }
    calls = player.side.guide_calls()
    expect not calls.is_empty()
    for call in calls { player.side.receive(call) }
  }
}

// The player reports anything that the solver finds, and some of that is beyond short finds.
test "on a gentle mountain, the guide and “may still need you” go by the model's short finds" {
  set_time_limit(120s)
  var side = start("gentle {each("peak 0", "peak 1", "peak 2", "great peak 0")}", each(Team.all))
  var rng = random.new(1)
  while side.shared().size < side.puzzle.marks().size {
    own = novice.reach(side.puzzle.sheet(side.team).knowing(side.shared()))
    theirs = novice.reach(side.puzzle.sheet(side.team.partner()).knowing(side.shared()))
    calls = side.guide_calls()
    expect calls.map(call => call.mark) == theirs.filter(it => not own.has(it))
    expect side.can_partner_finish() == (theirs == side.puzzle.marks())
    if rng.below(3) > 0 and rng.choice(unsent(side)) is some(said) {
      side.send(said)
    } else {
      for call in calls { side.receive(call) }
    }
  }
}

test "a partner whom the solver could take to the top may still need you on a gentle mountain" {
  log = sent(:north, "B3 C2")
  expect steeply(:north, log).can_partner_finish() and not gently(:north, log).can_partner_finish()
  expect gently(:north, sent(:north, "B2 E2")).can_partner_finish()
}

test "the guide leaves the player a short find that starts from their own long chain" {
  var north = start("gentle peak 13", :north)
  expect not novice.reach(north.sheet()).has(mark("D3", 5))
  north.send(mark("D3", 5))
  expect not novice.reach(north.sheet()).has(mark("B1", 5))
  expect Team.all.all(
    team => novice.reach(north.puzzle.sheet(team).knowing(north.shared())).has(mark("B1", 5))
  )
  expect north.guide_calls().map(call => grid.name(call.mark.cell))
    == ["E2", "D4", "A5", "C5", "E5"]
}

test "a height is spare once the reports from both teams leave it no other place" {
  var south = south_start()
  south.receive(Call { mark: mark("B3", 1), word: "otter" })
  south.send(mark("C4", 1))
  expect south.common_finds().is_empty()
  south.send(mark("E5", 1))
  expect south.common_finds() == [mark("A1", 1)]
  south.send(mark("A1", 1))
  expect south.common_finds().is_empty()
}

// South has the ridge A1–B1, which north would find out if A1 became spare.
test "a height isn't spare if the partner needs a clue of their own for it" {
  var north = start("gentle horn 7", :north)
  north.send(mark("B1", 5))
  expect novice.reach(north.puzzle.south.knowing(north.shared())).has(mark("A1", 1))
  expect north.common_finds().is_empty()
}

test "whatever has been reported, the spare heights follow from it, and the partner can get each" {
  set_time_limit(120s)
  fresh = start("{each("", "gentle")} {each("", "great")} peak {each(0..2)}", :north)
  grade = fresh.seed.grade()
  var rng = random.new(1)
  var left = fresh.puzzle.marks().filter(it => not fresh.is_shared(it.cell))
  rng.shuffle(edit left)
  log = left.map(it => Report { from: Team.all[rng.below(2)], mark: it })
  for size in 0..=log.size {
    side = with_log(fresh, Team.all[size % 2], log[..size])
    common = worked_out(Sheet { width: side.width(), clues: [] }.knowing(side.shared()), grade)
    theirs = worked_out(side.puzzle.sheet(side.team.partner()).knowing(side.shared()), grade)
    expect side.common_finds() == common.filter(it => not side.shared().has(it))
    expect side.common_finds().all(it => theirs.has(it))
    expect side.partner_finds() == theirs.filter(it => not side.shared().has(it))
  }
}
