import random
import ./helpers { mark, start }

// Its rows are 13452, 24315, 41523, 52134 and 35241. At first north can prove only that B3 is 1.
fn north_start() -> Climb { start("silent horn 42", :north) }
fn south_start() -> Climb { start("silent horn 42", :south) }

fn last_call(climb: Climb) -> Call { climb.call_for(climb.log[climb.log.size - 1]) }

test "a proved height crosses the radio, once" {
  var north = north_start(), south = south_start()
  north.send(mark("B3", 1))
  expect last_call(north).words() == "B3 is 1, otter"
  south.receive(last_call(north))
  expect south.log == north.log and south.sheet().marks().has(mark("B3", 1))
  expect north.send(mark("B3", 1)) fails Refusal.already_known
  expect south.receive(last_call(north)) fails Refusal.already_known
}

test "a guess can't be sent, whether it's right or wrong" {
  var north = north_start()
  expect north.send(mark("C4", each(1, 2, 3, 4, 5))) fails Refusal.not_proved
}

test "a call that was misheard or made up is refused" {
  var south = south_start()
  said = each(mark("B3", 2), mark("B4", 2), mark("F6", 1))
  expect south.receive(Call { mark: said, word: "otter" }) fails Refusal.wrong_word
  expect south.receive(Call { mark: mark("B3", 1), word: "goat" }) fails Refusal.wrong_word
  expect south.receive(radio.call_for(south.seed, :north, mark("B3", 2))) fails Refusal.wrong_word
}

test "two friends who chose the same team are told so" {
  var north = north_start()
  expect north.receive(Call { mark: mark("B3", 1), word: "otter" }) fails Refusal.own_team
}

test "a saved log loses whatever is false or repeated" {
  good = Report { from: :south, mark: mark("C4", 1) }
  saved = [
    Report { from: :south, mark: mark("A1", 5) },
    good,
    good,
    Report { from: :north, mark: mark("F6", 1) },
  ]
  expect Climb(north_start().seed, north_start().puzzle, :north, saved).log == [good]
}

test "the guide has nothing more to say until it's sent something" {
  var south = south_start()
  expect south.guide_calls().map(call => call.words()) == ["B3 is 1, otter"]
  south.receive(south.guide_calls()[0])
  expect south.guide_calls().is_empty()
  for said in [mark("C4", 1), mark("D4", 3), mark("E5", 1)] { south.send(said) }
  expect not south.guide_calls().is_empty()
}

fn unsent(climb: Climb) -> List<Mark> {
  solver.settled_marks(solver.solve(climb.sheet()), climb.width())
    .filter(it => not climb.is_shared(it.cell))
}

test "two teams reach the top in whatever order they report" {
  set_time_limit(120s)
  text = "{each("", "great")} peak {each(0..5)}"
  var teams = [start(text, :north), start(text, :south)]
  var rng = random.new(1)
  while teams.any(team => not unsent(team).is_empty()) {
    speaker = rng.below(2)
    teams[speaker].send(rng.choice(unsent(teams[speaker])) else continue)
    call = last_call(teams[speaker])
    teams[1 - speaker].receive(call)
  }

  for team in teams {
    expect solver.is_complete(solver.solve(team.sheet()), team.width())
  }
}

fn having_sent(team: Team, cells: Str) -> Climb {
  fresh = start("silent horn 42", team)
  sent = fresh.puzzle.marks().filter(it => cells.contains(grid.name(it.cell)))
  Climb(fresh.seed, fresh.puzzle, team, sent.map(it => Report { from: team, mark: it }))
}

test "whether the partner can finish depends on which heights they have, and not on how many" {
  (team, enough, too_little) = each(
    (Team.north, "B2 E2", "A1 D1 E1 A2 E2 A3 B3 C3 E3 A4 C4 D4 E4 A5 B5 C5 D5 E5"),
    (Team.south, "D1 A2 E4", "A1 C1 D1 E1 B2 E2 A3 B3 C3 D3 A4 B4 C4 D4 E4 B5 D5 E5"),
  )
  expect having_sent(team, enough).can_partner_finish()
  expect not having_sent(team, too_little).can_partner_finish()
  expect not having_sent(team, "").can_partner_finish()
}

test "nobody is sent back to the radio once every height has been on it" {
  set_time_limit(120s)

  // South reports all that follows, some of which is beyond the solver, and north the rest.
  fresh = start(each("peak 19", "peak 25"), :north)
  var log = List<Report>()
  for turn in 0..20 {
    side = Climb(fresh.seed, fresh.puzzle, if turn % 2 == 0 { :south } else { :north }, log)
    for it in fresh.puzzle.marks() {
      if not side.is_shared(it.cell) and certainty.is_proved(side.sheet(), it) {
        log.push(Report { from: side.team, mark: it })
      }
    }
  }

  expect log.size == 24 and Climb(fresh.seed, fresh.puzzle, :north, log).can_partner_finish()
}
