import ./helpers { from_north, from_south, gently, mark, played, steeply, worked_out, written }
import ./novice

fn summary(discovery: Discovery) -> Text {
  needs = discovery.needs.map(need => " {grid.name(need.cell)}").join("")
  "{discovery.pitch}: {discovery.report.from.name} {grid.name(discovery.report.mark.cell)} <-{needs}"
}

// D4 is 3 and the tent is in the same column, so D3, which is lower, is 2. That takes 2 out of
// column D, so on the ridge D1–E1, which totals 7, it has to be E1 that's 2.
test "each discovery is traced to the reports that it needed, and no others" {
  climb = steeply(:north, [
    from_south("C4", 1), from_south("D4", 3), from_north("B3", 1), from_north("D3", 2),
    from_south("E1", 2),
  ])
  story = tell(climb)
  expect story.discoveries.map(summary) == [
    "0: south C4 <-", "0: south D4 <-", "0: north B3 <-", "1: north D3 <- D4", "2: south E1 <- D3",
  ]
  expect story.pitches() == 3
  expect story.unlocked_by(mark("D4", 3)).map(summary) == ["1: north D3 <- D4"]
  expect story.chain_below([mark("E1", 2)]) == [mark("E1", 2), mark("D3", 2), mark("D4", 3)]
  expect written(Sheet { width: 5, clues: clues_behind(climb, story.discoveries[3]) })
    == "D2=1, D3<D4"
}

test "a height that's beyond the solver is traced too" {
  expect tell(steeply(:north, [from_south("A5", 3)])).discoveries
      .map(it => (it.needs, it.is_traced))
    == [([], true)]
}

test "a report whose grounds aren't in the log isn't traced" {
  expect not tell(steeply(:north, [
    from_south("E1", 2), from_north("D3", 2),
  ])).discoveries[0].is_traced
}

test "in a whole game, what a discovery needed came earlier from the partner, and is enough" {
  set_time_limit(120s)
  climb = played("{each("", "great")} peak {each(0..4)}", :south)
  story = tell(climb)
  for i, discovery in story.discoveries {
    team = discovery.report.from
    expect discovery.is_traced
    expect discovery.needs.all(need => climb.log[..i].has(Report {
      from: team.partner(),
      mark: need,
    }))

    grounds = Sheet { width: climb.width(), clues: clues_behind(climb, discovery) }
    expect certainty.is_proved(grounds.knowing(discovery.needs), discovery.report.mark)
  }

  expect story.pitches() >= 3
  for team in Team.all {
    sheet = climb.puzzle.sheet(team).knowing(story.summit_needs_of(team))
    expect certainty.are_proved(sheet, climb.puzzle.marks())
  }
}

fn solver_finds(sheet: Sheet, goals: [Mark]) -> Bool {
  found = worked_out(sheet, :steep)
  goals.all(goal => found.has(goal))
}

fn is_just_enough(sheet: Sheet, needs: [Mark], goals: [Mark]) -> Bool {
  solver_finds(sheet.knowing(needs), goals)
    and needs.all(
      dropped => not solver_finds(sheet.knowing(needs.filter(it => it != dropped)), goals)
    )
}

test "the solver's plain steps get there from what's shown as needed, and not from any less" {
  set_time_limit(120s)
  climb = played("{each("", "great")} peak {each(0..4)}", :north)
  story = tell(climb)
  for it in story.discoveries {
    expect is_just_enough(climb.puzzle.sheet(it.report.from), it.needs, [it.report.mark])
  }

  for team in Team.all {
    expect is_just_enough(
      climb.puzzle.sheet(team),
      story.summit_needs_of(team),
      climb.puzzle.marks(),
    )
  }
}

test "a gentle summit credits a route of short finds, where a steep one says “Unaided”" {
  log = [from_south("C4", 1), from_south("D4", 3), from_south("E5", 1), from_north("B3", 1)]
  expect summary(tell(gently(:north, log)).discoveries[3]) == "1: north B3 <- C4 E5"
  expect summary(tell(steeply(:north, log)).discoveries[3]) == "0: north B3 <-"
}

test "a gentle summit traces as a steep one does, if the earlier reports allow no short finds" {
  log: List<Report> = each(
    [from_south("C4", 1), from_south("D4", 3), from_north("B3", 1)],
    [from_north("B3", 1), from_south("C4", 1), from_south("E5", 1)],
    [from_south("A5", 3)],
    [from_north("B3", 1), from_south("A5", 3)],
    [from_south("E1", 2), from_north("D3", 2)],
  )
  expect tell(gently(:north, log)).discoveries == tell(steeply(:north, log)).discoveries
}

fn is_just_enough_for_a_novice(sheet: Sheet, extras: [Clue], goals: [Mark]) -> Bool {
  novice_finds(sheet, extras, goals)
    and extras.all(dropped => not novice_finds(sheet, extras.filter(it => it != dropped), goals))
}

fn novice_finds(sheet: Sheet, extras: [Clue], goals: [Mark]) -> Bool {
  found = novice.reach(Sheet { ..sheet, clues: sheet.clues + extras })
  goals.all(goal => found.has(goal))
}

test "in a gentle game, short finds get there from the reports and clues shown, and from no less" {
  set_time_limit(120s)
  climb = played("gentle {each("peak 0", "peak 1", "peak 2", "great peak 0")}", :north)
  story = tell(climb)
  for it in story.discoveries {
    needs = it.needs.map(need => Clue.mark(need))
    expect is_just_enough_for_a_novice(climb.puzzle.sheet(it.report.from), needs, [it.report.mark])
    heard = Sheet { width: climb.width(), clues: needs }
    expect is_just_enough_for_a_novice(heard, clues_behind(climb, it), [it.report.mark])
  }

  for team in Team.all {
    needs = story.summit_needs_of(team).map(need => Clue.mark(need))
    expect is_just_enough_for_a_novice(climb.puzzle.sheet(team), needs, climb.puzzle.marks())
  }
}
