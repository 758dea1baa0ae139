// Before the summit, a screen is worked out here from the team's own clues, the log and what the
// player has done, and the page must show just that. Nothing here knows the partner's sheet.
import test_tabs { BrowserTab, css }
import ./players { hear, join, write }
import ./rules/climb { Report }
import ./rules/clues { Clue, Sheet, Team }
import ./rules/grid { Cell, Mark }
import ./rules/helpers { at, tent, mark, ridge, slope }
import ./rules/hints { Hint }
import ./rules/novice
import ./rules/radio
import ./rules/seed
import ./rules/wording

with test_tabs

data Desk { team: Team, log: List<Report> = [], unsent: List<Mark> = [], selected: Cell }

fn own_clues(team: Team) -> List<Clue> {
  match team {
    :north => [
      slope("A1", "B1"), slope("A5", "B5"), slope("B1", "B2"), slope("D3", "D4"), slope("C4", "B4"),
      slope("C2", "C3"),
    ]
    :south => [ridge("E5 D5 C5", 7), ridge("A2 A3", 6), ridge("D4 C4", 4), ridge("D1 E1", 7)]
  }
}

fn Desk.shared(self) -> List<Mark> { [mark("D2", 1)] + @log.map(report => report.mark) }
fn Desk.shown(self) -> List<Mark> { (@shared() + @unsent).sorted_by(it => it.cell) }

// With no slope or ridge, the solver gets no further than the pencil model does.
fn Desk.spare(self) -> List<Mark> {
  novice.reach(Sheet { width: 5, clues: [] }.knowing(@shared())).filter(it => @unsent.has(it))
}

fn Desk.to_report(self) -> List<Mark> {
  spare = @spare()
  @unsent.filter(it => not spare.has(it)).sorted_by(it => it.cell)
}

fn Desk.hint(self) -> Hint {
  sheet = Sheet { width: 5, clues: [tent("D2", 1)] + own_clues(@team) }
  hints.find(sheet.knowing(climb.marks_from(@log, @team.partner())), @shown(), :steep)
}

fn call(report: Report) -> Text {
  named = seed.parse("silent horn 42") else panic("not a seed")
  radio.call_for(named, report.from, report.mark).words()
}

fn Desk.screen(self, note: Str) -> Text {
  top = "at /?seed=silent-horn-42&team={@team.name} [Choose another mountain or face]"
    + " {@team.title} face · steep silent horn 42 [Invite partner] [How to play] [Start over]"
  [top, @map(), @briefing(), note, @radio()].join(" ")
}

fn Desk.map(self) -> Text {
  squares = grid.cells(5).map(cell => {
    if @shown().first_where(it => it.cell == cell) is some(it) {
      "[{it.words()}]"
    } else {
      "[{grid.name(cell)} is blank]"
    }
  })

  totals = own_clues(@team).filter_map(clue => if clue is :ridge(it) { "{it.total}" } else { none })
  lock = if @shared().any(it => it.cell == @selected) { ", disabled" } else { "" }
  keys = [1, 2, 3, 4, 5].map(height => "[Write {height}{lock}]")
  has_written = not @unsent.is_empty() or @log.any(report => report.from == @team)
  undo = if has_written { "[Undo]" } else { "[Undo, disabled]" }
  (
    ["ABCDE 12345"] + squares + totals + keys + ["[Pencil] [Erase{lock}] {undo} [Redo, disabled]"]
  ).join(" ")
}

fn Desk.briefing(self) -> Text {
  (noun, how) = match @team {
    :north => ("slope", "Each arrow points downhill.")
    :south => ("ridge", "The heights along a ridge add up to its number.")
  }

  near = own_clues(@team).filter(clue => clue.cells().has(@selected)).map(clue => clue.words())
  here = if near.is_empty() {
    "You have no {noun} at {grid.name(@selected)}."
  } else {
    near.join(" ")
  }

  "Your sheet Every row and column has each height from 1 to 5 once. {how} {here}"
    + " (The mountain so far) {@shown().size} of 25 heights"
}

fn Desk.radio(self) -> Text {
  partner = @team.partner()
  var parts = List<Text>()
  parts.push("Radio Heard from {partner.name} <Heard from {partner.name}: \"\"> [Enter, disabled]")
  parts.push("Tell {partner.name}")
  for it in @to_report() { parts.push("[Report {it.words()}]") }
  for i, it in @spare() {
    if i == 0 { parts.push("{partner.title} can work these out") }
    parts.push("[Report {it.words()}]")
  }

  if @unsent.is_empty() {
    parts.push("The heights that you write will be here, ready to report.")
  }

  if @log.is_empty() {
    parts.push(
      "All quiet. Each height that you report gets a call word, which you read out with it."
    )
  }

  var end = @log.size
  while end > 0 {
    from = @log[end - 1].from
    first = (@log[..end].find_last_where(report => report.from != from) else -1) + 1
    lines = @log[first..end].map(call)
    if from == @team {
      parts.push("You say {lines.join(" ")} [Copy {lines.join("; ")}]")
    } else {
      parts.push("{partner.title} says {lines.join(" ")}")
    }

    end = first
  }

  parts.join(" ")
}

// What the note says at each press of the hint button.
fn Desk.notes(self) -> List<Text> {
  partner = @team.partner().name
  names = @to_report().map(it => grid.name(it.cell))
  match @hint() {
    :last_height(it) => [
      where_to_look(it),
      "Every other height is already in its row or column, so {it.words()}.",
    ]
    :reasoning(it, steps) => [
      where_to_look(it),
      "Rule out the heights that are already in each row and column. Then: "
        + steps.map(step => step.words()).join(" "),
    ]
    :unproved(it) => [
      "“{it.words()}” doesn't follow from what you know. Erase it, or keep it in pencil.",
    ]
    :stalled if @unsent.is_empty() => [
      "You've reported all that you have. Now you need to hear from {partner}.",
    ]
    :stalled if names.is_empty() => [
      "{@team.partner().title} can work out the rest. Now you need to hear from {partner}.",
    ]
    :stalled => [
      "It's time for the radio. Report {wording.listed(names, "and")}, and ask {partner} what they've proved.",
    ]
  }
}

fn where_to_look(it: Mark) -> Text { "You can work out {grid.name(it.cell)}. [Show me why]" }

const idle = "Hints use only your own sheet. [Hint]"

fn check(tab: BrowserTab, desk: Desk, note: Str) {
  expect tab.screen().words().list().join(" ") == desk.screen(note)

  // The clues that are drawn have no words.
  (own, other) = if desk.team == :north { (".slope", ".ridge") } else { (".ridge", ".slope") }
  expect tab.count(css(own)) == own_clues(desk.team).size and tab.count(css(other)) == 0
}

// Asks for a hint and for its reason, and returns it.
fn ask(tab: BrowserTab, edit desk: Desk) -> Hint {
  hint = desk.hint()
  desk.selected = hint.cell() else desk.selected
  for note in desk.notes() {
    tab.press("h")
    check(tab, desk, note)
  }

  hint
}

// Follows hints until they stall or the map is full. Returns the notes that it saw.
fn follow_hints(tab: BrowserTab, edit desk: Desk) -> List<Text> {
  // Keys that are pressed in the radio's field don't reach the map.
  tab.click(css("#cell-{grid.name(desk.selected)}"))
  var seen = List<Text>()
  while desk.shown().size < 25 {
    check(tab, desk, idle)
    seen.append(desk.notes())
    (:last_height(next) | :reasoning(next, _)) = ask(tab, edit desk) else break
    tab.press("{next.height}")
    desk.unsent.push(next)
  }

  seen
}

// Reports each unsent height. A player who is stuck asks for a hint after each.
fn report_all(tab: BrowserTab, edit desk: Desk) -> List<Report> {
  reports = desk.unsent.map(it => Report { from: desk.team, mark: it })
  for report in reports {
    tab.click("Report {report.mark.words()}")
    desk.log.push(report)
    desk.unsent.remove(0)
    if desk.shown().size < 25 { expect ask(tab, edit desk) == :stalled }
  }

  reports
}

test "all the way up, each screen shows only what follows from its own team's sheet" {
  set_time_limit(120s)
  tabs = [join("north"), join("south", browser: "phone")]
  var desks = Team.all.map(team => Desk { team, selected: at("C3") })
  var seen = List<Text>()
  for turn in 0..12 {
    (own, other) = (turn % 2, 1 - turn % 2)
    if desks[own].shown().size == 25 { continue }
    seen.append(follow_hints(tabs[own], edit desks[own]))
    if desks[own].shown().size == 25 {
      expect tabs[own].count(css(".slope")) == 6 and tabs[own].count(css(".ridge")) == 4
      tabs[own].click("Back to the radio")
    }

    reports = report_all(tabs[own], edit desks[own])
    if reports.is_empty() or desks[other].shown().size == 25 { continue }
    hear(tabs[other], reports.map(call).join("; "))
    desks[other].log.append(reports)
  }

  expect desks.all(desk => desk.shown().size == 25)
  for opening in ["Every other height", "Rule out", "It's time for the radio"] {
    expect seen.any(note => note.starts_with(opening))
  }
}

test "a right guess and a wrong one get the same screen, but for their heights" {
  (team, cell) = each((Team.north, "C4"), (Team.south, "B3"))
  guess = mark(cell, each(1, 2))
  tab = join(team.name)
  write(tab, cell, guess.height)
  var desk = Desk { team, unsent: [guess], selected: guess.cell }
  expect ask(tab, edit desk) == :unproved(guess)
}
