// Most of these are played on "gentle horn 7", whose rows are 15432 31254 52143 24315 43521.
import test_tabs { BrowserTab, css, role, wait }
import ./players { gentle_horn, hear, hint, join, report, write }

with test_tabs

// All that's under "Tell north" or "Tell south", in order.
fn listed(tab: BrowserTab) -> List<Text> { tab.texts(css(".unsent :is(button, p)")) }

fn spare_squares(tab: BrowserTab) -> Text {
  tab.texts(css(".spare button")).map(words => words[..2]).join(" ")
}

fn leave_b2_spare(north: BrowserTab) {
  report(north, "B1 B3")
  write(north, "B2", 1)
}

fn south_with_b2_spare() -> BrowserTab {
  south = join("south", on: gentle_horn)
  hear(south, "B1 is 5, ginger; B3 is 2, sunset")
  for (cell, height) in [("A1", 1), ("B2", 1), ("A4", 2)] { write(south, cell, height) }
  south
}

test "heights that are only written don't make one another spare" {
  north = join("north", on: gentle_horn)
  for (cell, height) in [("B1", 5), ("B2", 1), ("B3", 2)] { write(north, cell, height) }
  expect listed(north) == ["B1 is 5", "B2 is 1", "B3 is 2"]
  expect hint(north)
    == "It's time for the radio. Report B1, B2 and B3, and ask south what they've proved."
}

test "a height that follows from the reports is spare, with a friend or the guide, and on reload" {
  north = join("north", on: gentle_horn, has_guide: each(false, true))
  leave_b2_spare(north)
  expect listed(north) == ["South can work these out", "B2 is 1"]
  expect hint(north) == "South can work out the rest. Now you need to hear from south."
  north.reload()
  expect listed(north) == ["South can work these out", "B2 is 1"]
}

test "a spare height still sends, and the focus stays in the list" {
  north = join("north", on: gentle_horn)
  leave_b2_spare(north)
  north.click("Report B2 is 1")
  expect north.texts(css(".turn.own li")).last() == "B2 is 1, boots"
  expect listed(north) == ["The heights that you write will be here, ready to report."]
  expect north.is_focused(css(".unsent"))
}

test "spare heights come last, a screen reader says what they are, and the hint leaves them out" {
  south = south_with_b2_spare()
  expect listed(south) == ["A1 is 1", "A4 is 2", "North can work these out", "B2 is 1"]
  expect south.is_visible(role(:group, "North can work these out"))
  expect south.texts(css("[role=group] button[aria-describedby=spare-words]")) == ["B2 is 1"]
  expect south.texts(css("#spare-words")) == ["North can work these out"]
  expect hint(south)
    == "It's time for the radio. Report A1 and A4, and ask north what they've proved."
}

test "a wrong height isn't spare, and nor is one that's erased" {
  south = south_with_b2_spare()
  write(south, "B2", 4)
  expect listed(south) == ["A1 is 1", "B2 is 4", "A4 is 2"]
  south.click("Report B2 is 4")
  expect south.texts(role(:alert))
    == ["That isn't proved yet. From what you know, B2 could be something else."]
  south.click("Undo")
  expect listed(south) == ["A1 is 1", "A4 is 2", "North can work these out", "B2 is 1"]
  south.click("Erase")
  expect listed(south) == ["A1 is 1", "A4 is 2"]
}

test "the guide goes on from a spare height that wasn't reported" {
  north = join("north", on: gentle_horn, has_guide: true)
  leave_b2_spare(north)
  north.click("Ask the guide")
  expect north.texts(css(".turn.south li")).map(line => "{line.cut(',').0}")
    == ["A1 is 1", "A4 is 2"]
}

test "on a steep mountain, a height becomes spare with the report that leaves it no other place" {
  south = join("south")
  hear(south, "B3 is 1, otter")
  for cell in ["A1", "C4", "E5"] { write(south, cell, 1) }
  expect listed(south) == ["A1 is 1", "C4 is 1", "E5 is 1"]
  south.click("Report C4 is 1")
  expect listed(south) == ["A1 is 1", "E5 is 1"]
  south.click("Report E5 is 1")
  expect listed(south) == ["North can work these out", "A1 is 1"]
}

test "a height becomes spare when a report is heard, in this tab or another" {
  (first, second) = (join("south", on: gentle_horn), join("south", on: gentle_horn))
  write(first, "B2", 1)
  hear(first, "B1 is 5, ginger")
  wait(1s)
  expect listed(first) == ["B2 is 1"] and listed(second) == ["B2 is 1"]
  hear(second, "B3 is 2, sunset")
  wait(1s)
  for tab in [first, second] {
    expect listed(tab) == ["North can work these out", "B2 is 1"]
  }
}

// South's ridge A1–B1 totals 6, so south can work out A1 once B1 is reported.
test "trying heights in a square doesn't show up the partner's ridge" {
  north = join("north", on: gentle_horn)
  report(north, "B1")
  for height in 1..=5 {
    write(north, "A1", height)
    expect listed(north) == ["A1 is {height}"]
  }
}

// South's ridge D1–E1 gives them D1, since E1 has been reported.
test "the partner's clues count at the summit, where they're no secret, and only there" {
  north = join("north")
  players.climb_north(north)
  north.click("Back to the radio")
  expect north.texts(css(".spare button")).has("D1 is 5")
  expect north.texts(css(".unsent > button")).has("B2 is 4")

  north.click(css("#cell-C1"))
  north.click("Erase")
  expect north.texts(css(".unsent > button")).has("D1 is 5")

  // These two are enough for south to finish.
  north.click("Undo")
  for call in ["E2 is 5", "B2 is 4"] { north.click("Report {call}") }
  expect north.count(css(".unsent > button")) == 0 and north.count(css(".spare button")) == 15
}

test "a wrong height on a finished map takes back the spares that need the partner's clues" {
  set_time_limit(120s)
  north = join("north")
  players.climb_north(north)
  north.click("Back to the radio")
  write(north, "A1", 2)
  expect north.has_text(css(".notice"), "Every square is filled, but not every height is proved.")
  expect spare_squares(north) == "A2 A3 B4 E4 C5 E5"
  expect hint(north)
    == "“A1 is 2” doesn't follow from what you know. Erase it, or keep it in pencil."

  north.click("Undo")
  expect spare_squares(north) == "A1 D1 A2 A3 B4 E4 B5 C5 D5 E5"
  expect hint(north) == "South may still need you. Report B1, C1, B2, C2, E2, C3 and E3."
}
