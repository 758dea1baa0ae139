import test_tabs { css }
import ./players { advice, follow_hints, gentle_horn, hear, hint, join, report, square, write }
import ./rules/helpers { from_north, from_south }

with test_tabs

test "a hint says where to look, and then why, and goes once it's been followed" {
  tab = join("south")
  tab.click("Hint")
  expect advice(tab) == "You can work out D4." and tab.texts(css(".hinted#cell-D4")).size == 1
  expect tab.count(css(".hint li")) == 0
  tab.click("Show me why")
  expect tab.texts(css(".hint li")) == ["For the ridge D4–C4 to total 4, D4 has to be 3."]
  tab.click("Write 3")
  expect square(tab, "D4") == "D4 is 3" and advice(tab) == "Hints use only your own sheet."
  tab.press("h")
  expect advice(tab) == "You can work out C4."
}

test "a hint stays while pencil marks are made" {
  tab = join("south")
  for key in ["h", "p", "1", "3"] { tab.press(key) }
  expect advice(tab) == "You can work out D4."
}

test "a hint points out a guess, even a lucky one" {
  tab = join("north")
  write(tab, "C4", 1)
  tab.click("Hint")
  expect advice(tab)
    == "“C4 is 1” doesn't follow from what you know. Erase it, or keep it in pencil."
}

test "a player who is stuck is sent to the radio, and a report gets them going again" {
  tab = join("north")
  write(tab, "B3", 1)
  tab.click("Hint")
  expect advice(tab) == "It's time for the radio. Report B3, and ask south what they've proved."
  tab.click("Report B3 is 1")
  tab.click("Hint")
  expect advice(tab) == "You've reported all that you have. Now you need to hear from south."
  hear(tab, "C4 1 walnut D4 3 carrot E5 1 otter")
  tab.click("Hint")
  expect advice(tab).starts_with("You can work out")
}

test "a steep hint goes on from a written height that's proved, but beyond the solver" {
  tab = join("south")
  for (cell, height) in [("C4", 1), ("D4", 3), ("E5", 1)] { write(tab, cell, height) }
  expect hint(tab)
    == "It's time for the radio. Report C4, D4 and E5, and ask north what they've proved."
  write(tab, "A5", 3)
  expect hint(tab) == "You can work out B5."
  tab.click("Show me why")
  steps = tab.texts(css(".hint li"))
  expect steps.size == 3 and steps.last() == "In row 5, only B5 has room for a 5."
}

test "whoever finishes first is asked for what their friend needs, until it's enough" {
  set_time_limit(120s)
  (north, south) = (join("north", on: gentle_horn), join("south", on: gentle_horn))
  report(north, "B1 B2")
  hear(south, "B1 is 5, ginger; B2 is 1, boots")
  report(south, "A1 A4")
  hear(north, "A1 is 1, rabbit; A4 is 2, dragon")
  report(north, "C1 D1 C2 C3")
  hear(south, "C1 is 4, jacket; D1 is 3, cabin; C2 is 2, anchor; C3 is 1, anchor")
  for tab in [north, south] { follow_hints(tab, :buttons) }
  expect north.is_visible("19 of 25 heights")
  south.click("Back to the radio")
  expect hint(south) == "North may still need you. Report A2, D2, E2, A3, D3 and E3."

  report(south, "A2")
  hear(north, "A2 is 3, comet")
  expect hint(south) == "There's nothing left to find."
  follow_hints(north, :buttons)
  expect north.is_visible("You're on the summit.")
}

test "on a steep mountain too, a finished map's hint names what isn't spare" {
  north = join("north")
  players.climb_north(north)
  north.click("Back to the radio")
  expect hint(north) == "South may still need you. Report B1, C1, B2, C2, E2, C3 and E3."
  north.click("Report E2 is 5")
  expect hint(north) == "South may still need you. Report B1, C1, B2 and C2."
  north.click("Report B2 is 4")
  expect hint(north) == "There's nothing left to find."
}

test "with the guide, a finished map's hint asks for nothing, whatever is unreported" {
  set_time_limit(120s)

  // This is the log that `climb_north` makes with a friend.
  north = join("north", has_guide: true)
  players.plant(north, log: [
    from_north("B3", 1), from_south("C4", 1), from_south("D4", 3), from_south("A4", 5),
    from_south("A5", 3), from_north("D3", 2), from_south("E1", 2),
  ])
  players.fill_in(north)
  north.click("Back to the radio")
  expect north.count(css(".unsent > button")) == 7
  expect hint(north) == "There's nothing left to find."
}
