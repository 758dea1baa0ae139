// The page as a whole. Each subject's own tests are in a file that's named for it.
import test_tabs { css, open_tab }
import ./players { address, gentle_horn, square }

with test_tabs

test "the first exchange in README.md runs just as it's shown" {
  set_time_limit(120s)
  (north, south) = (open_tab("/"), open_tab("/"))
  for (tab, team) in [(north, "north"), (south, "south")] {
    tab.type("Seed", "gentle horn 7")
    tab.click("Climb the {team} face")
    expect tab.count(css(".tent")) == 3
    expect ["B4", "C4", "B5"].map(cell => square(tab, cell)) == ["B4 is 4", "C4 is 3", "B5 is 3"]
  }

  north.click(css("#cell-B3"))
  expect north.texts(css(".here")) == ["B3 is higher than B2. B4 is higher than B3."]
  north.click(css("#cell-B1"))
  north.press("5")
  expect north.is_visible("Tell south") and north.texts(css(".unsent button")) == ["B1 is 5"]
  north.click("Report B1 is 5")
  expect north.texts(css(".turn.own li")) == ["B1 is 5, ginger"]

  south.type("Heard from north", "B1 is 5, ginger")
  south.click("Enter")
  expect square(south, "B1") == "B1 is 5"
  south.click(css("#cell-A1"))
  expect south.texts(css(".here")) == ["The ridge A1–B1 totals 6."]
  south.press("1")
  south.click("Report A1 is 1")
  expect south.texts(css(".turn.own li")) == ["A1 is 1, rabbit"]

  // North's own sheet doesn't give A1.
  players.write(north, "A1", 1)
  north.click("Report A1 is 1")
  expect north.has_text(css(".problem"), "That isn't proved yet.")
  north.click("Erase")

  north.type("Heard from south", "A1 is 1, rabbit")
  north.click("Enter")
  expect square(north, "A1") == "A1 is 1"
}

test "every screen fits a small phone" {
  set_time_limit(120s)
  tab = open_tab("/")
  tab.resize(340, 700)
  expect not tab.overflows_horizontally(css("html"))
  tab.visit(address("south", on: "great and very long name for a mountain"))
  expect not tab.overflows_horizontally(css("html"))
  tab.visit(address("north"))
  players.climb_north(tab)
  expect tab.is_visible("You're on the summit.") and not tab.overflows_horizontally(css("html"))
}

test "clicking and typing at random breaks nothing" {
  set_time_limit(120s)
  tab = open_tab(
    each(
      address("north"),
      address("south", has_guide: true),
      address("north", on: gentle_horn, has_guide: true),
    )
  )
  tab.run_random_steps(50)
}
