import json
import test_tabs { css, open_tab, role }
import ./players
import ./rules/climb { Report }
import ./rules/helpers

with test_tabs

test "the lobby offers a seed, and says how big its mountain is" {
  tab = open_tab("/")
  expect tab.has_text(role(:status), "This one is 5 × 5.")
  before = tab.value("Seed")
  tab.click("New 6 × 6")
  expect tab.value("Seed") != before and tab.has_text(role(:status), "This one is 6 × 6.")
}

test "nobody can set off without a seed" {
  tab = open_tab("/")
  tab.type("Seed", " ?! ")
  expect tab.is_disabled("Climb the north face") and tab.is_disabled("Climb the south face")
  expect tab.is_visible("Type a word or two to name your mountain.")
}

test "an invitation fills in the seed" {
  tab = open_tab("/?seed=silent-horn-42")
  expect tab.value("Seed") == "silent horn 42"
  expect tab.attribute("Climb the south face", "href") == "?seed=silent-horn-42&team=south"
}

test "an address with no such team opens the lobby" {
  tab = open_tab("/?seed=silent-horn-42&team=east")
  expect tab.value("Seed") == "silent horn 42"
}

test "a seed in another alphabet opens its mountain" {
  tab = open_tab("/")
  tab.type("Seed", "富士山 & Écrins")
  tab.click("Climb the north face")
  expect tab.texts(css("h1")) == ["富士山 écrins"]
}

test "an emoji in a seed doesn't change its mountain" {
  tab = open_tab("/")
  tab.type("Seed", each("peak", "🏔\u{fe0f} peak"))
  tab.click("Climb the north face")
  expect tab.texts(css("h1")) == ["peak"] and tab.count(css("#cell-E1 .camp")) == 1
}

test "a damaged save is ignored, and a false report in one is dropped" {
  tab = players.join("north")
  false_report = Report { from: :south, mark: helpers.mark("A1", 5) }
  true_report = Report { from: :south, mark: helpers.mark("C4", 1) }
  tab.store(:unsent, "sketch/silenthorn42/north", "[1, 2")
  tab.store(:unsent, "log/silenthorn42/north", json.encode<List<Report>>([
    false_report,
    true_report,
  ]))
  tab.reload()
  expect tab.texts(css(".turn li")) == ["C4 is 1, walnut"] and tab.is_visible("2 of 25 heights")
}

test "every screen fits a small phone" {
  set_time_limit(120s)
  tab = open_tab("/")
  tab.resize(340, 700)
  expect not tab.overflows_horizontally(css("html"))
  tab.visit("/?seed=great-and-very-long-name-for-a-mountain&team=south")
  expect not tab.overflows_horizontally(css("html"))
  tab.visit("/?seed=silent-horn-42&team=north")
  players.climb_north(tab)
  expect tab.is_visible("You're on the summit.") and not tab.overflows_horizontally(css("html"))
}

test "clicking and typing at random breaks nothing" {
  set_time_limit(120s)
  tab = open_tab("/?seed=silent-horn-42&team={each("north", "south&with=guide")}")
  tab.run_random_steps(50)
}
