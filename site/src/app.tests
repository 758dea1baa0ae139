import test_tabs { css, open_tab, role }
import ./players { address, gentle_horn }

with test_tabs

test "the lobby makes up a gentle 5 × 5, and offers both grades in both sizes" {
  tab = open_tab("/")
  expect tab.has_text(role(:status), "This one is a gentle 5 × 5.")
  expect tab.has_text(css(".lobby"), "A gentle mountain takes at most two steps")
  for kind in ["steep 6 × 6", "gentle 6 × 6", "steep 5 × 5", "gentle 5 × 5"] {
    before = tab.value("Seed")
    tab.click("New {kind}")
    expect tab.value("Seed") != before and tab.has_text(role(:status), "This one is a {kind}.")
  }
}

test "the lobby names the grade and the size of whatever is typed, and the game agrees" {
  set_time_limit(120s)
  (text, grade, width) = each(
    ("great iron crown 17", "steep", 6),
    ("my gentle horn", "steep", 5),
    ("Gentleman", "gentle", 5),
    ("great gentle horn 7", "gentle", 6),
  )
  tab = open_tab("/")
  tab.type("Seed", text)
  expect tab.has_text(role(:status), "This one is a {grade} {width} × {width}.")
  tab.click("Climb the north face")
  expect tab.texts(css("hgroup p")) == ["North face · {grade}"]
  expect tab.count(css(".square")) == width * width
}

test "nobody can set off without a seed" {
  tab = open_tab("/")
  tab.type("Seed", " ?! ")
  expect tab.is_disabled("Climb the north face") and tab.is_disabled("Climb the south face")
  expect tab.is_visible("Type a word or two to name your mountain.")
}

test "an invitation fills in the seed" {
  tab = open_tab("/?seed=silent-horn-42")
  expect tab.value("Seed") == "silent horn 42"
  expect tab.attribute("Climb the south face", "href") == "?seed=silent-horn-42&team=south"
}

test "an address with no such team opens the lobby" {
  tab = open_tab("/?seed=silent-horn-42&team=east")
  expect tab.value("Seed") == "silent horn 42"
}

test "a seed in another alphabet opens its mountain" {
  tab = open_tab("/")
  tab.type("Seed", "富士山 & Écrins")
  tab.click("Climb the north face")
  expect tab.texts(css("h1")) == ["富士山 écrins"]
}

test "an emoji in a seed doesn't change its mountain" {
  tab = open_tab("/")
  tab.type("Seed", each("peak", "🏔\u{fe0f} peak"))
  tab.click("Climb the north face")
  expect tab.texts(css("h1")) == ["peak"] and tab.count(css("#cell-E1 .camp")) == 1
}

test "every screen fits a small phone" {
  set_time_limit(120s)
  tab = open_tab("/")
  tab.resize(340, 700)
  expect not tab.overflows_horizontally(css("html"))
  tab.visit(address("south", on: "great and very long name for a mountain"))
  expect not tab.overflows_horizontally(css("html"))
  tab.visit(address("north"))
  players.climb_north(tab)
  expect tab.is_visible("You're on the summit.") and not tab.overflows_horizontally(css("html"))
}

test "clicking and typing at random breaks nothing" {
  set_time_limit(120s)
  tab = open_tab(
    each(
      address("north"),
      address("south", has_guide: true),
      address("north", on: gentle_horn, has_guide: true),
    )
  )
  tab.run_random_steps(50)
}
