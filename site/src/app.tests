import test_tabs { css, open_tab, role }

with test_tabs

test "the lobby offers a seed, and says how big its mountain is" {
  tab = open_tab("/")
  expect tab.has_text(role(:status), "This one is 5 × 5.")
  before = tab.value("Seed")
  tab.click("New 6 × 6")
  expect tab.value("Seed") != before and tab.has_text(role(:status), "This one is 6 × 6.")
}

test "nobody can set off without a seed" {
  tab = open_tab("/")
  tab.type("Seed", " ?! ")
  expect tab.is_disabled("Climb the north face") and tab.is_disabled("Climb the south face")
  expect tab.is_visible("Type a word or two to name your mountain.")
}

test "an invitation fills in the seed" {
  tab = open_tab("/?seed=silent-horn-42")
  expect tab.value("Seed") == "silent horn 42"
  expect tab.attribute("Climb the south face", "href") == "?seed=silent-horn-42&team=south"
}
