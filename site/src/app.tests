// What holds on every screen. Each screen's own tests are in a file that's named for it.
import test_tabs { css, open_tab }
import ./players { address, gentle_horn }

with test_tabs

test "every screen fits a small phone" {
  set_time_limit(120s)
  tab = open_tab("/")
  tab.resize(340, 700)
  expect not tab.overflows_horizontally(css("html"))
  tab.visit(address("south", on: "great and very long name for a mountain"))
  expect not tab.overflows_horizontally(css("html"))
  tab.visit(address("north"))
  players.climb_north(tab)
  expect tab.is_visible("You're on the summit.") and not tab.overflows_horizontally(css("html"))
}

test "clicking and typing at random breaks nothing" {
  set_time_limit(120s)
  tab = open_tab(
    each(
      address("north"),
      address("south", has_guide: true),
      address("north", on: gentle_horn, has_guide: true),
    )
  )
  tab.run_random_steps(50)
}
