// Two friends agree on a seed in the lobby, so it mustn't change behind their backs.
import test_tabs { open_tab }

with test_tabs

test "the seed is still there after going back to take the other face" {
  tab = open_tab("/")
  tab.type("Seed", "our peak")
  tab.click("Climb the north face")
  tab.back()
  expect tab.value("Seed") == "our peak"
}
