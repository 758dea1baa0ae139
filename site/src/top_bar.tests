import test_tabs { css, role }
import ./players { climb_north, join, report, square, start_over }

with test_tabs

test "an invitation opens the other face of the same mountain" {
  tab = join("north")
  tab.click("Invite partner")
  link = tab.copied() else ""
  expect link.starts_with("http") and link.ends_with("/?seed=silent-horn-42&team=south")
}

test "starting over asks first, and then wipes the map and the log for good" {
  tab = join("north")
  report(tab, "B3")
  tab.click("Start over")
  tab.click("Cancel")
  expect square(tab, "B3") == "B3 is 1"
  tab.click("Start over")
  tab.click("Wipe them")
  expect square(tab, "B3") == "B3 is blank"
    and tab.count(css(".turn")) == 0
    and tab.is_disabled("Undo")
  tab.reload()
  expect tab.is_visible("1 of 25 heights")
}

test "the partner is invited, and told to start over too, only if they're a friend" {
  (has_guide, warning) = each(
    (false, "Your map and your radio log will be wiped. Your partner should start over too."),
    (true, "Your map and your radio log will be wiped."),
  )
  tab = join("north", has_guide: has_guide)
  expect tab.is_visible("Invite partner") == not has_guide
  tab.click("Start over")
  expect tab.texts(css("dialog p")) == [warning]
}

test "a second climb ends at the summit too" {
  tab = join("north")
  climb_north(tab)
  tab.click("Back to the radio")
  start_over(tab)
  climb_north(tab)
  expect tab.is_visible("You're on the summit.")
}

test "the rules can be read without writing on the map" {
  tab = join("south")
  tab.click("How to play")
  tab.press("3")
  expect tab.has_text(role(:dialog), "Radio what you prove")
  expect tab.has_text(role(:dialog), "You both know the height at each tent")
  tab.click("Back to the climb")
  expect square(tab, "C3") == "C3 is blank"
}
