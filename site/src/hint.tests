import test_tabs { css }
import ./players { advice, hear, join, square, write }

with test_tabs

test "a hint says where to look, and then why, and goes once it's been followed" {
  tab = join("south")
  tab.click("Hint")
  expect advice(tab) == "You can work out D4." and tab.texts(css(".hinted#cell-D4")).size == 1
  expect tab.count(css(".hint li")) == 0
  tab.click("Show me why")
  expect tab.texts(css(".hint li")) == ["For the ridge D4–C4 to total 4, D4 has to be 3."]
  tab.click("Write 3")
  expect square(tab, "D4") == "D4 is 3" and advice(tab) == "Hints use only your own sheet."
  tab.press("h")
  expect advice(tab) == "You can work out C4."
}

test "a hint stays while pencil marks are made" {
  tab = join("south")
  for key in ["h", "p", "1", "3"] { tab.press(key) }
  expect advice(tab) == "You can work out D4."
}

test "a hint points out a guess, even a lucky one" {
  tab = join("north")
  write(tab, "C4", 1)
  tab.click("Hint")
  expect advice(tab)
    == "“C4 is 1” doesn't follow from what you know. Erase it, or keep it in pencil."
}

test "a player who is stuck is sent to the radio, and a report gets them going again" {
  tab = join("north")
  write(tab, "B3", 1)
  tab.click("Hint")
  expect advice(tab) == "It's time for the radio. Report B3, and ask south what they've proved."
  tab.click("Report B3 is 1")
  tab.click("Hint")
  expect advice(tab) == "You've reported all that you have. Now you need to hear from south."
  hear(tab, "C4 1 walnut D4 3 carrot E5 1 otter")
  tab.click("Hint")
  expect advice(tab).starts_with("You can work out")
}
