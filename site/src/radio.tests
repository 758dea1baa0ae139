import test_tabs { css, open_tab, role, wait }
import ./players { hear, join, square, write }

with test_tabs

test "a height that north proves reaches south's map" {
  (north, south) = (join("north"), join("south", browser: "phone"))
  expect north.count(css(".unsent button")) == 0
  write(north, "A1", 2)
  write(north, "B3", 1)
  expect north.texts(css(".unsent button")) == ["A1 is 2", "B3 is 1"]
  north.click("Report B3 is 1")
  expect north.texts(css(".turn.own li")) == ["B3 is 1, otter"] and north.is_disabled("Write 2")
  expect north.texts(css(".unsent button")) == ["A1 is 2"]
  north.click("Copy B3 is 1, otter")
  expect north.copied() == "B3 is 1, otter"

  write(south, "B3", 4)
  hear(south, "b3 1 Otter")
  expect south.value("Heard from north") == ""
  south.reload()
  expect square(south, "B3") == "B3 is 1"
    and south.texts(css(".turn.north li")) == ["B3 is 1, otter"]
}

test "the newest turn is on top, and the map shows who reported each height" {
  tab = join("north")
  players.report(tab, "B3")
  hear(tab, "C4 is 1, walnut")
  expect tab.texts(css(".turn .eyebrow")) == ["South says", "You say"]
  expect tab.count(css("#cell-B3 .north, #cell-C4 .south, #cell-D2 .tent")) == 3
}

test "two tabs of one game keep each other's reports" {
  (first, second) = (join("north"), join("north"))
  players.report(first, "B3")
  wait(1s)
  hear(second, "D4 is 3, carrot")
  wait(1s)
  players.report(first, "D3")
  wait(1s)
  for tab in [first, second] {
    expect tab.texts(css(".turn li")) == ["D3 is 2, falcon", "D4 is 3, carrot", "B3 is 1, otter"]
  }
}

test "undo doesn't take back a report" {
  tab = join("north")
  write(tab, "B3", 1)
  tab.click("Report B3 is 1")
  tab.click("Undo")
  expect square(tab, "B3") == "B3 is 1" and tab.count(css(".turn li")) == 1
}

test "a guess is refused in the same words, whether it's right or wrong" {
  tab = join("north")
  height = each(1, 2)
  write(tab, "C4", height)
  tab.click("Report C4 is {height}")
  expect tab.texts(role(:alert))
    == ["That isn't proved yet. From what you know, C4 could be something else."]
  expect tab.count(css(".turn")) == 0
  tab.click("Erase")
  expect tab.count(role(:alert)) == 0
}

test "a refusal goes once a report has made the height provable" {
  tab = join("north")
  write(tab, "D3", 2)
  tab.click("Report D3 is 2")
  expect tab.count(role(:alert)) == 1
  hear(tab, "D4 is 3, carrot")
  expect tab.count(role(:alert)) == 0
  tab.click("Report D3 is 2")
  expect tab.texts(css(".turn.own li")) == ["D3 is 2, falcon"]
}

test "each mistake in a report is explained, and changes nothing" {
  (typed, message) = each(
    ("C4 is 1", "A report ends with a call word."),
    ("the middle one", "Type the square, its height and the call word"),
    ("C4 is 2, walnut", "“C4 is 2, walnut” doesn't check out."),
    ("B3 is 1, otter", "Did you both pick the same one?"),
  )
  tab = join("north")
  hear(tab, typed)
  expect tab.has_text(role(:alert), message) and tab.value("Heard from south") == typed
  expect tab.is_visible("1 of 25 heights") and tab.count(css(".turn")) == 0
}

test "of several reports, the good ones are taken and the bad one is left to correct" {
  tab = join("north")
  hear(tab, "C4 is 1, walnut; D4 is 3, parrot; E5 is 1, otter")
  expect tab.texts(css(".turn li")) == ["C4 is 1, walnut", "E5 is 1, otter"]
  expect tab.value("Heard from south") == "D4 is 3, parrot"
}

test "a report that's entered twice is logged once" {
  tab = join("north")
  hear(tab, "C4 is 1, walnut")
  hear(tab, "C4 is 1, walnut")
  expect tab.texts(role(:alert)) == ["You both have C4 already."]
    and tab.count(css(".turn li")) == 1
}

test "typing a report doesn't write on the map" {
  tab = join("north")
  tab.press_in("Heard from south", "3")
  expect square(tab, "C3") == "C3 is blank"
}

test "the guide plays the other face, and waits to be told something" {
  tab = open_tab("/?seed=silent-horn-42")
  tab.click("No friend at hand? Let a guide take the other face.")
  tab.click("Climb the north face")
  tab.click("Ask the guide")
  expect tab.is_visible("4 of 25 heights") and square(tab, "D4") == "D4 is 3"
  tab.click("Ask the guide")
  expect tab.has_text(css(".radio"), "Nothing that you can't work out yourself.")
  write(tab, "B3", 1)
  tab.click("Report B3 is 1")
  expect not tab.has_text(css(".radio"), "Nothing that you can't work out yourself.")

  // A game with a friend on the same mountain starts afresh.
  tab.visit(players.address("north"))
  expect tab.is_visible("1 of 25 heights")
}

test "a slip is pointed out, even after a report that was already known" {
  tab = join("north")
  hear(tab, "C4 is 1, walnut")
  hear(tab, "C4 is 1, walnut; D4 is 3, parrot")
  expect tab.has_text(role(:alert), "“D4 is 3, parrot” doesn't check out.")
}

test "after starting over, the radio doesn't say that a height is known" {
  tab = join("north")
  for _ in 0..2 { hear(tab, "C4 is 1, walnut") }
  expect tab.count(role(:alert)) == 1
  players.start_over(tab)
  expect tab.count(role(:alert)) == 0
}

// What each kind of call is, and what's said if it's the one that the radio complains of.
table Heard | call: Str         | complaint: Str {
  news      | "D4 is 3, carrot" | "You both have D4 already."
  known     | "C4 is 1, walnut" | "You both have C4 already."
  slip      | "A4 is 4, velvet" | "“A4 is 4, velvet” doesn't check out."
  own       | "B3 is 1, otter"  | "Did you both pick the same one?"
}

test "whatever is entered, the radio explains the first call that's left, and says nothing false" {
  set_time_limit(120s)
  (first, second) = (each(Heard.all), each(Heard.all))
  tab = join("north")
  hear(tab, Heard.known.call)
  hear(tab, "{first.call}; {second.call}")
  left = [first, second].filter(it => it is :slip | :own)
  expect tab.value("Heard from south") == left.map(it => it.call).join("; ")
  if left.first() is some(refused) { expect tab.has_text(role(:alert), refused.complaint) }

  players.start_over(tab)
  expect not tab.texts(role(:alert)).any(it => it.contains("already"))
}
