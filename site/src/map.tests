import test_tabs { BrowserTab, css, wait }
import ./players { address, gentle_horn, join, square, write }

with test_tabs

test "north sees its slopes, each pointing at the lower cell, and no ridges" {
  tab = join("north")
  expect tab.count(css(".slope")) == 6 and tab.count(css(".ridge")) == 0

  // The middle point is the arrow's tip. A1 is lower than B1, and B1 is lower than B2.
  expect tab.attribute(css("g.slope:nth-of-type(1) polyline"), "points") == "106,56 94,50 106,44"
  expect tab.attribute(css("g.slope:nth-of-type(3) polyline"), "points") == "156,106 150,94 144,106"
  tab.click(css("#cell-B1"))
  expect tab.texts(css(".here")) == ["B1 is higher than A1. B2 is higher than B1."]
}

test "south sees its ridges and their totals, and no slopes" {
  tab = join("south")
  expect tab.texts(css(".ridge text")) == ["7", "6", "4", "7"] and tab.count(css(".slope")) == 0
  expect tab.attribute(css("g.ridge:nth-of-type(1) polyline"), "points")
    == "450,450 350,450 250,450"
  expect tab.texts(css(".here")) == ["You have no ridge at C3."]
  tab.click(css("#cell-A3"))
  expect tab.texts(css(".here")) == ["The ridge A2–A3 totals 6."]
}

// Where the total of each of south's ridges is drawn. A square is 100 units across.
fn badges(tab: BrowserTab) -> List<Text> {
  List.filled_by(tab.count(css(".ridge")), i => {
    badge = css("g.ridge:nth-of-type({i + 1}) text")
    "{tab.attribute(badge, "x") else ""},{tab.attribute(badge, "y") else ""}"
  })
}

test "a total is on the edge between two squares, but within the middle one of three" {
  // The first ridge is E5–D5–C5.
  expect badges(join("south")) == ["350,484", "50,200", "300,350", "400,50"]

  // The third is B4–A4–A3, and the last is D2–E2–E1.
  bent = badges(join("south", on: "gentle great horn 7"))
  expect bent[2] == "19,381" and bent[5] == "481,181"

  // The first is F4–F5–F6.
  expect badges(join("south", on: "great gentle horn 7"))[0] == "584,450"
}

// The totals are under the marks, in each lower corner, and to their right.
test "a total doesn't touch the pencil marks in its square, even with all of them there" {
  set_time_limit(120s)
  (text, cell, heights) = each(
    ("silent horn 42", "D5", 5),
    ("gentle great horn 7", "A4", 6),
    ("gentle great horn 7", "E2", 6),
    ("great gentle horn 7", "F5", 6),
  )
  tab = join("south", on: text)
  tab.click(css("#cell-{cell}"))
  tab.press("p")
  for height in 1..=heights { tab.press("{height}") }
  for width in [1280, 340] {
    tab.resize(width, 800)
    box = tab.bounding_box(css("#cell-{cell}"))
    totals = tab.bounding_boxes(css(".ridge circle"))
    marks = tab.bounding_boxes(css(".pencil > span"))
    expect marks.size == heights and totals.any(total => total.overlaps(box))
    expect marks.all(it => it.x > box.x and it.y > box.y)
    expect not marks.any(it => totals.any(total => total.overlaps(it)))
  }
}

test "heights can be written, erased, undone and redone, and are there after a reload" {
  tab = join("north")
  write(tab, "B3", 1)
  write(tab, "A1", 2)
  tab.click("Erase")
  expect square(tab, "A1") == "A1 is blank"
  tab.click("Undo")
  tab.click("Undo")
  tab.click("Redo")
  tab.reload()
  expect tab.texts(css(".square .height")) == ["2", "1", "1"]
  expect square(tab, "A1") == "A1 is 2" and tab.is_visible("3 of 25 heights")
}

fn skyline(tab: BrowserTab) -> List<Text> {
  [100, 150, 200, 250, 300].map(
    n => tab.attribute(css(".sky .relief polygon:nth-of-type({n})"), "points") else ""
  )
}

test "a height tints its square, and the small mountain rises to match" {
  tab = join("north")
  flat = skyline(tab)
  for (cell, height) in [("B2", 4), ("C3", 5), ("D4", 3)] { write(tab, cell, height) }
  expect tab.attribute(css("#cell-B2"), "data-band") == "4"
  expect tab.attribute(css("#cell-C3"), "data-band") == "6"
  wait(1s)
  risen = skyline(tab)
  tab.reload()
  expect risen != flat and risen == skyline(tab)
}

test "a tent can't be written over" {
  tab = join("north")
  tab.click(css("#cell-D2"))
  tab.press("4")
  expect tab.is_disabled("Write 4") and tab.is_disabled("Undo") and square(tab, "D2") == "D2 is 1"
}

test "the keyboard moves within the map, and writes in pen or pencil" {
  tab = join("north")
  for key in ["up", "up", "up", "right", "p", "2", "5", "6", "p", "down", "right", "right", "5"] {
    tab.press(key)
  }

  expect square(tab, "D1") == "D1 may be 2 or 5" and square(tab, "E2") == "E2 is 5"
  expect tab.is_focused(css("#cell-E2"))
  tab.press("backspace")
  expect square(tab, "E2") == "E2 is blank"
}

test "a pencil mark is struck out for as long as its row or its column has that height" {
  tab = join("north", on: gentle_horn)
  struck_out = css("#cell-B1 .ruled-out")
  tab.click("Pencil")
  for height in [3, 4, 5] { write(tab, "B1", height) }
  expect square(tab, "B1") == "B1 may be 3 or 4 or 5" and tab.texts(struck_out) == ["3", "4"]
  tab.click("Pencil")
  write(tab, "E1", 5)
  expect tab.texts(struck_out) == ["3", "4", "5"]
  tab.press("delete")
  expect square(tab, "E1") == "E1 is blank" and tab.texts(struck_out) == ["3", "4"]
}

test "a repeated height and a broken clue are shown up" {
  tab = join("south")
  write(tab, "A2", 1)
  expect square(tab, "A2") == "A2 is 1, which clashes"
    and square(tab, "D2") == "D2 is 1, which clashes"
  write(tab, "A2", 2)
  write(tab, "A3", 3)
  expect tab.texts(css(".wrong .height")) == ["2", "3"] and tab.texts(css(".broken text")) == ["6"]
  write(tab, "A3", 4)
  expect tab.count(css(".wrong")) == 0 and tab.texts(css(".met text")) == ["6"]
}

test "each team and each seed has a map of its own" {
  tab = join("north")
  write(tab, "A1", 1)
  tab.visit(address("south"))
  expect square(tab, "A1") == "A1 is blank"
  tab.visit(address("north", on: "great iron crown 17"))
  expect square(tab, "A1") == "A1 is blank" and tab.count(css(".square")) == 36
  tab.visit("/?seed=Silent%20Horn%2042&team=north")
  expect square(tab, "A1") == "A1 is 1"
}

test "two tabs of one game keep each other's work" {
  (first, second) = (join("north"), join("north"))
  write(first, "A1", 1)
  wait(1s)
  write(second, "B3", 1)
  wait(1s)
  expect first.is_disabled("Undo") and square(first, "B3") == "B3 is 1"
  expect square(second, "A1") == "A1 is 1"
}
