import test_tabs { BrowserTab, css, role }
import ./players { advice, climb_north, fill_in, follow_hints, hear, join, report }
import ./rules/helpers { from_north }

with test_tabs

fn at_summit() -> BrowserTab {
  tab = join("north")
  climb_north(tab)
  tab
}

fn account(tab: BrowserTab) -> Text { tab.texts(css(".account")).join("") }

test "the summit counts the reports, and shows the mountain under both sheets" {
  tab = at_summit()
  expect tab.is_visible("You're on the summit.")
  expect tab.texts(css("dd")) == ["2", "5", "3"]
  expect tab.texts(css(".sheet b")).join("")
    == players.rows_of(players.silent_horn).replace(" ", "")
  expect tab.count(css(".slope")) == 6 and tab.count(css(".ridge")) == 4
  expect tab.texts(css(".sheet .north small")) == ["B3", "D3"]
  expect tab.texts(css(".knot.south")) == ["C4 is 1", "D4 is 3", "A4 is 5", "A5 is 3", "E1 is 2"]
  expect account(tab).starts_with("North's way to the top rests on D4, A4, A5 and E1. Heights")

  // B3 leads to A4 and A5, D3 to E1 and D4 to D3, and four of south's reports lead to the summit.
  expect tab.count(css(".rope.north")) == 3 and tab.count(css(".rope.south")) == 5
}

test "picking a discovery shows what it needed and what it led to" {
  tab = at_summit()
  tab.click("D3 is 2")
  expect account(tab) == "North proved this after hearing D4 from south. It led south to E1."
  expect tab.texts(css(".knot.team:not(.faded)")) == ["D4 is 3", "D3 is 2"]
  expect tab.count(css(".rope:not(.faded)")) == 1
  expect tab.texts(css(".cell:not(.faded) small")) == ["D2", "D3", "D4"]
  expect tab.count(css(".slope")) == 1 and tab.count(css(".ridge")) == 0
  tab.click("C4 is 1")
  expect account(tab) == "South proved this unaided. Nothing else here needed it."
  tab.click("E1 is 2")
  expect account(tab)
    == "South proved this after hearing D3 from north. It led north to the summit."
  tab.click("Summit")
  expect tab.count(css(".faded")) == 0
}

test "picking a discovery a second time brings back both sheets" {
  tab = at_summit()
  tab.click("D3 is 2")
  expect tab.texts(css(".detail h3")) == ["D3 is 2"]
  tab.click("D3 is 2")
  expect tab.texts(css(".detail h3")) == ["Both sheets, at last"]
  expect tab.count(css(".slope")) == 6 and tab.count(css(".ridge")) == 4
}

test "a rope runs from the knot of a report to the knot of what it unlocked" {
  tab = at_summit()
  tab.click("D3 is 2")
  (from, to) =
    (tab.attribute("D4 is 3", "style") else "", tab.attribute("D3 is 2", "style") else "")
  expect from.contains("82%")
    and from.contains("308px")
    and to.contains("23%")
    and to.contains("236px")
  expect tab.attribute(css(".rope.south:not(.faded)"), "d") == "M 82 308 C 50 308 50 236 23 236"
}

// North has started over, and entered south's calls again. South's A4 needed B3, which north has
// reported afresh since, and E1 needed D3.
test "a discovery whose grounds were wiped isn't drawn as unaided" {
  tab = join("north")
  hear(tab, "D4 3 carrot, A4 5 velvet, A5 3 window, E1 2 forest")
  report(tab, "B3")
  fill_in(tab)
  expect tab.texts(css(".pitch")) == ["Unaided", "Pitch 1"]
  tab.click("A4 is 5")
  expect account(tab)
    .starts_with("South worked this out from reports that your log didn't have yet.")
}

test "whoever finishes first can go back and help the other up" {
  tab = at_summit()
  expect tab.has_text(role(:status), "South may still need you.")
  tab.click("Back to the radio")
  for call in ["E2 is 5", "C3 is 5", "E3 is 3", "B1 is 3", "C1 is 4", "B2 is 4", "C2 is 3"] {
    tab.click("Report {call}")
  }

  tab.click("See the summit")
  expect tab.count(css(".waiting")) == 0 and tab.texts(css("dd")) == ["9", "5", "4"]
  expect tab.count(css(".rope.faded")) > 0 and tab.count(css(".knot.faded")) == 0
  expect account(tab).contains("South's way to the top rests on")
}

test "the partner needs the right reports, however few" {
  tab = at_summit()
  tab.click("Back to the radio")
  for call in ["E2 is 5", "B2 is 4"] { tab.click("Report {call}") }
  tab.click("See the summit")
  expect tab.count(css(".waiting")) == 0 and tab.texts(css("dd"))[..2] == ["4", "5"]
}

// Opens south's map with the two reports from north that it needs, and fills in the rest.
fn south_at_summit(has_guide: Bool) -> BrowserTab {
  tab = join("south", has_guide: has_guide)
  players.plant(tab, log: [from_north("B2", 4), from_north("E2", 5)])
  fill_in(tab)
  tab
}

test "south is told that north may still need them, unless north is the guide" {
  has_guide = each(false, true)
  tab = south_at_summit(has_guide)
  expect tab.is_visible("You're on the summit.")
  expect tab.texts(css(".waiting"))
    == if has_guide {
      []
    } else {
      ["North may still need you. Go back to the radio, and report a few more heights."]
    }
}

test "keys don't change the map from the summit, which is still there after a reload" {
  tab = at_summit()
  tab.press("backspace")
  tab.press("3")
  tab.reload()
  expect tab.is_visible("You're on the summit.")
}

test "the right answer isn't the summit until it's proved" {
  tab = join("north")
  fill_in(tab)
  expect tab.has_text(css(".notice"), "not every height is proved")
    and tab.count(css(".summit")) == 0
}

test "a slope doesn't hide the total of a ridge on the same edge" {
  tab = players.at_summit_of("great iron crown 17")

  // North knows that C4 is lower than D4, and south that they total 7. Their edge is at 300, 350.
  expect tab.count(css(".slope circle[cx='300'][cy='384']")) == 1
  expect tab.texts(css(".ridge text[x='300'][y='350']")) == ["7"]
}

test "nothing on the summit's map covers a square's name" {
  set_time_limit(120s)
  tab = players.at_summit_of(each("silent horn 42", "great iron crown 17"))
  for width in [1280, 340] {
    tab.resize(width, 800)
    badges = tab.bounding_boxes(css(".sheet circle"))
    cells = tab.bounding_boxes(css(".sheet .cell"))
    for i, name in tab.bounding_boxes(css(".sheet small")) {
      expect not badges.any(badge => badge.overlaps(name))

      // A ridge runs through the middle of a square, and is 42% as wide.
      expect name.x + name.width <= cells[i].x + 0.29 * cells[i].width
      expect name.y + name.height <= cells[i].y + 0.29 * cells[i].height
    }
  }
}

test "each pitch's label is within its own pitch, clear of the lines and the knots" {
  set_time_limit(120s)
  tab = at_summit()
  expect tab.texts(css(".pitch")) == ["Unaided", "Pitch 1", "Pitch 2"]
  for width in [1280, 340] {
    tab.resize(width, 800)
    top = tab.bounding_box(css(".diagram")).y
    lines = [1, 2].map(n => {
      top
        + ((tab.attribute(css(".diagram line:nth-of-type({n})"), "y1") else "").to_float() else 0.0)
    })

    knots = tab.bounding_boxes(css(".knot"))
    for pitch, label in tab.bounding_boxes(css(".pitch")) {
      expect lines.count(y => y > label.y + label.height + 8.0) == pitch
      expect lines.count(y => y < label.y - 8.0) == 2 - pitch
      expect not knots.any(knot => knot.overlaps(label))
    }
  }
}

// Follows hints until they stall, and reports the heights. Returns the new calls, as they're shown.
fn take_turn(tab: BrowserTab, skips_spares: Bool) -> Text {
  follow_hints(tab, :keys)
  if tab.count(css(".summit")) > 0 { tab.click("Back to the radio") }
  buttons = if skips_spares { css(".unsent > button") } else { css(".unsent button") }
  var sent = List<Text>()
  while tab.texts(buttons).first() is some(call) {
    tab.click("Report {call}")
    sent.push(call)
  }

  tab.texts(css(".turn.own li")).filter(line => sent.any(call => line.starts_with(call))).join("; ")
}

test "two friends reach the summit from their own devices, by hints and the radio alone" {
  set_time_limit(120s)
  (typed, retyped) = each(("amber-crag-10", "Amber+Crag+10"), ("gentle-horn-7", "GENTLE-HORN+7!"))
  skips_spares = each(false, true)
  north = join("north", on: typed)
  south = join("south", on: retyped, browser: "phone")
  var exchanges = 0
  while not north.is_visible("See the summit") or not south.is_visible("See the summit") {
    (from_north, from_south) = (take_turn(north, skips_spares), take_turn(south, skips_spares))
    for (listener, calls) in [(south, from_north), (north, from_south)] {
      if calls != "" { hear(listener, calls) }
      if listener.count(css(".summit")) > 0 { listener.click("Back to the radio") }
    }

    exchanges += 1
    expect exchanges < 10
  }

  expect exchanges >= 3
  expect north.texts(css(".height")) == south.texts(css(".height"))
}

test "on a gentle mountain, either face reaches the summit by short hints and the guide" {
  set_time_limit(120s)
  text = each("gentle horn 7", "gentle great horn 7")
  tab = join(each("north", "south"), on: text, has_guide: true)
  tab.set_frame_rate(2)
  expect take_turn(tab, false) != ""
  for _ in 0..10 {
    if tab.is_visible("See the summit") { break }
    tab.click("Hint")
    expect advice(tab).starts_with("You've reported all that you have. Now you need to hear from")
    tab.click("Ask the guide")
    _ = take_turn(tab, false)
  }

  tab.click("See the summit")
  expect tab.is_visible("You're on the summit.") and tab.count(css(".waiting")) == 0
}
