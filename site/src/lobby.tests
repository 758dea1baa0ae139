// The lobby, where two friends agree on a seed and each takes a face.
import test_tabs { BrowserTab, css, open_tab, role }
import ./players
import ./rules/seed

with test_tabs

test "the lobby makes up a gentle 5 × 5, and offers both grades in both sizes" {
  tab = open_tab("/")
  expect tab.has_text(role(:status), "This one is a gentle 5 × 5.")
  expect tab.has_text(css(".lobby"), "A gentle mountain takes at most two steps")
  for kind in ["steep 6 × 6", "gentle 6 × 6", "steep 5 × 5", "gentle 5 × 5"] {
    before = tab.value("Seed")
    tab.click("New {kind}")
    expect tab.value("Seed") != before and tab.has_text(role(:status), "This one is a {kind}.")
  }
}

test "the lobby names the grade and the size of whatever is typed, and the game agrees" {
  set_time_limit(120s)
  (text, grade, width) = each(
    ("great iron crown 17", "steep", 6),
    ("my gentle horn", "steep", 5),
    ("Gentleman", "gentle", 5),
    ("great gentle horn 7", "gentle", 6),
  )
  tab = open_tab("/")
  tab.type("Seed", text)
  expect tab.has_text(role(:status), "This one is a {grade} {width} × {width}.")
  tab.click("Climb the north face")
  expect tab.texts(css("hgroup p")) == ["North face · {grade}"]
  expect tab.count(css(".square")) == width * width
}

test "nobody can set off without a seed" {
  tab = open_tab("/")
  tab.type("Seed", " ?! ")
  expect tab.is_disabled("Climb the north face") and tab.is_disabled("Climb the south face")
  expect tab.is_visible("Type a word or two to name your mountain.")
}

test "an invitation fills in the seed" {
  tab = open_tab("/?seed=silent-horn-42")
  expect tab.value("Seed") == "silent horn 42"
  expect tab.attribute("Climb the south face", "href") == "?seed=silent-horn-42&team=south"
}

test "an address with no such team opens the lobby" {
  tab = open_tab("/?seed=silent-horn-42&team=east")
  expect tab.value("Seed") == "silent horn 42"
}

test "a seed in another alphabet opens its mountain" {
  tab = open_tab("/")
  tab.type("Seed", "富士山 & Écrins")
  tab.click("Climb the north face")
  expect tab.texts(css("h1")) == ["富士山 écrins"]
}

test "an emoji in a seed doesn't change its mountain" {
  tab = open_tab("/")
  tab.type("Seed", each("peak", "🏔\u{fe0f} peak"))
  tab.click("Climb the north face")
  expect tab.texts(css("h1")) == ["peak"] and tab.count(css("#cell-E1 .tent")) == 1
}

test "choosing a team in the lobby opens its map" {
  tab = open_tab("/")
  tab.type("Seed", "Silent Horn 42")
  tab.click("Climb the south face")
  expect tab.texts(css("hgroup > *")) == ["South face · steep", "silent horn 42"]
  expect players.square(tab, "D2") == "D2 is 1"
}

test "someone who took the wrong face can go back and take the other" {
  tab = players.join("north")
  tab.click("Choose another mountain or face")
  tab.click("Climb the south face")
  expect tab.texts(css("hgroup > *")) == ["South face · steep", "silent horn 42"]
}

// Once they have agreed on a seed, it mustn't change behind their backs.
test "the seed is still there after going back to take the other face" {
  tab = open_tab("/")
  tab.type("Seed", "our peak")
  tab.click("Climb the north face")
  tab.back()
  expect tab.value("Seed") == "our peak"
}

const guide_switch = "No friend at hand? Let a guide take the other face."

type Choice = offered | typed | rolled | invited_then_typed
type Return = reload | back | arrow

test "however a game was chosen, and however the lobby is come back to, it offers that game" {
  set_time_limit(120s)
  (choice, way, has_guide) = (each(Choice.all), each(Return.all), each(false, true))
  tab = open_tab(if choice == :invited_then_typed { "/?seed=other-peak" } else { "/" })
  match choice {
    :offered => {}
    :typed | :invited_then_typed => tab.type("Seed", "Écrins, 42")
    :rolled => tab.click("New steep 6 × 6")
  }

  if has_guide { tab.click(guide_switch) }
  chosen = tab.attribute("Climb the south face", "href")
  if way != :reload { tab.click("Climb the north face") }
  match way {
    :reload => tab.reload()
    :back => tab.back()
    :arrow => tab.click("Choose another mountain or face")
  }

  expect chosen is not none and tab.attribute("Climb the south face", "href") == chosen
  expect tab.is_checked(guide_switch) == has_guide
}

test "changing the address leaves the field as it was typed, and adds no step for Back" {
  tab = players.join("north")
  tab.click("Choose another mountain or face")
  tab.type("Seed", "Our Peak, 2 ")
  expect tab.address() == "/?seed=our-peak-2"
  expect tab.value("Seed") == "Our Peak, 2 " and tab.is_focused("Seed")
  tab.back()
  expect tab.address() == "/?seed=silent-horn-42&team=north"
}

test "climbing another mountain offers a new seed" {
  tab = players.join("north")
  players.climb_north(tab)
  tab.click("Climb another")
  expect tab.value("Seed").words().list().size == 3 and tab.value("Seed") != "silent horn 42"
}

test "the summit names the grade, and climbing another keeps it and the size" {
  set_time_limit(120s)
  (text, kind) = each(
    ("silent horn 42", "steep 5 × 5"),
    ("great iron crown 17", "steep 6 × 6"),
    ("gentle horn 7", "gentle 5 × 5"),
    ("great gentle horn 7", "gentle 6 × 6"),
  )
  tab = players.at_summit_of(text)
  expect tab.texts(css(".summit .eyebrow")) == ["A {kind}"]
  tab.click("Climb another")
  expect tab.value("Seed") != text and tab.has_text(role(:status), "This one is a {kind}.")
}

fn pasted(text: Str) -> BrowserTab {
  tab = open_tab("/")
  tab.type("Seed", "")
  tab.paste("Seed", text)
  tab
}

test "a long seed names the same mountain with or without its commas" {
  text = "it was the best of times, it was the worst of times, it was the age of wisdom"
  links =
    [text, text.replace(",", "")].map(it => pasted(it).attribute("Climb the north face", "href"))
  expect links[0] is not none and links[0] == links[1]
}

test "the lobby opens the mountain that the whole of a seed names, in any script and at any length" {
  set_time_limit(120s)
  text = each("Peak, ", "e\u{301}🏔\u{fe0f} ", "富士山").repeat(each(1, 30, 300)) + "7"
  tab = pasted(text)
  tab.click("Climb the north face")
  expect seed.parse(tab.texts(css("h1"))[0])?.key() == (seed.parse(text) else panic("a seed")).key()
}
