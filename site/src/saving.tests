// Nothing that a player has written or heard may be lost.
import test_tabs { BrowserTab, TabStorageArea, css, open_tab, role }
import ./players { gentle_horn, hear, join, plant, silent_horn, square, write }
import ./rules/grid { Mark }
import ./rules/helpers { from_north, from_south, mark }

with test_tabs

test "a tab that missed another's report doesn't save over it" {
  tab = join("north")
  plant(tab, log: [from_south("C4", 1)], is_heard: false)
  hear(tab, "D4 is 3, carrot")
  tab.reload()
  expect tab.texts(css(".turn li")) == ["C4 is 1, walnut", "D4 is 3, carrot"]
}

// Everything that a player can do which is saved.
type Move = ink | pencil | erase | undo | redo | report | hear | ask_guide | start_over

// Opens north's map with B3 written, and with something to undo and something to redo.
fn ready_for(move: Move, browser: Str) -> BrowserTab {
  tab = join("north", has_guide: move == :ask_guide, browser: browser)
  tab.set_frame_rate(2)
  for (cell, height) in [("B3", 1), ("A1", 2), ("A1", 3)] { write(tab, cell, height) }
  tab.click("Undo")
  tab
}

fn make(tab: BrowserTab, move: Move) {
  match move {
    :ink => tab.press("4")
    :pencil => for key in ["p", "4"] { tab.press(key) }
    :erase => tab.press("backspace")
    :undo => tab.press("ctrl+z")
    :redo => tab.press("ctrl+shift+z")
    :report => tab.click("Report B3 is 1")
    :hear => hear(tab, "D4 is 3, carrot")
    :ask_guide => tab.click("Ask the guide")
    :start_over => players.start_over(tab)
  }
}

// Saves a height and a report, as another tab of the same game would.
fn save_elsewhere(tab: BrowserTab, is_heard: Bool) {
  written: List<Mark> = [mark("B3", 1), mark("A1", 2), mark("E2", 5)]
  plant(tab, log: [from_south("C4", 1)], written: written, is_heard: is_heard)
}

test "every move saves the same, whether or not its tab has heard of another's work" {
  set_time_limit(120s)
  move = each(Move.all)
  screens = [true, false].map(is_heard => {
    tab = ready_for(move, "{is_heard}")
    save_elsewhere(tab, is_heard)
    make(tab, move)
    expect tab.count(role(:alert)) == 0

    // Undo mustn't bring back a map from before the other tab's work.
    for _ in 0..3 { make(tab, :undo) }
    tab.reload()
    expect (square(tab, "E2") == "E2 is 5") == (move != :start_over)
    expect (square(tab, "C4") == "C4 is 1") == (move != :start_over)
    tab.screen()
  })

  expect screens[0] == screens[1]
}

test "reporting a height that another tab has reported doesn't call it a guess" {
  tab = join("north")
  write(tab, "B3", 1)
  plant(tab, log: [from_north("B3", 1)], is_heard: false)
  tab.click("Report B3 is 1")
  expect tab.count(role(:alert)) == 0 and tab.texts(css(".turn li")) == ["B3 is 1, otter"]
}

test "a game goes on in a browser that can't save it, and says so" {
  tab = join("north")
  tab.set_storage_full(true)
  players.report(tab, "B3")
  hear(tab, "C4 is 1, walnut; D4 is 3, carrot")
  for cell in ["A1", "B1"] { write(tab, cell, players.true_height(tab, cell)) }
  tab.click("Undo")
  expect tab.is_visible("5 of 25 heights") and square(tab, "A1") == "A1 is 1"
  expect tab.screen().contains("Your changes couldn't be saved on this device.")

  // Once there's room, the next saves have all that came before.
  tab.set_storage_full(false)
  players.report(tab, "D3")
  tab.reload()
  expect tab.is_visible("6 of 25 heights") and tab.count(css(".turn li")) == 4
}

// A browser that's killed can lose a minute of whatever it keeps, except in the area `:unsent`.
fn crash(tab: BrowserTab) {
  for area in TabStorageArea.all.filter(it => it != :unsent) {
    for key in tab.stored_keys(area) { tab.store(area, key, none, is_heard: false) }
  }

  tab.reload()
}

test "a game is still there after the browser has been killed" {
  tab = join("north")
  write(tab, "A1", 1)
  hear(tab, "C4 is 1, walnut")
  crash(tab)
  expect square(tab, "A1") == "A1 is 1" and square(tab, "C4") == "C4 is 1"
}

// The map and the radio, which show all that's saved.
fn progress(tab: BrowserTab) -> List<Text> {
  grid.cells(5).map(cell => square(tab, grid.name(cell))) + tab.texts(css(".turn"))
}

test "every move is still there after the browser has been killed" {
  set_time_limit(120s)
  move = each(Move.all)
  tab = ready_for(move, "laptop")
  before = progress(tab)
  make(tab, move)
  after = progress(tab)
  crash(tab)
  expect after != before and progress(tab) == after
}

test "starting over with the guide leaves the game with a friend as it was" {
  set_time_limit(120s)
  with_friend = join("north", on: gentle_horn)
  players.report(with_friend, "B3")
  with_guide = join("north", on: gentle_horn, has_guide: true)
  write(with_guide, "B1", 5)
  expect square(with_guide, "B1") == "B1 is 5"
  players.start_over(with_guide)
  expect square(with_guide, "B1") == "B1 is blank"

  with_friend.reload()
  expect square(with_friend, "B3") == "B3 is 2"
  expect with_friend.texts(css(".turn li")) == ["B3 is 2, sunset"]
}

test "a game that an older page saved is picked up, and stays wiped after starting over" {
  tab = join("north")
  plant(
    tab,
    log: [from_south("C4", 1)],
    written: [mark("A1", 1)],
    game: "silenthorn42/north",
    area: :local,
    is_heard: false,
  )
  tab.reload()
  players.report(tab, "B3")
  tab.reload()
  expect square(tab, "A1") == "A1 is 1"
  expect tab.texts(css(".turn li")) == ["B3 is 1, otter", "C4 is 1, walnut"]
  make(tab, :start_over)
  tab.reload()
  expect tab.is_visible("1 of 25 heights")
}

// A1 is 1 on the new mountain too, so this report wouldn't be dropped as false.
test "a game that was saved before its seed was gentle starts afresh, and is then saved as usual" {
  set_time_limit(120s)
  (area, has_guide) = (each(TabStorageArea.unsent, TabStorageArea.local), each(false, true))
  tab = open_tab("/?seed=my-gentle-horn")
  plant(
    tab,
    log: [from_south("A1", 1)],
    written: [mark("A1", 1), mark("E2", 5)],
    game: if has_guide { "gentlehorn7/north/guided" } else { "gentlehorn7/north" },
    area: area,
    is_heard: false,
  )
  tab.visit(players.address("north", on: gentle_horn, has_guide: has_guide))
  expect tab.texts(css(".square .height")) == ["4", "3", "3"] and tab.count(css(".tent")) == 3
  expect tab.count(css(".turn")) == 0

  players.report(tab, "B3")
  write(tab, "B2", 1)
  crash(tab)
  expect square(tab, "B2") == "B2 is 1" and tab.is_visible("5 of 25 heights")
  expect tab.count(css(".turn li")) == 1 and tab.has_text(css(".turn li"), "B3 is 2")
}

test "a damaged save is ignored, and a false report in one is dropped" {
  tab = join("north")
  tab.store(:unsent, "sketch/silenthorn42/north", "[1, 2")
  plant(tab, log: [from_south("A1", 5), from_south("C4", 1)])
  tab.reload()
  expect tab.texts(css(".turn li")) == ["C4 is 1, walnut"] and tab.is_visible("2 of 25 heights")
}

// Players have games under these keys, so a page that used any others would lose them.
test "each kind of game is picked up from the key that it has always had" {
  set_time_limit(120s)
  (game, team, mountain, has_guide) = each(
    ("silenthorn42/north", "north", silent_horn, false),
    ("silenthorn42/north/guided", "north", silent_horn, true),
    ("silenthorn42/south", "south", silent_horn, false),
    ("silenthorn42/south/guided", "south", silent_horn, true),
    ("gentlehorn7/gentle/north", "north", gentle_horn, false),
    ("gentlehorn7/gentle/south/guided", "south", gentle_horn, true),
  )
  tab = open_tab("/")
  plant(tab, log: [from_south("A1", 1)], written: [mark("E2", 5)], game: game)
  tab.visit(players.address(team, on: mountain, has_guide: has_guide))
  expect square(tab, "A1") == "A1 is 1" and square(tab, "E2") == "E2 is 5"
}
