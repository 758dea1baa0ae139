# Two Faces of the Mountain

This is a puzzle for two friends to solve together, each on their own device. You both fill in the same
map of a mountain, where every row and column has each height once. North sees **slopes**, which say which
of two neighbors is higher. South sees **ridges**, which say what the heights along a path add up to.
Neither sheet of clues is enough, so you take turns telling each other what you've proved. At the summit,
you see how each discovery depended on the other's.

It's a web page of HTML and SVG with no server, written in Stet.

## Start it and play

Run `stet run` in this folder, and open http://127.0.0.1:8080. The first screen, the lobby, asks for a
**seed**, which is any words that name a mountain. Two friends type the same seed, and take one face each.
To try a first exchange by yourself, open the page in two tabs.

1. In both tabs, type `gentle horn 7` as the seed. Click "Climb the north face" in one, and "Climb the
   south face" in the other. Both maps start with three **tents**, which are heights that you're both
   given: B4 is 4, C4 is 3 and B5 is 3.
2. As north, look at column B, which lacks 1, 2 and 5. Each arrow points downhill, so B3 is lower than B4,
   and B2 is lower than B3. That leaves the 5 for B1. Click B1, and press 5.
3. On north's radio, under "Tell south", click "B1 is 5". The radio gives you a **call** to read out:
   `B1 is 5, ginger`. Its last word lets the other device catch a slip.
4. As south, type `B1 is 5, ginger` under "Heard from north", and click "Enter". The 5 appears on the map.
5. South's ridge through A1 and B1 totals 6, so now A1 has to be 1. Click A1, press 1, and click "A1 is 1"
   on the radio. The call is `A1 is 1, rabbit`.
6. As north, enter `A1 is 1, rabbit` under "Heard from south". You now have a height that your own sheet
   could never have given you.

Go on like that until you've proved the whole map. A guess won't send. If you're stuck, "Hint" says where
to look, and then why. There are also pencil marks, undo and keys, and "How to play" lists the keys. You
needn't report a [spare height](#spare-heights), which your partner can already work out.

With a friend, "Invite partner" copies a link to the other face. The devices never talk to each other, so
read your calls out or paste them into a chat. With no friend at hand, let the **guide** take the other
face. A game is saved in the browser as you play, under its seed.

The seed also sets the size and the grade. A **gentle** mountain takes at most two steps of reasoning at a
time, and a **steep** one takes longer chains.

| A seed that starts with | is a |
|-|-|
| "gentle great" or "great gentle" | gentle 6 × 6 |
| "gentle", otherwise | gentle 5 × 5 |
| "great", otherwise | steep 6 × 6 |
| anything else | steep 5 × 5 |

## What's proved, and what's only tested

Stet's prover checks the game's logic for every seed and every order of play. It's proved that both friends
get the same mountain, that it has just one answer, and that neither can find it alone. It's proved that
the hints give true heights and can't leave the two stuck, and that before the summit they don't depend on
the partner's clues. It's also proved that a guess can't be sent or reach the summit, and that the radio
takes no false height.

The page itself is only tested. That covers what it draws, its buttons and keys, its saves, and whether it
hands the logic the right team, reports and map. The wording of hints is only tested, and so is that a seed
finds a puzzle at all. No proof says that a search ends.

Each puzzle is drafted at random and then checked, as the page runs. What's proved is that a draft which
passes the check keeps the rules about puzzles, and that there's no other way to make one.

## Rules that must always hold

Each rule holds for both grades unless it names one, and says exactly how much of it is proved. They use
these words:

- The **log** is one device's list of the reports that it has sent and heard. A height is **shared** if it's
  a tent or is in the log.
- A mountain **fits** a sheet if all of the sheet's clues are true of it.
- The **solver** crosses off heights by a few fixed rules, and never guesses.
- A **short find** is a height that follows in at most two of those steps, once the known heights are ruled
  out of their rows and columns. A step is one numbered sentence of a hint. Each height that's found counts
  as known for the next.
- **The grade's reasoning** is short finds on a gentle mountain, and the solver on a steep one.

### The puzzle

**The same seed gives both teams the same mountain.**

- Proved: Two typed seeds with the same letters and digits give the same puzzle, whichever team asks. Its
  mountain has each height once in every row and column, and fits both sheets. Both sheets have the same
  tents.
- Only tested: Which characters are letters, digits and accents. That a letter and its capital count as one
  (but see [Known limits](#known-limits)), and that a seed's title and link give the same seed again. That
  the lobby opens the whole of the seed that was chosen. Which size and grade a seed names. That five known
  seeds give the mountains that they always have.

**A puzzle is accepted only if the solver stalls on either sheet alone, and finishes after several
exchanges.**

- Proved: The solver stops only when none of its rules can cross off another height. On either sheet alone
  it leaves a square open. With both it finishes, after at least three exchanges. Each team has a new height
  to report in at least two of those after the first.
- Only tested: That the exchanges are counted rightly, against a plain model. That a seed finds a puzzle at
  all: after 100 refused drafts the page would ask for another seed, and more than half of all drafts are
  accepted.

**Nobody can finish alone, or begins by waiting.**

- Proved: A second mountain fits each sheet alone, so even a player who outthinks the solver needs a
  partner. From each sheet alone, the solver gets a height that it can't get from the other.

**Nobody has to guess.**

- Proved: Only one mountain fits both sheets. The solver never crosses off a height that a fitting mountain
  has.

**A gentle puzzle can be climbed by short finds alone.**

- Proved: It passes every check that a steep one does. By short finds alone, too, each team has a new height
  to report at the first exchange, and the two finish. There are three tents at most.
- Only tested: That the code finds just the short finds that a pencil-and-paper model does.
- Only measured: That it opens within two seconds on a laptop. The slowest of 5,800 seeds that were timed in
  node opened in 1.1 s in Chromium.

### Hints and secrets

**Hints are true.**

- Proved: The height that a hint gives holds for every mountain that fits what the player knows, and no step
  crosses off a possible height. A height that's called a guess really is in doubt. A gentle hint has at
  most two steps, and gives a height that isn't yet on the map.
- Only tested: That the steps are enough to reach the height, and that their words are right, by a model
  that checks each sentence in pencil. That a steep hint's height is new. That a hint is as short as it can
  be.

**Two friends who follow the hints both reach the summit,** in whatever order they report. That's so even if
they report only what the hints ask for, and so never a spare height. It's the same with the guide.

- Proved: If neither friend's hint gives a height or asks for a report, and each has entered the other's
  reports, then both are at the summit. The reports to ask for are just the heights on the map that are
  neither shared nor spare. The hints stop giving heights only when the grade's reasoning would give no new
  one.
- Only tested: Whole games, with calls that cross or come out of order, and with the guide. That a hint's
  words name those reports, in reading order.

**A height is never called spare unless the partner can work it out.**

- Proved: A spare height is true, and the partner can reach it by the grade's reasoning. Before the summit,
  an unreported height is spare just when it follows in that way from the shared heights, with no slope or
  ridge. At the summit, the partner's clues count too.
- Only tested: That the radio draws the two groups rightly, and the hint's words. That a spare height sends.

**Before the summit, which shows both sheets, no hint or screen exposes the partner's clues.**

- Proved: Until then, these don't depend on the partner's sheet or on the mountain: a hint, the reports that
  it asks for, the map's heights and clues, which heights are spare, the radio's list of reports, a refusal
  to send, and whether the summit is reached. Whether a typed call or a saved report is taken depends on the
  mountain, but not on the partner's sheet. North's sheet and hints have no ridges, and south's have no
  slopes. The guide's reports do come from the other sheet, as a partner's would.
- Only tested: That every screen of one whole game has just the words that follow from the team's own sheet.
  The compiler also keeps the puzzle from the views (see [The code](#the-code)).

### The radio and the summit

**Only what's proved goes on the air.**

- Proved: A height is sent just when it isn't yet shared, and follows from the sender's sheet and what
  they've heard. A call is taken just when it's true, has the right call word and isn't yet shared. No false
  height gets into the log, and no square twice, whatever is typed or was saved. A report changes nothing
  but the log. The guide reports just the unshared heights that its team reaches by the grade's reasoning,
  and the player's doesn't.
- Only tested: Reading a typed call. That a call word changes with the team, the height and the seed. That
  the guide says enough to finish.

**The summit is earned.**

- Proved: A map reaches it just when it's full, and every height follows from the player's sheet and what
  they've heard. So it's the true mountain, and a lucky guess on the map won't do.

**The summit shows how discoveries depended on one another.**

- Proved: If the other team's earlier reports in the log are enough for a discovery, the summit names some
  that are enough. It names no later report, and none of the team's own. A discovery that's drawn as
  "Unaided" follows from its team's sheet alone.
- Only tested: That none of the named reports could be left out, and that every discovery of a whole game is
  explained. That a gentle summit credits short finds where it can. The reports that the summit itself
  needs, and the rest of the diagram.

**Whoever finishes first is told that the partner "may still need you",** on the summit and by a hint, until
the partner could finish by the grade's reasoning.

- Proved: The player counts as needed for as long as a second mountain fits the partner's sheet and the
  shared heights. They count as needed just when their hint has a report to ask for, and so never with
  nothing left to report.
- Only tested: That this ends just when the grade's reasoning could finish for the partner. That the summit
  and the hint both say it with a friend, and that neither does with the guide.

### The player's work

**A height goes into the square that's shown as selected, and only the player's own choice or a hint moves
the selection.**

- Only tested: All of it, with clicks, keys and hints in random order, and with a look at another tab. That
  in high contrast (forced colors), the selected square and a hint's each stand out in a way of their own.

**A player's work isn't lost.**

- Proved: Writing or erasing in one square changes no other. The map shows the true height in each shared
  square, and what the player wrote in the rest. A saved log of true heights, with no square twice, is
  loaded whole.
- Only tested: That each move is saved, outlasts a killed browser, and keeps what another tab has saved.
  That no move made while the page is opening costs saved work. That a game from an older page is picked up,
  unless its seed is now gentle. Undo and pencil marks.

**The lobby doesn't change an agreed seed.** It keeps the seed and the guide's switch in the address, so a
reload doesn't change them, and after Back or Forward it offers what the address says.

- Only tested: All of it, with jumps of any length through the history.

## Choices that the brief left open

### Seeds and saves

- Only a seed's letters and digits count, in any script and with their accents. Emoji and invisible
  characters don't.
- With no seed in its address, the lobby makes up a gentle 5 × 5. "Climb another" keeps the size and the
  grade, and turns the guide off.
- Each face's game is saved apart, and so is a game with the guide.
- A game that was saved before there were grades, under a seed that's now gentle, starts afresh.
- A game isn't shown until whatever a crash took has been put back, so a key before then is ignored.

### Reports and the guide

- A report is one exact height. Its call word comes from the seed, so the other device can catch a slip, a
  different seed or two players on one face.
- "Proved" means that no other height is possible, and not just that the solver found it. So on either
  grade, a proved height sends and counts toward the summit, however long its chain. A guess is refused in
  the same words whether it's right or wrong.
- The guide says all that it has at once, which often fills the rest of the map and ends the climb.

### Gentle mountains

- A gentle puzzle has three tents, of any height.
- A hint gives a short find whenever the player has one. Otherwise it sends them to the radio, even if a
  longer chain would do.
- When the guide leaves out what the player can reach, their own reports count as known to them, but a
  height that's only written doesn't.

### Spare heights

An unreported height is **spare** if the grade's reasoning gets it from the shared heights, by the rule of
rows and columns alone.

- Before the summit, a height that takes one of the partner's clues isn't spare, and costs a call.
  Otherwise the radio and the hints would expose those clues. In "gentle horn 7", north could report B1 and
  try each height in A1. The one that was spare would give away A1, south's ridge and its total.
- The summit shows both sheets. So a player who goes back to the radio from there, with their map still
  finished, has every height set apart that the partner can work out, with their clues or without.
- A height that's only written doesn't make another spare, and a wrong one is never spare.
- Spare heights come after the others, dimmed, under "South can work these out" (or "North"). Each group is
  in reading order. A spare height can be sent like any other.
- If all the unreported heights are spare, the hint that sends a player to the radio says "South can work
  out the rest. Now you need to hear from south."
- A finished map's hint names the heights that aren't spare, as in "North may still need you. Report A2 and
  D2." When the partner no longer needs you, and always with the guide, it says "There's nothing left to
  find."

### What the summit credits

The summit can't know how a person really reasoned, so it credits the plainest route and not the cleverest.

- A steep summit credits the solver's route wherever that will do. In "silent horn 42" south can prove A5
  unaided, but if B3 came earlier in the log, the summit says that A5 needed it.
- A gentle summit credits a route of short finds, with no needless report, wherever the partner's earlier
  reports allow one. Otherwise it traces as a steep one does. A route starts from the team's sheet and those
  reports, so a height that the team itself proved by a longer chain isn't a starting point.

## Known limits

**The puzzle and its seed**

- "Several exchanges" binds only the solver. With perfect reasoning, one team can finish after a single
  exchange on about 9% of steep 5 × 5 seeds, such as "peak 10", and 6% of steep 6 × 6 ones.
- Seeds that sound the same can be different mountains. "GROSSGLOCKNER" and "Großglockner" are, as are
  "AĞRI" and "Ağrı", "İzmir" and "izmir", "ΟΛΥΜΠΟΣ" and "Όλυμπος", and "peak ４２" and "peak 42".

**The radio**

- A device knows only its own log, and counts a report as heard once it's clicked. So "may still need you"
  goes before the partner has entered the last calls, which the summit doesn't show, and the summit can
  credit a call that was never read out.
- Each device draws the summit from its own log, so the two may differ if reports crossed. If one player
  starts over alone, the partner's discoveries that can't be traced go on pitch 1, with no rope up to them.
- A true height with the right call word counts as heard, whoever typed it, and the radio doesn't limit
  tries. So pasting all 64 words with each height finds a square that nobody proved, and it counts toward
  the summit. Nor is a word a secret from someone who reads the code or opens the other face.
- With only 64 words, a call from another mountain gets through now and then, though only if its height is
  true here too.
- One stray word refuses a whole paste, as in "B1 is 5, ginger and B3 is 2, sunset". So do full-width
  letters and digits. The radio then shows how to type a call.

**Saves and undo**

- The guide can't take over from a friend who leaves. Turning it on opens an empty map of the same mountain,
  and the lobby doesn't say so.
- Undo can seem to do nothing, when the step that it takes back is a height that has since been reported.
- A reload loses the steps for Undo, and a call that's typed but not entered. If two tabs of one game save
  within a few milliseconds, one of the two moves may be lost.
- The wait after a crash rests on an order of events that's tested in Chromium, but not promised. The page
  looks for a file, and takes the saves to be back once that's answered. test/crash.mjs checks the order.

**The screen**

- Stet's pages are experimental, and this one has been tried only in Chromium.
- On a phone, what a tap brings up can be off the screen. "Back to the radio" lands on the map, above the
  radio, and the sentence about a knot can be more than a screen below it.
- In dark high contrast, the label of the "Summit" knot was unreadable once another knot was picked. The
  cause isn't known.

## The code

    stet run --watch    # serves the page, and rebuilds it as you edit
    stet test           # runs the tests, a few of them in Chromium. --scripts adds those in test/
    stet prove          # proves the claims
    stet release        # writes the site to site/dist, for any folder of a static host

**site/src/rules** has the rules, with no vars or views, and the proofs stop there. Start with puzzle.stet
and climb.stet.

- generator.stet proposes clues, and `puzzle.accept` decides, with `puzzle.accept_gentle` for a gentle one.
- solver.stet has a steep mountain's reasoning, short.stet has a gentle one's, and grade.stet chooses
  between them.
- hints.stet points out a guess, or else asks gentle_hint.stet or steep_hint.stet for a height. Both start
  from glance.stet, and step.stet has their steps' words.
- reporting.stet decides what's spare and what's left to report, for both the radio and the hints.
- proofs/finishing.stet proves that two friends finish, and proofs/secrecy.stet that the partner's clues
  stay hidden.

**site/src** has the state. expedition.stet is one player's game, which it builds from saves.stet,
sketchpad.stet (pen, pencil and undo), selection.stet and hinting.stet. route.stet has the addresses and
each game's key, and new_seeds.stet makes up seeds. **site/src/views** has the screens.

**The tests** of the rules are beside them, and share rules/helpers.tests. The page tests are in site/src,
a file for each subject, and share players.tests. The scripts in test/ drive Chromium themselves, for the
steps that a page test can't take.

Take care with these when you change it:

- Changing the generator or the solver changes every seed's puzzle, and so spoils saved games. Changing what
  counts as a short find does that to the gentle ones. A test fails if either happens.
- Outside site/src/rules a climb's puzzle can't be read, except through an `Arrival`, which takes a proved
  map to make. package.stet says which modules may start a climb or question the radio, and which of
  climb.stet's functions the screens may use. If you add a `pub` function that takes a climb, add it to
  rules/proofs/secrecy.stet. Nothing reminds you to, if it's in another file.
- The spec functions and the slow models (novice.tests, reader.tests and the screen in secrecy.tests) look
  like copies of the code on purpose. Keep them apart from what they check.

It uses Stet's look, icons, dialog, toasts, shortcuts and undo. It leaves widgets/tabs, since the summit is
a screen that's earned, and not a tab to choose. The map is a board with clues drawn across its edges, so it
isn't a table.
