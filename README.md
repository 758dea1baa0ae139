# Two Faces of the Mountain

A height puzzle for two people, each on their own device. You both fill in the same map, where every
row and column has each height once. North sees **slopes**, which say which of two neighbors is
higher. South sees **ridges**, which say what the heights along a path add up to. Neither sheet is
enough, so you take turns unlocking each other over the radio. A **gentle** mountain takes at most two
steps of reasoning at a time, and a **steep** one takes longer chains.

It's a web page of HTML and SVG with no server, written in Stet. Stet's pages are experimental, and
this one has been tried only in Chromium.

## Playing

1. Agree on a seed, which can be any words, and take one face each. "Invite partner" copies a link to
   the other face. The seed also sets the size and the grade:

   | A seed that starts with | is a |
   |-|-|
   | "gentle great" or "great gentle" | gentle 6 × 6 |
   | "gentle", otherwise | gentle 5 × 5 |
   | "great", otherwise | steep 6 × 6 |
   | anything else | steep 5 × 5 |

2. Write the heights that you can prove. There are pencil marks, undo, keys and hints.
3. Report a height, and read out its call, such as "C3 is 4, otter", or paste it into a chat. Your
   partner types it into their radio. The devices never talk to each other. You can skip a
   [spare height](#spare-heights), which your partner can already work out.
4. Prove the whole map, and the summit shows which reports each discovery depended on.

To try it alone, let the guide take the other face, or open the two faces in two tabs. A game is saved
in the browser as you play, under its seed. The lobby keeps its seed and the guide's switch in the
address, so a reload doesn't change them, and after Back or Forward it offers what the address says.

    stet run --watch    # serves it at http://127.0.0.1:8080
    stet test           # runs the tests, a few of them in Chromium. --scripts adds those in test/
    stet prove          # proves the claims
    stet release        # writes the site to site/dist, for any folder of a static host

## The rules that it keeps

Each rule holds for both grades unless it names one. The table uses these words:

- A **tent** is a height that both teams are given at the start. A height is **shared** if it's a tent or
  is in the **log**, which is one device's list of the reports that it has sent and heard.
- A mountain **fits** a sheet if all of the sheet's clues are true of it.
- The **solver** crosses off heights by a few fixed rules, and never guesses. A **short find** is a height
  that takes at most two such steps (see [Gentle mountains](#gentle-mountains)).

These gaps apply throughout:

- The proofs stop at site/src/rules. That the page gives those rules the right team, log and map, and
  draws their answers, is only tested. No proof says that a search ends.
- A device knows only its own log. It takes the partner to have entered each report as soon as it's sent.
- A true height with the right call word counts as heard, whoever typed it. So a player who tries every
  word can learn a height that nobody proved, and it counts toward the summit.
- The rules about puzzles are checked on every draft as the page runs, by `puzzle.accept`, and on a gentle
  one by `puzzle.accept_gentle` too. What's proved is that a draft which passes keeps those rules, and
  that there's no other way to make a puzzle.

| Rule | Proved | Only tested |
|-|-|-|
| The same seed gives both teams the same mountain. | Two typed seeds with the same letters and digits give the same puzzle, whichever team asks. Its mountain has each height once in every row and column, and fits both sheets. Both sheets have the same tents. | Which characters are letters, digits and accents. That a letter and its capital count as one (but see the choices below), and that a seed's title and link give the same seed again. That the lobby opens the whole of the seed that was chosen, and matches its address after a jump through the history. Which size and grade a seed names. That five known seeds still give the same mountains. |
| A puzzle is accepted only if the solver stalls on either sheet alone, and finishes after several exchanges. | The solver stops only when none of its rules can cross off another height. On either sheet alone it leaves a square open. With both it finishes, after at least three exchanges. Each team has a new height to report in at least two of those after the first. | That the exchanges are counted rightly, against a plain model. That a seed finds a puzzle at all: after 100 refused drafts the page would ask for another seed, and more than half of all drafts are accepted. |
| A gentle puzzle can be climbed by short finds alone. | By short finds alone, each team has a new height to report at the first exchange, and the two finish. There are three tents at most. | That the code finds just the short finds that a pencil-and-paper model does. That a puzzle opens within two seconds is only measured: the slowest of 5,800 seeds that were timed in node opened in 1.1 s in Chromium. |
| Two friends who follow the hints both reach the summit, in whatever order they report, even if they report only what the hints ask for. | If neither friend's hint gives a height or asks for a report, and each has entered the other's reports, then both are at the summit. A hint asks for just the heights on the map that are neither shared nor spare. The hints stop giving heights only when short finds, or on a steep mountain the solver, would give no new one. | Whole games, with calls that cross or come out of order, and with the guide. That a hint's words name the reports that it asks for, in reading order. |
| A height is never called spare unless the partner can work it out. | A spare height is true, and the partner can reach it by short finds, or on a steep mountain by the solver's rules. Before the summit, an unreported height is spare just when it follows in that way from the shared heights, with no slope or ridge. At the summit, the partner's clues count too. | The two groups on the radio, and the hint's words. That a spare height sends. |
| Nobody can finish alone, or begins by waiting. | A second mountain fits each sheet alone, so even a player who outthinks the solver needs a partner. From each sheet alone, the solver gets a height that it can't get from the other. | |
| Nobody has to guess. | Only one mountain fits both sheets. The solver never crosses off a height that a fitting mountain has. | |
| Before the summit, which shows both sheets, no hint or screen exposes the partner's clues. | Until then, these don't depend on the partner's sheet or on the mountain: a hint, the reports that it asks for, the map's heights and clues, which heights are spare, the radio's list of reports, a refusal to send, and whether the summit is reached. Whether a typed call or a saved report is taken depends on the mountain, but not on the partner's sheet. North's sheet and hints have no ridges, and south's have no slopes. The guide's reports do come from the other sheet, as a partner's would. | That every screen of one whole game has just the words that follow from the team's own sheet. The compiler also keeps the puzzle from the views (see [The code](#the-code)). |
| Hints are true. | The height that a hint gives holds for every mountain that fits what the player knows, and no step crosses off a possible height. A height that's called a guess really is in doubt. A gentle hint has at most two steps, and gives a height that isn't yet on the map. | That the steps are enough to reach the height, and that their words are right, by a model that checks each sentence in pencil. That a steep hint's height is new. That a hint is as short as it can be. |
| Only what's proved goes on the air. | A height is sent just when it isn't yet shared, and follows from the sender's sheet and what they've heard. A call is taken just when it's true, has the right call word and isn't yet shared. No false height gets into the log, and no square twice, whatever is typed or was saved. A report changes nothing but the log. The guide reports just the unshared heights that its team reaches and the player's doesn't, by the solver, or on a gentle mountain by short finds. | Reading a typed call. That a call word changes with the team, the height and the seed. That the guide says enough to finish. |
| The summit is earned. | A map reaches it just when it's full, and every height follows from the player's sheet and what they've heard. So it's the true mountain, and a lucky guess on the map won't do. | |
| The summit shows how discoveries depended on one another. | If the other team's earlier reports in the log are enough for a discovery, the summit names some that are enough. It names no later report, and none of the team's own. A discovery that's drawn as "Unaided" follows from its team's sheet alone. | That none of the named reports could be left out, and that every discovery of a whole game is explained. That a gentle summit credits short finds where it can. The reports that the summit itself needs, and the rest of the diagram. |
| Whoever finishes first is told if the partner may still need them. | "May still need you" stays for as long as a second mountain fits the partner's sheet and the shared heights. It never shows with nothing left to report. With a friend, a finished map's hint asks for reports just when the summit says it. | That it goes just when the solver could finish for the partner, or on a gentle mountain short finds could. That in a game with the guide, neither the summit nor a hint says it. |
| A height goes into the square that's shown as selected, and only the player's own choice or a hint moves the selection. | | All of it, with clicks, keys and hints in random order, and with a look at another tab. That in high contrast (forced colors), the selected square and a hint's each stand out in a way of their own. |
| A player's work isn't lost. | Writing or erasing in one square changes no other. The map shows the true height in each shared square, and what the player wrote in the rest. A saved log of true heights, with no square twice, is loaded whole. | That each move is saved, outlasts a killed browser, and keeps what another tab has saved. That no move made while the page is opening costs saved work. That a game from an older page is picked up, unless its seed is now gentle. Undo and pencil marks. |

## Choices that the brief left open

### Gentle mountains

A **short find** is a height that follows in at most two steps, once the known heights are ruled out of
their rows and columns. A step is one numbered sentence of a hint. Each height that's found counts as
known for the next.

- A gentle puzzle passes every check that a steep one does, with the full solver. By short finds alone,
  too, each team has news at the first exchange, and the two finish. It has three tents, of any
  height, the same on both sheets, and opens within two seconds on a laptop.
- A hint gives a short find whenever the player has one. Otherwise it sends them to the radio, even if a
  longer chain would do. So two players who only follow the hints, and report what those ask for, both
  reach the summit, in whatever order they report.
- Any proved height still sends, and counts toward the summit, however long its chain.
- The guide reports just the unshared heights that its team reaches by short finds and the player's team
  doesn't. The player's own reports count as known to them, but a height that's only written doesn't.
- "May still need you" stays until the partner could finish by short finds.
- The summit credits a route of short finds, with no needless report, wherever the partner's earlier
  reports allow one. Otherwise it traces as on a steep mountain. A route starts from the team's sheet and
  those reports, so a height that the team itself proved by a longer chain isn't a starting point.
- A game that was saved before there were grades, under a seed that's now gentle, starts afresh.
- With no seed in its address, the lobby makes up a gentle 5 × 5. "Climb another" keeps the size and the
  grade.

### Spare heights

An unreported height is **spare** if it follows from the heights that both teams have, by the rule of
rows and columns alone. Those are the tents and every report so far, sent or heard, since the partner is
taken to have entered them all. "Follows" goes by the grade: short finds on a gentle mountain, and the
solver on a steep one.

- Before the summit, a height that takes one of the partner's clues isn't spare, and costs a call.
  Otherwise the radio and the hints would expose those clues. In "gentle horn 7", north could report B1
  and try each height in A1. The one that was spare would give away A1, south's ridge and its total.
- The summit shows both sheets. So a player who goes back to the radio from there, with their map still
  finished, has every height set apart that the partner can work out, with their clues or without.
- A height that's only written doesn't make another spare, and a wrong one is never spare.
- Spare heights come after the others, dimmed, under "South can work these out" (or "North"). Each group
  is in reading order. A spare height still sends.
- The hint that sends a player to the radio names only heights that aren't spare. If all the unreported
  ones are, it says "South can work out the rest. Now you need to hear from south."
- While the summit says that the partner may still need you, so does a finished map's hint. It names the
  unreported heights that aren't spare, as in "North may still need you. Report A2 and D2." Otherwise,
  and always with the guide, it says "There's nothing left to find."
- On either grade, two players who follow the hints, and never report a spare height, both reach the
  summit. It's the same with the guide.

### Both grades

- "Several exchanges" binds only the solver. With perfect reasoning, one team can finish after a single
  exchange on about 9% of steep 5 × 5 seeds, such as "peak 10", and 6% of steep 6 × 6 ones.
- A report is one exact height. Its call word comes from the seed, so the other device can catch a
  slip, a different seed or two players on one face. There are 64 words, so a call from another
  mountain gets through now and then, though only if its height is true here too. A word isn't a
  secret from someone who reads the code or opens the other face.
- The radio doesn't limit tries, so pasting all 64 words with each height finds a square.
- One stray word refuses a whole paste, as in "B1 is 5, ginger and B3 is 2, sunset". So do full-width
  letters and digits. The radio then shows how to type a call.
- A report counts as heard once it's clicked. So "may still need you" goes before the partner has entered
  the last calls, which the summit doesn't show, and the summit can credit a call that was never read out.
- Only a seed's letters and digits count, in any script and with their accents. Emoji and invisible
  characters don't. "GROSSGLOCKNER" and "Großglockner" are different seeds, as are "AĞRI" and "Ağrı",
  "İzmir" and "izmir", "ΟΛΥΜΠΟΣ" and "Όλυμπος", and "peak ４２" and "peak 42".
- "Proved" means that no other height is possible, and not just that the solver found it. A guess is
  refused in the same words whether it's right or wrong.
- The summit can't know how a person really reasoned. It shows reports that were enough for each
  discovery, none of which could be left out. A steep summit credits the solver's plain route wherever
  that will do, and not the cleverest. In "silent horn 42" south can prove A5 unaided, but if B3 came
  earlier in the log, the summit says that A5 needed it.
- Each device draws the summit from its own log, so the two may differ if reports crossed. If one player
  starts over alone, the partner's discoveries that can't be traced go on pitch 1, with no rope up to them.
- The guide says all that it has at once, which often fills the rest of the map and ends the climb.
- A game with the guide is saved apart, so the guide can't take over from a friend who leaves. Turning it
  on opens an empty map of the same mountain, and the lobby doesn't say so.
- "Climb another" turns the guide off.
- On a phone, what a tap brings up can be off the screen. "Back to the radio" lands on the map, above the
  radio, and the sentence about a knot can be more than a screen below it.
- Undo can seem to do nothing, when the step that it takes back is a height that has since been reported.
- A game isn't shown until whatever a crash took has been put back, so a key before then is ignored.
- A reload loses the steps for Undo, and a call that's typed but not entered. If two tabs of one game
  save within a few milliseconds, one of the two moves may be lost.
- Changing the generator or the solver changes every seed's puzzle, and so spoils saved games. Changing
  what counts as a short find does that to the gentle ones. A test fails if either happens.

## The code

- site/src/rules has the rules, with no vars or views. Start with puzzle.stet and climb.stet.
  generator.stet proposes clues, and `puzzle.accept` decides. solver.stet has a steep mountain's
  reasoning, short.stet has a gentle one's, and grade.stet chooses between them.
- Outside that folder a climb's puzzle can't be read, except through an `Arrival`, which takes a proved
  map to make. package.stet says which modules may start a climb or question the radio, and which of
  climb.stet's functions the screens may use. If you add a `pub` function that takes a climb, add it to
  the proofs in rules/proofs/secrecy.stet. Nothing reminds you to, if it's in another file.
- site/src/expedition.stet has a game's state, and site/src/views has the screens.
- The page tests are in site/src, and the rules' tests are beside them. The scripts in test/ drive
  Chromium themselves, for the steps that a page test can't take.

It uses Stet's look, icons, dialog, toasts, shortcuts and undo. It leaves widgets/tabs, since the summit
is a screen that's earned, and not a tab to choose. The map is a board with clues drawn across its
edges, so it isn't a table.
