# Reviews

## 2027-01-08, of 9584b8a

### What was tried

All of it was on the built page, in Chromium.

- 114 two-player games of both grades and both sizes, with calls that were late, crossed and out of order,
  and no spare height reported. Half went by the hints. The rest went by a separate exhaustive solver that
  read the clues off the screen, and agreed with the page on what sends and who's at the summit. Whoever
  finished first obeyed "may still need you", and all of them ended on the summit. So did 16 with the guide.
- 12 games that did only what the hints said, which found bug 1.
- Every height in every square of 120 6 × 6 seeds. The slowest report took 11 ms, and the slowest seed
  opened in 1.1 s.
- Seeds in five other scripts and one of 3,000 letters, garbled and repeated calls, a double click, keys in
  dialogs and in the radio's field, the browser's history, starting over, two tabs and a killed browser.
- Pictures of a 6 × 6 map full of pencil marks, and of its summit, at 1280 and 340 px.

### Bugs

Neither loses any work, and no proved rule was seen to fail.

**1. Once one friend finishes, the hints never ask them for the reports that the other is waiting for.**

- Input: open both faces of "gentle horn 7". On each, write every height that a hint gives, and report
  only what a hint asks for, one call at a time. North reports B1 and B2, south A1 and A4, and north C1,
  D1, C2 and C3. South reaches the summit, goes back to the radio and asks for a hint.
- Right answer: a hint that sends south to the radio, and names heights that north needs. README.md says,
  under "Gentle mountains", that "two players who only follow the hints, and report what those ask for,
  both reach the summit", and under "Spare heights" much the same of both grades.
- What it did: south's hint is "There's nothing left to find." North is stuck at 19 of 25 heights, and
  its hint is "South can work out the rest. Now you need to hear from south." All 12 games ended like
  this: that one, the steep "silent horn 42", and "gentle peak 1" to "gentle peak 10".
- The summit screen does say "North may still need you", and players who obey that do finish. It names no
  height, and isn't shown at the radio.

**2. Going back from one lobby to an earlier one keeps the wrong seed.**

- Input: open `?seed=first-peak`, and click "Climb the north face". Click the arrow, "Choose another
  mountain or face", and change the seed to "second peak". Go back two entries at once, as the Back
  button's menu does.
- Right answer: the lobby offers "first peak", as it does after two separate presses of Back. README.md
  says that the lobby "keeps its seed in the address, so that a reload or Back doesn't change it".
- What it did: the address is `?seed=first-peak`, but the field says "second peak", and "Climb the north
  face" leads there. A reload changes the seed to "first peak". A friend who is sent that address gets a
  different mountain from the one on the sender's screen.

### For the owner to decide

Each of these was seen, and may be deliberate. README.md names all but the last.

- **The radio can be made to give away a height.** As north in "gentle horn 7", paste A1 with each height
  and each of the 64 call words. The log gets "South says A1 is 1, rabbit", and it counts as proved.
- **Some needless calls aren't marked spare,** since the partner's clues don't count before the summit. In
  bug 1's games, 6 of 92 calls gave the partner a height that was already on their map.
- **A report counts as heard once it's clicked.** "May still need you" goes before the partner has entered
  the last calls, and the summit doesn't show them. The summit can also credit a call that was never
  heard. In "silent horn 42", north clicks B3 and doesn't read it out, and south proves and reports A5.
  North's summit says "South proved this after hearing B3 from north."
- **"Several exchanges" can be just one.** In "peak 10", perfect reasoning gives south 10 heights unaided,
  and from those north can prove all 25.
- **Seeds that sound the same can be different mountains,** as are "GROSSGLOCKNER" and "Großglockner",
  "İzmir" and "izmir", and "peak ４２" and "peak 42".
- **Work that doesn't come back.** A reload empties Undo. When two tabs of one game were made to write at
  the same instant, one height was lost in four tries of four. At 100 ms apart, both were kept.
- **"Climb another" turns the guide off,** so someone who plays alone has to turn it on again.

## 2027-01-08, second review, of 3fdf278

The code is the same as in the review above, so its two bugs are still open. This one looked elsewhere.

### What was tried

All of it was on the released page, in Chromium. Phones, keyboard layouts and high contrast were emulated.

- The summits of 106 two-player games, of both grades and both sizes, against a separate exhaustive solver
  that read the clues from the drawn arrows and ridges. Half went by the hints, and half by perfect
  reasoning. Every knot was picked. The named reports were always enough, and so were the clues drawn for
  it. "It led to", "rests on" and "Longest chain" were right, and no click took over a second.
- 22 games with the guide, to see how much of the map it fills.
- Switching tabs between moves, French and Russian keyboards, Caps Lock, a held Enter and a double tap.
  17 pasted calls, some on two lines or with a chat's words round them.
- Full storage, coming Back to a page that another tab has played on, and a killed browser: after starting
  over, twice running, and with a move made as the page reopens.
- A folder with a space and an accent in its name, plain http, a phone held both ways, double-size text,
  high contrast and the accessibility tree.

### Bugs

No proved rule was seen to fail.

**3. After a hint by the H key, a look at another tab makes the next height overwrite the wrong square.**

- Input: as north in "gentle horn 7", click B3 and type 2. Press H twice, which selects B2 and says "so B2
  is 1". Switch to another tab, as to a chat or the other face, and come back. Type 1.
- Right answer: B2 is 1 and B3 is still 2, as happens without the switch. The player chose no other square.
- What it did: the selection had jumped back to B3, though B2 was still lit as the hint's square. B3 became
  1, and B2 stayed blank, in three tries of three. Undo brings the 2 back.

**4. After a crash, a move made while the page is opening loses the saved heights for good.**

- Input: as north in a new "gentle horn 7", write B1 is 5, B2 is 1 and B3 is 2. A second later, kill the
  browser. Start it again, open the game's address, and press 1 while the page is loading.
- Right answer: the three heights are back, with the new one beside them, as they are if the key comes a
  little later. README.md says that each move "outlasts a killed browser".
- What it did: the map had only the tents and C3 is 1, with no warning. Neither Undo nor a reload brought
  the three back. That was so in all six tries with the key 0.1 to 0.35 s after opening, and in none of the
  four from 0.4 s on.
- It will be rare. The map shows without its saved heights for about 0.1 s, or 0.55 s with the processor
  slowed six times.

**5. In high contrast, the map doesn't show which square is selected.**

- Input: turn on forced colors, as Windows' contrast themes do, dark or light. Open "gentle horn 7" as
  north, and move with the arrow keys, or ask for a hint.
- Right answer: the selected square stands out, as it does otherwise, since the next height goes there.
- What it did: pictures of the map before and after an arrow key are identical, and a hint's square isn't
  marked either. Only the sentence under "Your sheet", such as "You have no slope at A2", tells where a
  height will go.

### For the owner to decide

Each of these was seen, and may be deliberate.

- **The guide often finishes the puzzle for the player.** In 12 of the 22 games, all played as north by the
  hints, "Ask the guide" filled the rest of the map and went straight to the summit. In "crag 1" the second
  ask filled the last 13 squares, and the player had found 5 heights in all.
- **The guide can't take over from a friend who leaves.** Turning it on opens an empty map of the same
  mountain, since that game is saved apart, and the lobby doesn't say so.
- **Undo can seem to do nothing.** Write E5, then write and report B1. The first Undo changes nothing on
  the map, and the second erases E5.
- **On a phone, what a tap brings up can be off the screen.** At 390 × 664, "Back to the radio" lands on the
  map, with the radio below the screen. On the summit of "great crag 3" with the guide, the sentence about
  the top knot is more than a screen below it.
- **One stray word refuses a whole paste,** as in "B1 is 5, ginger and B3 is 2, sunset". So do full-width
  letters and digits, as in "Ｂ１ is ５, ginger". The radio then shows how to type a call.
