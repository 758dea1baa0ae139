# Reviews

## 2027-01-08, of 9584b8a

### What was tried

All of it was on the built page, in Chromium.

- 114 two-player games of both grades and both sizes, with calls that were late, crossed and out of order,
  and no spare height reported. Half went by the hints. The rest went by a separate exhaustive solver that
  read the clues off the screen, and agreed with the page on what sends and who's at the summit. Whoever
  finished first obeyed "may still need you", and all of them ended on the summit. So did 16 with the guide.
- 12 games that did only what the hints said, which found bug 1.
- Every height in every square of 120 6 × 6 seeds. The slowest report took 11 ms, and the slowest seed
  opened in 1.1 s.
- Seeds in five other scripts and one of 3,000 letters, garbled and repeated calls, a double click, keys in
  dialogs and in the radio's field, the browser's history, starting over, two tabs and a killed browser.
- Pictures of a 6 × 6 map full of pencil marks, and of its summit, at 1280 and 340 px.

### Bugs

Neither loses any work, and no proved rule was seen to fail.

**1. Once one friend finishes, the hints never ask them for the reports that the other is waiting for.**

- Input: open both faces of "gentle horn 7". On each, write every height that a hint gives, and report
  only what a hint asks for, one call at a time. North reports B1 and B2, south A1 and A4, and north C1,
  D1, C2 and C3. South reaches the summit, goes back to the radio and asks for a hint.
- Right answer: a hint that sends south to the radio, and names heights that north needs. README.md says,
  under "Gentle mountains", that "two players who only follow the hints, and report what those ask for,
  both reach the summit", and under "Spare heights" much the same of both grades.
- What it did: south's hint is "There's nothing left to find." North is stuck at 19 of 25 heights, and
  its hint is "South can work out the rest. Now you need to hear from south." All 12 games ended like
  this: that one, the steep "silent horn 42", and "gentle peak 1" to "gentle peak 10".
- The summit screen does say "North may still need you", and players who obey that do finish. It names no
  height, and isn't shown at the radio.

**2. Going back from one lobby to an earlier one keeps the wrong seed.**

- Input: open `?seed=first-peak`, and click "Climb the north face". Click the arrow, "Choose another
  mountain or face", and change the seed to "second peak". Go back two entries at once, as the Back
  button's menu does.
- Right answer: the lobby offers "first peak", as it does after two separate presses of Back. README.md
  says that the lobby "keeps its seed in the address, so that a reload or Back doesn't change it".
- What it did: the address is `?seed=first-peak`, but the field says "second peak", and "Climb the north
  face" leads there. A reload changes the seed to "first peak". A friend who is sent that address gets a
  different mountain from the one on the sender's screen.

### For the owner to decide

Each of these was seen, and may be deliberate. README.md names all but the last.

- **The radio can be made to give away a height.** As north in "gentle horn 7", paste A1 with each height
  and each of the 64 call words. The log gets "South says A1 is 1, rabbit", and it counts as proved.
- **Some needless calls aren't marked spare,** since the partner's clues don't count before the summit. In
  bug 1's games, 6 of 92 calls gave the partner a height that was already on their map.
- **A report counts as heard once it's clicked.** "May still need you" goes before the partner has entered
  the last calls, and the summit doesn't show them. The summit can also credit a call that was never
  heard. In "silent horn 42", north clicks B3 and doesn't read it out, and south proves and reports A5.
  North's summit says "South proved this after hearing B3 from north."
- **"Several exchanges" can be just one.** In "peak 10", perfect reasoning gives south 10 heights unaided,
  and from those north can prove all 25.
- **Seeds that sound the same can be different mountains,** as are "GROSSGLOCKNER" and "Großglockner",
  "İzmir" and "izmir", and "peak ４２" and "peak 42".
- **Work that doesn't come back.** A reload empties Undo. When two tabs of one game were made to write at
  the same instant, one height was lost in four tries of four. At 100 ms apart, both were kept.
- **"Climb another" turns the guide off,** so someone who plays alone has to turn it on again.
