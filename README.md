# Two Faces of the Mountain

A height puzzle for two people, each on their own device. You both fill in the same map, where every
row and column has each height once. North sees **slopes**, which say which of two neighbors is
higher. South sees **ridges**, which say what the heights along a path add up to. Neither sheet is
enough, so you take turns unlocking each other over the radio.

It's a web page of HTML and SVG with no server, written in Stet. Stet's pages are experimental, and
this one has been tried only in Chromium.

## Playing

1. Agree on a seed, which can be any words, and take one face each. "Invite partner" copies a link to
   the other face. A seed that starts with "great" gives a 6 × 6 map, and any other 5 × 5.
2. Write the heights that you can prove. There are pencil marks, undo, keys and hints.
3. Report a height, and read out its call, such as "C3 is 4, otter", or paste it into a chat. Your
   partner types it into their radio. The devices never talk to each other.
4. Prove the whole map, and the summit shows which reports each discovery depended on.

To try it alone, let the guide take the other face, or open the two faces in two tabs. A game is saved
in the browser as you play.

    stet run --watch    # serves it at http://127.0.0.1:8080
    stet test           # runs the tests, a few of them in Chromium
    stet prove          # proves the claims
    stet release        # writes the site to site/dist, for any folder of a static host

## The rules that it keeps

The proofs are about calls that return. None of them says that a search ends, or covers what's drawn.

| Rule | Proved | Only tested |
|-|-|-|
| The same seed gives both teams the same mountain. | A puzzle depends on nothing but its seed's letters and digits, and both sheets are true of its one mountain. | That capitals, spaces and punctuation are ignored. That two known seeds still give the same puzzles. |
| A puzzle is accepted only if the solver stalls on either sheet alone, and finishes after several exchanges. | No puzzle can exist unless it passed that check, which is run on every one. It takes at least three exchanges, and each team has news in at least two after the first. | That exchanges and news are counted rightly. That a seed finds a puzzle at all: after 100 refused drafts the page would ask for another seed, and more than half of all drafts are accepted. |
| Nobody has to guess. | The solver never crosses off a height that a fitting mountain has, and no other mountain fits both sheets. | That each sheet alone fits several mountains, so that even a player who outthinks the solver needs a partner. That the order of reports doesn't matter. |
| Hints never expose the partner's clues. | A hint would be the same if the partner's sheet and the mountain were different. North has no ridges and south no slopes, and neither's hints quote one. | The hints' words, that they're true, and that they go as far as the solver does. |
| Only what's proved goes on the air. | A height is sent only if every mountain that fits the sender's sheet and what they've heard agrees. No false height gets into the log, whatever is typed or was saved. A true report with the right call word is taken, unless that square is already shared. | That every height which does follow can be sent, against a list of all 4 × 4 mountains. Reading a typed call. |
| The summit is earned. | A map that reaches it is the true mountain. | That a lucky guess doesn't reach it. Which reports a discovery needed, and the diagram. |

## Choices that the brief left open

- A report is one exact height. Its call word comes from the seed, so the other device can catch a
  slip, a different seed or two players on one face. It isn't a secret from someone who reads the
  code or opens the other face.
- Only a seed's letters and digits count, in any script and with their accents. Emoji and invisible
  characters don't. ß and ss are different letters, and so are the Turkish ı and i.
- "Proved" means that no other height is possible, and not just that the solver found it. A guess is
  refused in the same words whether it's right or wrong.
- The summit can't know how a person really reasoned. It shows reports that were enough for each
  discovery, none of which could be left out, by the solver's plain steps wherever those will do.
- Each device draws the summit from its own log, so the two may differ if reports crossed.
- Changing the generator or the solver changes every seed's puzzle, and so spoils saved games. A test
  fails if that happens.

## The code

- site/src/rules has the rules, with no vars or views. Start with puzzle.stet and climb.stet.
  generator.stet proposes clues, and `puzzle.accept` decides.
- site/src/expedition.stet has a game's state, and site/src/views has the screens.
- The page tests are in site/src, and the rules' tests are beside them.

It uses Stet's look, icons, dialog, toasts, shortcuts and undo. It leaves widgets/tabs, since the summit
is a screen that's earned, and not a tab to choose. The map is a board with clues drawn across its
edges, so it isn't a table.
