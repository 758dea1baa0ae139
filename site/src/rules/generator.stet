// Builds the puzzle for a seed. It adds and removes clues at random, and keeps each change that
// makes the two teams lean on each other no less. `puzzle.accept` has the last word.
import random { Rng }
import ./clues { Clue, Sheet, Team }
import ./grid { Heights, Width }
import ./puzzle { Puzzle }
import ./relay { Exchange }
import ./seed { Seed }
import ./solver
import ./terrain

const changes_tried = 500

// More than half of all drafts are accepted, so no seed is expected to run out of them.
const max_drafts = 100

// More heights than this in one exchange would be a chore to read out.
const comfortable_news = 3

internal fn generate(seed: Seed) -> Puzzle? { first_accepted(seed.number(), seed.width()) }

// Nothing but the seed goes into a puzzle, so both teams get the same one.
pub proof fn same_seed_same_puzzle(a: Seed, b: Seed) {
  require a.key() == b.key()
  claim if generate(a) returns first and generate(b) returns second { first == second }
}

// The same, starting from what the two friends typed.
pub proof fn same_letters_same_puzzle(typed: Str, retyped: Str) {
  require seed.letters_and_digits(typed) == seed.letters_and_digits(retyped)
  claim if seed.parse(typed) returns some(a) and seed.parse(retyped) returns some(b) {
    if generate(a) returns first and generate(b) returns second { first == second }
  }
}

fn first_accepted(number: u64, width: Width) -> Puzzle? {
  var rng = random.new(number)
  for _ in 0..max_drafts {
    if draft(edit rng, width) is some(accepted) { return accepted }
  }

  none
}

fn draft(edit rng: Rng, width: Width) -> Puzzle? {
  mountain = terrain.draw_mountain(edit rng, width)
  clues = without_spares(choose_clues(edit rng, mountain, width), width)
  puzzle.accept(mountain, deal(clues, :north, width), deal(clues, :south, width))
}

fn choose_clues(edit rng: Rng, mountain: Heights, width: Width) -> List<Clue> {
  slopes = terrain.all_slopes(mountain, width)
  var clues: List<Clue> = [terrain.draw_base_camp(edit rng, mountain, width)]
  var best = merit(clues, width)
  for _ in 0..changes_tried {
    clue = match rng.below(5) {
      0 | 1 => slopes[rng.below(slopes.size)]
      2 | 3 => terrain.draw_ridge(edit rng, mountain, width)
      else => clues[rng.below(clues.size)]
    }

    if clue is :mark(_) { continue }
    changed = toggled(clues, clue)
    score = merit(changed, width)
    if score >= best { (clues, best) = (changed, score) }
  }

  clues
}

// Removes a clue that's there, or else adds it in place of any ridges that it would cross.
fn toggled(clues: [Clue], clue: Clue) -> List<Clue> {
  if clues.has(clue) { return clues.filter(other => other != clue) }
  clues.filter(other => not are_crossing_ridges(clue, other)) + [clue]
}

fn are_crossing_ridges(a: Clue, b: Clue) -> Bool {
  a is :ridge(_) and b is :ridge(_) and a.cells().any(cell => b.cells().has(cell))
}

fn without_spares(take clues: List<Clue>, width: Width) -> List<Clue> {
  best = merit(clues, width)
  for clue in copy clues {
    if clue is not :mark(_) and merit(toggled(clues, clue), width) >= best {
      clues = toggled(clues, clue)
    }
  }

  clues
}

// North gets the slopes, south gets the ridges, and both get base camp.
fn deal(clues: [Clue], team: Team, width: Width) -> Sheet {
  Sheet {
    width,
    clues: clues.filter(clue => match clue {
      :mark(_) => true
      :slope(_) => team == :north
      :ridge(_) => team == :south
    }),
  }
}

// Scores a set of clues by how far the teams get, and by how good their exchanges are on the way.
fn merit(clues: [Clue], width: Width) -> Int {
  climb = relay.play(deal(clues, :north, width), deal(clues, :south, width))
  var score = solver.settled_marks(climb.chart, width).size
  if solver.is_complete(climb.chart, width) { score += 15 }
  for turn, exchange in climb.exchanges {
    // A climb can have too many exchanges, so the late ones earn nothing.
    if turn < width { score += liveliness(exchange, is_opening: turn == 0) }
    score -= 2 * Team.all.sum(team => max(exchange.news_from(team) - comfortable_news, 0))
  }

  score
}

// An exchange is best when both teams have news, since then neither sat idle before it.
fn liveliness(exchange: Exchange, is_opening: Bool = false) -> Int {
  if exchange.from_north == 0 or exchange.from_south == 0 { return 3 }
  if is_opening { 20 } else { 12 }
}
