// Builds the puzzle for a seed. It adds and removes clues at random, and keeps each change that
// leaves the puzzle no worse. `puzzle.accept` or `puzzle.accept_gentle` has the last word.
import random { Rng }
import ./clues { Clue, Sheet, Team }
import ./grade { Grade }
import ./grid { Heights, Width }
import ./puzzle { Puzzle }
import ./relay { Exchange, Relay }
import ./seed { Seed }
import ./solver
import ./terrain

// More than half of all drafts are accepted, so no seed is expected to run out of them.
const max_drafts = 100

// More heights than this in one exchange would be a chore to read out.
const comfortable_news = 3

internal fn generate(seed: Seed) -> Puzzle? {
  claim if seed.grade() == :gentle and result is some(made) { made.is_gentle() }
  claim if result is some(made) { made.has_same_tents() }

  first_accepted(seed.number(), seed.width(), seed.grade())
}

// Nothing but the seed goes into a puzzle, so both teams get the same one.
pub proof fn same_seed_same_puzzle(a: Seed, b: Seed) {
  require a.key() == b.key()
  claim if generate(a) returns first and generate(b) returns second { first == second }
}

// The same, starting from what the two friends typed.
pub proof fn same_letters_same_puzzle(typed: Str, retyped: Str) {
  require seed.letters_and_digits(typed) == seed.letters_and_digits(retyped)
  claim if seed.parse(typed) returns some(a) and seed.parse(retyped) returns some(b) {
    if generate(a) returns first and generate(b) returns second { first == second }
  }
}

fn first_accepted(number: u64, width: Width, grade: Grade) -> Puzzle? {
  var rng = random.new(number)
  for _ in 0..max_drafts {
    if draft(edit rng, width, grade) is some(accepted) { return accepted }
  }

  none
}

fn draft(edit rng: Rng, width: Width, grade: Grade) -> Puzzle? {
  mountain = terrain.draw_mountain(edit rng, width)
  clues = without_needless_clues(choose_clues(edit rng, mountain, width, grade), width, grade)
  (north, south) = (deal(clues, :north, width), deal(clues, :south, width))
  match grade {
    :gentle => puzzle.accept_gentle(mountain, north, south)
    :steep => puzzle.accept(mountain, north, south)
  }
}

fn choose_clues(edit rng: Rng, mountain: Heights, width: Width, grade: Grade) -> List<Clue> {
  slopes = terrain.all_slopes(mountain, width)
  var clues = pitch_tents(edit rng, mountain, width, grade)
  var best = merit(clues, width, grade)
  var tried = 0
  while tried < changes_to_try(grade, best) {
    tried += 1
    clue = match rng.below(if grade == :gentle { 6 } else { 5 }) {
      0 | 1 => slopes[rng.below(slopes.size)]
      2 | 3 => terrain.draw_ridge(edit rng, mountain, width)
      4 => clues[rng.below(clues.size)]
      else => terrain.draw_tent(edit rng, mountain, width)
    }

    if clue is :mark(_) and clues.has(clue) { continue }
    changed = if clue is :mark(_) { moved(edit rng, clues, clue) } else { toggled(clues, clue) }
    score = merit(changed, width, grade, to_match: best)
    if score >= best { (clues, best) = (changed, score) }
  }

  clues
}

// A gentle draft's changes take longer to score, so it gets fewer. But one that would still be
// refused goes on, since that's quicker than starting again.
table changes_to_try(grade: Grade, score: Int) -> Int {
  :steep  | _   => 500
  :gentle | 0.. => 400
  :gentle | _   => 800
}

fn pitch_tents(edit rng: Rng, mountain: Heights, width: Width, grade: Grade) -> List<Clue> {
  if grade == :steep { return [terrain.draw_valley_tent(edit rng, mountain, width)] }
  var tents = List<Clue>()
  while tents.size < puzzle.max_tents {
    tent = terrain.draw_tent(edit rng, mountain, width)
    if not tents.has(tent) { tents.push(tent) }
  }

  tents
}

// Puts a new tent in place of one of a gentle mountain's, which are its first clues.
fn moved(edit rng: Rng, take clues: List<Clue>, tent: Clue) -> List<Clue> {
  clues[rng.below(puzzle.max_tents)] = tent
  clues
}

// Removes a clue that's there, or else adds it in place of any ridges that it would cross.
fn toggled(clues: [Clue], clue: Clue) -> List<Clue> {
  if clues.has(clue) { return clues.filter(other => other != clue) }
  clues.filter(other => not are_crossing_ridges(clue, other)) + [clue]
}

fn are_crossing_ridges(a: Clue, b: Clue) -> Bool {
  a is :ridge(_) and b is :ridge(_) and a.cells().any(cell => b.cells().has(cell))
}

fn without_needless_clues(take clues: List<Clue>, width: Width, grade: Grade) -> List<Clue> {
  best = merit(clues, width, grade)
  for clue in copy clues {
    if clue is not :mark(_) and merit(toggled(clues, clue), width, grade, to_match: best) >= best {
      clues = toggled(clues, clue)
    }
  }

  clues
}

// North gets the slopes, south gets the ridges, and both get the tents.
fn deal(clues: [Clue], team: Team, width: Width) -> Sheet {
  Sheet {
    width,
    clues: clues.filter(clue => match clue {
      :mark(_) => true
      :slope(_) => team == :north
      :ridge(_) => team == :south
    }),
  }
}

// Scores a set of clues. A score that's below `to_match` needn't be exact.
fn merit(clues: [Clue], width: Width, grade: Grade, to_match: Int? = none) -> Int {
  (north, south) = (deal(clues, :north, width), deal(clues, :south, width))
  match grade {
    :gentle => gentle_merit(north, south, to_match)
    :steep => steep_merit(relay.play(north, south, :steep), width)
  }
}

// Goes by how far the teams get, and by how good their exchanges are on the way.
fn steep_merit(played: Relay, width: Width) -> Int {
  var score = solver.settled_marks(played.chart, width).size
  if solver.is_complete(played.chart, width) { score += 15 }
  for turn, exchange in played.exchanges {
    // A climb can have too many exchanges, so the late ones earn nothing.
    if turn < width { score += liveliness(exchange, is_opening: turn == 0) }
    score -= 2 * chores(exchange)
  }

  score
}

fn chores(exchange: Exchange) -> Int {
  Team.all.sum(team => max(exchange.news_from(team) - comfortable_news, 0))
}

// An exchange is best when both teams have news, since then neither sat idle before it.
fn liveliness(exchange: Exchange, is_opening: Bool = false) -> Int {
  if exchange.from_north == 0 or exchange.from_south == 0 { return 3 }
  if is_opening { 20 } else { 12 }
}

// Clues that would be refused score below 0, and lower the further off they are. Only once they
// would be accepted does it matter how good their exchanges are.
fn gentle_merit(north: Sheet, south: Sheet, to_match: Int?) -> Int {
  width = north.width
  full = relay.play(north, south, :steep)
  missing_unlocks = Team.all.sum(team => max(puzzle.min_unlocks - full.unlocks(team), 0))
  faults = 20 * missing_unlocks + opening_faults(full)

  // Short finds take longer to play out, and never get further than the solver does.
  at_best = -(faults + finishing_faults(full, width))
  if at_best < 0 and to_match is some(needed) and at_best < needed { return at_best }

  played = relay.play(north, south, :gentle)
  score = -(faults + opening_faults(played) + finishing_faults(played, width))
  if score < 0 { score } else { grid.max_cells - played.exchanges.sum(chores) }
}

// An opening is the hardest thing to add to a sheet later on, so it counts for the most.
fn opening_faults(played: Relay) -> Int {
  200 * Team.all.count(
    team => played.exchanges.is_empty() or played.exchanges[0].news_from(team) == 0
  )
}

fn finishing_faults(played: Relay, width: Width) -> Int {
  open = width * width - solver.settled_marks(played.chart, width).size
  if open == 0 { 0 } else { 30 + 2 * open }
}
