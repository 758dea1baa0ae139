// Makes up seeds, for a player who hasn't one in mind.
import random
import ./rules/grade { Grade }
import ./rules/grid { Width }
import ./rules/seed { Seed }

pub fn fresh_seed(grade: Grade, width: Width) -> Seed {
  var rng = random.new(Random.below(1 << 40))
  seed.invent(edit rng, grade, width == 6)
}

// A different mountain of the same size and grade.
pub fn another_like(climbed: Seed) -> Seed {
  loop {
    next = fresh_seed(climbed.grade(), climbed.width())
    if next.key() != climbed.key() { return next }
  }
}
