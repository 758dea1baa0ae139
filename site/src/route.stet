// The page's addresses. A game's is all in its query.
import ./rules/clues { Team }
import ./rules/seed { Seed }

// What the page's address says about a game.
pub data Route { seed: Seed, team: Team, has_guide: Bool }

// Each team's game is saved apart, so that two tabs of one browser can play each other. A gentle
// seed once named a steep mountain, and a game that was saved on that one mustn't be picked up.
pub fn Route.key(self) -> Text {
  grade = if @seed.grade() == :gentle { "/gentle" } else { "" }
  "{@seed.key()}{grade}/{@team.name}{if @has_guide { "/guided" } else { "" }}"
}

pub fn Route.address(self) -> Href {
  if @has_guide {
    "?seed={@seed.slug()}&team={@team.name}&with=guide"
  } else {
    "?seed={@seed.slug()}&team={@team.name}"
  }
}

pub fn lobby_address(seed: Seed, has_guide: Bool) -> Href {
  if has_guide { "?seed={seed.slug()}&with=guide" } else { "?seed={seed.slug()}" }
}
