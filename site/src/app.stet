// Two Faces of the Mountain: a height puzzle for two people, each on their own device.
import router
import site
import ./route { Route }
import ./rules/clues { Team }
import ./rules/seed
import ./views/game { Game }
import ./views/lobby { Lobby }

// A game's address is all in its query, so the page works from any folder of any static host.
const config = site.Config { base: "./" }

view Page() {
  live named = seed.parse(router.query("seed") else "")
  live has_guide = router.query("with") == "guide"

  // The lobby reads the address only when it appears, and Back or Forward can jump from one lobby
  // straight to another. So it starts over at each of those.
  var jumps = 0

  task count_jumps {
    loop {
      await Window.wait_for(["popstate"])
      @jumps += 1
    }
  }

  if @named is some(named) and Team.from_name(router.query("team") else "") is some(team) {
    route = Route { seed: named, team, has_guide: @has_guide }
    <Game key={route.key()} route={route}/>
  } else {
    <Lobby key={@jumps} invited_to={@named} starts_with_guide={@has_guide}/>
  }
}
