// Two Faces of the Mountain: a height puzzle for two people, each on their own device.
import router
import site
import ./rules/seed
import ./views/lobby { Lobby }

// A game's address is all in its query, so the page works from any folder of any static host.
const config = site.Config { base: "./" }

view Page() {
  live named = seed.parse(router.query("seed") else "")

  <Lobby invited_to={@named}/>
}
