// The first screen, where two friends agree on a seed and each picks a team.
import icons { Icon }
import router
import ../new_seeds { fresh_seed }
import ../route { Route, lobby_address }
import ../rules/clues { Team }
import ../rules/grade { Grade }
import ../rules/grid { Mark }
import ../rules/landscape { Scene }
import ../rules/seed { Seed }
import ./how_to_play { HowToPlay }
import ./relief { Relief }

// The picture mustn't be of the seed's mountain, which would give the answer away.
const poster_rows = ["12321", "24532", "34643", "23452", "11231"]

pub view Lobby(invited_to: Seed?, starts_with_guide: Bool) {
  var text = (invited_to else fresh_seed(:gentle, 5)).phrase()
  var has_guide = starts_with_guide
  live chosen = seed.parse(@text)

  // Otherwise a reload or Back would replace the seed that two friends have agreed on.
  task keep_in_address {
    restart on @chosen, @has_guide

    if @chosen is some(chosen) { router.replace(lobby_address(chosen, @has_guide)) }
  }

  <main class="lobby">
    <title>"Two Faces of the Mountain"</title>
    <header>
      <div class="pitch">
        <p class="eyebrow">"A height puzzle for two"</p>
        <h1>"Two Faces " <span>"of the Mountain"</span></h1>
        <p>
          "You and a friend map the same mountain from opposite sides. Neither of you can finish alone. When you're stuck, get on the radio: what one of you has proved is just what the other needs."
        </p>
      </div>
      <Relief
        scene={poster()}
        label="A mountain, blue on its north face and amber on its south"
      ></Relief>
    </header>
    <section class="panel">
      <h2><span class="step">"1"</span>"Agree on a mountain"</h2>
      <label>
        "Seed"
        <input value={edit @text} autocapitalize="none" autocomplete="off" spellcheck="false"/>
      </label>
      <p class="muted" role="status">
        if @chosen is some(chosen) {
          "This one is a {chosen.kind()}. Any words will do, as long as you both type the same ones."
        } else {
          "Type a word or two to name your mountain."
        }
      </p>
      <div class="kinds">
        for grade in Grade.all {
          for width in [5, 6] {
            <button on.click={@text = fresh_seed(grade, width).phrase()}>
              <Icon name={icons.dices}/>"New {grade.name} {width} × {width}"
            </button>
          }
        }
      </div>
      <p class="muted">
        "A gentle mountain takes at most two steps of reasoning at a time. A steep one takes longer chains."
      </p>
    </section>
    <section class="panel faces">
      <h2><span class="step">"2"</span>"Take one face each"</h2>
      <label>
        <input type="checkbox" role="switch" checked={edit @has_guide}/>
        "No friend at hand? Let a guide take the other face."
      </label>
      <div class="teams">
        for team in Team.all {
          <TeamCard team={team} seed={@chosen} has_guide={@has_guide}/>
        }
      </div>
    </section>
    <section class="rules" aria-label="How to play"><HowToPlay/></section>
  </main>
}

view TeamCard(team: Team, seed: Seed?, has_guide: Bool) {
  <article class="team-card {team.name}">
    <h3>"{team.title} face"</h3>
    match team {
      :north => <p>"You see " <strong>"slopes"</strong> ": which of two neighbors is higher."</p>
      :south => <p>
        "You see " <strong>"ridges"</strong> ": what the heights along a path add up to."
      </p>
    }
    if seed is some(chosen) {
      <a class="button team" href={Route { seed: chosen, team, has_guide }.address()}>
        "Climb the {team.name} face"
      </a>
    } else {
      <button class="team" disabled>"Climb the {team.name} face"</button>
    }
  </article>
}

fn poster() -> Scene {
  marks = grid.cells(5)
    .map(cell => Mark { cell, height: poster_rows[grid.row_of(cell)][grid.column_of(cell)] - '0' })
  Scene { levels: landscape.levels_of(marks), width: 5, turn: 258.0 }
}
