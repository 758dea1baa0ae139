// Says how to read a team's sheet, and shows the mountain as far as they've mapped it.
import ../expedition { expedition }
import ../rules/clues { Team }
import ../rules/grid
import ../rules/landscape { Levels, Scene }
import ./relief { Relief }

pub view Briefing(game: expedition) {
  live width = game.climb.width()
  live here =
    game.sheet.clues.filter(clue => clue is not :mark(_) and clue.cells().has(game.selection.cell))

  <div class="briefing">
    <div class="stack">
      <h2>"Your sheet"</h2>
      <p>
        "Every row and column has each height from 1 to {@width} once. "
        match game.climb.team {
          :north => <strong>"Each arrow points downhill."</strong>
          :south => <strong>"The heights along a ridge add up to its number."</strong>
        }
      </p>
      <p class="here" aria-live="polite">
        if @here.is_empty() {
          "You have no {clue_noun(game.climb.team)} at {grid.name(game.selection.cell)}."
        } else {
          {@here.map(clue => clue.words()).join(" ")}
        }
      </p>
    </div>
    <figure>
      <div class="sky"><RisingMountain game={game}/></div>
      <figcaption>"{game.shown.size} of {@width * @width} heights"</figcaption>
    </figure>
  </div>
}

table clue_noun(team: Team) -> Str {
  :north => "slope"
  :south => "ridge"
}

view RisingMountain(game: expedition) {
  live goal = landscape.levels_of(game.shown)
  var levels: Levels = landscape.levels_of(game.shown)

  task rise {
    restart on @goal

    start = @levels
    began = await Window.next_frame()
    while @levels != @goal {
      share = (await Window.next_frame() - began) / 450.0
      @levels = landscape.part_way(start, @goal, share)
    }
  }

  <Relief
    scene={Scene {
      levels: @levels,
      width: game.climb.width(),
      turn: relief.turn_for(game.climb.team),
    }}
    label="The mountain so far"
  ></Relief>
}
