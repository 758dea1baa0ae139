// The last screen, which shows how the two teams' discoveries depended on one another.
import icons { Icon }
import ../new_seeds { another_like }
import ../route { lobby_address }
import ../rules/arrival { Arrival }
import ../rules/clues { Team }
import ../rules/grid { Mark }
import ../rules/landscape { Scene }
import ../rules/story { Discovery, Story }
import ../rules/wording
import ./both_sheets { BothSheets }
import ./relief { Relief }
import ./rope_diagram { RopeDiagram }

pub view Summit(arrival: Arrival, is_still_needed: Bool, on.leave) {
  live told = arrival.story()
  var picked: Mark? = none
  var another = another_like(arrival.climb.seed)
  live discovery = @told.discoveries.first_where(it => it.report.mark == @picked)

  <main class="summit">
    <div class="arrival">
      <div class="stack">
        <p class="eyebrow">"A {arrival.climb.seed.kind()}"</p>
        <h2 tabindex="-1" autofocus>"You're on the summit."</h2>
        <dl>
          for team in Team.all {
            <div class={team.name}>
              <dt>"Reports from {team.name}"</dt>
              <dd>"{arrival.climb.log.count(report => report.from == team)}"</dd>
            </div>
          }
          <div><dt>"Longest chain"</dt><dd>"{@told.pitches()}"</dd></div>
        </dl>
        if is_still_needed {
          <p class="waiting" role="status">
            "{arrival.climb.team.partner().title} may still need you. Go back to the radio, and report a few more heights."
          </p>
        }
        <div class="row">
          <a class="button team" href={lobby_address(@another, false)}>"Climb another"</a>
          <button on.click={on.leave()}><Icon name={icons.radio_tower}/>"Back to the radio"</button>
        </div>
      </div>
      <Panorama arrival={arrival}/>
    </div>
    <section class="panel">
      <h3>"How you pulled each other up"</h3>
      <p class="muted">
        "A rope runs up from each report to the discoveries that needed it. Pick a height to trace it back."
      </p>
      <RopeDiagram story={@told} picked={edit @picked}/>
    </section>
    <section class="panel detail">
      <h3>
        if @picked is some(mark) { {mark.words()} } else { "Both sheets, at last" }
      </h3>
      <p class="account" aria-live="polite">
        if @discovery is some(it) {
          "{origin(it)} {outcome(it, @told)}"
        } else {
          {summit_account(@told)}
        }
      </p>
      <BothSheets arrival={arrival} discovery={@discovery}/>
    </section>
  </main>
}

fn summit_account(told: Story) -> Text {
  var account = ""
  for team in Team.all {
    needs = told.summit_needs_of(team)
    if not needs.is_empty() {
      account.add("{team.title}'s way to the top rests on {names(needs)}. ")
    }
  }

  account + "Heights are colored by the team that reported them."
}

fn origin(discovery: Discovery) -> Text {
  team = discovery.report.from
  if not discovery.is_traced {
    return "{team.title} worked this out from reports that your log didn't have yet."
  }

  if discovery.needs.is_empty() { return "{team.title} proved this unaided." }
  "{team.title} proved this after hearing {names(discovery.needs)} from {team.partner().name}."
}

fn outcome(discovery: Discovery, told: Story) -> Text {
  mark = discovery.report.mark
  listener = discovery.report.from.partner().name
  unlocked = told.unlocked_by(mark).map(later => later.report.mark)
  if not unlocked.is_empty() { return "It led {listener} to {names(unlocked)}." }
  if told.summit_needs.has(mark) {
    "It led {listener} to the summit."
  } else {
    "Nothing else here needed it."
  }
}

fn names(marks: [Mark]) -> Text {
  wording.listed(marks.map(mark => grid.name(mark.cell)), "and")
}

view Panorama(arrival: Arrival) {
  var turn = relief.turn_for(arrival.climb.team)
  live scene = Scene {
    levels: landscape.levels_of(arrival.puzzle().marks()),
    width: arrival.climb.width(),
    turn: @turn,
  }

  live peak = @scene.top_of(arrival.puzzle().summit())

  <div class="panorama">
    <Relief scene={@scene} label="The finished mountain, with a flag for each team on its summit">
      <g transform="translate({@peak.x} {@peak.y})">
        <line y2="-44"/>
        <path class="flag north" d="M -1 -44 l -26 9 l 26 9 z"/>
        <path class="flag south" d="M 1 -44 l 26 9 l -26 9 z"/>
      </g>
    </Relief>
    <label>
      <span>"Walk around it"</span><input type="range" min="0" max="360" value={edit @turn}/>
    </label>
  </div>
}
