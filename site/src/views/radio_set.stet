// The radio, on which a player reports what they've proved and enters what they hear.
import icons { Icon }
import ../expedition { expedition }
import ../rules/climb { Climb, Refusal, Report }
import ../rules/clues { Team }
import ../rules/grid { Mark }
import ../rules/radio { Call, Garble }
import ./clipboard

pub view RadioSet(game: expedition) {
  live partner = game.climb.team.partner()

  <section class="panel radio" aria-label="Radio">
    <h2><Icon name={icons.radio_tower}/>"Radio"</h2>
    <div class="side {@partner.name}">
      if game.has_guide { <GuideButton game={game}/> } else { <Receiver game={game}/> }
    </div>
    <Transmitter game={game}/>
    <Transcript climb={game.climb}/>
  </section>
}

view Transmitter(game: expedition) {
  // A refusal holds only for the log that it was made with, since a report may change the answer.
  var refused: (Mark, List<Report>)? = none

  fn send(mark: Mark) {
    @refused = none
    game.send(mark) catch _ { @refused = (mark, game.climb.log) }
  }

  <div class="side">
    <p class="eyebrow">"Tell {game.climb.team.partner().name}"</p>
    <div class="unsent" tabindex="-1">
      for mark in game.unsent.wanted key mark.cell {
        <button class="team" aria-label="Report {mark.words()}" on.click={send(mark)}>
          {mark.words()}
        </button>
      }
      if not game.unsent.spare.is_empty() {
        <div class="spare" role="group" aria-labelledby="spare-words">
          <p id="spare-words" class="muted">
            "{game.climb.team.partner().title} can work these out"
          </p>
          for mark in game.unsent.spare key mark.cell {
            <button
              aria-label="Report {mark.words()}"
              aria-describedby="spare-words"
              on.click={send(mark)}
            >
              {mark.words()}
            </button>
          }
        </div>
      }
      if game.unsent.is_empty() {
        <p class="muted">"The heights that you write will be here, ready to report."</p>
      }
    </div>
    if @refused is some((mark, log)) and log == game.climb.log and game.unsent.has(mark) {
      <p class="problem" role="alert">
        "That isn't proved yet. From what you know, {grid.name(mark.cell)} could be something else."
      </p>
    }
  </div>
}

view Receiver(game: expedition) {
  var typed = ""

  // A complaint holds only while the reports that it was made with are still in the log.
  var problem: (Text, List<Report>)? = none

  // The calls that need correcting stay in the field, and the complaint is about the first of them.
  fn enter() {
    @problem = none
    calls = radio.parse(@typed) catch garble {
      @problem = (explain_garble(garble), game.climb.log)
      return
    }

    var refused = List<(Call, Refusal)>()
    for call in calls {
      game.receive(call) catch refusal { refused.push((call, refusal)) }
    }

    to_correct = refused.filter(((_, refusal)) => refusal != :already_known)
    @typed = to_correct.map(((call, _)) => call.words()).join("; ")
    (call, refusal) = (to_correct + refused).first() else return
    @problem = (explain_refusal(refusal, call, game.climb.team), game.climb.log)
  }

  <form on.submit={enter()}>
    <label class="eyebrow" for="heard">"Heard from {game.climb.team.partner().name}"</label>
    <div class="entry">
      <input
        id="heard"
        value={edit @typed}
        on.input={@problem = none}
        placeholder="like C3 is 4, otter"
        autocomplete="off"
        autocapitalize="none"
        spellcheck="false"
      />
      <button class="team" disabled={@typed.is_blank()}>"Enter"</button>
    </div>
  </form>
  if @problem is some((message, log)) and log.all(report => game.climb.log.has(report)) {
    <p class="problem" role="alert">{message}</p>
  }
}

table explain_garble(garble: Garble) -> Str {
  :no_call_word => "A report ends with a call word. Ask your partner to read theirs out."
  :unreadable   => "Type the square, its height and the call word, like “C3 is 4, otter”."
}

fn explain_refusal(refusal: Refusal, call: Call, team: Team) -> Text {
  match refusal {
    :already_known => "You both have {grid.name(call.mark.cell)} already."
    :own_team =>
      "That's a call from the {team.name} face, which is yours. Did you both pick the same one?"
    :wrong_word | :not_proved => "“{call.words()}” doesn't check out. Ask them to say it again, and make sure that you have the same seed."
  }
}

view GuideButton(game: expedition) {
  var silent_at: List<Report>? = none

  <p class="eyebrow">"The guide is on the {game.climb.team.partner().name} face"</p>
  <button class="team" on.click={if not game.ask_guide() { @silent_at = game.climb.log }}>
    "Ask the guide"
  </button>
  if @silent_at == game.climb.log {
    <p role="status">
      "“Nothing that you can't work out yourself. Report what you prove, and I'll look again.”"
    </p>
  }
}

// The newest is at the top, next to the controls.
view Transcript(climb: Climb) {
  live turns = climb.turns()

  <div class="transcript" role="log" aria-label="Reports">
    if @turns.is_empty() {
      <p class="muted">
        "All quiet. Each height that you report gets a call word, which you read out with it."
      </p>
    }
    for i, turn in reverse @turns key i {
      from = turn[0].from
      lines = turn.map(report => climb.call_for(report).words())
      <div class="turn {from.name}" class.own={from == climb.team}>
        <p class="eyebrow">
          if from == climb.team { "You say" } else { "{from.title} says" }
        </p>
        <ul>
          for line in lines { <li>{line}</li> }
        </ul>
        if from == climb.team {
          <button
            class="ghost icon small"
            aria-label="Copy {lines.join("; ")}"
            on.click={clipboard.put(
              lines.join("; "),
              "Copied. Your partner can paste it into their radio.",
            )}
          >
            <Icon name={icons.clipboard_copy}/>
          </button>
        }
      </div>
    }
  </div>
}
