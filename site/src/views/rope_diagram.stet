// Shows each report as a knot on its team's face, roped to the discoveries that needed it.
import icons { Icon }
import ../rules/clues
import ../rules/grid { Mark }
import ../rules/rope { Diagram, Rope }
import ../rules/story { Story }

// With nothing picked, every rope shows. Otherwise only those that lead to the pick stand out.
pub view RopeDiagram(story: Story, edit picked: Mark?) {
  live diagram = rope.lay_out(story)
  live chain = @picked.map(mark => story.chain_below(mark))

  fn is_faded(mark: Mark?) -> Bool {
    @chain is some(chain) and not (mark is some(it) and chain.has(it))
  }

  <div class="diagram" style.height="{@diagram.height}px">
    <svg viewBox="0 0 100 {@diagram.height}" preserveAspectRatio="none" aria-hidden="true">
      <Faces diagram={@diagram}/>
      for i, line in @diagram.ropes key i {
        <path
          class="rope {line.from.team().name}"
          class.faded={is_faded(line.to?.mark())}
          d={curve(line)}
        />
      }
    </svg>
    for pitch, ledge in @diagram.ledges key pitch {
      <span class="pitch" style.top="{ledge}px">
        if pitch == 0 { "Unaided" } else { "Pitch {pitch}" }
      </span>
    }
    for knot in @diagram.knots key knot.mark().cell {
      <button
        class="team knot {knot.team().name}"
        class.faded={is_faded(knot.mark())}
        style.left="{knot.place.x}%"
        style.top="{knot.place.y}px"
        aria-pressed={@picked == knot.mark()}
        on.click={@picked = if @picked == knot.mark() { none } else { knot.mark() }}
      >
        {knot.mark().words()}
      </button>
    }
    <button
      class="knot top"
      style.left="{rope.summit.x}%"
      style.top="{rope.summit.y}px"
      aria-pressed={@picked is none}
      on.click={@picked = none}
    >
      <Icon name={icons.flag}/>"Summit"
    </button>
  </div>
}

view Faces(diagram: Diagram) {
  height = diagram.height

  for (team, side) in [(clues.Team.north, -1), (clues.Team.south, 1)] key team {
    <polygon
      class="face {team.name}"
      points="50,4 {50 + side * 19},{height / 6 + 20} {50 + side * 26},{height / 4 + 20} {50 + side * 37},{height * 3 / 5} {50 + side * 43},{height * 7 / 10} {50 + side * 50},{height} 50,{height}"
    />
  }
  for ledge in diagram.ledges[min(1, diagram.ledges.size)..] {
    <line x1="0" x2="100" y1={ledge} y2={ledge}/>
  }
}

// A rope leaves its knot level, and sags on its way across.
fn curve(line: Rope) -> Text {
  (from, to) = (line.from.place, line.end())
  "M {from.x} {from.y} C 50 {from.y} 50 {if line.to is none { from.y } else { to.y }} {to.x} {to.y}"
}
