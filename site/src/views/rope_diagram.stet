// Shows each report as a knot on its team's face, roped to the discoveries that needed it.
import icons { Icon }
import ../rules/grid { Mark }
import ../rules/rope { Diagram, Rope }
import ../rules/story { Story }

// The ropes that lead to the picked discovery stand out, or with none picked, those to the summit.
pub view RopeDiagram(story: Story, edit picked: Mark?) {
  live diagram = rope.lay_out(story)
  live chain = if @picked is some(mark) {
    story.chain_below([mark])
  } else {
    story.chain_below(story.summit_needs)
  }

  fn leads_to_pick(line: Rope) -> Bool {
    if line.to is some(knot) { @chain.has(knot.mark()) } else { @picked is none }
  }

  <div class="diagram" class.overview={@picked is none} style.height="{@diagram.height}px">
    <svg viewBox="0 0 100 {@diagram.height}" preserveAspectRatio="none" aria-hidden="true">
      <Faces diagram={@diagram}/>
      for i, line in @diagram.ropes key i {
        <path
          class="rope {line.from.team().name}"
          class.faded={not leads_to_pick(line)}
          d={curve(line)}
        />
      }
    </svg>
    for pitch, ledge in @diagram.ledges key pitch {
      <span class="pitch" style.top="{ledge.label}px">
        if pitch == 0 { "Unaided" } else { "Pitch {pitch}" }
      </span>
    }
    for knot in @diagram.knots key knot.mark().cell {
      <button
        class="team knot {knot.team().name}"
        class.faded={@picked is not none and not @chain.has(knot.mark())}
        style.left="{knot.place.x}%"
        style.top="{knot.place.y}px"
        aria-pressed={@picked == knot.mark()}
        on.click={@picked = if @picked == knot.mark() { none } else { knot.mark() }}
      >
        {knot.mark().words()}
      </button>
    }
    <button
      class="knot top"
      style.left="{rope.summit.x}%"
      style.top="{rope.summit.y}px"
      aria-pressed={@picked is none}
      on.click={@picked = none}
    >
      <Icon name={icons.flag}/>"Summit"
    </button>
  </div>
}

view Faces(diagram: Diagram) {
  <polygon class="face north" points={outline(-1, diagram.height)}/>
  <polygon class="face south" points={outline(1, diagram.height)}/>
  for pitch, ledge in diagram.ledges key pitch {
    if pitch > 0 { <line x1="0" x2="100" y1={ledge.foot} y2={ledge.foot}/> }
  }
}

// `side` is -1 for the left half of the mountain, and 1 for the right.
fn outline(side: Int, height: Int) -> Text {
  below = height - 100
  shoulders = [
    (0, 4),
    (13, 44),
    (17, 52),
    (29, 100),
    (35, 100 + below / 5),
    (37, 100 + below * 2 / 5),
    (45, 100 + below * 3 / 5),
    (50, height),
    (0, height),
  ]
  shoulders.map(((out, y)) => "{50 + side * out},{y}").join(" ")
}

// A rope leaves its knot level, and climbs as it crosses the middle.
fn curve(line: Rope) -> Text {
  (from, to) = (line.from.place, line.end())
  "M {from.x} {from.y} C 50 {from.y} 50 {if line.to is none { from.y } else { to.y }} {to.x} {to.y}"
}
