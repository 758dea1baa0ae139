// Lays a story out on the two faces of a mountain, with the first discoveries at the bottom.
import ./clues { Team }
import ./grid { Mark }
import ./story { Discovery, Story }

// `x` is a percentage of the picture's width, and `y` is in pixels from its top. So the picture can
// narrow to fit a phone without shrinking its labels.
pub data Place { x: Int, y: Int }

pub data Knot { discovery: Discovery, place: Place }

// A rope runs up from a report to a discovery that needed it, or to the summit if `to` is none.
pub data Rope { from: Knot, to: Knot? }

// The ys of a pitch's foot, and of the middle of its label, which has a row above its knots.
pub data Ledge { foot: Int, label: Int }

// `ledges` goes from the lowest pitch up.
pub data Diagram { knots: List<Knot>, ropes: List<Rope>, ledges: List<Ledge>, height: Int }

pub const summit = Place { x: 50, y: 46 }

const row_height = 36
const label_height = 28
const foot_gap = 8

pub fn lay_out(story: Story) -> Diagram {
  var ledges = List<Ledge>()
  var height = summit.y + row_height
  for pitch in reverse 0..story.pitches() {
    rows = Team.all.map(team => on_face(story, pitch, team).size).max() else 0
    label = height + label_height * 2 / 3
    height += label_height + rows * row_height + foot_gap
    ledges.insert(0, Ledge { foot: height, label })
  }

  knots = story.discoveries.map(discovery => {
    row = on_face(story, discovery.pitch, discovery.report.from).find(discovery)
      else panic("it's on its own face")
    y = ledges[discovery.pitch].foot - foot_gap - row_height / 2 - row * row_height
    Knot { discovery, place: Place { x: face_x(discovery.report.from, y, height), y } }
  })

  var ropes = ropes_to(none, story.summit_needs, knots)
  for knot in knots { ropes.append(ropes_to(knot, knot.discovery.needs, knots)) }
  Diagram { knots, ropes, ledges, height }
}

fn on_face(story: Story, pitch: Size, team: Team) -> List<Discovery> {
  story.discoveries.filter(discovery => discovery.pitch == pitch and discovery.report.from == team)
}

// North is on the left, and the faces spread apart toward the bottom.
fn face_x(team: Team, y: Int, height: Int) -> Int {
  spread = 12 + 25 * y / height
  if team == :north { 50 - spread } else { 50 + spread }
}

fn ropes_to(to: Knot?, needs: [Mark], knots: [Knot]) -> List<Rope> {
  knots.filter(knot => needs.has(knot.discovery.report.mark)).map(from => Rope { from, to })
}

pub fn Knot.mark(self) -> Mark { @discovery.report.mark }
pub fn Knot.team(self) -> Team { @discovery.report.from }
pub fn Rope.end(self) -> Place { @to?.place else summit }
