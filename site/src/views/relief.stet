// The mountain in three dimensions, lit blue on its north face and amber on its south.
import ../rules/clues { Team }
import ../rules/landscape { Facet, Scene }

// The children are drawn over the mountain, in its coordinates.
pub view Relief(scene: Scene, label: Str, children: view()) {
  live facets = scene.facets()

  <svg
    class="relief"
    viewBox="0 0 {landscape.picture_width} {landscape.picture_height}"
    role="img"
    aria-label={label}
  >
    for i, facet in @facets key i {
      (red, green, blue) = (byte(facet.color.red), byte(facet.color.green), byte(facet.color.blue))
      <polygon
        points={outline(facet)}
        fill="rgb({red} {green} {blue})"
        stroke="rgb({red} {green} {blue})"
      />
    }
    children()
  </svg>
}

// Each team sees the mountain from its own side.
pub table turn_for(team: Team) -> F64 {
  :north => 200.0
  :south => 20.0
}

fn outline(facet: Facet) -> Text {
  facet.corners.map(corner => "{corner.x.to_fixed(1)},{corner.y.to_fixed(1)}").join(" ")
}

fn byte(shade: F64) -> Int { shade.to_int_clamped(0, 255) }
