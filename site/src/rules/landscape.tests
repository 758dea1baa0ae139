import ./helpers { at, mark }

fn scene(marks: [Mark], turn: F64) -> Scene { Scene { levels: levels_of(marks), width: 5, turn } }

test "from the south A1 is far and to the left, and from the north it's near and to the right" {
  (south, north) = (scene([], 0.0), scene([], 180.0))
  expect south.top_of(at("A1")).x < south.top_of(at("E1")).x
  expect south.top_of(at("A1")).y < south.top_of(at("A5")).y
  expect north.top_of(at("A1")).x > north.top_of(at("E1")).x
  expect north.top_of(at("A1")).y > north.top_of(at("A5")).y
}

test "the highest point of the picture is the cell that was raised" {
  raised = scene([mark("B4", 5), mark("D4", 2)], 0.0)
  corners = raised.facets().flat_map(facet => facet.corners)
  top = raised.top_of(at("B4"))
  expect corners.has(top) and corners.all(corner => corner.y >= top.y)
}

test "the mountain fits its picture from every side" {
  width: Width = each(5, 6)
  tallest = grid.cells(width).map(cell => Mark { cell, height: width })
  for turn in 0..360 by 15 {
    facets = Scene { levels: levels_of(tallest), width, turn: F64(turn) }.facets()
    for corner in facets.flat_map(facet => facet.corners) {
      expect 0.0 <= corner.x <= picture_width and 0.0 <= corner.y <= picture_height
    }
  }
}
