import ./helpers { played }

test "knots are on their own faces and never overlap, and every rope runs uphill" {
  set_time_limit(120s)
  told =
    story.tell(played("{each("", "great", "gentle", "gentle great")} peak {each(0..3)}", :north))
  diagram = lay_out(told)
  expect diagram.ropes.size == told.summit_needs.size + told.discoveries.sum(it => it.needs.size)
  expect diagram.ropes.all(rope => rope.end().y < rope.from.place.y)
  for i, knot in diagram.knots {
    expect (knot.place.x < 50) == (knot.team() == :north)
    expect summit.y < knot.place.y < diagram.height
    for other in diagram.knots[..i] {
      expect other.team() != knot.team() or (other.place.y - knot.place.y).abs() >= row_height
    }
  }
}
