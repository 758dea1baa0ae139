import ./helpers { at, heights_of }

expect name(cell_at(0, 0)) == "A1" and name(cell_at(1, 4)) == "E2"
expect cells(4).size == 16 and cells(4)[4] == at("A2") and cells(6).size == 36
expect neighbors(at("D1"), 4).map(name) == ["C1", "D2"]
expect neighbors(at("D1"), 5).map(name) == ["C1", "E1", "D2"]
expect neighbors(at("F2"), 6).map(name) == ["F1", "E2", "F3"]

test "a mountain has each height once in every row and column" {
  expect is_mountain(heights_of("1234 2143 3412 4321"), 4)
  expect not is_mountain(heights_of("1234 2143 3412 4312"), 4)
  expect not is_mountain(heights_of("1234 2143 3421 4321"), 4)
  expect not is_mountain(heights_of("1134 2243 3412 4321"), 4)
  expect not is_mountain(heights_of("1235 2153 3512 5321"), 4)
}
