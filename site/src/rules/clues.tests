import ./helpers { tent, heights_of, ridge, slope }

test "a sheet fits a mountain only if each of its clues is true" {
  heights = heights_of("1234 2143 3412 4321")
  truths = [tent("C1", 3), slope("B2", "C2"), ridge("A1 A2", 3), ridge("C1 C2 D2", 10)]
  expect Sheet { width: 4, clues: truths }.fits(heights)
  for lie in [tent("C1", 4), slope("C2", "B2"), ridge("A1 A2", 4), ridge("C1 C2 D2", 7)] {
    expect not Sheet { width: 4, clues: truths + [lie] }.fits(heights)
  }
}
