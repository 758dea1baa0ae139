import ./helpers { at, tent }

test "a step names the row or the column that it used" {
  (reason, sentence) = each(
    (solver.Reason.taken(:row), "The rest of row 2 leaves C2 only 4."),
    (solver.Reason.taken(:column), "The rest of column C leaves C2 only 4."),
    (solver.Reason.only_place(:row), "In row 2, only C2 has room for a 4."),
    (solver.Reason.only_place(:column), "In column C, only C2 has room for a 4."),
    (solver.Reason.clue(tent("C2", 4)), "C2 is known to be 4."),
  )
  var chart = options.blank_chart(5)
  chart[at("C2")] = options.only(4)
  expect Step { move: Move { cell: at("C2"), reason }, chart }.words() == sentence
}
