import ./helpers { tent, mark, puzzle_for, random_sheet, ridge, slope }
import ./novice
import ./reader

fn sentences(hint: Hint) -> List<Text> {
  if hint is :reasoning(_, steps) { steps.map(step => step.words()) } else { [] }
}

test "a hint gives only the steps that its height needs" {
  sheet = Sheet {
    width: 4,
    clues: [slope("C4", "D4"), slope("A1", "B1"), slope("B1", "B2"), tent("D2", 4)],
  }

  expect sentences(find(sheet, [], :steep)) == [
    "B1 is higher than A1, which is at least 1, so B1 is 2, 3 or 4.",
    "B1 is lower than B2, which is at most 3, so B1 is 2.",
  ]
}

test "a slope's hint gives a neighbor's height plainly if it's known" {
  sheet = Sheet { width: 5, clues: [tent("A1", 2), slope("B1", "A1")] }
  expect sentences(find(sheet, [], :steep)) == ["B1 is lower than A1, which is 2, so B1 is 1."]
}

test "a ridge's hint names its cells and its total" {
  sheet = Sheet { width: 5, clues: [tent("D2", 1), ridge("D4 C4", 4)] }
  expect sentences(find(sheet, [], :steep)) == ["For the ridge D4–C4 to total 4, D4 has to be 3."]
  expect sentences(find(sheet, [mark("D4", 3)], :steep))
    == ["For the ridge D4–C4 to total 4, C4 has to be 1."]
  expect find(sheet, [mark("D4", 3), mark("C4", 1)], :steep) == :stalled
}

test "a height with only one place left is pointed out" {
  sheet = Sheet { width: 4, clues: [tent("B2", 4), tent("C3", 4), tent("D1", 1)] }
  expect sentences(find(sheet, [], :steep)) == ["In row 1, only A1 has room for a 4."]
}

test "a cell with only one height left comes first" {
  sheet = Sheet {
    width: 4,
    clues: [tent("A2", 1), tent("B2", 2), tent("D4", 3), slope("A1", "A3")],
  }

  expect find(sheet, [], each(Grade.all)) == :last_height(mark("D2", 4))
}

test "a guess is pointed out, whichever height it is" {
  guess = mark("A1", each(1, 2, 3, 4))
  sheet = Sheet { width: 4, clues: [slope("A1", "B1")] }
  expect find(sheet, [guess], each(Grade.all)) == :unproved(guess)
}

test "a gentle hint gives a height in two steps, and the next one builds on it" {
  sheet = Sheet { width: 5, clues: [tent("A1", 3), slope("A1", "B1"), slope("B1", "C1")] }
  expect sentences(find(sheet, [], :gentle)) == [
    "B1 is higher than A1, which is 3, so B1 is 4 or 5.",
    "B1 is lower than C1, which is at most 5, so B1 is 4.",
  ]
  expect sentences(find(sheet, [mark("B1", 4)], :gentle))
    == ["C1 is higher than B1, which is 4, so C1 is 5."]
}

test "a gentle hint stalls where it would take three steps, but doesn't call that height a guess" {
  run = [slope("A1", "B1"), slope("B1", "C1"), slope("C1", "D1")]
  sheet = Sheet { width: 5, clues: [tent("A1", 2)] + run }
  expect sentences(find(sheet, [], :steep)).size == 3
  expect find(sheet, [], :gentle) == :stalled
  expect find(sheet, [mark("D1", 5)], :gentle) is :reasoning(_, _)
  expect certainty.is_proved(sheet, mark("D1", 5))
}

// Returns every height that hints lead to, until they stall.
fn follow_hints(sheet: Sheet, grade: Grade) -> List<Mark> {
  var written = List<Mark>()
  loop {
    match find(sheet, written, grade) {
      :last_height(next) => {
        expect reader.follow(sheet, written, [], next.cell) == [next.height]
        written.push(next)
      }
      :reasoning(next, steps) => {
        expect grade == :steep or steps.size <= 2
        expect steps.last()?.move.cell == next.cell and steps.all(step => step.words() != "")
        expect reader.follow(sheet, written, steps.map(step => step.words()), next.cell)
          == [next.height]
        written.push(next)
      }
      :unproved(_) => panic("a hint led to a guess")
      :stalled => return written
    }
  }
}

test "hints are true, can be followed from their words alone, and go just as far as the solver does" {
  set_time_limit(120s)
  made = puzzle_for("{each("", "great")} peak {each(0..4)}")
  width = made.width()
  var sheets = [made.north, made.south]
  for turn in 0..20 {
    sheet = sheets[turn % 2]
    found = follow_hints(sheet, :steep)
    expect found.all(it => made.mountain[it.cell] == it.height)
    expect Set.of(found + sheet.marks()) == Set.of(solver.settled_marks(solver.solve(sheet), width))
    sheets = [sheets[0].knowing(found), sheets[1].knowing(found)]
  }

  expect Set.of(sheets[0].marks()).size == width * width
}

test "gentle hints can be followed from their words alone, and go just as far as short finds do" (
  number: u32,
  width: Width,
) {
  set_time_limit(120s)
  sheet = random_sheet(number, width)
  expect Set.of(follow_hints(sheet, :gentle) + sheet.marks()) == Set.of(novice.reach(sheet))
}
