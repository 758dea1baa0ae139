// What a player knows, and what they can see from it without thinking. Both grades' hints start
// here.
//
// In a chart that's called `known`, each cell has either one height or all of them.
import ./clues { Sheet }
import ./deductions
import ./grid { Cell, Height, Heights, Mark, Width }
import ./options { Chart }

// What a player knows, from their sheet and their map.
pub fn chart_of(sheet: Sheet, written: [Mark]) -> Chart {
  claim every heights: Heights, cell: Cell {
    if sheet.fits(heights) and are_true(written, heights) {
      mark = Mark { cell, height: heights[cell] }
      result[cell]
        == if sheet.clues.has(:mark(mark)) or written.has(mark) {
          options.only(mark.height)
        } else {
          options.up_to(sheet.width)
        }
    }
  }

  claim every heights: Heights {
    if sheet.fits(heights) and are_true(written, heights) {
      options.allows(result, heights, sheet.width)
    }
  }

  var known = options.blank_chart(sheet.width)
  marks = sheet.marks() + written
  for done, mark in marks {
    invariant every heights: Heights, cell: Cell {
      if are_true(marks, heights) {
        known[cell]
          == if marks[..done].has(Mark { cell, height: heights[cell] }) {
            options.only(heights[cell])
          } else {
            options.up_to(sheet.width)
          }
      }
    }

    known[mark.cell] = options.only(mark.height)
  }

  known
}

pub spec fn are_true(marks: [Mark], heights: Heights) -> Bool {
  every mark in marks { heights[mark.cell] == mark.height }
}

// What anyone can see without thinking: a known height isn't anywhere else in its row or column.
pub fn at_a_glance(known: Chart, width: Width) -> Chart {
  claim every heights: Heights {
    if grid.is_mountain(heights, width) and options.allows(known, heights, width) {
      options.allows(result, heights, width)
    }
  }

  claim every cell: Cell { is_glance_at(result[cell], known, cell, width) }

  var chart = copy known
  for cell in 0..grid.max_cells {
    if not grid.is_on_map(cell, width) or options.sole(known[cell]) is not none { continue }
    chart[cell] = options.both(
      deductions.untaken(known, cell, :row, width),
      deductions.untaken(known, cell, :column, width),
    )
  }

  chart
}

spec fn is_glance_at(left: options.Options, known: Chart, cell: Cell, width: Width) -> Bool {
  if not is_open(known, cell, width) { return left == known[cell] }
  every height: Height {
    options.has(left, height)
      == (options.has(known[cell], height)
        and not deductions.is_taken(known, cell, :row, width, height)
        and not deductions.is_taken(known, cell, :column, width, height))
  }
}

pub spec fn is_open(known: Chart, cell: Cell, width: Width) -> Bool {
  grid.is_on_map(cell, width) and options.sole(known[cell]) is none
}
