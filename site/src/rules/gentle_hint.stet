// A gentle mountain's hint is the next short find.
import ./clues { Sheet }
import ./glance
import ./grid { Heights, Mark }
import ./hints { Hint }
import ./short
import ./solver
import ./step { replay }

internal fn find(sheet: Sheet, written: [Mark]) -> Hint {
  proved require hints.has_no_guess(written, sheet)
  claim result is not :unproved(_)
  claim if result is :reasoning(_, steps) {
    steps.size <= 2 and every step in steps { solver.is_from(step.move, sheet) }
  }

  claim every heights: Heights {
    if sheet.fits(heights) {
      hints.is_true(result, heights, sheet.width)
        and if result.cell() is some(cell) {
          glance.is_open(glance.chart_of(sheet, written), cell, sheet.width)
        } else {
          hints.is_out_of_finds(glance.chart_of(sheet, written), written, sheet, :gentle, heights)
        }
    }
  }

  known = glance.chart_of(sheet, written)
  found = short.next(known, solver.moves_for(sheet), sheet.width) else return :stalled
  if found.moves.is_empty() { return :last_height(found.mark) }
  :reasoning(found.mark, replay(glance.at_a_glance(known, sheet.width), found.moves, sheet.width))
}
