// A hint is the shortest piece of reasoning that settles one more cell. Each grade has its own
// search for it. Neither is ever given the mountain or the partner's sheet, so a hint has no way to
// give them away.
import ./certainty
import ./clues { Sheet }
import ./gentle_hint
import ./glance
import ./grade { Grade }
import ./grid { Cell, Heights, Mark, Width }
import ./options { Chart }
import ./short
import ./solver
import ./steep_hint
import ./step { Step }

pub type Hint =
  // A height that the player has written down doesn't follow from what they know.
  | unproved(Mark)
  // Every other height is already in this cell's row or column.
  | last_height(Mark)
  | reasoning(mark: Mark, steps: List<Step>)
  | stalled

// The cell that a hint is about.
pub fn Hint.cell(self) -> Cell? {
  match self {
    :unproved(mark) | :last_height(mark) | :reasoning(mark, _) => mark.cell
    :stalled => none
  }
}

pub fn find(sheet: Sheet, written: [Mark], grade: Grade) -> Hint {
  claim if grade == :gentle and result is :reasoning(_, steps) { steps.size <= 2 }
  claim if result is :reasoning(_, steps) {
    every step in steps { solver.is_from(step.move, sheet) }
  }

  // A hint is true of every mountain that fits the sheet, and so is each of its steps.
  claim every heights: Heights {
    if sheet.fits(heights) { is_true(result, heights, sheet.width) }
  }

  // A gentle hint gives a new height whenever there's a short find.
  claim every heights: Heights {
    if grade == :gentle and sheet.fits(heights) {
      match result {
        :last_height(mark) | :reasoning(mark, _) => grid.is_on_map(mark.cell, sheet.width)
          and not written.has(mark)
          and not sheet.clues.has(:mark(mark))
        :stalled => short.is_stalled(glance.chart_of(sheet, written), sheet)
        :unproved(_) => true
      }
    }
  }

  // On either grade, it sends a player to the radio only when their reasoning would give no more.
  claim every heights: Heights {
    if result is :stalled and sheet.fits(heights) {
      any chart: Chart { is_out_of_finds(chart, written, sheet, grade, heights) }
    }
  }

  // Any guess is pointed out first.
  claim result is :unproved(_) or every mark in written { certainty.is_proved(sheet, mark) }

  // A player is never told to erase a height that they have proved.
  claim if result is :unproved(mark)
      and sheet.is_on_map()
      and grid.is_on_map(mark.cell, sheet.width) {
    written.has(mark) and certainty.is_in_doubt(sheet, mark)
  }

  if written.first_where(mark => not certainty.is_proved(sheet, mark)) is some(guess) {
    return :unproved(guess)
  }

  match grade {
    :gentle => gentle_hint.find(sheet, written)
    :steep => steep_hint.find(sheet, written)
  }
}

// A grade's search starts from the written heights, so it's only given a map with no guess on it.
internal spec fn has_no_guess(written: [Mark], sheet: Sheet) -> Bool {
  every mark in written {
    grid.is_on_map(mark.cell, sheet.width) and not certainty.is_in_doubt(sheet, mark)
  }
}

// Whether a player stalls at a chart that has settled just the heights on their sheet and their
// map.
pub spec fn is_out_of_finds(
  chart: Chart,
  written: [Mark],
  sheet: Sheet,
  grade: Grade,
  heights: Heights,
) -> Bool {
  grade.is_stalled(chart, sheet, heights) and every cell: Cell {
    mark = Mark { cell, height: heights[cell] }
    if grid.is_on_map(cell, sheet.width) {
      (options.sole(chart[cell]) is not none) == (sheet.clues.has(:mark(mark)) or written.has(mark))
    }
  }
}

internal spec fn is_true(hint: Hint, heights: Heights, width: Width) -> Bool {
  match hint {
    :last_height(mark) => heights[mark.cell] == mark.height
    :reasoning(mark, steps) => heights[mark.cell] == mark.height
      and every step in steps { options.allows(step.chart, heights, width) }
    :unproved(_) | :stalled => true
  }
}
