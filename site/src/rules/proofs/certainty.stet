// Why a chart that's full, and that no move objects to, is a mountain that fits the sheet.
part of certainty

proof fn finished_search_leaves_doubt(chart: Chart, sheet: Sheet, mark: Mark) {
  require options.is_within(chart, options.blank_chart(sheet.width))
  require grid.is_on_map(mark.cell, sheet.width), not options.has(chart[mark.cell], mark.height)
  require every move: Move {
    if solver.is_allowed(move, sheet) {
      options.sole(chart[move.cell]) is not none and solver.is_spent(move, chart, sheet.width)
    }
  }

  claim if sheet.is_on_map() { is_in_doubt(sheet, mark) }

  heights = heights_on(chart)
  prove every cell: Cell {
    if grid.is_on_map(cell, sheet.width) {
      options.sole(chart[cell]) == heights[cell] and heights[cell] <= sheet.width
    }
  } by {
    prove solver.is_allowed(Move { cell, reason: :taken(:row) }, sheet)
  }

  if sheet.is_on_map() { finished_chart_fits(chart, sheet, heights) }
}

spec fn heights_on(chart: Chart) -> Heights {
  claim every cell: Cell {
    if options.sole(chart[cell]) is some(height) { result[cell] == height }
  }

  var heights: Heights = [1; grid.max_cells]
  for cell in 0..grid.max_cells {
    if options.sole(chart[cell]) is some(height) { heights[cell] = height }
  }

  heights
}

// Whether these heights, and no others, are left on the map.
spec fn shows(chart: Chart, heights: Heights, width: Width) -> Bool {
  every cell: Cell {
    if grid.is_on_map(cell, width) {
      options.sole(chart[cell]) == heights[cell] and heights[cell] <= width
    }
  }
}

proof fn finished_chart_fits(chart: Chart, sheet: Sheet, heights: Heights) {
  require sheet.is_on_map(), solver.is_stalled(chart, sheet), shows(chart, heights, sheet.width)
  claim sheet.fits(heights)

  width = sheet.width
  prove every a: Cell, b: Cell {
    if grid.is_on_map(a, width) and grid.is_on_map(b, width) and grid.are_in_line(a, b) {
      heights[a] != heights[b]
    }
  } by {
    no_height_repeats(chart, sheet, heights, a, b)
  }

  prove every cell: Cell, direction: grid.Direction {
    if grid.is_on_map(cell, width) { grid.has_each_height(heights, width, cell, direction) }
  } by {
    grid.no_height_is_missing(heights, width, cell, direction)
  }

  prove every clue in sheet.clues { clue.is_true(heights, width) } by {
    clue_is_met(chart, sheet, heights, clue)
  }
}

proof fn no_height_repeats(chart: Chart, sheet: Sheet, heights: Heights, a: Cell, b: Cell) {
  require solver.is_stalled(chart, sheet), shows(chart, heights, sheet.width)
  require grid.is_on_map(a, sheet.width), grid.is_on_map(b, sheet.width), grid.are_in_line(a, b)
  claim heights[a] != heights[b]

  if grid.row_of(a) == grid.row_of(b) {
    prove solver.is_spent(Move { cell: a, reason: :taken(:row) }, chart, sheet.width)
  } else {
    prove solver.is_spent(Move { cell: a, reason: :taken(:column) }, chart, sheet.width)
  }
}

proof fn clue_is_met(chart: Chart, sheet: Sheet, heights: Heights, clue: clues.Clue) {
  require sheet.is_on_map(), solver.is_stalled(chart, sheet), shows(chart, heights, sheet.width)
  require sheet.clues.has(clue)
  claim clue.is_true(heights, sheet.width)

  prove every cell in clue.cells() { options.sole(chart[cell]) == heights[cell] }
  prove solver.is_spent(Move { cell: clue.cells()[0], reason: :clue(clue) }, chart, sheet.width)
}
