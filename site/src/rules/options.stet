// The heights that a cell might still have, kept as one bit for each.
import ./grid { Cell, Height, Heights, Width }

pub type Options = u8 where it < 128 and it % 2 == 0

// The options of every cell.
pub type Chart = [Options; grid.max_cells]

pub const nothing: Options = 0

pub fn has(options: Options, height: Height) -> Bool { (options & (u8(1) << height)) != 0 }

pub fn only(height: Height) -> Options {
  claim every other: Height { has(result, other) == (other == height) }

  u8(1) << height
}

pub fn up_to(width: Width) -> Options {
  claim every height: Height { has(result, height) == (height <= width) }

  (u8(2) << width) - 2
}

pub fn either(a: Options, b: Options) -> Options {
  claim every height: Height { has(result, height) == (has(a, height) or has(b, height)) }

  a | b
}

pub fn both(a: Options, b: Options) -> Options {
  claim every height: Height { has(result, height) == (has(a, height) and has(b, height)) }

  a & b
}

pub fn without(a: Options, b: Options) -> Options {
  claim every height: Height {
    has(result, height) == (has(a, height) and not has(b, height))
  }

  a & ~b
}

// Returns the one height that's left, or none if there are several or none.
pub fn sole(options: Options) -> Height? {
  claim if result is some(height) {
    every other: Height { has(options, other) == (other == height) }
  }

  claim if result is none and options != nothing {
    any low: Height, high: Height { low < high and has(options, low) and has(options, high) }
  }

  match options {
    2 => 1
    4 => 2
    8 => 3
    16 => 4
    32 => 5
    64 => 6
    else => none
  }
}

// The heights that are above at least one of these options.
pub fn above_any(options: Options) -> Options {
  claim every low: Height, high: Height {
    if has(options, low) and low < high { has(result, high) }
  }

  claim every high: Height {
    if has(result, high) {
      any low in 1..high { has(options, low) }
    }
  }

  ((options << 1) | (options <<% 2) | (options <<% 3) | (options <<% 4) | (options <<% 5))
    & up_to(grid.max_width)
}

// The heights that are below at least one of these options.
pub fn below_any(options: Options) -> Options {
  claim every low: Height, high: Height {
    if has(options, high) and low < high { has(result, low) }
  }

  claim every low: Height {
    if has(result, low) {
      any high in low + 1..=grid.max_width { has(options, high) }
    }
  }

  ((options >> 1) | (options >> 2) | (options >> 3) | (options >> 4) | (options >> 5))
    & up_to(grid.max_width)
}

pub fn list(options: Options) -> List<Height> {
  claim every height: Height { result.has(height) == has(options, height) }

  var heights = List<Height>()
  for height in 1..=grid.max_width {
    if has(options, height) { heights.push(height) }
  }

  heights
}

pub fn blank_chart(width: Width) -> Chart { [up_to(width); grid.max_cells] }

// Whether `after` has no height that `before` had crossed off.
pub spec fn is_within(after: Chart, before: Chart) -> Bool {
  every cell: Cell, height: Height {
    if has(after[cell], height) { has(before[cell], height) }
  }
}

// Whether a chart has ruled out none of these heights.
pub spec fn allows(chart: Chart, heights: Heights, width: Width) -> Bool {
  every cell: Cell {
    if grid.is_on_map(cell, width) { has(chart[cell], heights[cell]) }
  }
}

// Whether a chart is a blank one with some heights crossed off, and none of them off the map.
pub spec fn is_from_blank(chart: Chart, width: Width) -> Bool {
  is_within(chart, blank_chart(width))
    and every cell: Cell { grid.is_on_map(cell, width) or chart[cell] == up_to(width) }
}
