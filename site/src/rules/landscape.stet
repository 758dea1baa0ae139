// Turns a map's heights into the shaded triangles of a picture of the mountain.
import random
import ./grid { Cell, Mark, Width }

pub const picture_width = 600.0
pub const picture_height = 350.0

// How high each cell stands. These aren't whole numbers while the mountain is rising.
pub type Levels = [F64; grid.max_cells]

// `turn` is in degrees. At 0 the camera is due south, and at 180 it's due north.
pub data Scene { levels: Levels, width: Width, turn: F64 }

pub data Point { x: F64, y: F64 }
pub data Color { red: F64, green: F64, blue: F64 }
pub data Facet { corners: [Point; 3], color: Color, distance: F64 }

// A place on the mountain, measured in cells from the middle of the map.
data Spot { east: F64, south: F64, level: F64 }

// The ground has a corner every half cell, and runs this many of those past the outermost cells.
const skirt = 3

const north_light = Color { red: 0.50, green: 0.78, blue: 1.08 }
const south_light = Color { red: 1.22, green: 0.86, blue: 0.56 }

// From the valley floor to the snow.
const ground_colors = [
  Color { red: 48.0, green: 72.0, blue: 98.0 },
  Color { red: 62.0, green: 110.0, blue: 104.0 },
  Color { red: 112.0, green: 134.0, blue: 128.0 },
  Color { red: 160.0, green: 156.0, blue: 168.0 },
  Color { red: 250.0, green: 250.0, blue: 255.0 },
  Color { red: 255.0, green: 255.0, blue: 255.0 },
]

// A cell whose height isn't known lies flat.
pub fn levels_of(marks: [Mark]) -> Levels {
  var levels: Levels = [0.0; grid.max_cells]
  for mark in marks { levels[mark.cell] = F64(mark.height) }
  levels
}

// Eases from one set of levels to another, as `share` goes from 0 to 1.
pub fn part_way(from: Levels, to: Levels, share: F64) -> Levels {
  var levels = copy to
  left = (1.0 - min(share, 1.0)).pow(3.0)
  for cell, edit level in levels { level += (from[cell] - level) * left }
  levels
}

// Lists the triangles from the farthest to the nearest, which is the order to paint them in.
pub fn Scene.facets(self) -> List<Facet> {
  spots = @ground()
  var facets = List<Facet>()
  for row in 1..spots.size {
    for column in 1..spots.size {
      (a, b) = (spots[row - 1][column - 1], spots[row - 1][column])
      (d, c) = (spots[row][column - 1], spots[row][column])

      // The diagonals all meet at the middles of cells, so that a high cell comes to a point.
      if (row + column) % 2 == 1 {
        facets.extend([@facet(a, b, d), @facet(b, c, d)])
      } else {
        facets.extend([@facet(a, b, c), @facet(a, c, d)])
      }
    }
  }

  facets.sorted_by(facet => (-facet.distance * 1000.0).to_int_clamped(-99_999, 99_999))
}

// Where the middle of a cell is in the picture.
pub fn Scene.top_of(self, cell: Cell) -> Point {
  @project(@spot(2 * grid.row_of(cell), 2 * grid.column_of(cell)))
}

fn Scene.ground(self) -> List<List<Spot>> {
  var rng = random.new(7)
  var rows = List<List<Spot>>()
  for down in -skirt..2 * @width - 1 + skirt {
    var row = List<Spot>()
    for across in -skirt..2 * @width - 1 + skirt {
      var spot = @spot(down, across)

      // The middle of a cell stays at its true height, and the ground between is roughened.
      if down % 2 != 0 or across % 2 != 0 {
        spot.east += (rng.float() - 0.5) * 0.24
        spot.south += (rng.float() - 0.5) * 0.24
        spot.level += (rng.float() - 0.6) * (0.25 + 0.12 * spot.level)
      }

      row.push(spot)
    }

    rows.push(row)
  }

  rows
}

// Finds the spot that's this many half cells from the middle of A1.
fn Scene.spot(self, down: Int, across: Int) -> Spot {
  last = 2 * (@width - 1)
  (row, column) = (down.clamp(0, last), across.clamp(0, last))
  var sum = 0.0
  for near_row in [row / 2, (row + 1) / 2] {
    for near_column in [column / 2, (column + 1) / 2] {
      sum += @levels[grid.cell_at(near_row, near_column)]
    }
  }

  // Beyond the map the ground falls away, and its corners are pulled in to round them.
  (out_south, out_east) = (F64(down - row), F64(across - column))
  beyond = max(out_south.abs(), out_east.abs())
  pull = if beyond == 0.0 {
    0.0
  } else {
    beyond / (out_south * out_south + out_east * out_east).sqrt()
  }

  Spot {
    east: (F64(column - last / 2) + out_east * pull) / 2.0,
    south: (F64(row - last / 2) + out_south * pull) / 2.0,
    level: (sum / 4.0 + 0.6) * (1.0 - beyond / F64(skirt)).pow(1.35) - 0.6,
  }
}

fn Scene.radians(self) -> F64 { @turn * 3.14159265 / 180.0 }

fn Scene.nearness(self, spot: Spot) -> F64 {
  spot.south * @radians().cos() + spot.east * @radians().sin()
}

fn Scene.project(self, spot: Spot) -> Point {
  scale = picture_width / (1.42 * F64(@width) + 1.95)
  right = spot.east * @radians().cos() - spot.south * @radians().sin()
  Point {
    x: picture_width / 2.0 + right * scale,
    y: 232.0 + (0.3 * @nearness(spot) - level_size * spot.level) * scale,
  }
}

// How tall one step of height is drawn, as a share of a cell's width.
const level_size = 0.46

// The corners go clockwise, as seen from above.
fn Scene.facet(self, a: Spot, b: Spot, c: Spot) -> Facet {
  (faces_east, faces_south) = facing(a, b, c)
  ground = ground_color((a.level + b.level + c.level) / 3.0 / F64(@width))
  light = blend(north_light, south_light, (0.5 + 0.75 * faces_south).clamp(0.0, 1.0))
  brightness = 0.92 - 0.2 * faces_east
  Facet {
    corners: [@project(a), @project(b), @project(c)],
    color: Color {
      red: ground.red * light.red * brightness,
      green: ground.green * light.green * brightness,
      blue: ground.blue * light.blue * brightness,
    },
    distance: -(@nearness(a) + @nearness(b) + @nearness(c)),
  }
}

// How far a triangle faces east and south, each from -1 to 1.
fn facing(a: Spot, b: Spot, c: Spot) -> (F64, F64) {
  (east_1, south_1, up_1) = (b.east - a.east, b.south - a.south, (b.level - a.level) * level_size)
  (east_2, south_2, up_2) = (c.east - a.east, c.south - a.south, (c.level - a.level) * level_size)
  east = south_1 * up_2 - up_1 * south_2
  south = up_1 * east_2 - east_1 * up_2
  up = east_1 * south_2 - south_1 * east_2
  length = (east * east + south * south + up * up).sqrt()
  (east / length, south / length)
}

// `share` is how far up the mountain the ground is, from 0 to 1.
fn ground_color(share: F64) -> Color {
  place = (share * 5.0).clamp(0.0, 4.99)
  band = place.floor().to_int_clamped(0, 4)
  blend(ground_colors[band], ground_colors[band + 1], place - F64(band))
}

fn blend(from: Color, to: Color, share: F64) -> Color {
  Color {
    red: from.red + (to.red - from.red) * share,
    green: from.green + (to.green - from.green) * share,
    blue: from.blue + (to.blue - from.blue) * share,
  }
}
