// Estimates the fog behind the stars, and the emulsion's grain. Each cell is measured alone, and
// then outvoted by the cells around it, so that a smudge is taken for neither fog nor grain.
import parallel
import ./fog { Fog, Level, cell_at, cell_count, cell_side, max_level }
import ./raster { Band, Frame, Side }
import ./robust { deviation, median, nth }

// Standard deviations, in gray levels. Grain often clumps, so that a sum of n pixels varies by more
// than `pixel` * sqrt(n). It varies by `clumped` * sqrt(n).
pub data Grain { pixel: F32, clumped: F32 }

// Even a flawless scan has been rounded to whole gray levels.
const least_grain: F32 = 0.3

// What one cell looks like, in the fog's units.
pub type Cell { level: i32, pixel_grain: i32, clumped_grain: i32 }

pub type Background { pub readonly fog: Fog, grain: List<List<Grain>> }

pub fn Background.grain_at(self, x: Int, y: Int) -> Grain {
  @grain[cell_at(y, @fog.frame.height)][cell_at(x, @fog.frame.width)]
}

pub fn Background.typical_grain(self) -> F32 {
  middle(@grain.map(row => middle(row.map(grain => grain.pixel))))
}

fn middle(values: [F32]) -> F32 { values.sorted_by(value => value)[values.size / 2] }

// A cell is summed in blocks of 16 pixels, so a block's sum is its level in the fog's units.
const block_side = 4
const blocks = cell_side / block_side

type Grid = [i32; blocks * blocks]

// Measures one row of cells.
pub fn measure(band: Band) -> List<Cell> {
  width = band.frame.width
  if width < cell_side or band.rows.size() < cell_side {
    return measure(repeated_to_fill_a_cell(band))
  }

  List.filled_by(cell_count(width), column => measure_cell(band, column * cell_side))
}

fn repeated_to_fill_a_cell(band: Band) -> Band {
  frame = Frame { ..band.frame, width: max(band.frame.width, cell_side), height: cell_side }
  pixels = List.filled_by(frame.width * cell_side, at => {
    y = band.rows.start + at / frame.width % band.rows.size()
    band.row(y)[at % frame.width % band.frame.width]
  })

  Band { frame, rows: frame.rows(), pixels }
}

simd fn measure_cell(band: Band, left: Int) -> Cell {
  var sums = [i32(0); blocks * blocks], corners = [i32(0); blocks * blocks]
  for row in 0..blocks {
    top = band.rows.start + row * block_side
    var columns = [i32(0); cell_side]
    for y in top..top + block_side {
      pixels = band.row(y)[left..left + cell_side]
      for x in 0..cell_side { columns[x] += pixels[x] }
    }

    first_row = band.row(top)[left..left + cell_side]
    for column in 0..blocks {
      x = column * block_side
      sums[row * blocks + column] = columns[x] + columns[x + 1] + columns[x + 2] + columns[x + 3]
      corners[row * blocks + column] = first_row[x]
    }
  }

  level = median(sums)
  is_clear = clear_blocks(sums, level)
  Cell {
    level,
    pixel_grain: to_units(noise(corners, is_clear)),
    clumped_grain: to_units(noise(sums, is_clear) / F32(block_side)),
  }
}

// Has a 1 for each block that holds no star. Stars all fall on one side of the level, so the other
// side shows how far the sky alone spreads. A sixth of the blocks lie beyond one deviation.
simd fn clear_blocks(sums: Grid, level: i32) -> Grid {
  spread = min(level - nth(sums, sums.size / 6), nth(sums, sums.size * 5 / 6) - level)
  reach = u32(3 * spread + block_side)
  var is_clear = [i32(0); blocks * blocks]
  for at in 0..sums.size { is_clear[at] = i32((sums[at] - level).abs() <= reach) }
  is_clear
}

// Noise is measured across the corners of each clear square, which cancels any slope in the fog.
// That twist varies twice as much as one corner does.
simd fn noise(grid: Grid, is_clear: Grid) -> F32 {
  var twists = [i32(0); blocks * blocks], is_usable = [i32(0); blocks * blocks]
  for at in 0..blocks * (blocks - 1) - 1 {
    twists[at] = i32((grid[at] - grid[at + 1] - grid[at + blocks] + grid[at + blocks + 1]).abs())
    is_usable[at] =
      is_clear[at] & is_clear[at + 1] & is_clear[at + blocks] & is_clear[at + blocks + 1]
  }

  var count = 0
  for row in 0..blocks - 1 {
    for at in row * blocks..(row + 1) * blocks - 1 {
      twists[count] = twists[at]
      count += is_usable[at]
    }
  }

  // With no clear sky, nothing can be excused as grain.
  if count == 0 { 0.0 } else { deviation(twists[..count]) / 2.0 }
}

fn to_units(gray_levels: F32) -> i32 {
  i32((gray_levels * F32(fog.level_units)).round().to_int() else panic("grain is finite"))
}

fn to_grain(units: i32) -> F32 { max(F32(units) / F32(fog.level_units), least_grain) }

// A cell is judged by a jury of 7 by 7 cells. A patch of 256 pixels sways fewer than half of them,
// and for wider patches they're spread further apart.
const jury_side = 7
pub const usual_widest_patch = 256

// The rows or the columns of a jury's cells.
data Seats { first: Int, count: Int, spacing: Int }

fn Seats.at(self, seat: Int) -> Int { @first + seat * @spacing }

// Near an edge the jury moves inward and doesn't shrink, so a patch in a corner is outvoted too.
fn Seats.around(cell: Int, cells: Int, widest_patch: Side) -> Seats {
  count = min(jury_side, cells)
  spacing = min(widest_patch.ceil_div(usual_widest_patch), max((cells - 1) / (jury_side - 1), 1))
  first = (cell - count / 2 * spacing).clamp(0, cells - 1 - (count - 1) * spacing)
  Seats { first, count, spacing }
}

data Jury { column: Int, row: Int, columns: Seats, rows: Seats }

fn for_each_jury<T>(
  frame: Frame,
  widest_patch: Side,
  verdict: pure fn(Jury) -> T,
) -> List<List<T>> {
  parallel.filled_by(cell_count(frame.height), row => {
    rows = Seats.around(row, cell_count(frame.height), widest_patch)
    List.filled_by(cell_count(frame.width), column => {
      verdict(Jury {
        column,
        row,
        columns: Seats.around(column, cell_count(frame.width), widest_patch),
        rows,
      })
    })
  })
}

// The median of a value over these cells. An even split goes to the side that's nearer 0, or one
// smudged cell in four would set the slope.
inline fn vote(columns: Seats, rows: Seats, value: fn(Int, Int) -> i32) -> i32 {
  var votes = [i32(0); jury_side * jury_side], count = 0
  for row in 0..rows.count {
    for column in 0..columns.count {
      votes[count] = value(columns.at(column), rows.at(row))
      count += 1
    }
  }

  median(votes[..count | 1])  // An even count takes in one unused vote, which is 0.
}

// Votes on the slope first, and then on the level that each juror's implies at the judged cell.
fn Jury.level(self, levels: [List<i32>]) -> i32 {
  (across, down) = (@columns.spacing, @rows.spacing)
  rise_across = vote(
    Seats { ..@columns, count: @columns.count - 1 },
    @rows,
    (x, y) => levels[y][x + across] - levels[y][x],
  )
  rise_down = vote(
    @columns,
    Seats { ..@rows, count: @rows.count - 1 },
    (x, y) => levels[y + down][x] - levels[y][x],
  )
  vote(@columns, @rows, (x, y) => {
    levels[y][x]
      + rise_across * i32(@column - x) / i32(across)
      + rise_down * i32(@row - y) / i32(down)
  })
}

pub fn Background.of(frame: Frame, cells: [List<Cell>], widest_patch: Side) -> Background {
  measured = cells.map(row => row.map(cell => cell.level))

  // A vote flattens the fog's curves, so a second vote on what the first left out puts them back.
  left_out = for_each_jury(
    frame,
    widest_patch,
    jury => measured[jury.row][jury.column] - jury.level(measured),
  )
  levels = for_each_jury(frame, widest_patch, jury => {
    flattened = measured[jury.row][jury.column] - left_out[jury.row][jury.column]
    Level((flattened + jury.level(left_out)).clamp(0, max_level))
  })

  grain = for_each_jury(frame, widest_patch, jury => Grain {
    pixel: to_grain(vote(jury.columns, jury.rows, (x, y) => cells[y][x].pixel_grain)),
    clumped: to_grain(vote(jury.columns, jury.rows, (x, y) => cells[y][x].clumped_grain)),
  })

  Background { fog: Fog { frame, levels }, grain }
}
