import random
import ./bands { Band }
import ./raster { Frame }
import ./robust { median, nth }
import ./skies { Sky, Spot, cells_of }

type PlainGrid = [i32; blocks * blocks]

// Measures one row of cells.
fn plain_measure(band: Band) -> List<Cell> {
  List.filled_by(cell_count(band.frame.width), column => plain_cell(band, column * cell_side))
}

fn plain_cell(band: Band, left: Int) -> Cell {
  var sums = [i32(0); blocks * blocks], corners = [i32(0); blocks * blocks]
  for row in 0..blocks {
    top = band.rows.start + row * block_side
    var columns = [i32(0); cell_side]
    for y in top..top + block_side {
      pixels = band.row(y)[left..left + cell_side]
      for x in 0..cell_side { columns[x] += pixels[x] }
    }

    first_row = band.row(top)[left..left + cell_side]
    for column in 0..blocks {
      x = column * block_side
      sums[row * blocks + column] = columns[x] + columns[x + 1] + columns[x + 2] + columns[x + 3]
      corners[row * blocks + column] = first_row[x]
    }
  }

  level = median(sums)
  is_clear = clear_blocks(sums, level)
  Cell {
    level,
    pixel_grain: to_units(noise(corners, is_clear)),
    summed_grain: to_units(noise(sums, is_clear) / F32(block_side)),
  }
}

// Has a 1 for each block that holds no star. Stars all fall on one side of the level, so the other
// side shows how far the sky alone spreads. A sixth of the blocks lie beyond one deviation.
fn clear_blocks(sums: PlainGrid, level: i32) -> PlainGrid {
  spread = min(level - nth(sums, sums.size / 6), nth(sums, sums.size * 5 / 6) - level)
  reach = u32(3 * spread + block_side)
  var is_clear = [i32(0); blocks * blocks]
  for at in 0..sums.size { is_clear[at] = i32((sums[at] - level).abs() <= reach) }
  is_clear
}

// Noise is measured across the corners of each clear square, which cancels any slope in the fog.
// That twist varies twice as much as one corner does.
fn noise(grid: PlainGrid, is_clear: PlainGrid) -> F32 {
  var twists = [i32(0); blocks * blocks], is_usable = [i32(0); blocks * blocks]
  for at in 0..blocks * (blocks - 1) - 1 {
    twists[at] = i32((grid[at] - grid[at + 1] - grid[at + blocks] + grid[at + blocks + 1]).abs())
    is_usable[at] =
      is_clear[at] & is_clear[at + 1] & is_clear[at + blocks] & is_clear[at + blocks + 1]
  }

  var count = 0
  for row in 0..blocks - 1 {
    for at in row * blocks..(row + 1) * blocks - 1 {
      twists[count] = twists[at]
      count += is_usable[at]
    }
  }

  // With no clear sky, nothing can be excused as grain.
  if count == 0 { 0.0 } else { plain_deviation(twists[..count]) / 2.0 }
}

// The standard deviation of noise around zero, from the sizes of some samples of it.
fn plain_deviation(sizes: [i32]) -> F32 {
  // This is about four deviations. The 1 keeps it above zero where most samples round to nothing,
  // unless the levels were scaled up from 8 bits.
  is_scaled = median(sizes) == 0 and nth(sizes, (sizes.size - 1) * 4 / 5) is 256 | 257
  cutoff = if is_scaled { 4 * 257 } else { 6 * (median(sizes) + 1) }
  var squares = 0, count = 0
  for size in sizes {
    squares += if size <= cutoff { Int(size) * size } else { 0 }
    count += Int(size <= cutoff)
  }

  (F32(squares) / F32(count)).sqrt()
}

test "the deviation ignores a star, and sees noise that mostly rounds to nothing" {
  for (sizes, expected) in [([0, 0, 0, 0], 0.0), ([3, 3, 3, 9000], 3.0), ([0, 0, 0, 2], 1.0)] {
    var grid: [Twist; grid_size] = [unusable; grid_size]
    for at, size in sizes { grid[at] = i32(size) }
    expect deviation(grid, 4, median(grid[..4])) == F32(expected)
  }
}

test "a sky's cells match the plain measures" (seed: Int) {
  var rng = random.new(seed)
  (width, height) = (rng.between(64, 200), rng.between(64, 100))
  spots = List.filled_by(rng.below(40), _ => {
    Spot { x: 140.0 * rng.float(), y: 64.0 * rng.float(), height: (17.0 * rng.float()).exp2() }
  })

  scan = Sky { width, height, spots, grain: (14.0 * rng.float()).exp2() - 1.0, seed }.scan()
  rows = scan.rows.piece(0, cell_side)
  expect cells_of(scan)[0] == plain_measure(Band { ..scan, rows })
}

test "grain is seen on a scaled scan, even if most of its twists are nothing" {
  scan = Sky {
    width: 64,
    height: 64,
    fog: 35.0 * 257.0,
    tilt: 0.0,
    grain: 130.0,
    blur: :square(8),
    step: 257,
  }.scan()

  expect cells_of(scan) == [plain_measure(scan)] and cells_of(scan)[0][0].pixel_grain > 16 * 40
}

test "any picture's cells match the plain measures" (levels: List<u16>, seed: Int) {
  var rng = random.new(seed)
  frame = Frame { width: 64, height: 64, white: 65535 }
  palette = levels + [0, 65535]
  blotches = List.filled_by(256, _ => palette[rng.below(palette.size)])
  pixels = List.filled_by(4096, at => blotches[at / 256 * 16 + at % 64 / 4] ^ u16(rng.below(2)))
  scan = Band { frame, rows: frame.rows(), pixels }
  expect cells_of(scan) == [plain_measure(scan)]
}
