// Measures the level and the grain of each cell of a plate by itself.
import masks
import cpu/simd512
import ./fog { cell_count, cell_side }
import ./raster { Side }
import ./robust
import ./window { Window }

// What one cell looks like, in the fog's units. Its grain is measured from single pixels and from
// the sums of blocks, and a vote makes those into a `Grain`'s `pixel` and `summed`.
pub data Cell { level: i32, pixel_grain: i32, summed_grain: i32 }

// A cell is summed in blocks of 16 pixels, so a block's sum is its level in the fog's units.
pub const block_side = 4
const blocks = cell_side / block_side
const grid_size = blocks * blocks

type Sum = i32 where 0 <= it <= fog.max_level
type Grid = [Sum; grid_size]

// One row of a cell's blocks, with the pixel at the top left corner of each.
data BlockRow { sums: [Sum; blocks], corners: [u16; blocks] }

// The blocks of a row of cells. Each row of blocks runs right across the plate.
pub type Tally { cells: Size, rows: List<BlockRow> }

pub fn Tally.new(width: Side) -> Tally {
  empty = BlockRow { sums: [0; blocks], corners: [0; blocks] }
  Tally { cells: cell_count(width), rows: List.filled(blocks * cell_count(width), empty) }
}

// Sums the blocks that start at row `top`.
pub simd fn Tally.add(edit self, scan: Window, top: Int) {
  require scan.frame.width >= cell_side

  simd512.enable()
  edit row = @rows[top % cell_side / block_side * @cells..][..@cells]
  (first, second) = (scan.from(0, top), scan.from(0, top + 1))
  (third, fourth) = (scan.from(0, top + 2), scan.from(0, top + 3))
  for cell in 0..row.size {
    (start, end) = (2 * cell_side * cell, 2 * cell_side * (cell + 1))
    row[cell] =
      sum_blocks(first[start..end], second[start..end], third[start..end], fourth[start..end])
  }
}

inline fn sum_blocks(first: [u8], second: [u8], third: [u8], fourth: [u8]) -> BlockRow {
  var halves: [[HalfSum; blocks]; 2] = [[0; blocks]; 2]
  for half in 0..2 {
    at = half * cell_side
    (a, b) = (sum_pairs(first[at..]), sum_pairs(second[at..]))
    (c, d) = (sum_pairs(third[at..]), sum_pairs(fourth[at..]))
    for x in 0..blocks { halves[half][x] = a[x] + b[x] + c[x] + d[x] }
  }

  var sums: [Sum; blocks] = [0; blocks], corners = [u16(0); blocks]
  for x in 0..blocks {
    sums[x] = halves[x / 8][2 * (x % 8)] + halves[x / 8][2 * (x % 8) + 1] + 16 * 32768
  }

  top_row = window.load<cell_side>(first)
  for x in 0..blocks { corners[x] = top_row[block_side * x] }
  BlockRow { sums, corners }
}

type PairSum = i32 where -2 * 32768 <= it <= 2 * 32767
type HalfSum = i32 where -8 * 32768 <= it <= 8 * 32767

// Vectors add pairs only of signed numbers, so each pixel counts as 32768 less than it is.
inline fn sum_pairs(bytes: [u8]) -> [PairSum; blocks] {
  pixels = window.load<32>(bytes)
  var centered = [i16(0); 32], sums: [PairSum; blocks] = [0; blocks]
  for x in 0..32 { centered[x] = i16.wrap(pixels[x] ^ 0x8000) }
  for x in 0..blocks { sums[x] = i32(centered[2 * x]) + i32(centered[2 * x + 1]) }
  sums
}

// Measures each cell, once all the rows of blocks have been added.
pub simd fn Tally.measure(self) -> List<Cell> {
  simd512.enable()
  var measured = List<Cell>(), sums: Grid = [0; grid_size], corners: Grid = [0; grid_size]
  for cell in 0..@cells {
    for y in 0..blocks {
      row = @rows[y * @cells + cell]
      for x in 0..blocks { sums[y * blocks + x] = row.sums[x] }
      for x in 0..blocks { corners[y * blocks + x] = row.corners[x] }
    }

    measured.push(measure_cell(sums, corners))
  }

  measured
}

inline fn measure_cell(sums: Grid, corners: Grid) -> Cell {
  var lowest = sums[0], highest = sums[0]
  for sum in sums { (lowest, highest) = (min(lowest, sum), max(highest, sum)) }

  // Stars all fall on one side of the level, so the other side shows how far the sky alone
  // spreads. A sixth of the blocks lie beyond one deviation.
  [low, level, high] = select<3>(
    [grid_size / 6, (grid_size - 1) / 2, grid_size * 5 / 6],
    lowest,
    highest,
    (_, at) => sums[at],
  )
  is_usable = clear_squares(sums, level, 3 * min(level - low, high - level) + block_side)

  var count = 0
  for mask in is_usable { count += mask.count_ones() }

  // With no clear sky, nothing can be excused as grain.
  if count == 0 { return Cell { level, pixel_grain: 0, summed_grain: 0 } }

  var twists: [[Twist; grid_size]; 2] = [[unusable; grid_size]; 2]
  greatest = max(twist(corners, is_usable, edit twists[0]), twist(sums, is_usable, edit twists[1]))
  medians = select<2>([(count - 1) / 2; 2], 0, greatest, (which, at) => twists[which][at])

  // A twist varies twice as much as one corner does.
  Cell {
    level,
    pixel_grain: to_units(deviation(twists[0], count, medians[0]) / 2.0),
    summed_grain: to_units(deviation(twists[1], count, medians[1]) / 2.0 / F32(block_side)),
  }
}

// Has a bit for each block that's the top left of four which hold no star.
inline fn clear_squares(sums: Grid, level: i32, reach: i32) -> [u16; blocks] {
  (low, high) = (level - reach, level + reach)
  var pairs = [u16(0); blocks], squares = [u16(0); blocks]
  for y in 0..blocks {
    is_clear =
      masks.bitmask_x16(x => (low <= sums[y * blocks + x]) & (sums[y * blocks + x] <= high))
    pairs[y] = is_clear & (is_clear >> 1)
  }

  for y in 0..blocks - 1 { squares[y] = pairs[y] & pairs[y + 1] }
  squares
}

// This is beyond any twist and any cutoff, so it's never picked or counted.
const unusable = 1 << 30
type Twist = i32 where 0 <= it <= unusable

// Noise is measured across the corners of each clear square, which cancels any slope in the fog.
// Returns the greatest twist.
inline fn twist(grid: Grid, is_usable: [u16; blocks], edit twists: [Twist; grid_size]) -> Twist {
  var greatest: [Twist; blocks] = [0; blocks]
  for y in 0..blocks - 1 {
    var falls: [Fall; blocks] = [0; blocks]
    for x in 0..blocks { falls[x] = grid[y * blocks + x] - grid[(y + 1) * blocks + x] }
    mask = u32(is_usable[y])
    for x in 0..blocks {
      size = i32((falls[x] - falls[(x + 1) % blocks]).abs())
      is_kept = mask & (u32(1) << x) != 0
      twists[y * blocks + x] = if is_kept { size } else { unusable }
      greatest[x] = if is_kept { max(greatest[x], size) } else { greatest[x] }
    }
  }

  var most: Twist = 0
  for size in greatest { most = max(most, size) }
  most
}

type Fall = i32 where -fog.max_level <= it <= fog.max_level

// The standard deviation of noise around zero, from the sizes of some samples of it.
inline fn deviation(sizes: [Twist; grid_size], usable: Int, median: i32) -> F32 {
  cutoff = robust.cutoff_from(median, () => robust.nth(sizes, (usable - 1) * 4 / 5))

  var partial = [u64(0); blocks], count = 0
  for y in 0..blocks {
    var kept = [u32(0); blocks]
    for x in 0..blocks {
      kept[x] = if sizes[y * blocks + x] <= cutoff { u32(sizes[y * blocks + x]) } else { 0 }
    }

    for x in 0..blocks { partial[x] += u64(kept[x]) * u64(kept[x]) }
    count += masks.bitmask_x16(x => sizes[y * blocks + x] <= cutoff).count_ones()
  }

  var squares = u64(0)
  for square in partial { squares += square }
  (F32(Int(squares)) / F32(count)).sqrt()
}

pub fn to_units(gray_levels: F32) -> i32 {
  i32((gray_levels * F32(fog.level_units)).round().to_int() else panic("grain is finite"))
}

// What sorts of `n` grids would put at these indexes, which is known to be from `low` to `high`.
// Each answer is found a byte at a time, and each byte a bit at a time, by counting the values that
// are below a guess. The searches take turns, so that none has to wait for its count.
inline fn select<n>(
  indexes: [Int; n],
  low: Twist,
  high: Twist,
  value: fn(Int, Int) -> Twist,
) -> [Twist; n] {
  var found: [Twist; n] = [low; n], digits = [[u8(0); grid_size]; n]
  for byte in reverse 0..u32(high - low).bit_width().ceil_div(8) {
    shift = 8 * byte
    for which in 0..n {
      base = found[which]
      for at in 0..grid_size {
        digits[which][at] = u8(((value(which, at) - base) >> shift).clamp(0, 255))
      }
    }

    var digit = [u8(0); n]
    for bit in reverse 0..8 {
      for which in 0..n {
        guess = digit[which] | (u8(1) << bit)
        var below = 0
        for part in 0..grid_size / 64 {
          below += masks.bitmask_x64(at => digits[which][64 * part + at] < guess).count_ones()
        }

        digit[which] |= u8(below <= indexes[which]) << bit
      }
    }

    for which in 0..n { found[which] += i32(digit[which]) << shift }
  }

  found
}
