// Finds what the fog and the stars leave unexplained. The leftover light is summed in squares
// of 1, 2, 4, 8 and 16 pixels, which overlap by half. A square whose sum is too large for
// grain, whether bright or dark, makes the areas around it fine.
//
// The search goes down the plate a shelf at a time, and judges the squares that end in each. It's
// proved against squares.stet, and each `view` is the exact light that the proof speaks of.
part proofs/smudges

import masks
import cpu/simd512
import ./areas { Areas, area_side }
import ./background { Background }
import ./clumps { Clumps }
import ./fog { cell_side }
import ./pgm { pixel_at }
import ./raster { Side, Span }
import ./rounding { saturated }
import ./squares { Excess, View, is_threshold, threshold }
import ./strips { context_rows }
import ./tiles { Tile, tile_width }
import ./window { Window }

const widest_square = 16

// A square protects the areas next to those it touches, so it can matter from this far away.
claim context_rows >= area_side + widest_square / 2

// The thresholds of one size of square in each column of cells. A square has the threshold of its
// top left pixel, which for some is in the shelf above.
type Thresholds { side: Int, above: List<u32> = [], here: List<u32> = [] }

fn Thresholds.move_to(edit self, top: Int, background: Background) {
  claim @side == old @side
  claim if (old self).are_ready_for(top, background) {
    @are_at(top, background)
      and (old @here.size == 0 or are_thresholds(@above, background, @side, (top - 8) / 64))
  }

  if @here.is_empty() or top % cell_side == 0 {
    cells = padded(background.fog.frame.width) / cell_side
    fresh = List.filled_by(cells, cell => {
      threshold(background, @side, cell, top / cell_side) else panic("grain is finite")
    })

    @above = if @here.is_empty() { fresh } else { @here }
    @here = fresh
  } else if top % cell_side == area_side {
    @above.copy_from(@here)
  }
}

// The scan less the model, or the nearest that fits. It's 0 off the plate.
pub type Leftover = [Row; area_side]
pub type Row = [i16; tile_width]

// `model_above` is the model's last row in the shelf before, after a tile's width of nothing.
pub type Search {
  model_above: List<u16>,
  model_below: List<u16>,
  pixels: Thresholds = Thresholds { side: 1 },
  pairs: Thresholds = Thresholds { side: 2 },
  fours: Tier,
  eights: Tier,
  sixteens: Tier,
}

// A square of 2 pixels belongs to the tile that has its bottom right one, which may be off the
// plate.
pub fn tile_count(width: Side) -> Side { width / tile_width + 1 }

pub fn Search.new(width: Side, clumps: Clumps) -> Search {
  claim result.is_new(width)

  row = List.filled((tile_count(width) + 1) * tile_width, u16(0))
  Search {
    model_above: row,
    model_below: row,
    fours: Tier.new(4, width, 0),
    eights: Tier.new(8, width, 0),
    sixteens: Tier.new(widest_square, width, extra_columns_for(clumps)),
  }
}

// Among wide clumps, a patch at three times the grain stands out only in the widest squares that it
// fills, and grain can hide the one at its corner. So those protect more columns on each side. The
// rows that they may protect are bound by `context_rows`.
//
// No formula gives 4.3, so treat it as found by trial, on patches of 40 pixels. It adds one area
// from a gain of 5.3, which is about a square of 6 or a Gaussian of 4, and two for the widest
// clumps, whose gains are 6.4 and more.
fn extra_columns_for(clumps: Clumps) -> Size {
  area_side * (clumps.square_gain(widest_square) - 4.3).to_int_clamped(0, 2)
}

// The rows have left the nearer caches by now, so they're fetched this many columns ahead.
const look_ahead = 4 * tile_width

// One pass along a shelf. `rows` start with the last of the shelf above, and `held` are those that
// the window has. `carried` and `was_loud` are about the tile before.
pub type Sweep {
  pub readonly top: Int,
  held: Span,
  rows: [[u8]; area_side + 1],
  carried: Leftover = [[0; tile_width]; area_side],
  was_loud: Bool = false,
}

// Starts the shelf at `top`, which comes after the last. Each of its tiles is then subtracted and
// judged, from left to right, and the shelf is finished.
pub inline fn Search.start_shelf(
  edit self,
  top: Int,
  scan: Window,
  background: Background,
  view: ProofOnly<View>,
  previous: ProofOnly<View?>,
) -> Sweep {
  proved require view.is_next(previous, top, background), view.here.width == scan.frame.width
  proved require @is_after(previous, scan)
  claim result.top == top and result.is_over(scan)
  claim @has_swept(view, scan, 0, 0)

  @move_to(top, background)
  held = Span { start: top - 1, end: top + area_side }.inside(scan.rows)
  var rows = [scan.from(0, scan.rows.start); area_side + 1]
  for y in held.start..held.end { rows[y - top + 1] = scan.from(0, y) }
  Sweep { top, held, rows }
}

// A tile's leftover light, with the row above it, and the lowest and the highest in each column.
pub data TileLight { above: Row, leftover: Leftover, lowest: Row, highest: Row }

pub inline fn Search.subtract_tile(
  edit self,
  sweep: Sweep,
  left: Size,
  scan: Window,
  model: Tile,
  view: ProofOnly<View>,
) -> TileLight {
  proved require sweep.is_over(scan), left <= scan.frame.width
  proved require view.top == sweep.top,
    agrees(view, scan, left, model),
    @has_swept(view, scan, left, left)
  claim result.is_of(scan, left, sweep.top, model) and result.shows(view, left)
  claim @has_swept(view, scan, left, left + tile_width)

  (top, width) = (sweep.top, scan.frame.width)
  @model_below[left + tile_width..][..tile_width].copy_from(model[area_side - 1])

  var leftover = [[i16(0); tile_width]; area_side]
  var above = subtract(sweep.rows[0][2 * left..], @model_above[left + tile_width..][..tile_width])
  for row in sweep.rows { row.prefetch(2 * (left + look_ahead)) }
  for y in 0..area_side {
    leftover[y] = subtract(sweep.rows[y + 1][2 * left..], model[y])
  }

  if sweep.held.size() <= area_side or left + tile_width > width {
    columns = min(width - left, tile_width)
    clear_from(if sweep.held.has(top - 1) { columns } else { 0 }, edit above)
    for y in 0..area_side {
      clear_from(if sweep.held.has(top + y) { columns } else { 0 }, edit leftover[y])
    }
  }

  (lowest, highest) = extremes(leftover)
  prove every x in 0..tile_width {
    above[x] == saturated(scan.excess(left + x, top - 1, @model_above[left + tile_width + x]))
  }

  prove ends_with(view.here, scan, top + 7, @model_below, left + tile_width) by {
    prove every x in 0..left + tile_width {
      view.here.at(x, 7) == scan.excess(x, top + 7, @model_below.get(tile_width + x) else 0)
    }
  }

  TileLight { above, leftover, lowest, highest }
}

// Judges the squares of 1 and 2 pixels that end in a tile. `before` is the model's tile on its
// left.
pub inline fn Search.judge_tile(
  edit self,
  edit sweep: Sweep,
  left: Size,
  light: TileLight,
  scan: Window,
  before: Tile,
  model: Tile,
  edit found: Areas,
  view: ProofOnly<View>,
) {
  proved require view.top == sweep.top, left % tile_width == 0, left <= scan.frame.width
  proved require light.shows(view, left),
    agrees(view, scan, left, model),
    left == 0 or agrees(view, scan, left - tile_width, before)
  proved require @has_swept(view, scan, left, left + tile_width), sweep.is_at(view, left)
  proved require are_small_ones_protected(view, left, found)
  claim sweep.top == old sweep.top and if (old sweep).is_over(scan) { sweep.is_over(scan) }
  claim @has_swept(view, scan, left + tile_width, left + tile_width)
    and sweep.is_at(view, left + tile_width)
  claim found.keeps(old found) and are_small_ones_protected(view, left + tile_width, found)

  if @is_quiet(edit sweep, left, light, view) {
    put_blocks(light.leftover, left, @fours.stride, edit @fours.quarters, view)
  } else {
    @judge_exactly(left, sweep.top, scan, before, model, edit found, view)
  }
}

// Looks at a tile in 16 bits. While each pixel is within its threshold, no leftover or sum of two
// has saturated.
inline fn Search.is_quiet(
  self,
  edit sweep: Sweep,
  left: Size,
  light: TileLight,
  view: ProofOnly<View>,
) -> Bool {
  proved require @can_judge_tile(view, left), light.shows(view, left), sweep.is_at(view, left)
  claim sweep.is_at(view, left + tile_width)
  claim if result {
    every row in 0..area_side {
      every x in 0..tile_width {
        light.leftover[row][x] == view.here.at(left + x, row)
          and light.leftover[row][x].abs() <= 16383
          and not view.stands_out(left + x, row, 1)
          and not view.stands_out(left + x - 1, row - 1, 2)
      }
    }
  }

  (cell, left_cell) = (left / cell_side, max(left - 1, 0) / cell_side)
  pixel_limit = u16(min(@pixels.here[cell], 16383))
  pair_limit = u16(
    min(
      min(
        min(@pairs.here[cell], @pairs.here[left_cell]),
        min(@pairs.above[cell], @pairs.above[left_cell]),
      ),
      32766,
    )
  )
  loud = louder_than(pixel_limit, light.above, light.lowest, light.highest)
  loud_pairs = pairs_louder_than(pair_limit, light.above, light.leftover, edit sweep.carried)
  is_quiet = (loud | loud_pairs) == 0 and not sweep.was_loud
  sweep.was_loud = loud >> (tile_width - 1) != 0
  prove every row in 0..area_side {
    every x in 0..tile_width {
      if not has_bit(u64(loud), x) {
        light.leftover[row][x] == view.at(left + x, row)
          and light.leftover[row][x].abs() <= pixel_limit
          and if row > 0 or view.above is not none {
            sweep.carried[row][x] == view.at(left + x, row - 1) + view.at(left + x, row)
          }
      }
    }
  }

  prove every row in 0..area_side {
    every x in 0..tile_width {
      if is_quiet {
        not view.stands_out(left + x, row, 1) and not view.stands_out(left + x - 1, row - 1, 2)
      }
    }
  } by {
    prove not has_bit(u64(loud), x) and not has_bit(u64(loud), max(x - 1, 0))
    squares.the_sum_of_a_pair(view, left + x - 1, row - 1)
    spec limits = if row == 0 { @pairs.above[..] } else { @pairs.here[..] }
    squares.within_a_threshold(
      view,
      left + x - 1,
      row - 1,
      2,
      limits[if x == 0 { left_cell } else { cell }],
    )
    prove if view.has_square(left + x - 1, row - 1, 2) {
      view.sum(left + x - 1, row - 1, 2).abs() <= pair_limit
    }
  }

  is_quiet
}

// Sums a quiet tile in blocks of 2 by 2.
inline fn put_blocks(
  leftover: Leftover,
  left: Size,
  stride: Size,
  edit quarters: [Quarter],
  view: ProofOnly<View>,
) {
  proved require left % tile_width == 0, left / 2 <= stride
  proved require every row in 0..area_side {
    every x in 0..tile_width {
      leftover[row][x] == view.here.at(left + x, row) and leftover[row][x].abs() <= 16383
    }
  }

  claim has_blocks(quarters, old quarters, stride, view, left, 4)

  for y in 0..area_side / 2 {
    (upper, lower) = (leftover[2 * y], leftover[2 * y + 1])
    var sums = [i16(0); tile_width], blocks = [i32(0); half_group]
    for x in 0..tile_width { sums[x] = upper[x].saturating_add(lower[x]) }
    for x in 0..half_group { blocks[x] = i32(sums[2 * x]) + i32(sums[2 * x + 1]) }
    put(blocks, y, left / 2, stride, edit quarters)
  }
}

// Judges the larger squares that end in the shelf. An area is settled once the shelves from two
// above it to two below it have been finished, apart from any above the plate.
pub inline fn Search.finish_shelf(
  edit self,
  top: Int,
  edit found: Areas,
  view: ProofOnly<View>,
  scan: ProofOnly<Window>,
) {
  spec end = tile_width * (scan.frame.width / tile_width + 1)
  proved require top == view.top,
    @has_swept(view, scan, end, end),
    are_small_ones_protected(view, end, found)
  claim found.keeps(old found) and view.is_protected(found)
  claim @has_finished(view, scan)

  swap(edit @model_above, edit @model_below)
  @judge_tiers(top, edit found, view)
}

fn Search.move_to(edit self, top: Int, background: Background) {
  @pixels.move_to(top, background)
  @pairs.move_to(top, background)
  @fours.thresholds.move_to(top, background)
  @eights.thresholds.move_to(top, background)
  @sixteens.thresholds.move_to(top, background)
}

inline fn subtract(bytes: [u8], model: [u16]) -> Row {
  require model.size == tile_width
  claim every x in 0..tile_width {
    result[x] == saturated(pixel_at(bytes, 2 * x, 65535) - model[x])
  }

  pixels = window.load<tile_width>(bytes)
  var leftover = [i16(0); tile_width]
  for x in 0..tile_width { leftover[x] = rounding.subtract(pixels[x], model[x]) }
  leftover
}

inline fn clear_from(column: Int, edit row: Row) {
  claim every x in 0..tile_width {
    row[x] == if x < column { (old row)[x] } else { 0 }
  }

  end = i16(column)
  for x in 0..tile_width {
    row[x] = if i16(x) < end { row[x] } else { 0 }
  }
}

inline fn extremes(leftover: Leftover) -> (Row, Row) {
  claim every y in 0..area_side {
    every x in 0..tile_width { result.0[x] <= leftover[y][x] <= result.1[x] }
  }

  var lowest = leftover[0], highest = leftover[0]
  for y in 1..area_side {
    for x in 0..tile_width { lowest[x] = min(lowest[x], leftover[y][x]) }
    for x in 0..tile_width { highest[x] = max(highest[x], leftover[y][x]) }
  }

  (lowest, highest)
}

// Has a bit for each column with a pixel beyond the limit.
inline fn louder_than(limit: u16, above: Row, lowest: Row, highest: Row) -> u32 {
  claim every x in 0..tile_width {
    has_bit(u64(result), x)
      or (above[x].abs() <= limit and -Int(limit) <= lowest[x] and highest[x] <= limit)
  }

  masks.bitmask_x32(x => max(above[x].abs(), max(lowest[x].abs(), highest[x].abs())) > limit)
}

// The same for the squares of 2 pixels that end in each column. `carried` has the sums of each two
// rows in the tile before, and is left with this one's.
inline fn pairs_louder_than(
  limit: u16,
  above: Row,
  leftover: Leftover,
  edit carried: Leftover,
) -> u32 {
  claim every y in 0..area_side {
    every x in 0..tile_width {
      carried[y][x]
          == saturated(Int(if y == 0 { above[x] } else { leftover[y - 1][x] }) + leftover[y][x])
        and (result != 0 or pair_sum(carried, old carried, x, y).abs() <= limit)
    }
  }

  var lowest = [i16(0); tile_width], highest = [i16(0); tile_width]
  for y in 0..area_side {
    invariant every row in y..area_side { carried[row] == (old carried)[row] }
    invariant every row in 0..y {
      every x in 0..tile_width {
        carried[row][x] == saturated(
          Int(if row == 0 { above[x] } else { leftover[row - 1][x] }) + leftover[row][x]
        ) and lowest[x] <= pair_sum(carried, old carried, x, row) <= highest[x]
      }
    }

    upper = if y == 0 { above } else { leftover[y - 1] }
    var sums = [i16(0); tile_width]
    var joined = [i16(0); 2 * tile_width]
    var pair_sums = [i16(0); tile_width]
    for x in 0..tile_width { sums[x] = upper[x].saturating_add(leftover[y][x]) }
    for x in 0..2 * tile_width {
      joined[x] = if x < tile_width { carried[y][x] } else { sums[x - tile_width] }
    }

    for x in 0..tile_width {
      pair_sums[x] = sums[x].saturating_add(joined[tile_width - 1 + x])
    }

    for x in 0..tile_width { lowest[x] = min(lowest[x], pair_sums[x]) }
    for x in 0..tile_width { highest[x] = max(highest[x], pair_sums[x]) }
    carried[y] = sums
  }

  masks.bitmask_x32(x => max(lowest[x].abs(), highest[x].abs()) > limit)
}

type Exact = i32 where -65535 <= it <= 65535

// A row of leftover light, and the same moved one column to the right.
data ExactRow { own: [Exact; tile_width], moved: [Exact; tile_width] }

// Judges a tile's squares of 1 and 2 pixels in 32 bits, and sums its blocks.
simd fn Search.judge_exactly(
  edit self,
  left: Int,
  top: Int,
  scan: Window,
  before: Tile,
  model: Tile,
  edit found: Areas,
  view: ProofOnly<View>,
) {
  proved require @can_judge_tile(view, left), top == view.top, left <= scan.frame.width
  proved require agrees(view, scan, left, model),
    left == 0 or agrees(view, scan, left - tile_width, before)
  proved require if view.above is some(above) {
    ends_with(above, scan, top - 1, @model_above, scan.frame.width)
  }

  claim found.keeps(old found) and is_tile_protected(view, left, found)
  claim has_blocks(@fours.quarters, old @fours.quarters, @fours.stride, view, left, 4)

  simd512.enable()
  (cell, left_cell) = (left / cell_side, max(left - 1, 0) / cell_side)
  above = @model_above[left + tile_width - 1..][..tile_width + 1]
  var upper = exact_row(scan, left, top - 1, above[0], above[1..])
  var loud_pixels = u32(0), loud_pairs = [u32(0); 2]
  for y in 0..area_side {
    invariant (y == 0 and view.above is none) or upper.shows(view, left, y - 1)
    invariant has_blocks(@fours.quarters, old @fours.quarters, @fours.stride, view, left, y / 2)

    lower = exact_row(scan, left, top + y, before[y][tile_width - 1], model[y])
    prove lower.shows(view, left, y)
    pixel_limit = @pixels.here[cell]
    pixels = masks.bitmask_x32(x => lower.own[x].abs() > pixel_limit)
    prove every x in 0..tile_width {
      if view.stands_out(left + x, y, 1) { has_bit(u64(pixels), x) }
    }

    limits = if y == 0 { @pairs.above[..] } else { @pairs.here[..] }
    var sums = [i32(0); tile_width]
    for x in 0..tile_width {
      sums[x] = upper.own[x] + upper.moved[x] + lower.own[x] + lower.moved[x]
    }

    prove every x in 0..tile_width {
      if left + x > 0 and (y > 0 or view.above is not none) {
        sums[x] == view.sum(left + x - 1, y - 1, 2)
      }
    }

    pairs = beyond(sums, limits[cell], left > 0 and sums[0].abs() > limits[left_cell])
    prove every x in 0..tile_width {
      if view.stands_out(left + x - 1, y - 1, 2) { has_bit(u64(pairs), x) }
    } by {
      squares.within_a_threshold(
        view,
        left + x - 1,
        y - 1,
        2,
        limits.get(if x == 0 { left_cell } else { cell }) else 0,
      )
    }

    loud_pixels |= pixels
    loud_pairs[min(y, 1)] |= pairs
    if y % 2 == 1 {
      var blocks = [i32(0); half_group]
      for x in 0..half_group { blocks[x] = sums[2 * x + 1] }
      put(blocks, y / 2, left / 2, @fours.stride, edit @fours.quarters)
    }

    upper = lower
  }

  protect_loud(loud_pixels, loud_pairs, left, top, edit found, view)
}

// Has a bit for each sum that's beyond the limit. The first has a limit of its own.
inline fn beyond(sums: [i32; tile_width], limit: u32, is_first_loud: Bool) -> u32 {
  claim every x in 0..tile_width {
    has_bit(u64(result), x) == if x == 0 { is_first_loud } else { sums[x].abs() > limit }
  }

  (masks.bitmask_x32(x => sums[x].abs() > limit) & ~1) | u32(is_first_loud)
}

// The first of `pairs` is for those that start in the shelf above.
inline fn protect_loud(
  pixels: u32,
  pairs: [u32; 2],
  left: Int,
  top: Int,
  edit found: Areas,
  view: ProofOnly<View>,
) {
  proved require are_noted(view, left, area_side, pixels, pairs), top == view.top
  proved require left >= 0,
    left % tile_width == 0,
    top >= 0,
    top % 8 == 0,
    view.above is none or top > 0
  claim found.keeps(old found) and is_tile_protected(view, left, found)

  straddling = pair_columns(pairs[0])
  inside = pair_columns(pairs[1]) | (u64(pixels) << area_side)
  if top > 0 {
    protect_columns(straddling, left, Span { start: top - 1, end: top + 1 }, edit found)
  }

  protect_columns(inside, left, Span { start: top, end: top + 1 }, edit found)
  prove every row in 0..area_side {
    every x in 0..tile_width {
      if view.stands_out(left + x, row, 1) { found.protects(left + x, top + row, 1) }
    }
  } by {
    prove has_bit(inside, x + 8)
    prove found.surrounds((left + x) / 8, top / 8)
  }

  prove every row in 0..area_side {
    every x in 0..tile_width {
      if view.stands_out(left + x - 1, row - 1, 2) {
        found.protects(left + x - 1, top + row - 1, 2)
      }
    }
  } by {
    prove view.has_square(left + x - 1, row - 1, 2)
    spec columns = if row == 0 { straddling } else { inside }
    prove has_bit(columns, x + 7) and has_bit(columns, x + 8)
    prove found.surrounds((left + x - 1) / 8, top / 8) and found.surrounds((left + x) / 8, top / 8)
    prove if row == 0 {
      found.surrounds((left + x - 1) / 8, top / 8 - 1)
        and found.surrounds((left + x) / 8, top / 8 - 1)
    }
  }
}

// The columns of the squares that end in these, counted from the area before the tile.
inline fn pair_columns(ends: u32) -> u64 {
  claim every x in 0..tile_width {
    if has_bit(u64(ends), x) { has_bit(result, x + 7) and has_bit(result, x + 8) }
  }

  (u64(ends) << area_side) | (u64(ends) << (area_side - 1))
}

inline fn exact_row(scan: Window, left: Int, y: Int, model_before: u16, model: [u16]) -> ExactRow {
  require model.size == tile_width
  proved require 0 <= left <= scan.frame.width
  claim every x in 0..tile_width {
    result.own[x] == scan.excess(left + x, y, model[x])
      and if x > 0 { result.moved[x] == result.own[x - 1] }
  }

  claim if left > 0 { result.moved[0] == scan.excess(left - 1, y, model_before) }

  var own: [Exact; tile_width] = [0; tile_width], moved: [Exact; tile_width] = [0; tile_width]
  if not scan.rows.has(y) { return ExactRow { own, moved } }
  bytes = scan.from(left - 1, y)
  pixels = window.load<tile_width>(bytes[2..])
  end = i32(min(scan.frame.width - left, tile_width))
  for x in 0..tile_width {
    own[x] = if i32(x) < end { i32(pixels[x]) - i32(model[x]) } else { 0 }
  }

  first: Exact = i32(bytes.load_be16(0)) - i32(model_before)
  for x in 0..tile_width {
    moved[x] = if x == 0 { first } else { own[x - 1] }
  }

  ExactRow { own, moved }
}

inline fn protect_columns(columns: u64, left: Int, rows: Span, edit found: Areas) {
  claim found.keeps(old found)
  claim if left % 8 == 0 {
    every bit in 0..64 {
      if has_bit(columns, bit) { surrounds_rows(found, left / 8 - 1 + bit / 8, rows) }
    }
  }

  var rest = columns
  while rest != 0 {
    invariant if left % 8 == 0 {
      every bit in 0..64 {
        if has_bit(columns, bit) {
          has_bit(rest, bit) or surrounds_rows(found, left / 8 - 1 + bit / 8, rows)
        }
      }
    }

    area = masks.first_set_bit(rest) / area_side
    start = left + (area - 1) * area_side
    found.protect(Span { start, end: start + area_side }, rows)
    rest &= ~(u64(0xff) << (area * area_side))
  }
}

// The squares of one size from 4 up. Their quarters are squares of the size below, of which
// `quarters` has the rows that end in this shelf. `carried` sums each two in the row before those.
// One that stands out is protected as if it were `extra_columns` wider on each side.
type Tier {
  thresholds: Thresholds,
  extra_columns: Size,
  stride: Size,
  quarters: List<Quarter>,
  carried: List<Half>,
}

const max_quarter = widest_square * widest_square / 4 * 65535
type Quarter = i32 where -max_quarter <= it <= max_quarter
type Half = i32 where -2 * max_quarter <= it <= 2 * max_quarter

// Squares are judged this many at a time.
const group = 32
const half_group = group / 2

// Squares hang over the right edge, where there's no leftover light, to fill out the last group.
fn padded(width: Side) -> Size { (width + 1).round_up(group * widest_square / 2) }

fn Tier.new(side: Int, width: Side, extra_columns: Size) -> Tier {
  stride = padded(width) / (side / 2)
  Tier {
    thresholds: Thresholds { side },
    extra_columns,
    stride,
    quarters: List.filled((stride + group) * (2 * area_side / side), Quarter(0)),
    carried: List.filled(stride, Half(0)),
  }
}

// A row of quarters runs on for a group past `stride`.
inline fn put(
  sums: [i32; half_group],
  row: Int,
  column: Int,
  stride: Size,
  edit quarters: [Quarter],
) {
  claim if 0 <= row < 4 and 0 <= column <= stride {
    every y in 0..4 {
      every x in 0..stride + group {
        quarter(quarters, stride, y, x)
          == if y == row and column <= x < column + half_group {
            Int(sums[x - column])
          } else {
            quarter(old quarters, stride, y, x)
          }
      }
    }
  }

  edit own = quarters[row * (stride + group) + column..][..half_group]
  for x in 0..half_group { own[x] = sums[x] }
}

simd fn Search.judge_tiers(edit self, top: Int, edit found: Areas, view: ProofOnly<View>) {
  proved require @can_judge_tiers(view), top == view.top
  claim found.keeps(old found)
  claim view.is_protected_to(view.here.width, 4, found)
    and carries(@fours.carried, 4, view.here, 0, @fours.stride)
  claim view.is_protected_to(view.here.width, 8, found)
    and carries(@eights.carried, 8, view.here, 0, @eights.stride)
  claim view.is_protected_to(view.here.width, 16, found)
    and carries(@sixteens.carried, 16, view.here, 0, @sixteens.stride)
  claim are_quarters(@eights.quarters, @eights.stride, 8, view.here, 0, @eights.stride)
  claim are_quarters(@sixteens.quarters, @sixteens.stride, 16, view.here, 0, @sixteens.stride)

  simd512.enable()
  var no_quarters = List<Quarter>()
  @fours.judge(4, top, edit found, edit @eights.quarters, view)
  @eights.judge(8, top, edit found, edit @sixteens.quarters, view)
  @sixteens.judge(widest_square, top, edit found, edit no_quarters, view)
}

// The squares that don't overlap are the quarters of the next size, and their sums go in `next`.
inline fn Tier.judge(
  edit self,
  side: Int,
  top: Int,
  edit found: Areas,
  edit next: [Quarter],
  view: ProofOnly<View>,
) {
  proved require @can_judge(side, view, 0), top == view.top
  proved require are_quarters(next, @stride / 2, 2 * side, view.here, 0, @stride / 2)
  claim found.keeps(old found) and view.is_protected_to(view.here.width, side, found)
  claim carries(@carried, side, view.here, 0, @stride)
  claim are_quarters(next, @stride / 2, 2 * side, view.here, @stride / 2 + group, @stride / 2)

  for first in 0..@stride by group {
    spec earlier = found
    @judge_group(first, side, top, edit found, edit next, view)
    proof one_more_group(view, side, first, found, earlier)
  }
}

inline fn Tier.judge_group(
  edit self,
  first: Size,
  side: Int,
  top: Int,
  edit found: Areas,
  edit next: [Quarter],
  view: ProofOnly<View>,
) {
  proved require @can_judge(side, view, first), top == view.top, first % group == 0, first < @stride
  proved require are_quarters(next, @stride / 2, 2 * side, view.here, first / 2, @stride / 2)
  claim found.keeps(old found)
  claim every row in 0..rows_of(side) { is_row_protected(view, side, row, first, found) }
  claim carries(@carried, side, view.here, first, first + group)
  claim every column in 0..@stride {
    first <= column < first + group or @carried.get(column) == (old @carried).get(column)
  }

  claim are_quarters(next, @stride / 2, 2 * side, view.here, first / 2 + half_group, @stride / 2)

  step = side / 2
  limits_above = limits_for(@thresholds.above, first, step)
  limits_here = limits_for(@thresholds.here, first, step)
  edit carried = @carried[first..][..group]
  var upper: [Half; group] = [0; group]
  for x in 0..group { upper[x] = carried[x] }

  for row in 0..area_side / step {
    invariant row <= rows_of(side) and found.keeps(old found)
    invariant every done in 0..row { is_row_protected(view, side, done, first, found) }
    invariant every x in 0..group {
      if row > 0 {
        upper[x] == view.here.half(start_of(first + x, side), start_of(row - 1, side), step)
      } else if view.above is some(above) {
        upper[x] == above.half(start_of(first + x, side), 8 - step, step)
      }
    }

    invariant are_quarters(next, @stride / 2, 2 * side, view.here, first / 2, @stride / 2)
    invariant every done in 0..row / 2 {
      every x in first / 2..first / 2 + half_group {
        quarter(next, @stride / 2, done, x)
          == view.here.total(start_of(x, 2 * side), start_of(done, 2 * side), side)
      }
    }

    quarters = @quarters[row * (@stride + group) + first..][..group + 1]
    prove row < rows_of(side)
    prove every x in 0..group + 1 { quarters[x] == quarter(@quarters, @stride, row, first + x) }

    var lower: [Half; group] = [0; group], sums = [i32(0); group]
    for x in 0..group { lower[x] = quarters[x] + quarters[x + 1] }
    prove every x in 0..group {
      lower[x] == view.here.half(start_of(first + x, side), start_of(row, side), step)
    }

    for x in 0..group { sums[x] = upper[x] + lower[x] }
    prove every x in 0..group {
      if row > 0 or view.above is not none {
        sums[x] == view.sum(start_of(first + x, side), start_of(row - 1, side), side)
      }
    }

    upper = copy lower

    limits = if row == 0 { limits_above } else { limits_here }
    loud = masks.bitmask_x32(x => sums[x].abs() > limits[x])
    prove every x in 0..group {
      if view.stands_out(start_of(first + x, side), start_of(row - 1, side), side) {
        has_bit(u64(loud), x) and top + start_of(row - 1, side) >= 0
      }
    } by {
      squares.within_a_threshold(
        view,
        start_of(first + x, side),
        start_of(row - 1, side),
        side,
        limits[x],
      )
    }

    if loud != 0 {
      protect_squares(loud, first * step, top + (row - 1) * step, side, @extra_columns, edit found)
    }

    if row % 2 == 1 {
      var even = [i32(0); half_group]
      for x in 0..half_group { even[x] = sums[2 * x] }
      prove every x in 0..half_group {
        even[x]
          == view.here.total(start_of(first / 2 + x, 2 * side), start_of(row / 2, 2 * side), side)
      }

      put(even, row / 2, first / 2, @stride / 2, edit next)
    }
  }

  for x in 0..group { carried[x] = upper[x] }
}

inline fn limits_for(thresholds: [u32], first: Int, step: Int) -> [u32; group] {
  proved require first % group == 0, first >= 0, step == 2 or step == 4 or step == 8
  claim every x in 0..group {
    thresholds.get(start_of(first + x, 2 * step) / 64) == result[x]
  }

  per_cell = cell_side / step
  cells = thresholds[first / per_cell..][..group / per_cell]
  var limits = [u32(0); group]
  for x in 0..group { limits[x] = cells[x / per_cell] }
  limits
}

// Protects each run of the squares that have a bit.
fn protect_squares(
  loud: u32,
  left: Int,
  top: Int,
  side: Int,
  extra_columns: Size,
  edit found: Areas,
) {
  spec is_valid = left >= 0 and top >= 0 and (side == 4 or side == 8 or side == 16)
  claim found.keeps(old found)
  claim if is_valid {
    every bit in 0..32 {
      if has_bit(u64(loud), bit) { found.protects(left + start_of(bit, side), top, side) }
    }
  }

  if top < 0 { return }
  var rest = u64(loud)
  while rest != 0 {
    invariant found.keeps(old found) and rest < 1 << 32
    invariant if is_valid {
      every bit in 0..32 {
        if has_bit(u64(loud), bit) {
          has_bit(rest, bit) or found.protects(left + start_of(bit, side), top, side)
        }
      }
    }

    first = masks.first_set_bit(rest) % group
    end = first + masks.first_set_bit(~(rest >> first)) % 64
    columns = Span { start: left + first * (side / 2), end: left + (end + 1) * (side / 2) }
    found.protect(columns.widened(extra_columns), Span { start: top, end: top + side })
    rest = rest >> end << end
    prove every bit in first..end {
      if is_valid { found.protects(left + start_of(bit, side), top, side) }
    }
  }
}
