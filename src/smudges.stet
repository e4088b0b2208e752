// Finds what the fog and the stars leave unexplained. The leftover light is summed in squares
// of 1, 2, 4, 8 and 16 pixels, which overlap by half. A square whose sum is too large for
// grain, whether bright or dark, makes the areas around it fine.
//
// The search goes down the plate a shelf at a time, and judges the squares that end in each. It's
// proved against squares.stet, and each `view` is the exact light that the proof speaks of.
//
// This file subtracts the model from the scan, and keeps the thresholds. One part judges the
// squares of 1 and 2 pixels, and another the larger ones.
part small_squares, large_squares, proofs/smudges, proofs/small_squares, proofs/large_squares

import masks
import cpu/simd512
import ./areas { Areas, area_side }
import ./background { Background }
import ./clumps { Clumps }
import ./fog { cell_side }
import ./pgm { pixel_at }
import ./raster { Side, Span }
import ./rounding { saturated }
import ./squares { Excess, View, is_threshold, threshold }
import ./strips { context_rows }
import ./tiles { Tile, tile_width }
import ./window { Window }

const widest_square = 16

// A square protects the areas next to those it touches, so it can matter from this far away.
claim context_rows >= area_side + widest_square / 2

// A square of 4 or more is summed from its quarters, which are squares of the size below.
const max_quarter = widest_square * widest_square / 4 * 65535
type Quarter = i32 where -max_quarter <= it <= max_quarter

// Those squares are judged this many at a time.
const group = 32
const half_group = group / 2

// Squares hang over the right edge, where there's no leftover light, to fill out the last group.
fn padded(width: Side) -> Size { (width + 1).round_up(group * widest_square / 2) }

// The thresholds of one size of square in each column of cells. A square has the threshold of its
// top left pixel, which for some is in the shelf above.
type Thresholds { side: Int, above: List<u32> = [], here: List<u32> = [] }

fn Thresholds.move_to(edit self, top: Int, background: Background) {
  claim @side == old @side
  claim if (old self).are_ready_for(top, background) {
    @are_at(top, background)
      and (old @here.size == 0 or are_thresholds(@above, background, @side, (top - 8) / 64))
  }

  if @here.is_empty() or top % cell_side == 0 {
    cells = padded(background.fog.frame.width) / cell_side
    fresh = List.filled_by(cells, cell => {
      threshold(background, @side, cell, top / cell_side) else panic("grain is finite")
    })

    @above = if @here.is_empty() { fresh } else { @here }
    @here = fresh
  } else if top % cell_side == area_side {
    @above.copy_from(@here)
  }
}

// The scan less the model, or the nearest that fits. It's 0 off the plate.
pub type Leftover = [Row; area_side]
pub type Row = [i16; tile_width]

// `model_above` is the model's last row in the shelf before, after a tile's width of nothing.
pub type Search {
  model_above: List<u16>,
  model_below: List<u16>,
  pixels: Thresholds = Thresholds { side: 1 },
  pairs: Thresholds = Thresholds { side: 2 },
  fours: Tier,
  eights: Tier,
  sixteens: Tier,
}

// A square of 2 pixels belongs to the tile that has its bottom right one, which may be off the
// plate.
pub fn tile_count(width: Side) -> Side { width / tile_width + 1 }

pub fn Search.new(width: Side, clumps: Clumps) -> Search {
  claim result.is_new(width)

  row = List.filled((tile_count(width) + 1) * tile_width, u16(0))
  Search {
    model_above: row,
    model_below: row,
    fours: Tier.new(4, width, 0),
    eights: Tier.new(8, width, 0),
    sixteens: Tier.new(widest_square, width, extra_columns_for(clumps)),
  }
}

// The rows have left the nearer caches by now, so they're fetched this many columns ahead.
const look_ahead = 4 * tile_width

// One pass along a shelf. `rows` start with the last of the shelf above, and `held` are those that
// the window has. `carried` and `was_loud` are about the tile before.
pub type Sweep {
  pub readonly top: Int,
  held: Span,
  rows: [[u8]; area_side + 1],
  carried: Leftover = [[0; tile_width]; area_side],
  was_loud: Bool = false,
}

// Starts the shelf at `top`, which comes after the last. Each of its tiles is then subtracted and
// judged, from left to right, and the shelf is finished.
pub inline fn Search.start_shelf(
  edit self,
  top: Int,
  scan: Window,
  background: Background,
  view: ProofOnly<View>,
  previous: ProofOnly<View?>,
) -> Sweep {
  proved require view.is_next(previous, top, background), view.here.width == scan.frame.width
  proved require @is_after(previous, scan)
  claim result.top == top and result.is_over(scan)
  claim @has_swept(view, scan, 0, 0)

  @move_to(top, background)
  held = Span { start: top - 1, end: top + area_side }.inside(scan.rows)
  var rows = [scan.from(0, scan.rows.start); area_side + 1]
  for y in held.start..held.end { rows[y - top + 1] = scan.from(0, y) }
  Sweep { top, held, rows }
}

// A tile's leftover light, with the row above it, and the lowest and the highest in each column.
pub data TileLight { above: Row, leftover: Leftover, lowest: Row, highest: Row }

pub inline fn Search.subtract_tile(
  edit self,
  sweep: Sweep,
  left: Size,
  scan: Window,
  model: Tile,
  view: ProofOnly<View>,
) -> TileLight {
  proved require sweep.is_over(scan), left <= scan.frame.width
  proved require view.top == sweep.top,
    agrees(view, scan, left, model),
    @has_swept(view, scan, left, left)
  claim result.is_of(scan, left, sweep.top, model) and result.shows(view, left)
  claim @has_swept(view, scan, left, left + tile_width)

  (top, width) = (sweep.top, scan.frame.width)
  @model_below[left + tile_width..][..tile_width].copy_from(model[area_side - 1])

  var leftover = [[i16(0); tile_width]; area_side]
  var above = subtract(sweep.rows[0][2 * left..], @model_above[left + tile_width..][..tile_width])
  for row in sweep.rows { row.prefetch(2 * (left + look_ahead)) }
  for y in 0..area_side {
    leftover[y] = subtract(sweep.rows[y + 1][2 * left..], model[y])
  }

  if sweep.held.size() <= area_side or left + tile_width > width {
    columns = min(width - left, tile_width)
    clear_from(if sweep.held.has(top - 1) { columns } else { 0 }, edit above)
    for y in 0..area_side {
      clear_from(if sweep.held.has(top + y) { columns } else { 0 }, edit leftover[y])
    }
  }

  (lowest, highest) = extremes(leftover)
  prove every x in 0..tile_width {
    above[x] == saturated(scan.excess(left + x, top - 1, @model_above[left + tile_width + x]))
  }

  prove ends_with(view.here, scan, top + 7, @model_below, left + tile_width) by {
    prove every x in 0..left + tile_width {
      view.here.at(x, 7) == scan.excess(x, top + 7, @model_below.get(tile_width + x) else 0)
    }
  }

  TileLight { above, leftover, lowest, highest }
}

// Judges the larger squares that end in the shelf. An area is settled once the shelves from two
// above it to two below it have been finished, apart from any above the plate.
pub inline fn Search.finish_shelf(
  edit self,
  top: Int,
  edit found: Areas,
  view: ProofOnly<View>,
  scan: ProofOnly<Window>,
) {
  spec end = tile_width * (scan.frame.width / tile_width + 1)
  proved require top == view.top,
    @has_swept(view, scan, end, end),
    are_small_ones_protected(view, end, found)
  claim found.keeps(old found) and view.is_protected(found)
  claim @has_finished(view, scan)

  swap(edit @model_above, edit @model_below)
  @judge_tiers(top, edit found, view)
}

fn Search.move_to(edit self, top: Int, background: Background) {
  @pixels.move_to(top, background)
  @pairs.move_to(top, background)
  @fours.thresholds.move_to(top, background)
  @eights.thresholds.move_to(top, background)
  @sixteens.thresholds.move_to(top, background)
}

inline fn subtract(bytes: [u8], model: [u16]) -> Row {
  require model.size == tile_width
  claim every x in 0..tile_width {
    result[x] == saturated(pixel_at(bytes, 2 * x, 65535) - model[x])
  }

  pixels = window.load<tile_width>(bytes)
  var leftover = [i16(0); tile_width]
  for x in 0..tile_width { leftover[x] = rounding.subtract(pixels[x], model[x]) }
  leftover
}

inline fn clear_from(column: Int, edit row: Row) {
  claim every x in 0..tile_width {
    row[x] == if x < column { (old row)[x] } else { 0 }
  }

  end = i16(column)
  for x in 0..tile_width {
    row[x] = if i16(x) < end { row[x] } else { 0 }
  }
}

inline fn extremes(leftover: Leftover) -> (Row, Row) {
  claim every y in 0..area_side {
    every x in 0..tile_width { result.0[x] <= leftover[y][x] <= result.1[x] }
  }

  var lowest = leftover[0], highest = leftover[0]
  for y in 1..area_side {
    for x in 0..tile_width { lowest[x] = min(lowest[x], leftover[y][x]) }
    for x in 0..tile_width { highest[x] = max(highest[x], leftover[y][x]) }
  }

  (lowest, highest)
}
