// The smooth background. It has a level at the center of each whole cell of the plate, and runs
// straight between those centers and on past the outer ones. It's drawn with integers alone, so
// that packing and restoring draw the same.
import cpu/simd512
import ./areas { area_side }
import ./raster { Frame, Side, Span }
import ./tiles { Tile, tile_width }

pub const cell_side = 64

// A level counts sixteenths of a gray level.
pub const level_units = 16
pub const max_level = 65535 * level_units
pub type Level = i32 where 0 <= it <= max_level

pub fn cell_count(side: Side) -> Side { max(side / cell_side, 1) }

// The cell that a row or a column belongs to. The last cell takes in what's left over.
pub fn cell_at(position: Int, side: Side) -> Int { min(position / cell_side, cell_count(side) - 1) }

pub fn cell_span(cell: Int, side: Side) -> Span {
  Span {
    start: cell * cell_side,
    end: if cell == cell_count(side) - 1 { side } else { (cell + 1) * cell_side },
  }
}

// There's a list of levels for each row of cells.
pub data Fog { frame: Frame, levels: List<List<Level>> }

// A segment is the columns from one cell's center to the next. The first starts left of the plate.
pub fn segment_at(x: Int) -> Int { (x + cell_side / 2).floor_div(cell_side) }

pub type Step = i32 where 0 <= it < cell_side

// How far a column is into its segment.
pub fn step_at(x: Int) -> Step { i32((x + cell_side / 2).floor_mod(cell_side)) }

// The two cells whose centers a segment's fog is drawn through, and how many half pixels the
// segment starts past the first of those.
data Anchors { first: Int, second: Int, half_pixels: HalfPixels }
type HalfPixels = i32 where -2 * cell_side < it <= 4 * cell_side + 1

inline fn Anchors.of(segment: Int, cells: Size) -> Anchors {
  first = (segment - 1).clamp(0, max(cells - 2, 0))
  Anchors {
    first,
    second: min(first + 1, cells - 1),
    half_pixels: i32(2 * cell_side * (segment - 1 - first) + 1),
  }
}

// Along a segment, each row's fog is a straight line. These count 1024ths of a gray level, which
// holds a level's fraction exactly, and they include the half that rounds it.
const ramp_bits = 10
type Start = i32 where -(1 << 29) < it < 1 << 29
type Slope = i32 where -max_level <= it <= max_level

// The lines for some rows.
pub data Ramps<n> { starts: [Start; n], slopes: [Slope; n] }

// Only the rows that are in the same segment down the plate as `top` mean anything. A shelf's are.
pub inline fn Fog.ramps<n>(self, segment: Int, top: Int) -> Ramps<n> {
  down = Anchors.of(segment_at(top), @levels.size)
  above = @levels[down.first][..]
  below = @levels[down.second][..]
  across = Anchors.of(segment, above.size)
  (above_left, above_right) = (above[across.first], above[across.second])
  (below_left, below_right) = (below[across.first], below[across.second])
  at_top = down.half_pixels + 2 * step_at(top)

  var lefts: [Level; n] = [0; n], rights: [Level; n] = [0; n]
  for y in 0..n {
    lefts[y] = level_between(above_left, below_left, at_top + 2 * i32(y))
  }

  for y in 0..n {
    rights[y] = level_between(above_right, below_right, at_top + 2 * i32(y))
  }

  var starts: [Start; n] = [0; n], slopes: [Slope; n] = [0; n]
  for y in 0..n { slopes[y] = rights[y] - lefts[y] }
  for y in 0..n {
    starts[y] = start_between(lefts[y], rights[y], across.half_pixels)
  }

  Ramps { starts, slopes }
}

inline fn level_between(first: Level, second: Level, half_pixels: i32) -> Level {
  require -512 < half_pixels < 512

  (first + (((second - first) * half_pixels) >> 7)).clamp(0, max_level)
}

inline fn start_between(left: Level, right: Level, half_pixels: HalfPixels) -> Start {
  cell_side * (left + level_units / 2) + (((right - left) * half_pixels) >> 1)
}

pub inline fn gray_on(start: Start, slope: Slope, step: Step, white: u16) -> Gray {
  ((start + slope * step) >> ramp_bits).clamp(0, i32(white))
}

type Gray = i32 where 0 <= it <= 65535

// The same, in the form that vectors narrow in one step.
inline fn narrow_gray_on(start: Start, slope: Slope, step: Step, white: u16) -> u16 {
  min(u16(gray_on(start, slope, step, 65535)), white)
}

pub fn Fog.gray_at(self, x: Int, y: Int) -> Gray {
  ramps = @ramps<1>(segment_at(x), y)
  gray_on(ramps.starts[0], ramps.slopes[0], step_at(x), @frame.white)
}

// The fog's gray level at column `x`, in one of the ramps' rows.
pub spec fn gray_of(ramps: Ramps<area_side>, x: Int, row: Int, white: u16) -> Int {
  require 0 <= row < area_side
  claim 0 <= result <= white

  min(
    max((ramps.starts[row] + ramps.slopes[row] * (x + 32).floor_mod(64)).floor_div(1024), 0),
    Int(white),
  )
}

// Draws the tile that starts at this column, which is in the ramps' segment.
pub inline fn draw_tile(ramps: Ramps<area_side>, left: Int, white: u16, edit tile: Tile) {
  proved require left % tile_width == 0
  claim every y in 0..area_side {
    every x in 0..tile_width { tile[y][x] == gray_of(ramps, left + x, y, white) }
  }

  first_step = step_at(left) / tile_width * tile_width
  for y in 0..area_side {
    (start, slope) = (ramps.starts[y], ramps.slopes[y])
    for x in 0..tile_width {
      tile[y][x] = narrow_gray_on(start, slope, first_step + i32(x), white)
    }
  }
}

// Draws a row that's nowhere above the fog in any of these rows, or else nowhere below it. The row
// starts with the first segment, left of the plate.
pub simd fn Fog.draw_bound(self, rows: Span, is_lower: Bool, edit row: [u16]) {
  require 0 < rows.size() <= cell_side

  simd512.enable()

  // A cell's level runs straight down each segment, so it's most extreme at the end of one.
  bend = max(rows.end - 1 - step_at(rows.end - 1), rows.start)
  cells = @levels[0].size
  var lows = List.filled(cells, Level(max_level)), highs = List.filled(cells, Level(0))
  for y in [rows.start, max(bend - 1, rows.start), bend, rows.end - 1] {
    down = Anchors.of(segment_at(y), @levels.size)
    (above, below) = (@levels[down.first][..cells], @levels[down.second][..cells])
    half_pixels = down.half_pixels + 2 * step_at(y)
    for cell in 0..cells {
      level = level_between(above[cell], below[cell], half_pixels)
      lows[cell] = min(lows[cell], level)
      highs[cell] = max(highs[cell], level)
    }
  }

  // Past the outer centers, the line runs the other way from the cell that it's leaving behind.
  (outer, inner) = if is_lower { (lows[..], highs[..]) } else { (highs[..], lows[..]) }
  white = @frame.white
  for segment in 0..=segment_at(@frame.width) {
    across = Anchors.of(segment, cells)
    left = if across.half_pixels > 2 * cell_side {
      inner[across.first]
    } else {
      outer[across.first]
    }

    right = if across.half_pixels < 0 { inner[across.second] } else { outer[across.second] }
    start = start_between(left, right, across.half_pixels)
    edit pixels = row[segment * cell_side..][..cell_side]
    var drawn = [u16(0); cell_side]
    for x in 0..cell_side {
      drawn[x] = narrow_gray_on(start, right - left, i32(x), white)
    }

    for x in 0..cell_side { pixels[x] = drawn[x] }
  }
}
