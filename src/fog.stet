// The smooth background. It has a level at the center of each whole cell of the plate, and runs
// straight between those centers and on past the outer ones. It's drawn with integers alone, so
// that packing and restoring draw the same.
import ./raster { Band, Frame, Side, Span }

pub const cell_side = 64

// A level counts sixteenths of a gray level.
pub const level_units = 16
pub const max_level = 65535 * level_units
pub type Level = i32 where 0 <= it <= max_level

pub fn cell_count(side: Side) -> Side { max(side / cell_side, 1) }

// The cell that a row or a column belongs to. The last cell takes in what's left over.
pub fn cell_at(position: Int, side: Side) -> Int { min(position / cell_side, cell_count(side) - 1) }

// There's a list of levels for each row of cells.
pub data Fog { frame: Frame, levels: List<List<Level>> }

pub fn Fog.draw(self, rows: Span) -> Band {
  var band = Band.blank(@frame, rows)
  for y in rows.start..rows.end {
    cell = ((y - cell_side / 2) / cell_side).clamp(0, max(@levels.size - 2, 0))
    above = @levels[cell]
    below = @levels[min(cell + 1, @levels.size - 1)]
    levels = List.filled_by(above.size, at => between(above[at], below[at], y - cell * cell_side))
    draw_row(levels, @frame.white, edit band.row(y))
  }

  band
}

// The level on the line through two neighboring centers, `offset` pixels into the first's cell.
inline fn between(first: Level, second: Level, offset: Int) -> Level {
  require 0 <= offset < 3 * cell_side

  half_pixels = 2 * i32(offset) - (cell_side - 1)
  (first + ((second - first) * half_pixels).floor_div(2 * cell_side)).clamp(0, max_level)
}

simd fn draw_row(levels: [Level], white: u16, edit row: [u16]) {
  last = max(levels.size - 2, 0)
  for cell in 0..=last {
    edit pixels = row[cell * cell_side..]
    start = if cell == 0 { 0 } else { cell_side / 2 }
    end = if cell == last { pixels.size } else { cell_side * 3 / 2 }
    draw_ramp(
      levels[cell],
      levels[min(cell + 1, levels.size - 1)],
      white,
      start,
      edit pixels[..end],
    )
  }
}

inline fn draw_ramp(first: Level, second: Level, white: u16, start: Size, edit pixels: [u16]) {
  require pixels.size <= 3 * cell_side

  for x in start..pixels.size {
    pixels[x] = min(u16((u32(between(first, second, x)) + level_units / 2) / level_units), white)
  }
}
