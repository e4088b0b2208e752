// Whole rows of plain pixels, and the plain way to draw the model on them, as the format defines
// it.
import ./fog { Fog, Level, cell_side, level_units, max_level }
import ./raster { Frame, Span }
import ./stars { Polarity, Stamps, Star, phase_at, shape_peak }

// Some whole rows of a picture. They keep the numbers that they have in the picture.
pub data Band { frame: Frame, rows: Span, pixels: List<u16> }

pub fn Band.blank(frame: Frame, rows: Span) -> Band {
  Band { frame, rows, pixels: List.filled(rows.size() * frame.width, u16(0)) }
}

pub fn Band.row(self, y: Int) -> edit [u16] {
  start = (y - @rows.start) * @frame.width
  @pixels[start..start + @frame.width]
}

// The pixels as a PGM file has them.
pub fn Band.of_bytes(frame: Frame, rows: Span, bytes: [u8]) -> Band {
  pixels = List.filled_by(rows.size() * frame.width, at => {
    if frame.white < 256 { u16(bytes[at]) } else { bytes.load_be16(2 * at) }
  })

  Band { frame, rows, pixels }
}

pub fn draw_fog(fog: Fog, rows: Span) -> Band {
  var band = Band.blank(fog.frame, rows)
  for y in rows.start..rows.end {
    cell = ((y - cell_side / 2) / cell_side).clamp(0, max(fog.levels.size - 2, 0))
    above = fog.levels[cell]
    below = fog.levels[min(cell + 1, fog.levels.size - 1)]
    levels = List.filled_by(above.size, at => between(above[at], below[at], y - cell * cell_side))
    draw_row(levels, fog.frame.white, edit band.row(y))
  }

  band
}

// The level on the line through two neighboring centers, `offset` pixels into the first's cell.
fn between(first: Level, second: Level, offset: Int) -> Level {
  require 0 <= offset < 3 * cell_side

  half_pixels = 2 * i32(offset) - (cell_side - 1)
  (first + ((second - first) * half_pixels).floor_div(2 * cell_side)).clamp(0, max_level)
}

fn draw_row(levels: [Level], white: u16, edit row: [u16]) {
  last = max(levels.size - 2, 0)
  for cell in 0..=last {
    edit pixels = row[cell * cell_side..]
    start = if cell == 0 { 0 } else { cell_side / 2 }
    end = if cell == last { pixels.size } else { cell_side * 3 / 2 }
    draw_ramp(
      levels[cell],
      levels[min(cell + 1, levels.size - 1)],
      white,
      start,
      edit pixels[..end],
    )
  }
}

fn draw_ramp(first: Level, second: Level, white: u16, start: Size, edit pixels: [u16]) {
  require pixels.size <= 3 * cell_side

  for x in start..pixels.size {
    pixels[x] = min(u16((u32(between(first, second, x)) + level_units / 2) / level_units), white)
  }
}

// Adds the part of a star that falls inside the band.
pub fn draw_star(stamps: Stamps, star: Star, polarity: Polarity, edit band: Band) {
  rows = Span.around(star.row(), stamps.radius).inside(band.rows)
  reach = Span.around(star.column(), stamps.radius)
  columns = reach.inside(band.frame.columns())
  white = Int(band.frame.white)
  sign = Int(polarity.sign)
  for y in rows.start..rows.end {
    samples = stamps.row(phase_at(star.x, star.y), y - star.row())[columns.start
      - reach.start..][..columns.size()]
    edit pixels = band.row(y)[columns.start..][..samples.size]
    for x, sample in samples {
      light = (star.brightness * sample + shape_peak / 2) / shape_peak
      pixels[x] = u16((pixels[x] + sign * light).clamp(0, white))
    }
  }
}
