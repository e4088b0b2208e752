// A rectangle of a plate's pixels, and what the plate has there.
import ./pgm
import ./raster { Frame, Span, White }
import ./stars { Star }

// It has at least one pixel, and may hang over the plate's edge.
pub data Region { columns: Span, rows: Span }
  where columns.start < columns.end, rows.start < rows.end

const max_digits = 12

pub Region is Shown {
  fn text(self) -> Text {
    "{@columns.start},{@rows.start},{@columns.size()},{@rows.size()}"
  }
}

pub Region is FromText {
  misfit = "must be LEFT,TOP,WIDTH,HEIGHT, in whole numbers of at most 12 digits, and not empty"

  fn read(text: Str) -> Region? {
    [left, top, width, height] = text.split(',').list() else return none
    Region { columns: try parse_span(left, width), rows: try parse_span(top, height) }
  }
}

fn parse_span(start_text: Str, size_text: Str) -> Span? {
  distance = try parse_number(start_text.trim_prefix("-"))
  start = if start_text.starts_with("-") { -distance } else { distance }
  size = try parse_number(size_text)
  if size == 0 { return none }
  Span { start, end: start + size }
}

fn parse_number(digits: Str) -> Int? {
  if digits.size > max_digits { return none }
  digits.parse_digits(10)
}

pub fn Region.whole(frame: Frame) -> Region {
  Region { columns: frame.columns(), rows: frame.rows() }
}

pub spec fn Region.has(self, x: Int, y: Int) -> Bool {
  @columns.start <= x < @columns.end and @rows.start <= y < @rows.end
}

// What remains when all that hangs over the plate's edge is dropped.
pub fn Region.inside(self, frame: Frame) -> Region? {
  claim every x: Int {
    every y: Int {
      (result is some(rest) and rest.has(x, y))
        == (@has(x, y) and 0 <= x < frame.width and 0 <= y < frame.height)
    }
  }

  (columns, rows) = (@columns.inside(frame.columns()), @rows.inside(frame.rows()))
  if columns.size() == 0 or rows.size() == 0 { return none }
  Region { columns, rows }
}

pub fn Region.has_star(self, star: Star) -> Bool {
  // A pixel has the positions from half a pixel before its center, to just under half after it.
  claim result
    == (16 * @columns.start - 8 <= star.x < 16 * @columns.end - 8
      and 16 * @rows.start - 8 <= star.y < 16 * @rows.end - 8)

  @columns.has(star.column()) and @rows.has(star.row())
}

// If each of a plate's pixels is in one of the tiles, so is each of its stars. A plate's reader
// accepts no star whose nearest pixel is off the plate.
pub proof fn tiles_have_each_star_once(tiles: [Region], frame: Frame, star: Star) {
  require every x in 0..frame.width {
    every y in 0..frame.height { tiles.count(tile => tile.has(x, y)) == 1 }
  }

  require frame.columns().has(star.column()), frame.rows().has(star.row())
  claim tiles.count(tile => tile.inside(frame) is some(rest) and rest.has_star(star)) == 1

  (x, y) = (star.column(), star.row())
  prove tiles.count(tile => tile.has(x, y)) == 1
}

// The header of the region's own PGM file.
pub fn Region.header_text(self, white: White) -> Text {
  "P5\n# origin {@columns.start} {@rows.start}\n{@columns.size()} {@rows.size()}\n{white}\n"
}

// The region's part of some whole rows of a picture. Both are as a PGM file has them.
pub fn Region.crop(self, frame: Frame, rows: Span, bytes: [u8]) -> List<u8> {
  spec size = if frame.white < 256 { 1 } else { 2 }
  spec top = max(@rows.start, rows.start)
  spec bottom = min(@rows.end, rows.end)
  spec row_size = size * (@columns.end - @columns.start)

  require 0 <= @columns.start, @columns.end <= frame.width
  claim result.size == max(bottom - top, 0) * row_size
  claim every y in top..bottom {
    every at in 0..row_size {
      result[(y - top) * row_size + at]
        == bytes[((y - rows.start) * frame.width + @columns.start) * size + at]
    }
  }

  pixel_size = pgm.pixel_size(frame.white)
  shared = @rows.inside(rows)
  var cropped = List<u8>()
  for y in shared.start..shared.end {
    invariant cropped.size == (y - shared.start) * row_size
    invariant every above in shared.start..y {
      every at in 0..row_size {
        cropped.get((above - top) * row_size + at)
          == some(bytes[((above - rows.start) * frame.width + @columns.start) * size + at])
      }
    }

    first = (y - rows.start) * frame.width + @columns.start
    cropped.extend(bytes[first * pixel_size..][..@columns.size() * pixel_size])
  }

  cropped
}
