// What the commands say about a packed plate.
import ./pgm
import ./pipeline { Piece }
import ./raster { Band, Frame, Side }
import ./restoring { PlateReader }
import ./rounding { Limits }
import ./areas { area_side }
import ./scan_file { ScanFile }

pub fn describe(take reader: PlateReader) -> Text {
  var area_count = 0, fine_count = 0
  totals = reader.each_piece((piece, _) => {
    area_count += piece.areas.count()
    fine_count += piece.areas.fine_count()
  })

  header = reader.header
  frame = header.frame()
  fine_percent = 100.0 * F64(fine_count) / F64(area_count)
  bits_per_pixel = 8.0 * F64(totals.plate_size) / F64(frame.width * frame.height)
  """
    scan: {frame.width} by {frame.height}, {header.polarity.name}, white at {frame.white}
    stars: {totals.star_count}
    coarse limit: {header.limits.coarse}
    fine limit: {header.limits.fine}, on {fine_percent.to_fixed(1)}% of the areas
    packed: {totals.plate_size} bytes, {bits_per_pixel.to_fixed(2)} bits per pixel
    """
}

pub fn map_frame(frame: Frame) -> Frame { Frame { ..frame, white: 255 } }

// A picture that's white where the limit is fine, and black where it's coarse.
pub fn map_of(piece: Piece, width: Side) -> List<u8> {
  var map = List.filled(piece.rows.size() * width, u8(0))
  each_run(piece, width, (y, run) => {
    edit row = map[(y - piece.rows.start) * width..]
    if run.is_fine { row[run.columns.start..run.columns.end].fill(255) }
  })

  map
}

fn each_run(piece: Piece, width: Side, visit: fn(Int, areas.Run)) {
  for index, rows in piece.rows.pieces(area_side) {
    runs = areas.runs(piece.areas.shelves[index], width)
    for y in rows.start..rows.end {
      for run in runs { visit(y, run) }
    }
  }
}

pub data OtherFrame {}

// The largest errors in the areas that have each limit.
pub data Comparison { limits: Limits, coarse_error: u16 = 0, fine_error: u16 = 0 }

pub fn compare(scan: ScanFile, take reader: PlateReader) -> Comparison {
  if scan.frame != reader.header.frame() { fail OtherFrame {} }
  var found = Comparison { limits: reader.header.limits }
  _ = reader.each_piece((piece, pixels) => {
    original = scan.band(piece.rows)
    var restored = Band.blank(scan.frame, piece.rows)
    pgm.decode(pixels, scan.frame.white, edit restored.pixels)
    each_run(piece, scan.frame.width, (y, run) => {
      (start, end) = (run.columns.start, run.columns.end)
      edit worst = if run.is_fine { found.fine_error } else { found.coarse_error }
      worst = max(worst, largest_error(original.row(y)[start..end], restored.row(y)[start..end]))
    })
  })

  found
}

simd fn largest_error(original: [u16], restored: [u16]) -> u16 {
  require restored.size == original.size

  var largest = u16(0)
  for x in 0..original.size {
    largest = max(largest, max(original[x], restored[x]) - min(original[x], restored[x]))
  }

  largest
}

pub fn Comparison.is_within_limits(self) -> Bool {
  @coarse_error <= @limits.coarse and @fine_error <= @limits.fine
}

pub fn Comparison.text(self) -> Text {
  """
    coarse areas: largest error {@coarse_error}, limit {@limits.coarse}
    fine areas: largest error {@fine_error}, limit {@limits.fine}
    """
}
