// What the commands say about a packed plate.
import ./pgm
import ./regions { Region }
import ./restoring { PlateReader }
import ./rounding { Limits }
import ./scan_file { ScanFile }
import ./stars { subpixels }

pub fn describe(take reader: PlateReader) -> Text {
  var area_count = 0, fine_count = 0
  totals = reader.each_piece((piece, _) => {
    area_count += piece.areas.count()
    fine_count += piece.areas.fine_count()
  })

  header = reader.header
  frame = header.frame()
  fine_percent = 100.0 * F64(fine_count) / F64(area_count)
  bits_per_pixel = 8.0 * F64(totals.plate_size) / F64(frame.width * frame.height)
  """
    scan: {frame.width} by {frame.height}, {header.polarity.name}, white at {frame.white}
    stars: {totals.star_count}
    coarse limit: {header.limits.coarse}
    fine limit: {header.limits.fine}, on {fine_percent.to_fixed(1)}% of the areas
    packed: {totals.plate_size} bytes, {bits_per_pixel.to_fixed(2)} bits per pixel
    """
}

// The region's stars as CSV, from top to bottom.
pub fn write_stars<E>(edit reader: PlateReader, region: Region, add: fn([u8]) fails E) {
  add("x,y,brightness\n")
  reader.each_star(star => {
    if region.has_star(star) {
      add("{in_pixels(star.x)},{in_pixels(star.y)},{star.brightness}\n")
    }
  })
}

fn in_pixels(position: Int) -> Text { (F64(position) / F64(subpixels)).to_fixed(4) }

pub data OtherFrame {}

// The largest errors in the areas that have each limit.
pub data Comparison { limits: Limits, coarse_error: u16 = 0, fine_error: u16 = 0 }

pub fn compare(scan: ScanFile, take reader: PlateReader) -> Comparison {
  if scan.frame != reader.header.frame() { fail OtherFrame {} }
  var found = Comparison { limits: reader.header.limits }
  (width, pixel_size) = (scan.frame.width, pgm.pixel_size(scan.frame.white))
  _ = reader.each_piece((piece, pixels) => {
    original = scan.window(piece.rows)
    piece.each_run(width, (y, run) => {
      first = (y - piece.rows.start) * width + run.columns.start
      restored = pixels[first * pixel_size..][..run.columns.size() * pixel_size]
      edit worst = if run.is_fine { found.fine_error } else { found.coarse_error }
      worst = max(worst, largest_error(original.from(run.columns.start, y), restored, pixel_size))
    })
  })

  found
}

// The original has two bytes to a pixel, as any window does.
simd fn largest_error(original: [u8], restored: [u8], pixel_size: Size) -> u16 {
  var largest = u16(0)
  for x in 0..restored.size / pixel_size {
    before = original.load_be16(2 * x)
    after = if pixel_size == 1 { u16(restored[x]) } else { restored.load_be16(2 * x) }
    largest = max(largest, max(before, after) - min(before, after))
  }

  largest
}

pub fn Comparison.is_within_limits(self) -> Bool {
  @coarse_error <= @limits.coarse and @fine_error <= @limits.fine
}

pub fn Comparison.text(self) -> Text {
  """
    coarse areas: largest error {@coarse_error}, limit {@limits.coarse}
    fine areas: largest error {@fine_error}, limit {@limits.fine}
    """
}
