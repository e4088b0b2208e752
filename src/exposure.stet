// Some rows of a scan together with the fog. The difference between them is called light, and is
// positive on a star whichever the polarity. It's worked out only where it's asked for.
import masks
import cpu/simd512
import ./fog { Fog, cell_side, gray_on, segment_at, step_at }
import ./raster { Span }
import ./stars { Polarity }
import ./window { Window }

pub data Exposure { scan: read Window, fog: read Fog, polarity: Polarity }

pub type Light = i32 where -65535 <= it <= 65535

// Light is read this many columns at a time.
pub const lanes = 16

// Returns none off the plate.
pub fn Exposure.light_at(self, x: Int, y: Int) -> i32? {
  if not @scan.frame.columns().has(x) or not @scan.frame.rows().has(y) { return none }
  @polarity.sign * (i32(@scan.pixel(x, y)) - i32(@fog.gray_at(x, y)))
}

// Passes `visit` each row's number and its light from column `left` on, which is 0 off the plate.
// The mask has a bit for each pixel that's saturated or off the plate.
pub inline fn Exposure.each_row(self, left: Int, rows: Span, visit: fn(Int, [Light; lanes], u16)) {
  frame = @scan.frame
  on_plate = rows.inside(frame.rows())
  for y in rows.start..min(on_plate.start, rows.end) { visit(y, [0; lanes], 0xffff) }

  columns = Span { start: left, end: left + lanes }.inside(frame.columns())
  (first, end) = (i32(columns.start - left), i32(columns.end - left))
  (near, far) = (segment_at(columns.start), segment_at(columns.end))
  first_step = i32(step_at(left))
  var steps: [fog.Step; lanes] = [0; lanes]
  var is_far = [false; lanes]
  var signs: [Sign; lanes] = [0; lanes]
  for x in 0..lanes {
    steps[x] = (first_step + i32(x)) % cell_side
    is_far[x] = first_step + i32(x) >= cell_side
    signs[x] = if first <= i32(x) and i32(x) < end { Sign(@polarity.sign) } else { 0 }
  }

  is_off = masks.bitmask_x16(x => signs[x] == 0)
  saturated = i32(@polarity.saturated(frame.white))
  var top = on_plate.start
  while top < on_plate.end {
    bottom = min(min(top + lanes, top + cell_side - step_at(top)), on_plate.end)
    (near_ramps, far_ramps) = (@fog.ramps<lanes>(near, top), @fog.ramps<lanes>(far, top))
    @scan.each_row<lanes>(left, Span { start: top, end: bottom }, (row, pixels) => {
      (near_start, near_slope) = (near_ramps.starts[row], near_ramps.slopes[row])
      (far_start, far_slope) = (far_ramps.starts[row], far_ramps.slopes[row])
      var light: [Light; lanes] = [0; lanes]
      for x in 0..lanes {
        start = if is_far[x] { far_start } else { near_start }
        slope = if is_far[x] { far_slope } else { near_slope }
        light[x] = signs[x] * (i32(pixels[x]) - gray_on(start, slope, steps[x], frame.white))
      }

      visit(top + row, light, is_off | masks.bitmask_x16(x => i32(pixels[x]) == saturated))
    })

    top = bottom
  }

  for y in max(on_plate.end, rows.start)..rows.end { visit(y, [0; lanes], 0xffff) }
}

type Sign = i32 where -1 <= it <= 1

// A square of light, in reading order. It's unknown, and left at 0, where a pixel is saturated or
// off the plate. `values` has room after the square for a vector to run over.
pub type Cutout { radius: Size, values: List<F32>, pub readonly unknown: List<Int> = [] }

pub fn Cutout.new(radius: Size) -> Cutout {
  Cutout { radius, values: List.filled((2 * radius + 1) * (2 * radius + 1) + lanes, F32(0)) }
}

pub fn Cutout.light(self) -> [F32] { @values[..@values.size - lanes] }

// Fills it from around this pixel.
pub simd fn Cutout.cut(edit self, exposure: Exposure, x: Int, y: Int) {
  simd512.enable()
  side = 2 * @radius + 1
  rows = Span.around(y, @radius)
  @unknown.clear()

  // What runs over the end of a row lands where something is written later.
  for first in reverse 0..side.ceil_div(lanes) {
    column = first * lanes
    is_inside = u16((1 << min(side - column, lanes)) - 1)
    exposure.each_row(x - @radius + column, rows, (row, light, is_unknown) => {
      at = (row - rows.start) * side + column
      edit values = @values[at..][..lanes]
      for lane in 0..lanes { values[lane] = F32(light[lane]) }

      var left = u64(is_unknown & is_inside)
      while left != 0 {
        values[masks.first_set_bit(left)] = 0.0
        @unknown.push(at + masks.first_set_bit(left))
        left = masks.clear_first_set_bit(left)
      }
    })
  }
}

pub fn Exposure.cutout(self, x: Int, y: Int, radius: Size) -> Cutout {
  var cutout = Cutout.new(radius)
  cutout.cut(self, x, y)
  cutout
}
