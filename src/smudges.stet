// Finds what the fog and the stars leave unexplained. The leftover light is summed in square
// windows of 1, 2, 4, 8 and 16 pixels, which overlap by half. A window whose sum is too large for
// grain, whether bright or dark, makes the areas around it fine.
import ./areas { Areas, area_side }
import ./background { Background }
import ./fog { cell_side }
import ./raster { Band, Span }
import ./strips { context_rows }

const deviations: F32 = 5.0
const widest_window = 16

// A window protects the areas next to those it touches, so it can matter from this far away.
claim context_rows >= area_side + widest_window / 2

// Reads `context_rows` past `rows` on each side.
pub fn find(rows: Span, scan: Band, model: Band, background: Background) -> Areas {
  require rows.start % area_side == 0

  frame = scan.frame
  var found = Areas.all_coarse(frame.width, rows)

  // Windows hang over the right and bottom edges, where there's no leftover light.
  padded_width = frame.width.round_up(widest_window)
  searched = rows.widened(context_rows).inside(Span { start: 0, end: frame.height + widest_window })
  var pixels = Windows.new(1, padded_width)
  var tiers = [2, 4, 8, widest_window].map(side => Tier.new(side, padded_width))
  for y in searched.start..searched.end {
    if y < frame.height {
      subtract(scan.row(y), model.row(y), edit pixels.sums)
    } else {
      pixels.sums.fill(0)
    }

    pixels.judge(y, background, edit found)
    tiers[0].lower[..padded_width].copy_from(pixels.sums)
    for level in 0..tiers.size {
      edit tier = tiers[level]
      tier.sum_quarters()
      top = y + 1 - tier.windows.side
      if searched.start <= top < frame.height { tier.windows.judge(top, background, edit found) }
      if top % tier.windows.side != 0 or level + 1 == tiers.size { break }
      every_other(tiers[level].windows.sums, edit tiers[level + 1].lower)
    }
  }

  found
}

// One row of windows of one size. The thresholds are for the row of cells at `cell_row`.
type Windows {
  side: Int,
  stride: Int,
  sums: List<i32>,
  thresholds: List<u32>,
  cell_row: Int? = none,
}

fn Windows.new(side: Int, width: Int) -> Windows {
  stride = max(side / 2, 1)
  Windows {
    side,
    stride,
    sums: List.filled(width / stride, i32(0)),
    thresholds: List.filled(width / stride, u32(0)),
  }
}

fn Windows.set_thresholds(edit self, top: Int, background: Background) {
  per_cell = cell_side / @stride
  for first in 0..@thresholds.size by per_cell {
    grain = background.grain_at(first * @stride, top)
    noise = if @side == 1 { grain.pixel } else { grain.clumped * F32(@side) }

    // The model is rounded to whole gray levels, which alone can leave half of one in each pixel.
    threshold = deviations * noise + F32(@side * @side) / 2.0
    end = min(first + per_cell, @thresholds.size)
    @thresholds[first..end].fill(u32(threshold.floor().to_int() else panic("grain is finite")))
  }

  @cell_row = top / cell_side
}

// Nearly all windows hold only grain, so this many are tested at once.
const batch = 64

// Protects those of the windows that stand out. They start at the row `top`.
simd fn Windows.judge(edit self, top: Int, background: Background, edit found: Areas) {
  if @cell_row != top / cell_side { @set_thresholds(top, background) }
  rows = Span { start: top, end: top + @side }
  for first in 0..@sums.size by batch {
    end = min(first + batch, @sums.size)
    if not any_stands_out(@sums[first..end], @thresholds[first..end]) { continue }

    var run_start = first
    for at in first..=end {
      if at < end and @sums[at].abs() > @thresholds[at] { continue }
      if run_start < at {
        found.protect(Span { start: run_start * @stride, end: (at - 1) * @stride + @side }, rows)
      }

      run_start = at + 1
    }
  }
}

inline fn any_stands_out(sums: [i32], thresholds: [u32]) -> Bool {
  require thresholds.size == sums.size

  var any_does = u32(0)
  for at in 0..sums.size { any_does |= u32(sums[at].abs() > thresholds[at]) }
  any_does != 0
}

// A window's quarters are windows of the size below. `upper` and `lower` are the latest two rows
// of those, with a zero at the end.
type Tier { windows: Windows, upper: List<i32>, lower: List<i32> }

fn Tier.new(side: Int, width: Int) -> Tier {
  windows = Windows.new(side, width)
  quarters = List.filled(windows.sums.size + 1, i32(0))
  Tier { windows, upper: quarters, lower: quarters }
}

// Leaves `lower` free for the next row.
fn Tier.sum_quarters(edit self) {
  sum_squares(@upper, @lower, edit @windows.sums)
  swap(edit @upper, edit @lower)
}

// A window has at most 256 pixels of 16 bits, so these sums never wrap.
simd fn sum_squares(upper: [i32], lower: [i32], edit sums: [i32]) {
  require upper.size == sums.size + 1, lower.size == upper.size

  for x in 0..sums.size {
    sums[x] = upper[x] +% upper[x + 1] +% lower[x] +% lower[x + 1]
  }
}

simd fn every_other(sums: [i32], edit picked: [i32]) {
  require picked.size >= sums.size / 2

  for x in 0..sums.size / 2 { picked[x] = sums[2 * x] }
}

simd fn subtract(pixels: [u16], model: [u16], edit leftover: [i32]) {
  require model.size == pixels.size, leftover.size >= pixels.size

  for x in 0..pixels.size { leftover[x] = i32(pixels[x]) - i32(model[x]) }
}
