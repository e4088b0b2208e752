// A band of a scan together with its fog. The difference between them is called light, and is
// positive on a star whichever the polarity.
import ./background { Background }
import ./fog { cell_side }
import ./raster { Band, Span }
import ./stars { Polarity }

pub data Exposure { scan: Band, fog: Band, polarity: Polarity }

pub fn Exposure.of(take scan: Band, background: Background, polarity: Polarity) -> Exposure {
  rows = scan.rows
  Exposure { scan, fog: background.fog.draw(rows), polarity }
}

// Returns none off the plate.
pub fn Exposure.light_at(self, x: Int, y: Int) -> i32? {
  if not @scan.frame.columns().has(x) or not @scan.frame.rows().has(y) { return none }
  @polarity.sign * (i32(@scan.row(y)[x]) - i32(@fog.row(y)[x]))
}

// A square of light, in reading order. It's unknown, and left at 0, where a pixel is saturated or
// off the plate.
pub data Cutout { light: List<F32>, unknown: List<Int> }

pub fn Exposure.cutout(self, x: Int, y: Int, radius: Size) -> Cutout {
  side = 2 * radius + 1
  saturated = @polarity.saturated(@scan.frame.white)
  var light = List.filled(side * side, F32(0)), unknown = List<Int>()
  for row in 0..side {
    if not @scan.frame.rows().has(y - radius + row) {
      for column in 0..side { unknown.push(row * side + column) }
      continue
    }

    pixels = @scan.row(y - radius + row)
    levels = @fog.row(y - radius + row)
    for column in 0..side {
      at = x - radius + column
      if 0 <= at < pixels.size and pixels[at] != saturated {
        light[row * side + column] = F32(@polarity.sign * (i32(pixels[at]) - i32(levels[at])))
      } else {
        unknown.push(row * side + column)
      }
    }
  }

  Cutout { light, unknown }
}

pub data Peak { x: Int, y: Int }

// Finds where the light in a box of this radius is at a local maximum, and more than `deviations`
// above the grain. It reads `radius` + 1 rows past `rows`. The sums are exact, so a peak doesn't
// depend on which band it's sought in.
pub fn Exposure.peaks(
  self,
  background: Background,
  rows: Span,
  radius: Size,
  deviations: F32,
) -> List<Peak> {
  // A box's sum then fits in an i32, so the loops that add it up can do without overflow checks.
  require radius <= stars.max_radius

  frame = @scan.frame
  var columns = List.filled(frame.width + 2 * radius, i32(0))
  for y in rows.start - 1 - radius..rows.start - 1 + radius {
    @add_light(y, 1, edit columns[radius..])
  }

  // These have a zero at each end, so that every pixel has eight neighbors.
  var above = List.filled(frame.width + 2, i32(0)), middle = copy above, below = copy above
  var found = List<Peak>()
  for y in rows.start - 2..rows.end {
    swap(edit above, edit middle)
    swap(edit middle, edit below)
    @add_light(y + 1 + radius, 1, edit columns[radius..])
    sum_across(columns, edit below[1..frame.width + 1])
    @add_light(y + 1 - radius, -1, edit columns[radius..])
    if y < rows.start { continue }

    for left in 0..frame.width by cell_side {
      noise = background.grain_at(left, y).clumped * F32(2 * radius + 1)
      threshold = (deviations * noise).to_int_clamped()
      sums = middle[left + 1..min(left + cell_side, frame.width) + 1]
      if largest(sums) <= threshold { continue }
      for at, sum in sums {
        x = left + at
        if sum > threshold and is_summit(above[x..], middle[x..], below[x..]) {
          found.push(Peak { x, y })
        }
      }
    }
  }

  found
}

// Of equal neighbors, the first in reading order wins.
fn is_summit(above: [i32], middle: [i32], below: [i32]) -> Bool {
  sum = middle[1]
  above[..3].all(other => other < sum)
    and middle[0] < sum
    and middle[2] <= sum
    and below[..3].all(other => other <= sum)
}

simd fn Exposure.add_light(self, y: Int, sign: i32, edit columns: [i32]) {
  if not @scan.frame.rows().has(y) { return }
  if sign == @polarity.sign {
    add_differences(@scan.row(y), @fog.row(y), edit columns)
  } else {
    add_differences(@fog.row(y), @scan.row(y), edit columns)
  }
}

simd fn add_differences(plus: [u16], minus: [u16], edit sums: [i32]) {
  require minus.size == plus.size, sums.size >= plus.size

  for x in 0..plus.size { sums[x] = sums[x] +% (i32(plus[x]) - i32(minus[x])) }
}

simd fn sum_across(columns: [i32], edit sums: [i32]) {
  sums.copy_from(columns[..sums.size])
  for shift in 1..=columns.size - sums.size {
    shifted = columns[shift..][..sums.size]
    for x in 0..sums.size { sums[x] = sums[x] +% shifted[x] }
  }
}

simd fn largest(sums: [i32]) -> i32 {
  var most = i32(0)
  for sum in sums { most = max(most, sum) }
  most
}
