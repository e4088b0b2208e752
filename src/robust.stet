// Statistics that a minority of wild values, such as stars, can't move far.
import ./scaling { eight_bit_step, is_eight_bit_step }

// The lower median.
pub fn median(values: [i32]) -> i32 { nth(values, (values.size - 1) / 2) }

// What a sort would put at this index. Halving the range of values needs only counts, which vectors
// do quickly.
pub simd fn nth(values: [i32], index: Int) -> i32 {
  require 0 <= index < values.size < 1 << 31

  var low = values[0], high = values[0]
  for value in values {
    low = min(low, value)
    high = max(high, value)
  }

  while low < high {
    middle = i32((Int(low) + high) >> 1)
    var count = u32(0)
    for value in values { count += u32(value <= middle) }
    (low, high) = if count > index { (low, middle) } else { (middle + 1, high) }
  }

  low
}

// From the sizes of some samples of noise around zero, this is about four deviations.
pub fn cutoff_for(sizes: [i32]) -> i32 {
  if sizes.is_empty() { return cutoff_from(0, () => 0) }
  cutoff_from(median(sizes), () => nth(sizes, (sizes.size - 1) * 4 / 5))
}

// Where most samples round to nothing, it still takes in a few gray levels. On a scan that was
// scaled up from 8 bits those are the old ones, which shows in the size that's `well_above` the
// median.
pub inline fn cutoff_from(median: i32, well_above: fn() -> i32) -> i32 {
  if median == 0 and is_eight_bit_step(well_above()) {
    4 * eight_bit_step
  } else {
    6 * (1 + median)
  }
}

// Of the sizes that aren't beyond the cutoff, or 0 if there are none.
pub fn mean_square(sizes: [i32], cutoff: i32) -> F64 {
  var squares = 0, count = 0
  for size in sizes {
    squares += if size <= cutoff { Int(size) * size } else { 0 }
    count += Int(size <= cutoff)
  }

  F64(squares) / F64(max(count, 1))
}
