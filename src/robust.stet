// Statistics that a minority of wild values, such as stars, can't move far.

// The lower median.
pub fn median(values: [i32]) -> i32 { nth(values, (values.size - 1) / 2) }

// What a sort would put at this index. Halving the range of values needs only counts, which vectors
// do quickly.
pub simd fn nth(values: [i32], index: Int) -> i32 {
  require 0 <= index < values.size < 1 << 31

  var low = values[0], high = values[0]
  for value in values {
    low = min(low, value)
    high = max(high, value)
  }

  while low < high {
    middle = i32((Int(low) + high) >> 1)
    var count = u32(0)
    for value in values { count += u32(value <= middle) }
    (low, high) = if count > index { (low, middle) } else { (middle + 1, high) }
  }

  low
}

// From the sizes of some samples of noise around zero, this is about four deviations. The 1 keeps
// it above zero where most samples round to nothing.
pub fn cutoff_for(sizes: [i32]) -> i32 {
  6 * (1 + if sizes.is_empty() { 0 } else { median(sizes) })
}

// Of the sizes that aren't beyond the cutoff, or 0 if there are none.
pub fn mean_square(sizes: [i32], cutoff: i32) -> F64 {
  var squares = 0, count = 0
  for size in sizes {
    squares += if size <= cutoff { Int(size) * size } else { 0 }
    count += Int(size <= cutoff)
  }

  F64(squares) / F64(max(count, 1))
}
