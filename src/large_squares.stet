// The search in squares of 4, 8 and 16 pixels, which comes at the end of each shelf. Each size is a
// tier, which adds up the sums of the size below.
part of smudges

// The sum of two quarters, side by side.
type Half = i32 where -2 * max_quarter <= it <= 2 * max_quarter

// The squares of one size. `quarters` has the rows of their quarters that end in this shelf, and
// `carried` sums each two in the row before those. A square that stands out is protected as if it
// were `extra_columns` wider on each side.
type Tier {
  thresholds: Thresholds,
  extra_columns: Size,
  stride: Size,
  quarters: List<Quarter>,
  carried: List<Half>,
}

fn Tier.new(side: Int, width: Side, extra_columns: Size) -> Tier {
  stride = padded(width) / (side / 2)
  Tier {
    thresholds: Thresholds { side },
    extra_columns,
    stride,
    quarters: List.filled((stride + group) * (2 * area_side / side), Quarter(0)),
    carried: List.filled(stride, Half(0)),
  }
}

// Among wide clumps, a patch at three times the grain stands out only in the widest squares that it
// fills, and grain can hide the one at its corner. So those protect more columns on each side. The
// rows that they may protect are bound by `context_rows`.
//
// No formula gives 4.3, so treat it as found by trial, on patches of 40 pixels. It adds one area
// from a gain of 5.3, which is about a square of 6 or a Gaussian of 4, and two for the widest
// clumps, whose gains are 6.4 and more.
fn extra_columns_for(clumps: Clumps) -> Size {
  area_side * (clumps.square_gain(widest_square) - 4.3).to_int_clamped(0, 2)
}

simd fn Search.judge_tiers(edit self, top: Int, edit found: Areas, view: ProofOnly<View>) {
  proved require @can_judge_tiers(view), top == view.top
  claim found.keeps(old found)
  claim view.is_protected_to(view.here.width, 4, found)
    and carries(@fours.carried, 4, view.here, 0, @fours.stride)
  claim view.is_protected_to(view.here.width, 8, found)
    and carries(@eights.carried, 8, view.here, 0, @eights.stride)
  claim view.is_protected_to(view.here.width, 16, found)
    and carries(@sixteens.carried, 16, view.here, 0, @sixteens.stride)
  claim are_quarters(@eights.quarters, @eights.stride, 8, view.here, 0, @eights.stride)
  claim are_quarters(@sixteens.quarters, @sixteens.stride, 16, view.here, 0, @sixteens.stride)

  simd512.enable()
  var no_quarters = List<Quarter>()
  @fours.judge(4, top, edit found, edit @eights.quarters, view)
  @eights.judge(8, top, edit found, edit @sixteens.quarters, view)
  @sixteens.judge(widest_square, top, edit found, edit no_quarters, view)
}

// The squares that don't overlap are the quarters of the next size, and their sums go in `next`.
inline fn Tier.judge(
  edit self,
  side: Int,
  top: Int,
  edit found: Areas,
  edit next: [Quarter],
  view: ProofOnly<View>,
) {
  proved require @can_judge(side, view, 0), top == view.top
  proved require are_quarters(next, @stride / 2, 2 * side, view.here, 0, @stride / 2)
  claim found.keeps(old found) and view.is_protected_to(view.here.width, side, found)
  claim carries(@carried, side, view.here, 0, @stride)
  claim are_quarters(next, @stride / 2, 2 * side, view.here, @stride / 2 + group, @stride / 2)

  for first in 0..@stride by group {
    spec earlier = found
    @judge_group(first, side, top, edit found, edit next, view)
    proof one_more_group(view, side, first, found, earlier)
  }
}

inline fn Tier.judge_group(
  edit self,
  first: Size,
  side: Int,
  top: Int,
  edit found: Areas,
  edit next: [Quarter],
  view: ProofOnly<View>,
) {
  proved require @can_judge(side, view, first), top == view.top, first % group == 0, first < @stride
  proved require are_quarters(next, @stride / 2, 2 * side, view.here, first / 2, @stride / 2)
  claim found.keeps(old found)
  claim every row in 0..rows_of(side) { is_row_protected(view, side, row, first, found) }
  claim carries(@carried, side, view.here, first, first + group)
  claim every column in 0..@stride {
    first <= column < first + group or @carried.get(column) == (old @carried).get(column)
  }

  claim are_quarters(next, @stride / 2, 2 * side, view.here, first / 2 + half_group, @stride / 2)

  step = side / 2
  limits_above = limits_for(@thresholds.above, first, step)
  limits_here = limits_for(@thresholds.here, first, step)
  edit carried = @carried[first..][..group]
  var upper: [Half; group] = [0; group]
  for x in 0..group { upper[x] = carried[x] }

  for row in 0..area_side / step {
    invariant row <= rows_of(side) and found.keeps(old found)
    invariant every done in 0..row { is_row_protected(view, side, done, first, found) }
    invariant every x in 0..group {
      if row > 0 {
        upper[x] == view.here.half(start_of(first + x, side), start_of(row - 1, side), step)
      } else if view.above is some(above) {
        upper[x] == above.half(start_of(first + x, side), 8 - step, step)
      }
    }

    invariant are_quarters(next, @stride / 2, 2 * side, view.here, first / 2, @stride / 2)
    invariant every done in 0..row / 2 {
      every x in first / 2..first / 2 + half_group {
        quarter(next, @stride / 2, done, x)
          == view.here.total(start_of(x, 2 * side), start_of(done, 2 * side), side)
      }
    }

    quarters = @quarters[row * (@stride + group) + first..][..group + 1]
    prove row < rows_of(side)
    prove every x in 0..group + 1 { quarters[x] == quarter(@quarters, @stride, row, first + x) }

    var lower: [Half; group] = [0; group], sums = [i32(0); group]
    for x in 0..group { lower[x] = quarters[x] + quarters[x + 1] }
    prove every x in 0..group {
      lower[x] == view.here.half(start_of(first + x, side), start_of(row, side), step)
    }

    for x in 0..group { sums[x] = upper[x] + lower[x] }
    prove every x in 0..group {
      if row > 0 or view.above is not none {
        sums[x] == view.sum(start_of(first + x, side), start_of(row - 1, side), side)
      }
    }

    upper = copy lower

    limits = if row == 0 { limits_above } else { limits_here }
    loud = masks.bitmask_x32(x => sums[x].abs() > limits[x])
    prove every x in 0..group {
      if view.stands_out(start_of(first + x, side), start_of(row - 1, side), side) {
        has_bit(u64(loud), x) and top + start_of(row - 1, side) >= 0
      }
    } by {
      squares.within_a_threshold(
        view,
        start_of(first + x, side),
        start_of(row - 1, side),
        side,
        limits[x],
      )
    }

    if loud != 0 {
      protect_squares(loud, first * step, top + (row - 1) * step, side, @extra_columns, edit found)
    }

    if row % 2 == 1 {
      var even = [i32(0); half_group]
      for x in 0..half_group { even[x] = sums[2 * x] }
      prove every x in 0..half_group {
        even[x]
          == view.here.total(start_of(first / 2 + x, 2 * side), start_of(row / 2, 2 * side), side)
      }

      put(even, row / 2, first / 2, @stride / 2, edit next)
    }
  }

  for x in 0..group { carried[x] = upper[x] }
}

inline fn limits_for(thresholds: [u32], first: Int, step: Int) -> [u32; group] {
  proved require first % group == 0, first >= 0, step == 2 or step == 4 or step == 8
  claim every x in 0..group {
    thresholds.get(start_of(first + x, 2 * step) / 64) == result[x]
  }

  per_cell = cell_side / step
  cells = thresholds[first / per_cell..][..group / per_cell]
  var limits = [u32(0); group]
  for x in 0..group { limits[x] = cells[x / per_cell] }
  limits
}

// Protects each run of the squares that have a bit.
fn protect_squares(
  loud: u32,
  left: Int,
  top: Int,
  side: Int,
  extra_columns: Size,
  edit found: Areas,
) {
  spec is_valid = left >= 0 and top >= 0 and (side == 4 or side == 8 or side == 16)
  claim found.keeps(old found)
  claim if is_valid {
    every bit in 0..32 {
      if has_bit(u64(loud), bit) { found.protects(left + start_of(bit, side), top, side) }
    }
  }

  if top < 0 { return }
  var rest = u64(loud)
  while rest != 0 {
    invariant found.keeps(old found) and rest < 1 << 32
    invariant if is_valid {
      every bit in 0..32 {
        if has_bit(u64(loud), bit) {
          has_bit(rest, bit) or found.protects(left + start_of(bit, side), top, side)
        }
      }
    }

    first = masks.first_set_bit(rest) % group
    end = first + masks.first_set_bit(~(rest >> first)) % 64
    columns = Span { start: left + first * (side / 2), end: left + (end + 1) * (side / 2) }
    found.protect(columns.widened(extra_columns), Span { start: top, end: top + side })
    rest = rest >> end << end
    prove every bit in first..end {
      if is_valid { found.protects(left + start_of(bit, side), top, side) }
    }
  }
}

// A row of quarters runs on for a group past `stride`.
inline fn put(
  sums: [i32; half_group],
  row: Int,
  column: Int,
  stride: Size,
  edit quarters: [Quarter],
) {
  claim if 0 <= row < 4 and 0 <= column <= stride {
    every y in 0..4 {
      every x in 0..stride + group {
        quarter(quarters, stride, y, x)
          == if y == row and column <= x < column + half_group {
            Int(sums[x - column])
          } else {
            quarter(old quarters, stride, y, x)
          }
      }
    }
  }

  edit own = quarters[row * (stride + group) + column..][..half_group]
  for x in 0..half_group { own[x] = sums[x] }
}
