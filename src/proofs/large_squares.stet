part of smudges

spec fn quarter(quarters: [Quarter], stride: Int, row: Int, column: Int) -> Int {
  start = if row == 0 {
    0
  } else if row == 1 {
    stride + 32
  } else if row == 2 {
    2 * (stride + 32)
  } else {
    3 * (stride + 32)
  }

  quarters.get(start + column) else 0
}

// Where the squares of some size start, when they're counted in steps of half their side.
spec fn start_of(count: Int, side: Int) -> Int {
  if side == 4 { 2 * count } else if side == 8 { 4 * count } else { 8 * count }
}

spec fn rows_of(side: Int) -> Int {
  if side == 4 { 4 } else if side == 8 { 2 } else if side == 16 { 1 } else { 0 }
}

// Whether the columns before `end` have this shelf's sums, and those from `clear` on are 0.
spec fn are_quarters(
  quarters: [Quarter],
  stride: Int,
  side: Int,
  here: Excess,
  end: Int,
  clear: Int,
) -> Bool {
  every row in 0..rows_of(side) {
    every column in 0..stride + group {
      (column >= end
          or quarter(quarters, stride, row, column)
            == here.total(start_of(column, side), start_of(row, side), side / 2))
        and (column < clear or quarter(quarters, stride, row, column) == 0)
    }
  }
}

spec fn are_clear(quarters: [Quarter], stride: Int, side: Int, clear: Int) -> Bool {
  every row in 0..rows_of(side) {
    every column in clear..stride + group { quarter(quarters, stride, row, column) == 0 }
  }
}

// Whether these columns carry the lower halves of a shelf's last squares.
spec fn carries(carried: [Half], side: Int, excess: Excess, start: Int, end: Int) -> Bool {
  every column in start..end {
    carried.get(column) == excess.half(start_of(column, side), 8 - side / 2, side / 2)
  }
}

// Whether it's ready to judge a shelf's squares from column `first` on, once it has the quarters.
spec fn Tier.is_ready(self, side: Int, view: View, first: Int) -> Bool {
  (side == 4 or side == 8 or side == 16)
    and @stride % group == 0
    and start_of(@stride, side) > view.here.width
    and view.top >= 0
    and view.top % 8 == 0
    and @thresholds.are_for(side, view)
    and if view.above is some(above) {
      view.top > 0 and carries(@carried, side, above, first, @stride)
    }
}

spec fn Tier.can_judge(self, side: Int, view: View, first: Int) -> Bool {
  @is_ready(side, view, first)
    and are_quarters(@quarters, @stride, side, view.here, @stride + group, @stride + group)
}

spec fn Search.can_judge_tiers(self, view: View) -> Bool {
  @fours.can_judge(4, view, 0)
    and @eights.is_ready(8, view, 0)
    and @sixteens.is_ready(16, view, 0)
    and @eights.stride == @fours.stride / 2
    and @sixteens.stride == @eights.stride / 2
    and are_quarters(@eights.quarters, @eights.stride, 8, view.here, 0, @eights.stride)
    and are_quarters(@sixteens.quarters, @sixteens.stride, 16, view.here, 0, @sixteens.stride)
}

spec fn is_row_protected(view: View, side: Int, row: Int, first: Int, found: Areas) -> Bool {
  every column in first..first + group {
    (x, y) = (start_of(column, side), start_of(row - 1, side))
    if view.stands_out(x, y, side) { found.protects(x, view.top + y, side) }
  }
}

proof fn one_more_group(view: View, side: Int, first: Int, found: Areas, earlier: Areas) {
  require side == 4 or side == 8 or side == 16
  require found.keeps(earlier), view.is_protected_to(start_of(first, side), side, earlier)
  require every row in 0..rows_of(side) { is_row_protected(view, side, row, first, found) }
  claim view.is_protected_to(start_of(first + group, side), side, found)

  prove every y in -8..8 {
    every x in 0..start_of(first + group, side) {
      if view.stands_out(x, y, side) { found.protects(x, view.top + y, side) }
    }
  } by {
    spec column = if side == 4 { x / 2 } else if side == 8 { x / 4 } else { x / 8 }
    spec row = if side == 4 { (y + 2) / 2 } else if side == 8 { (y + 4) / 4 } else { 0 }
    prove x == start_of(column, side) and y == start_of(row - 1, side) and 0 <= row < rows_of(side)
  }
}
