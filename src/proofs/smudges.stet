part of smudges

spec fn are_thresholds(limits: [u32], background: Background, side: Int, down: Int) -> Bool {
  every across, limit in limits { is_threshold(limit, background, side, across, down) }
}

// Whether they're as the shelf at `top` left them.
spec fn Thresholds.are_at(self, top: Int, background: Background) -> Bool {
  @here.size > 0
    and are_thresholds(@here, background, @side, top / 64)
    and (top % 64 == 0 or are_thresholds(@above, background, @side, top / 64))
}

spec fn Thresholds.are_ready_for(self, top: Int, background: Background) -> Bool {
  0 <= top < 1 << 32
    and top % 8 == 0
    and 0 <= @side <= 16
    and (@here.size == 0 or (top > 0 and @are_at(top - 8, background)))
}

spec fn Thresholds.are_for(self, side: Int, view: View) -> Bool {
  are_thresholds(@here, view.background, side, view.top / 64)
    and (view.above is none or are_thresholds(@above, view.background, side, (view.top - 8) / 64))
}

spec fn surrounds_rows(found: Areas, across: Int, rows: Span) -> Bool {
  every down in rows.start.floor_div(8)..(rows.end + 7).floor_div(8) {
    found.surrounds(across, down)
  }
}

spec fn quarter(quarters: [Quarter], stride: Int, row: Int, column: Int) -> Int {
  start = if row == 0 {
    0
  } else if row == 1 {
    stride + 32
  } else if row == 2 {
    2 * (stride + 32)
  } else {
    3 * (stride + 32)
  }

  quarters.get(start + column) else 0
}

// Where the squares of some size start, when they're counted in steps of half their side.
spec fn start_of(count: Int, side: Int) -> Int {
  if side == 4 { 2 * count } else if side == 8 { 4 * count } else { 8 * count }
}

spec fn rows_of(side: Int) -> Int {
  if side == 4 { 4 } else if side == 8 { 2 } else if side == 16 { 1 } else { 0 }
}

// Whether the columns before `end` have this shelf's sums, and those from `clear` on are 0.
spec fn are_quarters(
  quarters: [Quarter],
  stride: Int,
  side: Int,
  here: Excess,
  end: Int,
  clear: Int,
) -> Bool {
  every row in 0..rows_of(side) {
    every column in 0..stride + group {
      (column >= end
          or quarter(quarters, stride, row, column)
            == here.total(start_of(column, side), start_of(row, side), side / 2))
        and (column < clear or quarter(quarters, stride, row, column) == 0)
    }
  }
}

// Whether these columns carry the lower halves of a shelf's last squares.
spec fn carries(carried: [Half], side: Int, excess: Excess, start: Int, end: Int) -> Bool {
  every column in start..end {
    carried.get(column) == excess.half(start_of(column, side), 8 - side / 2, side / 2)
  }
}

// Whether it's ready to judge a shelf's squares from column `first` on, once it has the quarters.
spec fn Tier.is_ready(self, side: Int, view: View, first: Int) -> Bool {
  (side == 4 or side == 8 or side == 16)
    and @stride % group == 0
    and start_of(@stride, side) > view.here.width
    and view.top >= 0
    and view.top % 8 == 0
    and @thresholds.are_for(side, view)
    and if view.above is some(above) {
      view.top > 0 and carries(@carried, side, above, first, @stride)
    }
}

spec fn Tier.can_judge(self, side: Int, view: View, first: Int) -> Bool {
  @is_ready(side, view, first)
    and are_quarters(@quarters, @stride, side, view.here, @stride + group, @stride + group)
}

spec fn Search.can_judge_tiers(self, view: View) -> Bool {
  @fours.can_judge(4, view, 0)
    and @eights.is_ready(8, view, 0)
    and @sixteens.is_ready(16, view, 0)
    and @eights.stride == @fours.stride / 2
    and @sixteens.stride == @eights.stride / 2
    and are_quarters(@eights.quarters, @eights.stride, 8, view.here, 0, @eights.stride)
    and are_quarters(@sixteens.quarters, @sixteens.stride, 16, view.here, 0, @sixteens.stride)
}

spec fn is_row_protected(view: View, side: Int, row: Int, first: Int, found: Areas) -> Bool {
  every column in first..first + group {
    (x, y) = (start_of(column, side), start_of(row - 1, side))
    if view.stands_out(x, y, side) { found.protects(x, view.top + y, side) }
  }
}

proof fn one_more_group(view: View, side: Int, first: Int, found: Areas, earlier: Areas) {
  require side == 4 or side == 8 or side == 16
  require found.keeps(earlier), view.is_protected_to(start_of(first, side), side, earlier)
  require every row in 0..rows_of(side) { is_row_protected(view, side, row, first, found) }
  claim view.is_protected_to(start_of(first + group, side), side, found)

  prove every y in -8..8 {
    every x in 0..start_of(first + group, side) {
      if view.stands_out(x, y, side) { found.protects(x, view.top + y, side) }
    }
  } by {
    spec column = if side == 4 { x / 2 } else if side == 8 { x / 4 } else { x / 8 }
    spec row = if side == 4 { (y + 2) / 2 } else if side == 8 { (y + 4) / 4 } else { 0 }
    prove x == start_of(column, side) and y == start_of(row - 1, side) and 0 <= row < rows_of(side)
  }
}

// Whether a tile of the model is the one that the excess was taken from.
pub spec fn agrees(view: View, scan: Window, left: Int, model: Tile) -> Bool {
  every row in 0..area_side {
    every x in 0..tile_width {
      view.here.at(left + x, row) == scan.excess(left + x, view.top + row, model[row][x])
    }
  }
}

// The same for a shelf's last row, which is row `y` of the plate, up to column `end`.
spec fn ends_with(excess: Excess, scan: Window, y: Int, model: [u16], end: Int) -> Bool {
  excess.width == scan.frame.width and every x in 0..end {
    excess.at(x, 7) == scan.excess(x, y, model.get(tile_width + x) else 0)
  }
}

spec fn are_clear(quarters: [Quarter], stride: Int, side: Int, clear: Int) -> Bool {
  every row in 0..rows_of(side) {
    every column in clear..stride + group { quarter(quarters, stride, row, column) == 0 }
  }
}

spec fn Search.fits(self, width: Int) -> Bool {
  @fours.stride % 128 == 0
    and 2 * @fours.stride > width
    and @eights.stride == @fours.stride / 2
    and @sixteens.stride == @eights.stride / 2
    and @pixels.side == 1
    and @pairs.side == 2
    and @fours.thresholds.side == 4
    and @eights.thresholds.side == 8
    and @sixteens.thresholds.side == 16
    and are_clear(@fours.quarters, @fours.stride, 4, 16 * (width / 32 + 1))
    and are_clear(@eights.quarters, @eights.stride, 8, @eights.stride)
    and are_clear(@sixteens.quarters, @sixteens.stride, 16, @sixteens.stride)
}

spec fn Search.has_thresholds(self, top: Int, background: Background) -> Bool {
  @pixels.are_at(top, background)
    and @pairs.are_at(top, background)
    and @fours.thresholds.are_at(top, background)
    and @eights.thresholds.are_at(top, background)
    and @sixteens.thresholds.are_at(top, background)
}

// Whether no shelf has been started.
pub spec fn Search.is_new(self, width: Int) -> Bool {
  opaque

  @fits(width)
    and @pixels.here.size == 0
    and @pairs.here.size == 0
    and @fours.thresholds.here.size == 0
    and @eights.thresholds.here.size == 0
    and @sixteens.thresholds.here.size == 0
}

// Whether it carries all that the next shelf needs of this one.
pub spec fn Search.has_finished(self, view: View, scan: Window) -> Bool {
  opaque

  @fits(scan.frame.width)
    and view.top >= 0
    and @has_thresholds(view.top, view.background)
    and ends_with(view.here, scan, view.top + 7, @model_above, scan.frame.width)
    and carries(@fours.carried, 4, view.here, 0, @fours.stride)
    and carries(@eights.carried, 8, view.here, 0, @eights.stride)
    and carries(@sixteens.carried, 16, view.here, 0, @sixteens.stride)
}

pub spec fn Search.is_after(self, previous: View?, scan: Window) -> Bool {
  if previous is some(last) { @has_finished(last, scan) } else { @is_new(scan.frame.width) }
}

pub proof fn sliding_keeps_the_search(search: Search, view: View, before: Window, after: Window) {
  require search.has_finished(view, before), after.follows(before)
  require before.covers(view.top, view.top + 8), after.covers(view.top, view.top + 8)
  claim search.has_finished(view, after)
}

// What stays the same along a shelf.
spec fn Search.is_started(self, view: View, scan: Window) -> Bool {
  view.here.width == scan.frame.width
    and @fits(scan.frame.width)
    and @has_thresholds(view.top, view.background)
    and @pixels.are_for(1, view)
    and @pairs.are_for(2, view)
    and @fours.is_ready(4, view, 0)
    and @eights.is_ready(8, view, 0)
    and @sixteens.is_ready(16, view, 0)
    and if view.above is some(above) {
      ends_with(above, scan, view.top - 1, @model_above, scan.frame.width)
    }
}

// Whether the tiles left of column `left` have been judged, and those left of `subtracted`
// subtracted.
pub spec fn Search.has_swept(self, view: View, scan: Window, left: Int, subtracted: Int) -> Bool {
  opaque

  @is_started(view, scan)
    and ends_with(view.here, scan, view.top + 7, @model_below, subtracted)
    and are_quarters(@fours.quarters, @fours.stride, 4, view.here, left / 2, @fours.stride + group)
}

// Whether it carries the exact sums of the column before `left`, unless that was loud.
pub spec fn Sweep.is_at(self, view: View, left: Int) -> Bool {
  opaque

  left == 0 or @was_loud or every row in 0..area_side {
    if row > 0 or view.above is not none {
      @carried[row][31] == view.at(left - 1, row - 1) + view.at(left - 1, row)
    }
  }
}

pub spec fn TileLight.shows(self, view: View, left: Int) -> Bool {
  (every row in 0..area_side {
    every x in 0..tile_width {
      @leftover[row][x] == saturated(view.here.at(left + x, row))
        and @lowest[x] <= @leftover[row][x] <= @highest[x]
    }
  })
    and if view.above is not none {
      every x in 0..tile_width { @above[x] == saturated(view.at(left + x, -1)) }
    }
}

// Whether the pixels and the pairs that end in a tile are protected, if they stand out.
spec fn is_tile_protected(view: View, left: Int, found: Areas) -> Bool {
  every row in 0..area_side {
    every x in 0..tile_width {
      (not view.stands_out(left + x, row, 1) or found.protects(left + x, view.top + row, 1))
        and (not view.stands_out(left + x - 1, row - 1, 2)
          or found.protects(left + x - 1, view.top + row - 1, 2))
    }
  }
}

pub spec fn are_small_ones_protected(view: View, left: Int, found: Areas) -> Bool {
  opaque

  view.is_protected_to(left, 1, found) and view.is_protected_to(left - 1, 2, found)
}

// Whether the quarters are as they were, but for a tile's blocks in its first `rows` rows.
spec fn has_blocks(
  quarters: [Quarter],
  earlier: [Quarter],
  stride: Int,
  view: View,
  left: Int,
  rows: Int,
) -> Bool {
  every row in 0..4 {
    every column in 0..stride + group {
      quarter(quarters, stride, row, column)
        == if row < rows and left / 2 <= column < left / 2 + half_group {
          view.here.total(2 * column, 2 * row, 2)
        } else {
          quarter(earlier, stride, row, column)
        }
    }
  }
}

spec fn Search.can_judge_tile(self, view: View, left: Int) -> Bool {
  0 <= left
    and left % tile_width == 0
    and left / 2 <= @fours.stride
    and view.top >= 0
    and view.top % 8 == 0
    and (view.above is none or view.top > 0)
    and @pixels.are_for(1, view)
    and @pairs.are_for(2, view)
}

spec fn ExactRow.shows(self, view: View, left: Int, row: Int) -> Bool {
  every x in 0..tile_width {
    @own[x] == view.at(left + x, row) and (left + x == 0 or @moved[x] == view.at(left + x - 1, row))
  }
}

// Whether there's a bit for each pixel and pair that ends in a tile's first rows, and stands out.
spec fn are_noted(view: View, left: Int, rows: Int, pixels: u32, pairs: [u32; 2]) -> Bool {
  every row in 0..rows {
    every x in 0..tile_width {
      (not view.stands_out(left + x, row, 1) or has_bit(u64(pixels), x))
        and (not view.stands_out(left + x - 1, row - 1, 2) or has_bit(u64(pairs[min(row, 1)]), x))
    }
  }
}

pub spec fn Sweep.is_over(self, scan: Window) -> Bool {
  @held.end - @held.start <= 9
    and (@held.end - @held.start < 9 or @held.start == @top - 1)
    and every row in 0..9 {
      (@held.start <= @top - 1 + row < @held.end)
          == (scan.rows.start <= @top - 1 + row < scan.rows.end)
        and if @held.start <= @top - 1 + row < @held.end {
          every x in 0..scan.frame.width {
            pixel_at(@rows[row], 2 * x, 65535) == scan.gray(x, @top - 1 + row)
          }
        }
    }
}

pub spec fn TileLight.is_of(self, scan: Window, left: Int, top: Int, model: Tile) -> Bool {
  every y in 0..area_side {
    every x in 0..tile_width {
      @leftover[y][x] == saturated(scan.excess(left + x, top + y, model[y][x]))
        and @lowest[x] <= @leftover[y][x] <= @highest[x]
    }
  }
}

spec fn pair_sum(sums: Leftover, before: Leftover, x: Int, y: Int) -> Int {
  require 0 <= x < tile_width, 0 <= y < area_side

  saturated(Int(sums[y][x]) + if x == 0 { before[y][tile_width - 1] } else { sums[y][x - 1] })
}
