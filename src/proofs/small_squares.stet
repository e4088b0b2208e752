part of smudges

spec fn Search.can_judge_tile(self, view: View, left: Int) -> Bool {
  0 <= left
    and left % tile_width == 0
    and left / 2 <= @fours.stride
    and view.top >= 0
    and view.top % 8 == 0
    and (view.above is none or view.top > 0)
    and @pixels.are_for(1, view)
    and @pairs.are_for(2, view)
}

// Whether it carries the exact sums of the column before `left`, unless that was loud.
pub spec fn Sweep.is_at(self, view: View, left: Int) -> Bool {
  opaque

  left == 0 or @was_loud or every row in 0..area_side {
    if row > 0 or view.above is not none {
      @carried[row][31] == view.at(left - 1, row - 1) + view.at(left - 1, row)
    }
  }
}

// Whether the pixels and the pairs that end in a tile are protected, if they stand out.
spec fn is_tile_protected(view: View, left: Int, found: Areas) -> Bool {
  every row in 0..area_side {
    every x in 0..tile_width {
      (not view.stands_out(left + x, row, 1) or found.protects(left + x, view.top + row, 1))
        and (not view.stands_out(left + x - 1, row - 1, 2)
          or found.protects(left + x - 1, view.top + row - 1, 2))
    }
  }
}

pub spec fn are_small_ones_protected(view: View, left: Int, found: Areas) -> Bool {
  opaque

  view.is_protected_to(left, 1, found) and view.is_protected_to(left - 1, 2, found)
}

// Whether the quarters are as they were, but for a tile's blocks in its first `rows` rows.
spec fn has_blocks(
  quarters: [Quarter],
  earlier: [Quarter],
  stride: Int,
  view: View,
  left: Int,
  rows: Int,
) -> Bool {
  every row in 0..4 {
    every column in 0..stride + group {
      quarter(quarters, stride, row, column)
        == if row < rows and left / 2 <= column < left / 2 + half_group {
          view.here.total(2 * column, 2 * row, 2)
        } else {
          quarter(earlier, stride, row, column)
        }
    }
  }
}

spec fn pair_sum(sums: Leftover, before: Leftover, x: Int, y: Int) -> Int {
  require 0 <= x < tile_width, 0 <= y < area_side

  saturated(Int(sums[y][x]) + if x == 0 { before[y][tile_width - 1] } else { sums[y][x - 1] })
}

spec fn ExactRow.shows(self, view: View, left: Int, row: Int) -> Bool {
  every x in 0..tile_width {
    @own[x] == view.at(left + x, row) and (left + x == 0 or @moved[x] == view.at(left + x - 1, row))
  }
}

// Whether there's a bit for each pixel and pair that ends in a tile's first rows, and stands out.
spec fn are_noted(view: View, left: Int, rows: Int, pixels: u32, pairs: [u32; 2]) -> Bool {
  every row in 0..rows {
    every x in 0..tile_width {
      (not view.stands_out(left + x, row, 1) or has_bit(u64(pixels), x))
        and (not view.stands_out(left + x - 1, row - 1, 2) or has_bit(u64(pairs[min(row, 1)]), x))
    }
  }
}

spec fn surrounds_rows(found: Areas, across: Int, rows: Span) -> Bool {
  every down in rows.start.floor_div(8)..(rows.end + 7).floor_div(8) {
    found.surrounds(across, down)
  }
}
