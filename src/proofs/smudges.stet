part of smudges

spec fn are_thresholds(limits: [u32], background: Background, side: Int, down: Int) -> Bool {
  every across, limit in limits { is_threshold(limit, background, side, across, down) }
}

// Whether they're as the shelf at `top` left them.
spec fn Thresholds.are_at(self, top: Int, background: Background) -> Bool {
  @here.size > 0
    and are_thresholds(@here, background, @side, top / 64)
    and (top % 64 == 0 or are_thresholds(@above, background, @side, top / 64))
}

spec fn Thresholds.are_ready_for(self, top: Int, background: Background) -> Bool {
  0 <= top < 1 << 32
    and top % 8 == 0
    and 0 <= @side <= 16
    and (@here.size == 0 or (top > 0 and @are_at(top - 8, background)))
}

spec fn Thresholds.are_for(self, side: Int, view: View) -> Bool {
  are_thresholds(@here, view.background, side, view.top / 64)
    and (view.above is none or are_thresholds(@above, view.background, side, (view.top - 8) / 64))
}

// Whether a tile of the model is the one that the excess was taken from.
pub spec fn agrees(view: View, scan: Window, left: Int, model: Tile) -> Bool {
  every row in 0..area_side {
    every x in 0..tile_width {
      view.here.at(left + x, row) == scan.excess(left + x, view.top + row, model[row][x])
    }
  }
}

// The same for a shelf's last row, which is row `y` of the plate, up to column `end`.
spec fn ends_with(excess: Excess, scan: Window, y: Int, model: [u16], end: Int) -> Bool {
  excess.width == scan.frame.width and every x in 0..end {
    excess.at(x, 7) == scan.excess(x, y, model.get(tile_width + x) else 0)
  }
}

spec fn Search.fits(self, width: Int) -> Bool {
  @fours.stride % 128 == 0
    and 2 * @fours.stride > width
    and @eights.stride == @fours.stride / 2
    and @sixteens.stride == @eights.stride / 2
    and @pixels.side == 1
    and @pairs.side == 2
    and @fours.thresholds.side == 4
    and @eights.thresholds.side == 8
    and @sixteens.thresholds.side == 16
    and are_clear(@fours.quarters, @fours.stride, 4, 16 * (width / 32 + 1))
    and are_clear(@eights.quarters, @eights.stride, 8, @eights.stride)
    and are_clear(@sixteens.quarters, @sixteens.stride, 16, @sixteens.stride)
}

spec fn Search.has_thresholds(self, top: Int, background: Background) -> Bool {
  @pixels.are_at(top, background)
    and @pairs.are_at(top, background)
    and @fours.thresholds.are_at(top, background)
    and @eights.thresholds.are_at(top, background)
    and @sixteens.thresholds.are_at(top, background)
}

// Whether no shelf has been started.
pub spec fn Search.is_new(self, width: Int) -> Bool {
  opaque

  @fits(width)
    and @pixels.here.size == 0
    and @pairs.here.size == 0
    and @fours.thresholds.here.size == 0
    and @eights.thresholds.here.size == 0
    and @sixteens.thresholds.here.size == 0
}

// Whether it carries all that the next shelf needs of this one.
pub spec fn Search.has_finished(self, view: View, scan: Window) -> Bool {
  opaque

  @fits(scan.frame.width)
    and view.top >= 0
    and @has_thresholds(view.top, view.background)
    and ends_with(view.here, scan, view.top + 7, @model_above, scan.frame.width)
    and carries(@fours.carried, 4, view.here, 0, @fours.stride)
    and carries(@eights.carried, 8, view.here, 0, @eights.stride)
    and carries(@sixteens.carried, 16, view.here, 0, @sixteens.stride)
}

pub spec fn Search.is_after(self, previous: View?, scan: Window) -> Bool {
  if previous is some(last) { @has_finished(last, scan) } else { @is_new(scan.frame.width) }
}

pub proof fn sliding_keeps_the_search(search: Search, view: View, before: Window, after: Window) {
  require search.has_finished(view, before), after.follows(before)
  require before.covers(view.top, view.top + 8), after.covers(view.top, view.top + 8)
  claim search.has_finished(view, after)
}

// What stays the same along a shelf.
spec fn Search.is_started(self, view: View, scan: Window) -> Bool {
  view.here.width == scan.frame.width
    and @fits(scan.frame.width)
    and @has_thresholds(view.top, view.background)
    and @pixels.are_for(1, view)
    and @pairs.are_for(2, view)
    and @fours.is_ready(4, view, 0)
    and @eights.is_ready(8, view, 0)
    and @sixteens.is_ready(16, view, 0)
    and if view.above is some(above) {
      ends_with(above, scan, view.top - 1, @model_above, scan.frame.width)
    }
}

// Whether the tiles left of column `left` have been judged, and those left of `subtracted`
// subtracted.
pub spec fn Search.has_swept(self, view: View, scan: Window, left: Int, subtracted: Int) -> Bool {
  opaque

  @is_started(view, scan)
    and ends_with(view.here, scan, view.top + 7, @model_below, subtracted)
    and are_quarters(@fours.quarters, @fours.stride, 4, view.here, left / 2, @fours.stride + group)
}

pub spec fn TileLight.shows(self, view: View, left: Int) -> Bool {
  (every row in 0..area_side {
    every x in 0..tile_width {
      @leftover[row][x] == saturated(view.here.at(left + x, row))
        and @lowest[x] <= @leftover[row][x] <= @highest[x]
    }
  })
    and if view.above is not none {
      every x in 0..tile_width { @above[x] == saturated(view.at(left + x, -1)) }
    }
}

pub spec fn Sweep.is_over(self, scan: Window) -> Bool {
  @held.end - @held.start <= 9
    and (@held.end - @held.start < 9 or @held.start == @top - 1)
    and every row in 0..9 {
      (@held.start <= @top - 1 + row < @held.end)
          == (scan.rows.start <= @top - 1 + row < scan.rows.end)
        and if @held.start <= @top - 1 + row < @held.end {
          every x in 0..scan.frame.width {
            pixel_at(@rows[row], 2 * x, 65535) == scan.gray(x, @top - 1 + row)
          }
        }
    }
}

pub spec fn TileLight.is_of(self, scan: Window, left: Int, top: Int, model: Tile) -> Bool {
  every y in 0..area_side {
    every x in 0..tile_width {
      @leftover[y][x] == saturated(scan.excess(left + x, top + y, model[y][x]))
        and @lowest[x] <= @leftover[y][x] <= @highest[x]
    }
  }
}
