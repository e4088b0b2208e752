// What it means for a square of pixels to stand out from the fog and the stars. The search for
// smudges is proved against this. Apart from `threshold`, none of it is ever run.
part proofs/squares

import ./areas { Areas }
import ./background { Background }
import ./fog

const deviations: F32 = 5.0

// The largest sum that grain can excuse, for squares whose top left pixel is in this cell of the
// fog.
pub fn threshold(background: Background, side: Int, across: Int, down: Int) -> u32? {
  grain = background.grain_at(across * fog.cell_side, down * fog.cell_side)
  noise = if side == 1 {
    grain.pixel
  } else {
    grain.summed * F32(side) * background.clumps.square_gain(side)
  }

  // The model is rounded to whole gray levels, which alone can leave half of one in each pixel.
  u32.of(try (deviations * noise + F32(side * side) / 2.0).to_int())
}

// The scan less the model, in the eight rows of a shelf. It's 0 off the plate.
pub spec data Excess { width: Int, rows: List<List<Int>> }

pub spec fn Excess.at(self, x: Int, row: Int) -> Int {
  if x >= @width { 0 } else { @rows.get(row)?.get(x) else 0 }
}

// The sum of a square that's inside the shelf, and whose side is a power of two.
pub spec fn Excess.total(self, x: Int, row: Int, side: Int) -> Int {
  decreases max(side, 0)
  claim if x >= @width { result == 0 }

  if side <= 1 { return @at(x, row) }
  step = side / 2
  @total(x, row, step)
    + @total(x + step, row, step)
    + @total(x, row + step, step)
    + @total(x + step, row + step, step)
}

// The sum of two such squares, side by side.
pub spec fn Excess.half(self, x: Int, row: Int, step: Int) -> Int {
  @total(x, row, step) + @total(x + step, row, step)
}

// The shelf at `top` as the search sees it, with the one above unless it's the search's first.
pub spec data View { top: Int, here: Excess, above: Excess?, background: Background }

// The sum of a square that ends in the shelf. If `row` is negative, its upper half is in the one
// above.
pub spec fn View.sum(self, x: Int, row: Int, side: Int) -> Int {
  if side == 1 { return @here.at(x, row) }
  step = side / 2
  upper = if row >= 0 {
    @here.half(x, row, step)
  } else if @above is some(above) {
    above.half(x, row + 8, step)
  } else {
    0
  }

  upper + @here.half(x, row + step, step)
}

// Squares overlap by half, and each is judged in the shelf where it ends.
pub spec fn View.has_square(self, x: Int, row: Int, side: Int) -> Bool {
  is_aligned = match side {
    1 | 2 => true
    4 => x % 2 == 0 and row % 2 == 0
    8 => x % 4 == 0 and row % 4 == 0
    16 => x % 8 == 0 and row % 8 == 0
    else => false
  }

  is_aligned and 0 <= x < @here.width and 0 < row + side <= 8 and (row >= 0 or @above is not none)
}

pub spec fn is_threshold(
  limit: Int,
  background: Background,
  side: Int,
  across: Int,
  down: Int,
) -> Bool {
  opaque

  0 <= side <= 16
    and 0 <= across < 1 << 32
    and 0 <= down < 1 << 32
    and threshold(background, side, across, down) is some(found)
    and found == limit
}

// Whether a sum is one that grain can excuse.
pub spec fn View.is_quiet(self, x: Int, row: Int, side: Int) -> Bool {
  any limit in 0..1 << 32 {
    is_threshold(limit, @background, side, x / 64, (@top + row) / 64)
      and @sum(x, row, side).abs() <= limit
  }
}

pub spec fn View.stands_out(self, x: Int, row: Int, side: Int) -> Bool {
  opaque

  @has_square(x, row, side) and not @is_quiet(x, row, side)
}

// Whether the views are of one shelf after another, each with the excess of the one before it.
spec fn are_in_turn(views: [View]) -> Bool {
  every at, view in views {
    view.top == views[0].top + 8 * at
      and if at == 0 { view.above is none } else { view.above == views[at - 1].here }
  }
}

// Whether they run from two shelves above this one, or the plate's top, to two below it.
pub spec fn reach_around(views: [View], top: Int) -> Bool {
  views.size > 0
    and are_in_turn(views)
    and views[0].top % 8 == 0
    and 0 <= views[0].top <= max(top - 16, 0)
    and views[views.size - 1].top >= top + 16
}

// Whether the 8 pixels from `area` on have one that's at most 8 from a pixel of the square's side.
spec fn is_beside(area: Int, start: Int, side: Int) -> Bool {
  start - 8 <= area + 7 and area <= start + side - 1 + 8
}

// The promise that packing makes for the shelf at `top`: the search has passed all around it, and
// each of its areas that's touched by a square that stands out, or is next to one that is, is fine.
pub spec fn is_fine_where_needed(are_fine: [Bool], top: Int, views: [View]) -> Bool {
  opaque

  reach_around(views, top) and every view in views { view.is_heeded(are_fine, top) }
}

spec fn View.is_heeded(self, are_fine: [Bool], top: Int) -> Bool {
  every side in 1..=16 {
    every row in -8..8 {
      every x in 0..@here.width {
        every across, is_fine in are_fine {
          if @stands_out(x, row, side)
              and is_beside(8 * across, x, side)
              and is_beside(top, @top + row, side) {
            is_fine
          }
        }
      }
    }
  }
}

// No square that matters to a shelf is missing from the views around it.
pub proof fn every_square_beside_a_shelf_is_seen(
  views: [View],
  top: Int,
  x: Int,
  y: Int,
  side: Int,
) {
  spec step = max(side / 2, 1)

  require reach_around(views, top), top % 8 == 0, is_beside(top, y, side)
  require side == 1 or side == 2 or side == 4 or side == 8 or side == 16
  require 0 <= x, 0 <= y, x % step == 0, y % step == 0, every view in views { x < view.here.width }

  claim any view in views { view.has_square(x, y - view.top, side) }

  spec at = (y + side - 1 - views[0].top) / 8
  prove 0 <= at < views.size and views[at].has_square(x, y - views[at].top, side)
}
