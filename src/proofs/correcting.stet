part of correcting

// Whether the shelf at `top` is the next to be added, and the two before it are drafted.
pub spec fn Corrector.is_at(self, top: Int, scan: Window, model: Model) -> Bool {
  first = max(top - context_rows, @rows.start)
  top % 8 == 0
    and @rows.start % 8 == 0
    and 0 <= @rows.start <= @rows.end <= scan.frame.height
    and (every shelf in @assigned.shelves { shelf.size == (scan.frame.width + 7) / 8 })
    and @unsettled.size == max(min(top, @rows.end) - first + 7, 0) / 8
    and every at, draft in @unsettled.items() {
      draft.top == first + 8 * at
        and scan.covers(draft.top, draft.top + area_side)
        and draft.is_rounded_to(scan.frame.width, scan, model, @limits.coarse)
    }
}

pub proof fn sliding_keeps_the_drafts(
  corrector: Corrector,
  top: Int,
  before: Window,
  after: Window,
  model: Model,
) {
  require corrector.is_at(top, before, model), after.follows(before)
  require before.rows.end <= after.rows.end <= after.frame.height
  require after.rows.start <= max(max(top, corrector.rows.start) - context_rows, 0)
  claim corrector.is_at(top, after, model)
}

// Whether an area that's left of column `end` is too large unless the shortcut suits all its
// pixels.
spec fn Draft.is_rounded_to(self, end: Int, scan: Window, model: Model, limit: u16) -> Bool {
  every row in 0..area_side {
    every x in 0..end {
      if @too_large.get(x / 8) == 0 {
        reaches(
          small_correction(small_code(@shelf.small, x / 8, 8 * row + x % 8)),
          scan.excess(x, @top + row, model.gray(@sketch, x, row)),
          limit,
        )
      }
    }
  }
}

spec fn Draft.needs_more(self, area: Int) -> Bool {
  @shelf.are_fine.get(area) == true or @too_large.get(area) != 0
}

spec fn is_drawn(tile: Tile, left: Int, model: Model, sketch: Sketch) -> Bool {
  every row in 0..area_side {
    every x in 0..tile_width { tile[row][x] == model.gray(sketch, left + x, row) }
  }
}

// Whether the areas before `end` are finished, and the rest are as they were drafted.
spec fn Draft.is_finished_to(
  self,
  end: Int,
  drafted: Draft,
  scan: Window,
  model: Model,
  limits: Limits,
) -> Bool {
  @top == drafted.top
    and @too_large == drafted.too_large
    and @shelf.are_fine == drafted.shelf.are_fine
    and @shelf.small.size == drafted.shelf.small.size
    and (every area in max(end, 0)..@shelf.slots.size { @shelf.slots[area] == 0 })
    and (every at in 16 * max(end, 0)..@shelf.small.size {
      @shelf.small[at] == drafted.shelf.small[at]
    })
    and (every area in 0..min(end, @shelf.are_fine.size) { @shelf.is_sound_at(area) })
    and every row in 0..min(area_side, scan.frame.height - @top) {
      every x in 0..min(8 * end, scan.frame.width) {
        reaches(
          @shelf.steps(x, row),
          scan.gray(x, @top + row) - model.gray(drafted.sketch, x, row),
          @shelf.limit(x, limits),
        )
      }
    }
}

proof fn skipping(
  draft: Draft,
  from: Int,
  to: Int,
  drafted: Draft,
  scan: Window,
  model: Model,
  limits: Limits,
) {
  require 0 <= from <= to, draft.is_finished_to(from, drafted, scan, model, limits)
  require drafted.shelf.are_fine.size == (scan.frame.width + 7) / 8
  require scan.covers(drafted.top, drafted.top + area_side), 0 <= drafted.top
  require drafted.is_rounded_to(scan.frame.width, scan, model, limits.coarse)
  require every area in from..min(to, drafted.shelf.are_fine.size) { not drafted.needs_more(area) }
  claim draft.is_finished_to(to, drafted, scan, model, limits)
}

proof fn one_more_area(
  draft: Draft,
  earlier: Draft,
  area: Int,
  block: Block,
  drafted: Draft,
  scan: Window,
  model: Model,
  limits: Limits,
) {
  require 0 <= area < earlier.shelf.slots.size,
    earlier.is_finished_to(area, drafted, scan, model, limits)
  require drafted.shelf.are_fine.size == (scan.frame.width + 7) / 8
  require draft.top == earlier.top, draft.too_large == earlier.too_large
  require draft.shelf.is_with_large(earlier.shelf, area, block)
  require every row in 0..min(area_side, scan.frame.height - draft.top) {
    every x in 8 * area..min(8 * area + 8, scan.frame.width) {
      reaches(
        block[8 * row + x % 8],
        scan.gray(x, draft.top + row) - model.gray(drafted.sketch, x, row),
        earlier.shelf.limit(x, limits),
      )
    }
  }

  claim draft.is_finished_to(area + 1, drafted, scan, model, limits)
}

// Whether every shelf above `top` has been searched, and what stands out in those is protected.
pub spec fn Corrector.has_searched_to(
  self,
  top: Int,
  scan: Window,
  background: Background,
) -> Bool {
  first = max(@rows.start - context_rows, 0)
  top == first + 8 * @views.size
    and @assigned.top == @rows.start
    and squares.are_searched(@views, @assigned, first, background)
    and @search.is_after(@views.last(), scan)
    and if @views.last() is some(last) {
      last.top == top - 8 and min(top, scan.frame.height) <= scan.rows.end
    }
}

pub proof fn sliding_keeps_the_search(
  corrector: Corrector,
  top: Int,
  before: Window,
  after: Window,
  background: Background,
) {
  require corrector.has_searched_to(top, before, background), after.follows(before)
  require before.rows.start >= 0, before.rows.end <= after.rows.end <= after.frame.height
  require after.rows.start <= max(max(top, corrector.rows.start) - context_rows, 0)
  claim corrector.has_searched_to(top, after, background)

  if corrector.views.last() is some(last) {
    smudges.sliding_keeps_the_search(corrector.search, last, before, after)
  }
}

// Whether adding the shelf at `top` settles the last shelf of a strip.
pub spec fn Corrector.ends_a_strip(self, top: Int) -> Bool {
  @rows.start <= top - 16 < @rows.end and ((top - 8) % @strip_rows == 0 or top - 8 >= @rows.end)
}

// Whether the strips before `next` are just those that the shelves above `top` have settled.
pub spec fn Corrector.has_written(self, top: Int, next: Int, end: Int) -> Bool {
  settled = max(top - 16, @rows.start)
  (end - 1) * @strip_rows < @rows.end <= end * @strip_rows
    and if settled >= @rows.end {
      next == end
    } else {
      next * @strip_rows <= settled < (next + 1) * @strip_rows
    }
}

pub proof fn one_more_shelf(corrector: Corrector, top: Int, next: Int, end: Int) {
  require top % 8 == 0,
    corrector.rows.start % 8 == 0,
    next >= 0,
    corrector.has_written(top, next, end)
  claim corrector.has_written(
    top + 8,
    if corrector.ends_a_strip(top) { next + 1 } else { next },
    end,
  )
  claim if corrector.ends_a_strip(top) {
    min((next + 1) * corrector.strip_rows, corrector.rows.end) <= top - 8
  }
}

spec fn Corrector.can_settle(self, scan: Window, model: Model) -> Bool {
  @unsettled.items().first() is some(draft)
    and draft.top % 8 == 0
    and draft.top >= max(@rows.start, 0)
    and @assigned.top == @rows.start
    and scan.covers(draft.top, draft.top + area_side)
    and draft.is_rounded_to(scan.frame.width, scan, model, @limits.coarse)
    and squares.reach_around(@views, draft.top)
    and (every view in @views { view.is_protected(@assigned) })
    and every shelf in @assigned.shelves { shelf.size == (scan.frame.width + 7) / 8 }
}

proof fn one_more_tile(
  draft: Draft,
  earlier: Draft,
  index: Int,
  light: TileLight,
  drawn: Tile,
  bounds: Reaches,
  scan: Window,
  model: Model,
  limit: u16,
) {
  spec left = index * tile_width

  require index >= 0, bounds.are_for(limit), earlier.is_rounded_to(left, scan, model, limit)
  require draft.top == earlier.top, draft.sketch == earlier.sketch
  require is_drawn(drawn, left, model, draft.sketch), light.is_of(scan, left, draft.top, drawn)
  require (index + 1) * tile_size <= draft.shelf.small.size, 4 * index + 4 <= draft.too_large.size
  require every at in 0..index * tile_size {
    draft.shelf.small.get(at) == earlier.shelf.small.get(at)
  }

  require every at in 0..4 * index { draft.too_large.get(at) == earlier.too_large.get(at) }
  require every x in 0..tile_width {
    if draft.too_large[4 * index + x / 8] == 0 {
      bounds.are_small(light.lowest[x], light.highest[x])
    }
  }

  spec small = draft.shelf.small[index * tile_size..][..tile_size]

  require every y in 0..area_side {
    every x in 0..tile_width {
      small_code(small, x / 8, 8 * y + x % 8) == bounds.small_code(light.leftover[y][x])
    }
  }

  claim draft.is_rounded_to(left + tile_width, scan, model, limit)

  prove every row in 0..area_side {
    every x in 0..left + tile_width {
      if draft.too_large.get(x / 8) == 0 {
        reaches(
          small_correction(small_code(draft.shelf.small, x / 8, 8 * row + x % 8)),
          scan.excess(x, draft.top + row, model.gray(draft.sketch, x, row)),
          limit,
        )
      }
    }
  } by {
    // A code left of the tile is as it was, and one in the tile has just been rounded.
    spec code = small_code(draft.shelf.small, x / 8, 8 * row + x % 8)
    if x < left {
      prove code == small_code(earlier.shelf.small, x / 8, 8 * row + x % 8)
    } else {
      prove code == small_code(small, (x - left) / 8, 8 * row + (x - left) % 8)
      spec excess = scan.excess(x, draft.top + row, drawn[row][x - left])
      rounding.a_small_code_reaches(bounds, limit, excess, light.leftover[row][x - left])
    }
  }
}
