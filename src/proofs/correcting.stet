part of correcting

// Whether the shelf at `top` is the next to be added, and the two before it are drafted.
pub spec fn Corrector.is_at(self, top: Int, scan: Window, model: Model) -> Bool {
  first = max(top - context_rows, @rows.start)
  top % 8 == 0
    and @rows.start % 8 == 0
    and 0 <= @rows.start <= @rows.end <= scan.frame.height
    and (every shelf in @assigned.shelves { shelf.size == (scan.frame.width + 7) / 8 })
    and @unsettled.size == max(min(top, @rows.end) - first + 7, 0) / 8
    and every at, draft in @unsettled.items() {
      draft.top == first + 8 * at
        and scan.covers(draft.top, draft.top + area_side)
        and draft.is_rounded_to(scan.frame.width, scan, model, @limits.coarse)
    }
}

pub proof fn sliding_keeps_the_drafts(
  corrector: Corrector,
  top: Int,
  before: Window,
  after: Window,
  model: Model,
) {
  require corrector.is_at(top, before, model), after.follows(before)
  require before.rows.end <= after.rows.end <= after.frame.height
  require after.rows.start <= max(max(top, corrector.rows.start) - context_rows, 0)
  claim corrector.is_at(top, after, model)
}

// Whether an area that's left of column `end` is too large unless the shortcut suits all its
// pixels.
spec fn Draft.is_rounded_to(self, end: Int, scan: Window, model: Model, limit: u16) -> Bool {
  every row in 0..area_side {
    every x in 0..end {
      if @too_large.get(x / 8) == 0 {
        reaches(
          small_correction(small_code(@shelf.small, x / 8, 8 * row + x % 8)),
          scan.excess(x, @top + row, model.gray(@sketch, x, row)),
          limit,
        )
      }
    }
  }
}

spec fn Draft.needs_more(self, area: Int) -> Bool {
  @shelf.are_fine.get(area) == true or @too_large.get(area) != 0
}

spec fn is_drawn(tile: Tile, left: Int, model: Model, sketch: Sketch) -> Bool {
  every row in 0..area_side {
    every x in 0..tile_width { tile[row][x] == model.gray(sketch, left + x, row) }
  }
}

// Whether the areas before `end` are finished, and the rest are as they were drafted.
spec fn Draft.is_finished_to(
  self,
  end: Int,
  drafted: Draft,
  scan: Window,
  model: Model,
  limits: Limits,
) -> Bool {
  @top == drafted.top
    and @too_large == drafted.too_large
    and @shelf.are_fine == drafted.shelf.are_fine
    and @shelf.small.size == drafted.shelf.small.size
    and (every area in max(end, 0)..@shelf.slots.size { @shelf.slots[area] == 0 })
    and (every at in 16 * max(end, 0)..@shelf.small.size {
      @shelf.small[at] == drafted.shelf.small[at]
    })
    and (every area in 0..min(end, @shelf.are_fine.size) { @shelf.is_sound_at(area) })
    and every row in 0..min(area_side, scan.frame.height - @top) {
      every x in 0..min(8 * end, scan.frame.width) {
        reaches(
          @shelf.steps(x, row),
          scan.gray(x, @top + row) - model.gray(drafted.sketch, x, row),
          @shelf.limit(x, limits),
        )
      }
    }
}

proof fn skipping(
  draft: Draft,
  from: Int,
  to: Int,
  drafted: Draft,
  scan: Window,
  model: Model,
  limits: Limits,
) {
  require 0 <= from <= to, draft.is_finished_to(from, drafted, scan, model, limits)
  require drafted.shelf.are_fine.size == (scan.frame.width + 7) / 8
  require scan.covers(drafted.top, drafted.top + area_side), 0 <= drafted.top
  require drafted.is_rounded_to(scan.frame.width, scan, model, limits.coarse)
  require every area in from..min(to, drafted.shelf.are_fine.size) { not drafted.needs_more(area) }
  claim draft.is_finished_to(to, drafted, scan, model, limits)
}

proof fn one_more_area(
  draft: Draft,
  earlier: Draft,
  area: Int,
  block: Block,
  drafted: Draft,
  scan: Window,
  model: Model,
  limits: Limits,
) {
  require 0 <= area < earlier.shelf.slots.size,
    earlier.is_finished_to(area, drafted, scan, model, limits)
  require drafted.shelf.are_fine.size == (scan.frame.width + 7) / 8
  require draft.top == earlier.top, draft.too_large == earlier.too_large
  require draft.shelf.is_with_large(earlier.shelf, area, block)
  require every row in 0..min(area_side, scan.frame.height - draft.top) {
    every x in 8 * area..min(8 * area + 8, scan.frame.width) {
      reaches(
        block[8 * row + x % 8],
        scan.gray(x, draft.top + row) - model.gray(drafted.sketch, x, row),
        earlier.shelf.limit(x, limits),
      )
    }
  }

  claim draft.is_finished_to(area + 1, drafted, scan, model, limits)

  prove every row in 0..area_side {
    every x in 0..min(8 * area, 8 * earlier.shelf.are_fine.size) {
      draft.shelf.steps(x, row) == earlier.shelf.steps(x, row)
    }
  }
}

// Whether every shelf above `top` has been searched, and what stands out in those is protected.
pub spec fn Corrector.has_searched_to(
  self,
  top: Int,
  scan: Window,
  background: Background,
) -> Bool {
  first = max(@rows.start - context_rows, 0)
  top == first + 8 * @views.size
    and @assigned.top == @rows.start
    and squares.are_searched(@views, @assigned, first, background)
    and @search.is_after(@views.last(), scan)
    and if @views.last() is some(last) {
      last.top == top - 8 and min(top, scan.frame.height) <= scan.rows.end
    }
}

pub proof fn sliding_keeps_the_search(
  corrector: Corrector,
  top: Int,
  before: Window,
  after: Window,
  background: Background,
) {
  require corrector.has_searched_to(top, before, background), after.follows(before)
  require before.rows.start >= 0, before.rows.end <= after.rows.end <= after.frame.height
  require after.rows.start <= max(max(top, corrector.rows.start) - context_rows, 0)
  claim corrector.has_searched_to(top, after, background)

  if corrector.views.last() is some(last) {
    smudges.sliding_keeps_the_search(corrector.search, last, before, after)
  }
}

// Whether adding the shelf at `top` settles the last shelf of a strip.
pub spec fn Corrector.ends_a_strip(self, top: Int) -> Bool {
  @rows.start <= top - 16 < @rows.end and ((top - 8) % @strip_rows == 0 or top - 8 >= @rows.end)
}

// Whether the strips before `next` are just those that the shelves above `top` have settled.
pub spec fn Corrector.has_written(self, top: Int, next: Int, end: Int) -> Bool {
  settled = max(top - 16, @rows.start)
  (end - 1) * @strip_rows < @rows.end <= end * @strip_rows
    and if settled >= @rows.end {
      next == end
    } else {
      next * @strip_rows <= settled < (next + 1) * @strip_rows
    }
}

pub proof fn one_more_shelf(corrector: Corrector, top: Int, next: Int, end: Int) {
  require top % 8 == 0,
    corrector.rows.start % 8 == 0,
    next >= 0,
    corrector.has_written(top, next, end)
  claim corrector.has_written(
    top + 8,
    if corrector.ends_a_strip(top) { next + 1 } else { next },
    end,
  )
  claim if corrector.ends_a_strip(top) {
    min((next + 1) * corrector.strip_rows, corrector.rows.end) <= top - 8
  }

  spec rows = corrector.strip_rows
  prove (next + 1) * rows == 8 * ((next + 1) * (rows / 8))
  prove if next * rows < top - 8 < (next + 1) * rows { (top - 8) % rows == top - 8 - next * rows }
  prove ((next + 1) * rows) % rows == 0
}
