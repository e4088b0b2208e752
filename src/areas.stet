// The plate is divided into square areas, and each has either the coarse limit or the fine one.
part proofs/areas

import ./raster { Side, Span }

pub const area_side = 8

// A shelf is one row of areas, and says whether each is fine. The first starts at row `top`.
pub data Areas { top: Int, shelves: List<List<Bool>> } where top % area_side == 0

pub fn Areas.all_coarse(width: Side, rows: Span) -> Areas {
  shelf = List.filled(width.ceil_div(area_side), false)
  Areas { top: rows.start, shelves: List.filled(rows.size().ceil_div(area_side), shelf) }
}

pub fn Areas.count(self) -> Int { @shelves.sum(shelf => shelf.size) }
pub fn Areas.fine_count(self) -> Int { @shelves.sum(shelf => shelf.count(is_fine => is_fine)) }

// Whether every pixel of a rectangle in these shelves has the fine limit.
pub fn Areas.are_all_fine(self, columns: Span, rows: Span) -> Bool {
  require 0 <= columns.start < columns.end, @top <= rows.start < rows.end
  claim result == every index, shelf in @shelves {
    every at, is_fine in shelf {
      if is_over(8 * at, columns) and is_over(@top + 8 * index, rows) { is_fine }
    }
  }

  shelves = @shelves[(rows.start - @top) / area_side..(rows.end - @top).ceil_div(area_side)]
  shelves.all(
    shelf => not shelf[columns.start / area_side..columns.end.ceil_div(area_side)].has(false)
  )
}

// Whether the 8 pixels from `start` on have one of the span's.
spec fn is_over(start: Int, span: Span) -> Bool { span.start <= start + 7 and start < span.end }

// Whether the 8 pixels from `start` on have one that's at most 8 from a pixel of the span.
spec fn is_beside(start: Int, span: Span) -> Bool {
  span.start - 8 <= start + 7 and start <= span.end - 1 + 8
}

// Whether an area and its eight neighbors are fine, as far as they're in these shelves. It's
// counted from the plate's top left.
pub spec fn Areas.surrounds(self, across: Int, down: Int) -> Bool {
  opaque

  every index, shelf in @shelves {
    every at, is_fine in shelf {
      if (at - across).abs() <= 1 and (@top / 8 + index - down).abs() <= 1 { is_fine }
    }
  }
}

// Whether the areas that a square of pixels touches are fine, and their neighbors too.
pub spec fn Areas.protects(self, x: Int, y: Int, side: Int) -> Bool {
  opaque

  every down in y / 8..(y + side + 7) / 8 {
    every across in x / 8..(x + side + 7) / 8 { @surrounds(across, down) }
  }
}

// Whether these are the same areas, and all that were fine still are.
pub spec fn Areas.keeps(self, earlier: Areas) -> Bool {
  opaque

  claim if result { @top == earlier.top }

  @top == earlier.top
    and @shelves.size == earlier.shelves.size
    and every index, shelf in earlier.shelves {
      @shelves[index].size == shelf.size
        and every at, was_fine in shelf { not was_fine or @shelves[index][at] }
    }
}

// Gives the fine limit to the areas that a rectangle touches, and to those next to them.
pub fn Areas.protect(edit self, columns: Span, rows: Span) {
  claim @top == old @top and @shelves.size == (old @shelves).size
  claim every down, shelf in old @shelves {
    @shelves[down].size == shelf.size and every across, was_fine in shelf {
      @shelves[down][across]
        == (was_fine or (is_beside(8 * across, columns) and is_beside(@top + 8 * down, rows)))
    }
  }

  claim @keeps(old self)
  claim every down in rows.start.floor_div(8)..(rows.end + 7).floor_div(8) {
    every across in columns.start.floor_div(8)..(columns.end + 7).floor_div(8) {
      @surrounds(across, down)
    }
  }

  near = near_areas(rows.start - @top, rows.end - @top, @shelves.size)
  for down in near.start..near.end {
    edit shelf = @shelves[down]
    across = near_areas(columns.start, columns.end, shelf.size)
    shelf[across.start..across.end].fill(true)
  }
}

fn near_areas(start: Int, end: Int, count: Size) -> Span {
  Span { start: start.floor_div(area_side) - 1, end: end.ceil_div(area_side) + 1 }.inside(Span {
    start: 0,
    end: count,
  })
}

pub data Run { columns: Span, is_fine: Bool }

// Cuts a shelf wherever its limit changes.
pub fn runs(shelf: [Bool], width: Side) -> List<Run> {
  var found = List<Run>(), start = 0
  for at, is_fine in shelf {
    if shelf.get(at + 1) == is_fine { continue }
    end = min((at + 1) * area_side, width)
    found.push(Run { columns: Span { start, end }, is_fine })
    start = end
  }

  found
}
