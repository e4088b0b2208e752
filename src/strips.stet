// How a plate is cut into strips, and which of them lists each star.
import ./areas { area_side }
import ./listing { are_apart, are_near }
import ./raster { Side, Span, max_side }
import ./stars { Radius, Star }

pub type StripRows = Int
  where area_side <= it <= max_side and it % area_side == 0, "must be a positive multiple of 8"

// A strip's areas are judged from the model of its own rows, and this many on each side.
pub const context_rows = 16

pub data Strips { height: Side, strip_rows: StripRows, star_radius: Radius }

pub fn Strips.count(self) -> Size { @height.ceil_div(@strip_rows) }

// Whether the parts have each strip's index once, in order.
pub spec fn Strips.are_cut_into(self, parts: [Span]) -> Bool {
  parts.size > 0
    and parts[0].start == 0
    and parts[parts.size - 1].end == @count()
    and (every part in parts { 0 <= part.start < part.end <= @count() })
    and (every at in 1..parts.size { parts[at].start == parts[at - 1].end })
}

// Cuts the strips' indexes into parts of at most this many, for some cores to take in turn. The
// last parts are shorter, so that the cores finish together.
pub fn Strips.parts(self, longest: Size, cores: Size) -> List<Span> {
  claim @are_cut_into(result)
  claim every part in result { part.size() <= longest }

  var parts = List<Span>(), start = 0
  while start < @count() {
    invariant if parts.size == 0 { start == 0 } else { parts[0].start == 0 }

    end = start + (@count() - start).ceil_div(cores).clamp(1, longest)
    parts.push(Span { start, end })
    start = end
  }

  parts
}

fn Strips.all_rows(self) -> Span { Span { start: 0, end: @height } }

pub fn Strips.rows(self, index: Size) -> Span { @all_rows().piece(index, @strip_rows) }

// The rows of some strips.
pub fn Strips.rows_of(self, indexes: Span) -> Span {
  require 0 <= indexes.start < indexes.end <= @count()
  claim result.start == indexes.start * @strip_rows
    and result.end == min(indexes.end * @strip_rows, @height)
  claim result.start % area_side == 0 and 0 <= result.start < result.end

  Span { start: @rows(indexes.start).start, end: @rows(indexes.end - 1).end }
}

// For each strip, whether it has a row of any of these spans.
pub fn Strips.touched_by(self, spans: [Span]) -> List<Bool> {
  require every span in spans { 0 <= span.start and span.end <= @height }
  claim result.size == @count()
  claim every span in spans {
    every row in span.start..span.end { result[row / @strip_rows] }
  }

  var are_touched = List.filled(@count(), false)
  for span in spans {
    are_touched[span.start / @strip_rows..span.end.ceil_div(@strip_rows)].fill(true)
  }

  are_touched
}

// A star matters to a strip if its center is within this many rows of it.
fn Strips.reach(self) -> Size { @star_radius + context_rows }

// The strips before this one list the stars above this position.
pub spec fn Strips.listed_to(self, index: Int) -> Int {
  row = if index == 0 { 0 } else { min(index * @strip_rows + @star_radius + 16, @height) }
  16 * row - 8
}

// The rows whose stars a strip lists. A star is listed by the first strip that it matters to, so
// that no strip has to wait for a later one.
pub fn Strips.star_rows(self, index: Size) -> Span {
  claim 16 * result.start - 8 == @listed_to(index) and 16 * result.end - 8 == @listed_to(index + 1)

  start = if index == 0 { 0 } else { index * @strip_rows + @reach() }
  Span { start, end: (index + 1) * @strip_rows + @reach() }.inside(@all_rows())
}

// The stars that a strip lists, from left to right.
pub fn Strips.own_stars(self, index: Size, known: [Star]) -> List<Star> {
  claim every star in result { known.has(star) and @star_rows(index).has(star.row()) }
  claim every star in known {
    if @star_rows(index).has(star.row()) { result.has(star) }
  }

  claim if are_apart(known, @star_radius / 2) { are_apart(result, @star_radius / 2) }

  stars_between(@star_rows(index), known)
}

// The stars that matter to a strip, but that earlier ones list. Where two parts meet, each finds
// these by itself.
pub fn Strips.inherited_stars(self, index: Size, known: [Star]) -> List<Star> {
  claim every star in result { known.has(star) }
  claim every star in known {
    result.has(star) == (@rows(index).start - @reach() <= star.row() < @star_rows(index).start)
  }

  stars_between(Span { start: @rows(index).start - @reach(), end: @star_rows(index).start }, known)
}

fn stars_between(rows: Span, known: [Star]) -> List<Star> {
  var between = known.filter(star => rows.has(star.row()))
  listing.sort_across(edit between)
  between
}

// The stars above this position matter only to strips before this one.
pub spec fn Strips.needed_from(self, index: Int) -> Int {
  16 * (min(index * @strip_rows, @height) - @star_radius - 16) - 8
}

// Forgets the stars that matter only to strips before this one.
pub fn Strips.forget_passed(self, index: Size, edit stars: List<Star>) {
  claim stars == (old stars).filter(star => star.y >= @needed_from(index))

  first_row = @rows(index).start - @reach()
  stars.retain(star => star.row() >= first_row)
}

pub proof fn no_row_is_listed_twice(strips: Strips, row: Int, first: Size, second: Size) {
  require first < second < strips.count()
  claim not (strips.star_rows(first).has(row) and strips.star_rows(second).has(row))
}

spec fn lister(strips: Strips, row: Int) -> Int {
  max(row - strips.star_radius - 16, 0) / strips.strip_rows
}

pub proof fn every_row_is_listed(strips: Strips, row: Size) {
  require row < strips.height
  claim lister(strips, row) < strips.count() and strips.star_rows(lister(strips, row)).has(row)
}

// Two parts meet above the strip at `index`, and know the stars `upper` and `lower`. If they agree
// on what that strip inherits, they put each star near the seam at the very same place, and so list
// it neither twice nor never.
pub proof fn parts_that_agree_list_a_star_once(
  strips: Strips,
  index: Size,
  upper: [Star],
  lower: [Star],
) {
  require 0 < index < strips.count(), are_apart(lower, strips.star_radius / 2)
  require strips.inherited_stars(index, upper) == strips.inherited_stars(index, lower)
  claim every first in upper {
    every second in lower {
      if first.row() < strips.star_rows(index).start and strips.star_rows(index).has(second.row()) {
        not are_near(first, second, strips.star_radius / 2)
      }
    }
  }

  claim every star in lower {
    if strips.rows(index).start - strips.star_radius <= star.row() < strips.star_rows(index).start {
      upper.has(star)
    }
  }
}
