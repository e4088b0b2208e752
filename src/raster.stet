// A scan's size, and spans of its rows and columns.

// PGM's own tools keep a side in a 32-bit int.
pub const max_side = (1 << 31) - 1

pub type Side = Int where 1 <= it <= max_side
pub type White = u16 where it > 0

// Gray levels run from 0, which is black, to `white`.
pub data Frame { width: Side, height: Side, white: White }

// The rows or columns from `start` up to, but not including, `end`.
pub data Span { start: Int, end: Int } where start <= end

pub fn Span.size(self) -> Int { @end - @start }
pub fn Span.has(self, at: Int) -> Bool { @start <= at < @end }

pub fn Span.widened(self, extra: Size) -> Span { Span { start: @start - extra, end: @end + extra } }

// The part of this span that's inside `bounds`, which may be empty.
pub fn Span.inside(self, bounds: Span) -> Span {
  claim every at: Int {
    (result.start <= at < result.end) == (@start <= at < @end and bounds.start <= at < bounds.end)
  }

  Span { start: @start.clamp(bounds.start, bounds.end), end: @end.clamp(bounds.start, bounds.end) }
}

pub fn Span.around(center: Int, radius: Size) -> Span {
  Span { start: center - radius, end: center + radius + 1 }
}

// The piece at this index, when the span is cut into pieces of `size`. The last may be short.
pub fn Span.piece(self, index: Int, size: Size) -> Span {
  Span { start: @start + index * size, end: @start + (index + 1) * size }.inside(self)
}

pub fn Span.pieces(self, size: Size) -> List<Span> {
  List.filled_by(@size().ceil_div(size), index => @piece(index, size))
}

pub fn Frame.rows(self) -> Span { Span { start: 0, end: @height } }
pub fn Frame.columns(self) -> Span { Span { start: 0, end: @width } }
