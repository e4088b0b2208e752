// The latest rows of a scan, in a ring that slides down it. Pixels are two bytes each with the high
// one first, as a 16-bit file has them, so that the system can read straight into place.
import ./pgm { pixel_at }
import ./raster { Frame, Span }

// Loads may run this many pixels past either end of a row, and get pixels that mean nothing.
pub const overhang = 128

// `origin` is the row that was last put in the first slot.
pub type Window {
  pub readonly frame: Frame,
  pub readonly rows: Span,
  pub readonly capacity: Size,
  origin: Int,
  bytes: List<u8>,
}
  claim @origin <= @rows.end <= @origin + @capacity and @rows.end - @rows.start <= @capacity

// The pixel of the scan at a place in the window's rows.
pub spec fn Window.gray(self, x: Int, y: Int) -> Int {
  claim 0 <= result <= 65535

  slot = y - @origin + if y < @origin { @capacity } else { 0 }
  pixel_at(@bytes, 2 * (overhang + slot * @frame.width + x), 65535)
}

// How far the scan is above the model's gray level. It's 0 outside the window.
pub spec fn Window.excess(self, x: Int, y: Int, model: Int) -> Int {
  if 0 <= x < @frame.width and @rows.start <= y < @rows.end { @gray(x, y) - model } else { 0 }
}

// Whether it has all of the plate's rows from `start` up to `end`, and none that are off the plate.
pub spec fn Window.covers(self, start: Int, end: Int) -> Bool {
  0 <= @rows.start <= max(start, 0) and min(end, @frame.height) <= @rows.end <= @frame.height
}

// Whether it's another window slid down, with the same pixels in the rows that both have.
pub spec fn Window.follows(self, earlier: Window) -> Bool {
  @frame == earlier.frame
    and @capacity == earlier.capacity
    and @rows.start == max(earlier.rows.start, @rows.end - @capacity)
    and every y in @rows.start..earlier.rows.end {
      every x in 0..@frame.width { @gray(x, y) == earlier.gray(x, y) }
    }
}

// It has no rows yet.
pub fn Window.new(frame: Frame, first_row: Int, most_rows: Size) -> Window {
  capacity = min(most_rows, frame.height)
  Window {
    frame,
    rows: Span { start: first_row, end: first_row },
    capacity,
    origin: first_row,
    bytes: List.filled(2 * (capacity * frame.width + 2 * overhang), u8(0)),
  }
}

// Takes in the plate's rows above `end`, in place of the oldest. `fill` gets some at a time.
pub fn Window.slide_to<E>(edit self, end: Int, fill: fn(Span, edit [u8]) fails E) {
  claim @bytes.size == (old @bytes).size
  claim if succeeds {
    @follows(old self) and @rows.end == max(old @rows.end, min(end, @frame.height))
  }

  row_size = 2 * @frame.width
  while @rows.end < min(end, @frame.height) {
    invariant @follows(old self)
      and old @rows.end <= @rows.end <= max(old @rows.end, min(end, @frame.height))

    spec before = self
    if @rows.end == @origin + @capacity { @origin = @rows.end }
    added = Span { start: @rows.end, end: min(min(end, @frame.height), @origin + @capacity) }
    at = 2 * overhang + (added.start - @origin) * row_size
    fill(added, edit @bytes[at..at + added.size() * row_size])
    @rows = Span { start: max(@rows.start, added.end - @capacity), end: added.end }
    prove every y in @rows.start..before.rows.end {
      every x in 0..@frame.width { @gray(x, y) == before.gray(x, y) }
    }
  }
}

inline fn Window.slot(self, y: Int) -> Int {
  y - @origin + if y < @origin { @capacity } else { 0 }
}

// The bytes from a pixel on.
pub inline fn Window.from(self, x: Int, y: Int) -> [u8] {
  require @rows.start <= y < @rows.end
  claim every column in x..@frame.width + 32 {
    pixel_at(result, 2 * (column - x), 65535) == @gray(column, y)
  }

  @bytes[2 * (overhang + @slot(y) * @frame.width + x)..]
}

// Passes `visit` some pixels from column `x` on in each row, counting the rows from 0.
pub inline fn Window.each_row<n>(self, x: Int, rows: Span, visit: fn(Int, [u16; n])) {
  require @rows.start <= rows.start, rows.end <= @rows.end

  (row_size, ring_size) = (2 * @frame.width, 2 * @frame.width * @capacity)
  bytes = @bytes[2 * (overhang + x)..]
  var at = @slot(rows.start) * row_size
  for row in 0..rows.size() {
    visit(row, load<n>(bytes[at..]))
    at = if at == ring_size - row_size { 0 } else { at + row_size }
  }
}

pub inline fn Window.prefetch(self, x: Int, y: Int) {
  @bytes.prefetch(2 * (overhang + @slot(y) * @frame.width + x))
}

pub fn Window.pixel(self, x: Int, y: Int) -> u16 {
  claim if x < @frame.width { result == @gray(x, y) }

  @from(x, y).load_be16(0)
}

pub inline fn load<n>(bytes: [u8]) -> [u16; n] {
  require bytes.size >= 2 * n
  claim every x in 0..n { result[x] == pixel_at(bytes, 2 * x, 65535) }

  var pixels = [u16(0); n]
  for x in 0..n { pixels[x] = bytes.load_be16(2 * x) }
  pixels
}
