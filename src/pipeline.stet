// Turns packed strips into pixels on several cores, a few shelves at a step.
//
// A strip's words have to be decoded in order, so each core decodes a strip of its own. Its shelves
// wait in their packed form until it's their turn, and then all the cores make their pixels.
import cores
import parallel
import ./areas { Areas, area_side }
import ./corrections { Decoder }
import ./developing
import ./model { Model }
import ./pgm
import ./plate { Header }
import ./raster { Side, Span }
import ./sections { BadPlate }
import ./shelves { Shelf }
import ./stars { Stamps, Star, run_down }
import ./strips { Strips }

pub data PackedStrip { rows: Span, listed: List<Star>, coded: List<u8> }

// Some restored rows, which start at the top of a shelf. Their pixels take `size` bytes, and
// `listed` has the stars whose nearest pixel is in them.
pub data Piece { rows: Span, areas: Areas, listed: List<Star>, size: Size }

// Passes on each row's number with each run of its columns that has one limit.
pub fn Piece.each_run(self, width: Side, visit: fn(Int, areas.Run)) {
  for index, rows in @rows.pieces(area_side) {
    runs = areas.runs(@areas.shelves[index], width)
    for y in rows.start..rows.end {
      for run in runs { visit(y, run) }
    }
  }
}

// In each step, a core makes at least this many bytes.
pub const block_size = 1 << 18

pub type Pipeline {
  stamps: Stamps,
  lanes: List<Lane>,
  shelves_per_step: Size,
  known: List<Star> = [],
  pub readonly next_strip: Size = 0,
  pub readonly next_row: Size = 0,
  pub readonly star_count: Size = 0,
}
  claim run_down(@known)

// Whether the stars so far are all above those that the next strip lists.
pub spec fn Pipeline.follows(self, layout: Strips) -> Bool {
  every star in @known { star.y < layout.listed_to(@next_strip) }
}

pub fn Pipeline.new(header: Header) -> Pipeline {
  claim result.stamps == Stamps.of(header.shape)
  claim every layout: Strips { result.follows(layout) }

  lane_count = (cores.count() - 1).clamp(1, header.strips().count())  // One core is left to write.
  Pipeline {
    stamps: Stamps.of(header.shape),
    lanes: List.filled(lane_count, Lane {}),
    shelves_per_step: block_size.ceil_div(area_side * pgm.row_size(header.frame())),
  }
}

// The lanes take strips in turn. Their starts are staggered, so that fewer shelves have to wait.
pub fn Pipeline.wants_strip(self, layout: Strips) -> Bool {
  count = @lanes.size
  previous = @lanes[(@next_strip + count - 1) % count]
  rows_after_step = previous.rows_left.size() - @shelves_per_step * area_side
  not @lanes[@next_strip % count].is_busy()
    and rows_after_step <= layout.strip_rows * (count - 1) / count
}

pub fn Pipeline.accept(edit self, take strip: PackedStrip, layout: Strips) {
  proved require @follows(layout)
  proved require every star in strip.listed {
    layout.listed_to(@next_strip) <= star.y < layout.listed_to(@next_strip + 1)
  }

  claim @follows(layout)

  // Of all the stars so far, it forgets only those that can't reach a row that's still to be made.
  claim every star: Star {
    if star.y >= 16 * (@next_row - layout.star_radius) - 8 {
      @known.count_of(star) == (old @known).count_of(star) + (old strip.listed).count_of(star)
    }
  }

  layout.forget_passed(@next_row / layout.strip_rows, edit @known)
  strip.listed.sort_by_int(star => star.y)
  @known.extend(strip.listed)
  @star_count += strip.listed.size

  edit lane = @lanes[@next_strip % @lanes.size]
  lane.rows_left = strip.rows
  lane.coded = take strip.coded
  @next_strip += 1
}

// Passes over a strip without decoding it, once all the rows above it are made. Its stars are kept,
// since they may reach the strips below.
pub fn Pipeline.skip(edit self, take strip: PackedStrip, layout: Strips) {
  require @next_row == strip.rows.start
  proved require @follows(layout)
  proved require every star in strip.listed {
    layout.listed_to(@next_strip) <= star.y < layout.listed_to(@next_strip + 1)
  }

  claim @follows(layout)

  end = strip.rows.end
  @accept(
    PackedStrip { rows: Span { start: end, end }, listed: take strip.listed, coded: [] },
    layout,
  )
  @next_row = end
}

// Decodes a little more of each strip, and makes the next piece, which may have no rows. Its pixels
// go at the start of the list, which grows to hold them.
pub fn Pipeline.step(edit self, header: Header, edit bytes: List<u8>) -> Piece {
  frame = header.frame()
  top = @next_row
  ready = @take_ready(header.strips())
  per_lane = @shelves_per_step
  row_size = pgm.row_size(frame)
  part_size = min(per_lane * area_side, frame.height) * row_size
  bytes.grow_to(@lanes.size * part_size, 0)

  model = Model { fog: header.fog, stamps: @stamps, polarity: header.polarity }
  known = @known[..]
  edit lanes = @lanes[..]
  edit pixels = bytes[..]
  parallel.each_index(lanes.size, index => {
    edit part = pixels.chunk(index, part_size)
    own = Span { start: 0, end: ready.size }.piece(index, per_lane)
    for at, decoded in ready[own.start..own.end] {
      var sketch = model.sketch(decoded.rows.start, known)
      edit rows = part[at * area_side * row_size..][..decoded.rows.size() * row_size]
      developing.develop(decoded.shelf, model, header.limits, edit sketch, edit rows)
    }

    lanes[index].decode(per_lane, frame.width) catch _ { fail BadPlate.malformed }
  })

  assigned = Areas { top, shelves: ready.map(decoded => decoded.shelf.are_fine) }
  for decoded in take ready {
    edit lane = @lanes.min_by(lane => lane.spares.size) else panic("there's at least one lane")
    lane.spares.push(take decoded.shelf)
  }

  made = Span { start: top, end: @next_row }
  Piece { rows: made, areas: assigned, listed: @stars_in(made), size: made.size() * row_size }
}

fn Pipeline.stars_in(self, rows: Span) -> List<Star> {
  first = @known.partition_point(star => star.row() < rows.start)
  end = @known.partition_point(star => star.row() < rows.end)
  copy @known[first..end]
}

// A busy lane keeps its latest shelf, since the next is predicted from it.
fn Pipeline.take_ready(edit self, layout: Strips) -> List<Decoded> {
  var ready = List<Decoded>()
  while ready.size < @shelves_per_step * @lanes.size {
    edit lane = @lanes[@next_row / layout.strip_rows % @lanes.size]
    if lane.is_busy() and lane.decoded.size == 1 { break }
    decoded = lane.decoded.pop_front() else break
    @next_row = decoded.rows.end
    ready.push(decoded)
  }

  ready
}

type Decoded { rows: Span, shelf: Shelf }
  claim @shelf.is_sound()

// What one core is decoding. A strip's first step moves `coded` into a decoder.
type Lane {
  rows_left: Span = Span { start: 0, end: 0 },
  coded: List<u8> = [],
  decoder: Decoder? = none,
  decoded: Deque<Decoded> = Deque(),
  spares: List<Shelf> = [],
}

fn Lane.is_busy(self) -> Bool { @rows_left.size() > 0 }

fn Lane.decode(edit self, shelves: Size, width: Side) {
  if not @is_busy() { return }
  var decoder = @decoder.take() else Decoder.new(replace(edit @coded, []), width, @rows_left)
  for _ in 0..min(shelves, @rows_left.size().ceil_div(area_side)) {
    var shelf = @spares.pop() else Shelf.new(width)
    decoder.read(edit shelf, @decoded.last()?.shelf)
    rows = @rows_left.piece(0, area_side)
    @rows_left = Span { start: rows.end, end: @rows_left.end }
    @decoded.push_back(Decoded { rows, shelf })
  }

  if @is_busy() { @decoder = decoder } else if not decoder.is_used_up() { fail BadPlate.malformed }
}
