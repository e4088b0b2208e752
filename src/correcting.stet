// Assigns the limits of some strips, and encodes the corrections that bring the model within them.
//
// An area's limit isn't settled until the search for smudges is two shelves further down. Nearly
// all areas end up coarse and small, so each is rounded that way while its pixels are at hand, and
// the few that turn out otherwise are drawn and rounded again.
import masks
import cpu/simd512
import ./areas { Areas, area_side }
import ./background { Background }
import ./corrections { Encoder }
import ./model { Model, Sketch }
import ./plate { Header }
import ./raster { Span }
import ./rounding { Limits, Reaches }
import ./shelves { Shelf, area_pixels, small_size, tile_size }
import ./smudges { Leftover, Search }
import ./stars { Star, run_down }
import ./strips { StripRows, context_rows }
import ./tiles { areas_per_tile, tile_width }
import ./window { Window }

pub type Corrector {
  rows: Span,
  strip_rows: StripRows,
  limits: Limits,
  search: Search,
  assigned: Areas,
  unsettled: Deque<Draft> = Deque(),
  previous: Shelf? = none,
  spare: Shelf? = none,
  encoder: Encoder = Encoder.new(),
}

// `too_large` has a byte for each area, which isn't 0 if a code needs more than two bits.
type Draft { top: Int, sketch: Sketch, shelf: Shelf, too_large: List<u8> }

// The rows are whole strips.
pub fn Corrector.new(rows: Span, header: Header) -> Corrector {
  Corrector {
    rows,
    strip_rows: header.strip_rows,
    limits: header.limits,
    search: Search.new(header.frame().width),
    assigned: Areas.all_coarse(header.frame().width, rows),
  }
}

// The rows whose shelves have to be added, in order. They may run past the bottom of the plate.
pub fn Corrector.judged(self) -> Span {
  Span { start: max(@rows.start - context_rows, 0), end: @rows.end + context_rows }
}

// It reads the shelf's rows, and `context_rows` above them.
// Returns a strip's bytes if this shelf settles its last.
pub fn Corrector.add_shelf(
  edit self,
  top: Int,
  scan: Window,
  model: Model,
  stars: [Star],
  background: Background,
) -> List<u8>? {
  proved require run_down(stars)

  width = scan.frame.width
  var draft = Draft {
    top,
    sketch: model.sketch(min(top, scan.frame.height.round_down(area_side)), stars),
    shelf: @spare.take() else Shelf.new(width),
    too_large: List.filled(smudges.tile_count(width) * areas_per_tile, u8(0)),
  }

  draft.round_coarsely(scan, model, background, @limits.coarse, edit @search, edit @assigned)
  if @rows.has(top) { @unsettled.push_back(draft) } else { @spare = take draft.shelf }
  if @rows.has(top - context_rows) { @settle(scan, model) } else { none }
}

fn Corrector.settle(edit self, scan: Window, model: Model) -> List<u8>? {
  var draft = @unsettled.pop_front() else panic("each shelf was drafted two before")
  draft.shelf.are_fine.copy_from(@assigned.shelves[(draft.top - @rows.start) / area_side])
  draft.round_the_rest(scan, model, @limits)
  @encoder.add(draft.shelf, @previous)
  end = draft.top + area_side
  @spare = replace(edit @previous, take draft.shelf)
  if end % @strip_rows == 0 or end >= @rows.end { @encoder.finish() } else { none }
}

simd fn Draft.round_coarsely(
  edit self,
  scan: Window,
  model: Model,
  background: Background,
  limit: u16,
  edit search: Search,
  edit assigned: Areas,
) {
  proved require model.can_draw(@sketch, 0)

  simd512.enable()
  reaches = Reaches.of(limit)
  var sweep = search.start_shelf(@top, scan, background), models = [tiles.blank(); 2]
  for index in 0..smudges.tile_count(scan.frame.width) {
    invariant model.can_draw(@sketch, index * tile_width)
    invariant sweep.top == @top and sweep.is_over(scan)

    left = index * tile_width
    model.draw_tile(edit @sketch, left, edit models[index % 2])
    (before, drawn) = (models[(index + 1) % 2], models[index % 2])
    light = search.subtract_tile(sweep, left, scan, drawn)
    round_small(light.leftover, reaches, edit @shelf.small[index * tile_size..][..tile_size])
    @too_large.store_le32(
      index * areas_per_tile,
      masks.bitmask_x32(x => not reaches.are_small(light.lowest[x], light.highest[x])),
    )
    search.judge_tile(edit sweep, left, light, scan, before, drawn, edit assigned)
  }

  search.finish_shelf(@top, edit assigned)
}

// A small byte has the codes of four even rows, or of four odd ones.
inline fn round_small(leftover: Leftover, reaches: Reaches, edit small: [u8]) {
  require small.size == tile_size

  var planes = [[u16(0); tile_width]; 2], both = [u8(0); tile_size]
  for y in 0..area_side {
    edit plane = planes[y % 2]
    for x in 0..tile_width {
      plane[x] |= reaches.small_code(leftover[y][x]) << (2 * (y / 2))
    }
  }

  for at in 0..tile_size { both[at] = u8(planes[at / tile_width][at % tile_width]) }
  var bytes = [u8(0); tile_size]
  for at in 0..tile_size {
    bytes[at] = both[at / area_side % 2 * tile_width + at / small_size * area_side + at % area_side]
  }

  for at in 0..tile_size { small[at] = bytes[at] }
}

// Rounds the areas that are fine, or too large to be small.
simd fn Draft.round_the_rest(edit self, scan: Window, model: Model, limits: Limits) {
  simd512.enable()
  @shelf.forget_large()
  @sketch.rewind()
  var tile = tiles.blank(), drawn_left: Int? = none
  count = @shelf.are_fine.size
  for first in 0..count by 64 {
    invariant model.can_draw(@sketch, first * area_side)

    var wanted = u64(0)
    are_fine = @shelf.are_fine[first..min(first + 64, count)]
    too_large = @too_large[first..][..are_fine.size]
    if are_fine.size == 64 {
      wanted = masks.bitmask_x64(at => are_fine[at] | (too_large[at] != 0))
    } else {
      for at, is_fine in are_fine { wanted |= u64(is_fine or too_large[at] != 0) << at }
    }

    while wanted != 0 {
      invariant model.can_draw(
        @sketch,
        (first + masks.first_set_bit(wanted)) / areas_per_tile * tile_width,
      )

      area = first + masks.first_set_bit(wanted)
      wanted = masks.clear_first_set_bit(wanted)
      left = area / areas_per_tile * tile_width
      if drawn_left != left {
        for y in @top..min(@top + area_side, scan.rows.end) {
          scan.prefetch(left, y)
          scan.prefetch(left + tile_width, y)
        }

        model.draw_tile(edit @sketch, left, edit tile)
        drawn_left = left
      }

      drawn = tiles.area_of(tile, area % areas_per_tile)
      var block = [i32(0); area_pixels]
      rounding.round(
        pixels_of(scan, area * area_side, @top, drawn),
        drawn,
        limits.of_area(@shelf.are_fine[area]),
        edit block,
      )
      @shelf.set_large(area, block)
    }
  }
}

// Off the plate it takes the model's values, which need no correction.
inline fn pixels_of(
  scan: Window,
  left: Int,
  top: Int,
  drawn: [u16; area_pixels],
) -> [u16; area_pixels] {
  var pixels = drawn
  (columns, rows) = (scan.frame.width - left, scan.frame.height - top)
  if columns >= area_side and rows >= area_side {
    for y in 0..area_side {
      row = window.load<area_side>(scan.from(left, top + y))
      for x in 0..area_side { pixels[y * area_side + x] = row[x] }
    }
  } else {
    for y in 0..min(rows, area_side) {
      for x in 0..min(columns, area_side) {
        pixels[y * area_side + x] = scan.pixel(left + x, top + y)
      }
    }
  }

  pixels
}
