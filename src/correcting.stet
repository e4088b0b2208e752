// Assigns the limits of some strips, and encodes the corrections that bring the model within them.
//
// An area's limit isn't settled until the search for smudges is two shelves further down. Nearly
// all areas end up coarse and small, so each is rounded that way while its pixels are at hand, and
// the few that turn out otherwise are drawn and rounded again.
part proofs/correcting

import masks
import cpu/simd512
import ./areas { Areas, area_side }
import ./background { Background }
import ./corrections { Encoder }
import ./model { Model, Sketch }
import ./plate { Header }
import ./raster { Span }
import ./developing
import ./rounding { Limits, Reaches, reaches, small_correction }
import ./shelves { Block, Shelf, area_pixels, small_code, small_size, tile_size }
import ./smudges { Leftover, Search, TileLight }
import ./squares { Excess, View }
import ./stars { Star, run_down }
import ./strips { StripRows, context_rows }
import ./tiles { Tile, areas_per_tile, tile_width }
import ./window { Window }

// `views` are only for proofs, and have what the search saw in each shelf so far.
pub type Corrector {
  pub readonly rows: Span,
  pub readonly strip_rows: StripRows,
  pub readonly limits: Limits,
  search: Search,
  assigned: Areas,
  unsettled: Deque<Draft> = Deque(),
  previous: Shelf? = none,
  spare: Shelf? = none,
  encoder: Encoder = Encoder.new(),
  views: ProofOnly<List<View>> = proof_only([]),
}

// `too_large` has a byte for each area, which isn't 0 if a code needs more than two bits.
type Draft { top: Int, sketch: Sketch, shelf: Shelf, too_large: List<u8> }

// The scan less the model in a shelf.
spec fn excess_of(scan: Window, model: Model, sketch: Sketch, top: Int) -> Excess {
  opaque

  claim result.width == scan.frame.width
  claim every row in 0..area_side {
    every x in 0..scan.frame.width {
      result.at(x, row) == scan.excess(x, top + row, model.gray(sketch, x, row))
    }
  }

  columns = range_list(0, scan.frame.width)
  rows = range_list(0, area_side)
    .map(row => columns.map(x => scan.excess(x, top + row, model.gray(sketch, x, row))))
  Excess { width: scan.frame.width, rows }
}

// The promise that packing makes for a shelf: each pixel's correction takes the model to within the
// limit of its area.
pub spec fn is_within_limits(
  shelf: Shelf,
  top: Int,
  scan: Window,
  model: Model,
  sketch: Sketch,
  limits: Limits,
) -> Bool {
  shelf.is_sound()
    and scan.covers(top, top + area_side)
    and every row in 0..min(area_side, scan.frame.height - top) {
      every x in 0..scan.frame.width {
        reaches(
          shelf.steps(x, row),
          scan.gray(x, top + row) - model.gray(sketch, x, row),
          shelf.limit(x, limits),
        )
      }
    }
}

// Restoring such a shelf over the same model brings each pixel back within its limit.
pub proof fn pixels_come_back(
  shelf: Shelf,
  top: Int,
  scan: Window,
  model: Model,
  packed: Sketch,
  restored: Sketch,
  limits: Limits,
  x: Int,
  row: Int,
) {
  require is_within_limits(shelf, top, scan, model, packed, limits)
  require 0 <= x < scan.frame.width, 0 <= row < min(area_side, scan.frame.height - top)
  require model.gray(restored, x, row) == model.gray(packed, x, row)
  require scan.gray(x, top + row) <= model.fog.frame.white
  claim (
    developing.developed(shelf, model, restored, limits, x, row) - scan.gray(x, top + row)
  ).abs() <= if shelf.are_fine.get(x / 8) == true { limits.fine } else { limits.coarse }
}

// The rows are whole strips.
pub fn Corrector.new(rows: Span, header: Header, background: Background) -> Corrector {
  claim result.rows == rows and result.limits == header.limits

  // Where a patch can't be told from the fog, both are fine.
  var assigned = Areas.all_coarse(header.frame().width, rows)
  for (columns, cell_rows) in background.doubted_in(rows.widened(area_side)) {
    assigned.protect(columns, cell_rows)
  }

  Corrector {
    rows,
    strip_rows: header.strip_rows,
    limits: header.limits,
    search: Search.new(header.frame().width, background.clumps),
    assigned,
  }
}

// The rows whose shelves have to be added, in order. They may run past the bottom of the plate.
pub fn Corrector.judged(self) -> Span {
  Span { start: max(@rows.start - context_rows, 0), end: @rows.end + context_rows }
}

// It reads the shelf's rows, and `context_rows` above them.
// Returns a strip's bytes if this shelf settles its last.
pub fn Corrector.add_shelf(
  edit self,
  top: Int,
  scan: Window,
  model: Model,
  stars: [Star],
  background: Background,
) -> List<u8>? {
  proved require run_down(stars), top < 1 << 32
  proved require @is_at(top, scan, model), @has_searched_to(top, scan, background)
  proved require scan.covers(max(top, @rows.start) - context_rows, top + area_side)
  claim @is_at(top + area_side, scan, model) and @has_searched_to(top + area_side, scan, background)
  claim @rows == old @rows and @strip_rows == old @strip_rows and @limits == old @limits
  claim (result is not none) == (old self).ends_a_strip(top)
  claim if @rows.has(top) {
    @unsettled.items().last() is some(draft)
      and draft.top == top
      and model.has_sketched(draft.sketch, top, stars)
  }

  width = scan.frame.width
  var draft = Draft {
    top,
    sketch: model.sketch(min(top, scan.frame.height.round_down(area_side)), stars),
    shelf: @spare.take() else Shelf.new(width),
    too_large: List.filled(smudges.tile_count(width) * areas_per_tile, u8(0)),
  }

  spec view = View {
    top,
    here: excess_of(scan, model, draft.sketch, top),
    above: @views.last()?.here,
    background,
  }

  draft.round_coarsely(
    scan,
    model,
    background,
    @limits.coarse,
    edit @search,
    edit @assigned,
    proof_only(view),
    proof_only(@views.last()),
  )
  proof squares.one_more_view(
    @views,
    view,
    @assigned,
    old @assigned,
    max(@rows.start - context_rows, 0),
    background,
  )
  @views = proof_only(@views + [view])
  if @rows.has(top) { @unsettled.push_back(draft) } else { @spare = take draft.shelf }
  if @rows.has(top - context_rows) { @settle(scan, model) } else { none }
}

// Every shelf of a plate is encoded here, so this is where the two promises are claimed.
fn Corrector.settle(edit self, scan: Window, model: Model) -> List<u8>? {
  proved require @can_settle(scan, model)
  claim before Encoder.add(_, shelf, _) {
    (old @unsettled).items().first() is some(draft)
      and is_within_limits(shelf, draft.top, scan, model, draft.sketch, old @limits)
      and squares.is_fine_where_needed(shelf.are_fine, draft.top, old @views)
  }

  claim @unsettled.items() == (old @unsettled).items()[1..]
  claim (old @unsettled).items().first() is some(draft)
    and (result is not none) == ((draft.top + 8) % @strip_rows == 0 or draft.top + 8 >= @rows.end)

  var draft = @unsettled.pop_front() else panic("each shelf was drafted two before")
  draft.shelf.are_fine.copy_from(@assigned.shelves[(draft.top - @rows.start) / area_side])
  proof squares.settling(@views, @assigned, (draft.top - @rows.start) / area_side, draft.top)
  draft.round_the_rest(scan, model, @limits)
  @encoder.add(draft.shelf, @previous)
  end = draft.top + area_side
  @spare = replace(edit @previous, take draft.shelf)
  if end % @strip_rows == 0 or end >= @rows.end { @encoder.finish() } else { none }
}

simd fn Draft.round_coarsely(
  edit self,
  scan: Window,
  model: Model,
  background: Background,
  limit: u16,
  edit search: Search,
  edit assigned: Areas,
  view: ProofOnly<View>,
  previous: ProofOnly<View?>,
) {
  proved require model.can_draw(@sketch, 0)
  proved require view.is_next(previous, @top, background),
    view.here == excess_of(scan, model, @sketch, @top)
  proved require search.is_after(previous, scan)
  claim search.has_finished(view, scan)
    and assigned.keeps(old assigned)
    and view.is_protected(assigned)
  claim @is_rounded_to(scan.frame.width, scan, model, limit)
  claim @top == old @top and @sketch.is_like(old @sketch)

  simd512.enable()
  bounds = Reaches.of(limit)
  var sweep = search.start_shelf(@top, scan, background, view, previous)
  var models = [tiles.blank(); 2]
  for index in 0..smudges.tile_count(scan.frame.width) {
    // Each area so far is within the coarse limit, or is marked as too large.
    invariant @is_rounded_to(index * tile_width, scan, model, limit)

    left = index * tile_width
    model.draw_tile(edit @sketch, left, edit models[index % 2])
    (before, drawn) = (models[(index + 1) % 2], models[index % 2])
    light = search.subtract_tile(sweep, left, scan, drawn, view)
    spec earlier = self
    round_small(light.leftover, bounds, edit @shelf.small[index * tile_size..][..tile_size])
    mark_too_large(light, bounds, edit @too_large[index * areas_per_tile..][..areas_per_tile])
    proof one_more_tile(self, earlier, index, light, drawn, bounds, scan, model, limit)
    search.judge_tile(edit sweep, left, light, scan, before, drawn, edit assigned, view)
  }

  search.finish_shelf(@top, edit assigned, view, proof_only(scan))
}

inline fn mark_too_large(light: TileLight, bounds: Reaches, edit too_large: [u8]) {
  require too_large.size == areas_per_tile
  claim every x in 0..tile_width {
    if too_large[x / 8] == 0 { bounds.are_small(light.lowest[x], light.highest[x]) }
  }

  columns = masks.bitmask_x32(x => not bounds.are_small(light.lowest[x], light.highest[x]))
  too_large.store_le32(0, columns)
}

// A small byte has the codes of four even rows, or of four odd ones.
inline fn round_small(leftover: Leftover, bounds: Reaches, edit small: [u8]) {
  require small.size == tile_size
  claim every y in 0..area_side {
    every x in 0..tile_width {
      small_code(small, x / 8, 8 * y + x % 8) == bounds.small_code(leftover[y][x])
    }
  }

  var planes = [[u16(0); tile_width]; 2], both = [u8(0); tile_size]
  for y in 0..area_side {
    edit plane = planes[y % 2]
    for x in 0..tile_width {
      plane[x] |= bounds.small_code(leftover[y][x]) << (2 * (y / 2))
    }
  }

  for at in 0..tile_size { both[at] = u8(planes[at / tile_width][at % tile_width]) }
  var bytes = [u8(0); tile_size]
  for at in 0..tile_size {
    bytes[at] = both[at / area_side % 2 * tile_width + at / small_size * area_side + at % area_side]
  }

  for at in 0..tile_size { small[at] = bytes[at] }
}

// Rounds the areas that are fine, or too large to be small.
simd fn Draft.round_the_rest(edit self, scan: Window, model: Model, limits: Limits) {
  proved require @shelf.are_fine.size == (scan.frame.width + 7) / 8
  proved require scan.covers(@top, @top + area_side), 0 <= @top
  proved require @is_rounded_to(scan.frame.width, scan, model, limits.coarse)
  claim is_within_limits(@shelf, @top, scan, model, old @sketch, limits)
  claim @top == old @top and @shelf.are_fine == old @shelf.are_fine

  simd512.enable()
  @shelf.forget_large()
  @sketch.rewind()
  var tile = tiles.blank(), drawn_left: Int? = none
  count = @shelf.are_fine.size
  for first in 0..count by 64 {
    are_fine = @shelf.are_fine[first..min(first + 64, count)]
    var wanted = either(are_fine, @too_large[first..][..are_fine.size])
    spec var done = first
    while wanted != 0 {
      invariant first <= done <= min(first + 64, count)
      invariant every at in 0..64 {
        has_bit(wanted, at) == (done <= first + at < count and (old self).needs_more(first + at))
      }

      invariant model.can_draw(@sketch, done / areas_per_tile * tile_width)
        and @sketch.is_like(old @sketch)
      invariant if drawn_left is some(left) { is_drawn(tile, left, model, old @sketch) }

      area = first + masks.first_set_bit(wanted)
      wanted = masks.clear_first_set_bit(wanted)

      proof skipping(self, done, area, old self, scan, model, limits)
      spec done = area + 1
      left = area / areas_per_tile * tile_width
      if drawn_left != left {
        for y in @top..min(@top + area_side, scan.rows.end) {
          scan.prefetch(left, y)
          scan.prefetch(left + tile_width, y)
        }

        model.draw_tile(edit @sketch, left, edit tile)
        drawn_left = left
      }

      spec earlier = self
      drawn = tiles.area_of(tile, area % areas_per_tile)
      var block = [i32(0); area_pixels]
      rounding.round(
        pixels_of(scan, area * area_side, @top, drawn),
        drawn,
        limits.of_area(@shelf.are_fine[area]),
        edit block,
      )
      @shelf.set_large(area, block)
      proof one_more_area(self, earlier, area, block, old self, scan, model, limits)
    }

    proof skipping(self, done, first + 64, old self, scan, model, limits)
  }
}

// Has a bit for each area that's fine or too large.
inline fn either(are_fine: [Bool], too_large: [u8]) -> u64 {
  require are_fine.size <= 64, too_large.size == are_fine.size
  claim every at in 0..64 {
    has_bit(result, at) == (at < are_fine.size and (are_fine[at] or too_large[at] != 0))
  }

  if are_fine.size == 64 {
    return masks.bitmask_x64(at => are_fine[at] | (too_large[at] != 0))
  }

  var wanted = u64(0)
  for at, is_fine in are_fine { wanted |= u64(is_fine or too_large[at] != 0) << at }
  wanted
}

// Off the plate it takes the model's values, which need no correction.
inline fn pixels_of(
  scan: Window,
  left: Int,
  top: Int,
  drawn: [u16; area_pixels],
) -> [u16; area_pixels] {
  claim every y in 0..min(area_side, scan.frame.height - top) {
    every x in 0..min(area_side, scan.frame.width - left) {
      result[8 * y + x] == scan.gray(left + x, top + y)
    }
  }

  var pixels = drawn
  (columns, rows) = (scan.frame.width - left, scan.frame.height - top)
  if columns >= area_side and rows >= area_side {
    for y in 0..area_side {
      row = window.load<area_side>(scan.from(left, top + y))
      for x in 0..area_side { pixels[y * area_side + x] = row[x] }
    }
  } else {
    for y in 0..min(rows, area_side) {
      for x in 0..min(columns, area_side) {
        pixels[y * area_side + x] = scan.pixel(left + x, top + y)
      }
    }
  }

  pixels
}
