// Finds where the light in a box is at a local maximum, and well above the grain.
//
// Nearly all of a plate is empty sky, so a sieve goes first. It works in 16 bits, and overestimates
// each box's light. Only what it lets through is summed exactly, so the sieve never decides whether
// something is a peak, and a peak doesn't depend on which rows it's sought in.
import masks
import cpu/simd512
import ./areas { area_side }
import ./background { Background }
import ./exposure { Exposure, Light, lanes }
import ./fog { cell_side }
import ./raster { Side, Span }
import ./stars { max_radius }
import ./tiles { tile_width }
import ./window

pub data Peak { x: Int, y: Int }

const max_box_radius = max_radius / 4
pub type BoxRadius = Int where 0 <= it <= max_box_radius

// The sieve counts a pixel's light from `depth` below the fog, and anything darker as 0. It divides
// by 2 to the power of `scale`, and lets a box through if the sum reaches its column's limit.
//
// `deviations` includes the clumps' gain. `floors` and `limits` start `lead` columns left of the
// plate.
pub type PeakFinder {
  radius: BoxRadius,
  deviations: F32,
  floors: List<u16>,
  limits: List<u16>,
  depth: u16 = 0,
  scale: Scale = 0,
  cell_row: Int? = none,
}

type Scale = Int where 0 <= it < 16
const lead = cell_side / 2

// A peak is more than `deviations` above the grain.
pub fn PeakFinder.new(background: Background, radius: BoxRadius, deviations: F32) -> PeakFinder {
  columns = List.filled(background.fog.frame.width.round_up(cell_side) + 3 * cell_side, u16(0))
  gain = background.clumps.square_gain(2 * radius + 1)
  PeakFinder { radius, deviations: gain * deviations, floors: columns, limits: columns }
}

// It reads `radius` + 1 rows past `rows`. The peaks are in no particular order.
pub fn PeakFinder.find(
  edit self,
  exposure: Exposure,
  background: Background,
  rows: Span,
) -> List<Peak> {
  claim every peak in result { rows.has(peak.y) }

  if rows.size() == 0 { return [] }
  var found = List<Peak>(), boxes = Boxes {}
  for top in rows.start.round_down(area_side)..rows.end by area_side {
    wanted = Span { start: top, end: top + area_side }.inside(rows)
    for suspect in @sift(exposure, background, top) {
      boxes.find_summits(
        exposure,
        suspect.columns,
        suspect.rows.inside(wanted),
        @radius,
        (peak, sum) => {
          if sum > @threshold(background, peak.x, peak.y) { found.push(peak) }
        },
      )
    }
  }

  found
}

fn PeakFinder.threshold(self, background: Background, x: Int, y: Int) -> Int {
  (@deviations * (background.grain_at(x, y).summed * F32(2 * @radius + 1))).to_int_clamped()
}

// A rectangle that may have a peak. It's at most `widest_suspect` across.
data Suspect { columns: Span, rows: Span }
const widest_suspect = lanes - 2

fn PeakFinder.sift(
  edit self,
  exposure: Exposure,
  background: Background,
  top: Int,
) -> List<Suspect> {
  shelf = Span { start: top, end: top + area_side }
  summed = shelf.widened(@radius)
  if summed.inside(exposure.scan.rows) != summed {
    return exposure.scan.frame.columns()
      .pieces(widest_suspect)
      .map(columns => Suspect { columns, rows: shelf })
  }

  if @cell_row != top / cell_side { @set_limits(background, top) }
  exposure.fog.draw_bound(summed, exposure.polarity is :positive, edit @floors)
  @sift_shelf(exposure, top)
}

fn PeakFinder.set_limits(edit self, background: Background, top: Int) {
  width = background.fog.frame.width
  pixels = (2 * @radius + 1) * (2 * @radius + 1)
  lefts = List.filled_by(width.ceil_div(cell_side), cell => cell * cell_side)
  thresholds = lefts.map(left => @threshold(background, left, top))

  // Any depth is safe. At two deviations, the pixels that are cut off hardly add to a sum.
  grain = lefts.sum(left => background.grain_at(left, top).pixel) / F32(lefts.size)
  @depth = u16((2.0 * grain).ceil().to_int_clamped(0, 1 << 14))
  greatest = (thresholds.max() else 0) + pixels * @depth + 1
  @scale = max(greatest.bit_width() - 15, 0)

  for cell, threshold in thresholds {
    lost_to_scale = (1 << @scale) - 1
    limit = ((threshold + pixels * (@depth - lost_to_scale)) >> @scale) + 1
    @limits[lead + cell * cell_side..][..cell_side].fill(u16(max(limit, 0)))
  }

  // The sums mean nothing where a box hangs over the plate's edge, so those are all let through.
  @limits[lead..lead + @radius].fill(0)
  @limits[lead + max(width - @radius, 0)..lead + width].fill(0)
  @cell_row = top / cell_side
}

// A shelf is sifted in panels that fit the nearest cache. They overlap by a tile, since half a
// tile on each side is only there to be summed.
const panel_tiles = 24
const panel_width = panel_tiles * tile_width
const half_tile = tile_width / 2

// One sum stands for a box and the one below it.
const row_pairs = area_side / 2

simd fn PeakFinder.sift_shelf(self, exposure: Exposure, top: Int) -> List<Suspect> {
  simd512.enable()

  // The loops are unrolled for the box that suits most stars.
  if @radius == 2 { @sift_panels(exposure, top, 2) } else { @sift_panels(exposure, top, @radius) }
}

inline fn PeakFinder.sift_panels(
  self,
  exposure: Exposure,
  top: Int,
  radius: BoxRadius,
) -> List<Suspect> {
  width = exposure.scan.frame.width
  var suspects = List<Suspect>(), columns = [[u16(0); panel_width]; row_pairs]
  var light = [[u16(0); tile_width]; area_side + 2 * max_box_radius]
  flip = u16(if exposure.polarity is :positive { 0 } else { 0xffff })
  for first in 0..width + half_tile by panel_width - tile_width {
    left = first - lead
    count = min((width - left + half_tile).ceil_div(tile_width), panel_tiles)
    var rows = [exposure.scan.from(left, top); area_side + 2 * max_box_radius]
    for y in 0..area_side + 2 * radius { rows[y] = exposure.scan.from(left, top - radius + y) }

    for tile in 0..count {
      floors = @floors[first + tile * tile_width..][..tile_width]
      var bottoms = [u16(0); tile_width], lifts = [u16(0); tile_width]
      for x in 0..tile_width {
        // Where the fog is within `depth` of the darkest level, the rest is added to each pixel.
        bottoms[x] = (floors[x] ^ flip).saturating_sub(@depth)
        lift = @depth.saturating_sub(floors[x] ^ flip)
        lifts[x] = lift.saturating_add(u16((1 << @scale) - 1)) >> @scale
      }

      for y in 0..area_side + 2 * radius {
        rows[y].prefetch(2 * (tile + 4) * tile_width)
        pixels = window.load<tile_width>(rows[y][2 * tile * tile_width..])
        for x in 0..tile_width {
          light[y][x] = (pixels[x] ^ flip).saturating_sub(bottoms[x]) >> @scale
        }
      }

      var lift = copy lifts
      for _ in 0..2 * radius { add_to(edit lift, lifts) }
      for pair in 0..row_pairs {
        // Two boxes, one above the other, share all their rows but one each.
        (upper, lower) = (light[2 * pair], light[2 * (pair + radius) + 1])
        var sums = copy lift, unshared = [u16(0); tile_width]
        for x in 0..tile_width { unshared[x] = max(upper[x], lower[x]) }
        add_to(edit sums, unshared)
        for y in pair..pair + radius {
          var both = copy light[2 * y + 1]
          add_to(edit both, light[2 * y + 2])
          add_to(edit sums, both)
        }

        for x in 0..tile_width { columns[pair][tile * tile_width + x] = sums[x] }
      }
    }

    for tile in 0..count - 1 {
      at = half_tile + tile * tile_width
      var sums = [[u16(0); tile_width]; row_pairs], most = [u16(0); tile_width]
      for right in -radius..=radius {
        for y in 0..row_pairs { add_to(edit sums[y], columns[y][at + right..][..tile_width]) }
      }

      for y in 0..row_pairs {
        for x in 0..tile_width { most[x] = max(most[x], sums[y][x]) }
      }

      limits = @limits[first + at..][..tile_width]
      any_row = masks.bitmask_x32(x => most[x] >= limits[x])
      if any_row == 0 { continue }
      add_suspects(
        any_row,
        y => masks.bitmask_x32(x => sums[y][x] >= limits[x]),
        left + at,
        top,
        width,
        edit suspects,
      )
    }
  }

  suspects
}

// A sum that saturates is still at least as large as any limit.
inline fn add_to(edit sums: [u16; tile_width], more: [u16]) {
  require more.size == tile_width

  for x in 0..tile_width { sums[x] = sums[x].saturating_add(more[x]) }
}

// Makes a suspect of each run of columns in which something passed.
inline fn add_suspects(
  any_row: u32,
  passed: fn(Int) -> u32,
  left: Int,
  top: Int,
  width: Side,
  edit suspects: List<Suspect>,
) {
  var rest = u64(any_row)
  while rest != 0 {
    first = masks.first_set_bit(rest)
    size = min(masks.first_set_bit(~(rest >> first)), widest_suspect)
    run = ((u64(1) << size) - 1) << first
    rest &= ~run

    var rows = u32(0)
    for y in 0..row_pairs { rows |= (3 * u32(u64(passed(y)) & run != 0)) << (2 * y) }
    columns =
      Span { start: left + first, end: left + first + size }.inside(Span { start: 0, end: width })
    suspects.push(Suspect {
      columns,
      rows: Span { start: top + rows.trailing_zeros(), end: top + rows.bit_width() },
    })
  }
}

// Room for the exact sums around a suspect.
type Boxes {
  light: [[Light; lanes]; area_side + 2 + 2 * max_box_radius] =
    [[0; lanes]; area_side + 2 + 2 * max_box_radius],
  columns: [[Column; 3 * lanes]; area_side + 2] = [[0; 3 * lanes]; area_side + 2],
  sums: [[i32; lanes]; area_side + 2] = [[0; lanes]; area_side + 2],
}

const max_column = (2 * max_box_radius + 1) * 65535
type Column = i32 where -max_column <= it <= max_column

// Passes `visit` each pixel whose box has more light than its eight neighbors', with that sum. Of
// equal neighbors, the first in reading order wins.
simd fn Boxes.find_summits(
  edit self,
  exposure: Exposure,
  columns: Span,
  rows: Span,
  radius: BoxRadius,
  visit: fn(Peak, i32),
) {
  require columns.size() <= widest_suspect, rows.size() <= area_side

  simd512.enable()
  if rows.size() == 0 or columns.size() == 0 { return }
  if radius == 2 { @sum(exposure, columns, rows, 2) } else { @sum(exposure, columns, rows, radius) }

  is_inside = u16((2 << columns.size()) - 2)
  for y in 0..rows.size() {
    (above, middle, below) = (@sums[y], @sums[y + 1], @sums[y + 2])
    var before = [i32(0); lanes], after = [i32(0); lanes]
    for x in 0..lanes {
      (left, right) = ((x + lanes - 1) % lanes, (x + 1) % lanes)
      before[x] = max(max(above[left], above[x]), max(above[right], middle[left]))
      after[x] = max(max(middle[right], below[left]), max(below[x], below[right]))
    }

    var summits =
      u64(is_inside & masks.bitmask_x16(x => (before[x] < middle[x]) & (after[x] <= middle[x])))
    while summits != 0 {
      x = masks.first_set_bit(summits)
      visit(Peak { x: columns.start - 1 + x, y: rows.start + y }, @sums[y + 1][x])
      summits = masks.clear_first_set_bit(summits)
    }
  }
}

// Sums the boxes of a rectangle, and of the pixels next to it.
inline fn Boxes.sum(edit self, exposure: Exposure, columns: Span, rows: Span, radius: BoxRadius) {
  summed = rows.widened(radius + 1)
  for part in 0..(columns.size() + 2 * radius + 2).ceil_div(lanes) {
    exposure.each_row(columns.start - radius - 1 + part * lanes, summed, (y, light, _) => {
      for x in 0..lanes { @light[y - summed.start][x] = light[x] }
    })

    for y in 0..rows.size() + 2 {
      var sums = [i32(0); lanes]
      for down in 0..=2 * radius {
        for x in 0..lanes { sums[x] += @light[y + down][x] }
      }

      for x in 0..lanes { @columns[y][part * lanes + x] = sums[x] }
    }
  }

  // A neighbor that's left or right of the plate counts as 0.
  first_on = i32(columns.start == 0)
  end_on = i32(min(exposure.scan.frame.width - columns.start + 1, lanes))
  for y in 0..rows.size() + 2 {
    var sums = [i32(0); lanes]
    for right in 0..=2 * radius {
      for x in 0..lanes { sums[x] += @columns[y][right + x] }
    }

    for x in 0..lanes {
      @sums[y][x] = if first_on <= i32(x) and i32(x) < end_on { sums[x] } else { 0 }
    }
  }
}
