// Finds the background where a vote among cells isn't enough. A small scan has too few to outvote a
// patch, so it's cut into seven plots along each short side. Along a long side, the plots are the
// cells. Small plots and clumped grain both make a vote noisy, so it's refined before it's stored.
import parallel
import cpu/simd512
import ./background { Background, Grain, Seats, jury_side, least_grain }
import ./cells { Cell, block_side }
import ./clumps { Clumps }
import ./fog { Fog, Level, cell_count, cell_side, level_units, max_level }
import ./planes { Jury }
import ./raster { Frame, Side, Span }
import ./robust
import ./texture { Texture }
import ./window { Window }

pub fn is_small(frame: Frame) -> Bool { is_short(frame.width) or is_short(frame.height) }

fn is_short(side: Side) -> Bool { cell_count(side) < jury_side }

// One side of a scan, whose first `covered` pixels are cut into `count` plots.
pub data Axis { side: Side, covered: Side, count: Side }

pub fn Axis.of(side: Side) -> Axis {
  // No patch within half a short side reaches the centers of five of its seven plots.
  claim if 7 <= side < 448 {
    result.count == 7 and every index in 0..3 {
      result.plot(index + 4).start
          + result.plot(index + 4).end
          - result.plot(index).start
          - result.plot(index).end
        >= side
    }
  }

  if not is_short(side) {
    return Axis { side, covered: side.round_down(cell_side), count: cell_count(side) }
  }

  // Uneven plots would bend a slope, which matters once there are two cells to hold it.
  covered = if cell_count(side) > 1 { side.round_down(jury_side) } else { side }
  Axis { side, covered, count: min(jury_side, side) }
}

pub fn Axis.plot(self, index: Int) -> Span {
  share_of(Span { start: 0, end: @covered }, index, @count)
}

pub fn Axis.middle_of(self, index: Int) -> Int { (@plot(index).start + @plot(index).end) / 2 }

fn share_of(whole: Span, index: Int, count: Int) -> Span {
  Span {
    start: whole.start + (index * whole.size() + count / 2) / count,
    end: whole.start + ((index + 1) * whole.size() + count / 2) / count,
  }
}

// Independent grain shows best between neighbors, where a patch's corners spoil the fewest twists.
// Clumps show better further apart, as far as there's room.
fn Axis.lag(self, texture: Texture) -> Size {
  if texture is :clumped(_, _) { min(block_side, @side / 8) } else { 1 }
}

// A tiny plot has too few twists of its own.
const least_twists = 6

// Where the twists of a plot start. They end on the scan.
fn Axis.twists(self, index: Int, texture: Texture) -> Span {
  (plot, room) = (@plot(index), @side - @lag(texture))
  size = min(max(plot.size(), least_twists), room)
  start = (plot.start - (size - plot.size()) / 2).clamp(0, room - size)
  Span { start, end: start + size }
}

pub data Plots { across: Axis, down: Axis }

pub fn Plots.of(frame: Frame) -> Plots {
  Plots { across: Axis.of(frame.width), down: Axis.of(frame.height) }
}

// A frame that has a cell for each of these measures.
pub fn as_cells(frame: Frame, measures: [List<Cell>]) -> Frame {
  Frame { ..frame, width: measures[0].size * cell_side, height: measures.size * cell_side }
}

// The rows of the scan that some rows of plots are measured from.
pub fn Plots.rows_for(self, plot_rows: Span) -> Span {
  (first, last) = (@down.plot(plot_rows.start), @down.plot(plot_rows.end - 1))
  rows = Span { start: first.start, end: last.end }.widened(least_twists + block_side)
  rows.inside(Span { start: 0, end: @down.side })
}

pub fn Plots.measure(self, texture: Texture, scan: Window, x: Int, y: Int) -> Cell {
  level = level_of(scan, @across.plot(x), @down.plot(y))
  grain = cells.to_units(@grain_of(texture, scan, x, y, level))
  Cell { level, pixel_grain: grain, clumped_grain: grain }
}

// Like a cell's, it's only as much of the grain as the twists see.
fn Plots.grain_of(self, texture: Texture, scan: Window, x: Int, y: Int, level: i32) -> F32 {
  // On so narrow a scan a patch can spoil half the twists, so nothing can be excused as grain.
  if min(@across.side, @down.side) < 5 { return 0.0 }

  (right, down) = (@across.lag(texture), @down.lag(texture))
  twists = twists_in(scan, @across.twists(x, texture), @down.twists(y, texture), right, down)

  // Corners that add up to far more or less than the level are on a star. Grain twists alike
  // whatever they add up to, and twice as much as one corner varies.
  cutoff = robust.cutoff_for(twists.map(twist => twist.size))
  usual_sum = 4 * level / level_units
  clear = twists.filter(twist => 2 * (twist.sum - usual_sum).abs() <= cutoff)
  F32(robust.mean_square(clear.map(twist => twist.size), cutoff).sqrt()) / 2.0
}

data Twist { size: i32, sum: i32 }

// A large plot has more twists than it needs, so some of its rows are skipped.
fn twists_in(scan: Window, columns: Span, rows: Span, right: Size, down: Size) -> List<Twist> {
  var twists = List<Twist>()
  for y in rows.start..rows.end by 1 + columns.size() * rows.size() / 512 {
    (upper, lower) = (scan.from(columns.start, y), scan.from(columns.start, y + down))
    for x in 0..columns.size() {
      first = i32(upper.load_be16(2 * x)) + lower.load_be16(2 * (x + right))
      second = i32(upper.load_be16(2 * (x + right))) + lower.load_be16(2 * x)
      twists.push(Twist { size: i32((first - second).abs()), sum: first + second })
    }
  }

  twists
}

// The median of a plot's blocks, in the fog's units.
simd fn level_of(scan: Window, columns: Span, rows: Span) -> i32 {
  require columns.size() <= cell_side

  simd512.enable()
  (across, down) = (blocks_of(Span { start: 0, end: columns.size() }), blocks_of(rows))
  var levels = List<i32>()
  levels.reserve(across.size * down.size)
  for block_rows in down {
    // What's past the plot is summed too, and never used.
    var sums = [u32(0); cell_side]
    for y in block_rows.start..block_rows.end {
      pixels = window.load<cell_side>(scan.from(columns.start, y))
      for x in 0..cell_side { sums[x] += u32(pixels[x]) }
    }

    for block in across {
      area = u32(block.size() * block_rows.size())
      levels.push(i32((level_units * sums[block.start..block.end].sum() + area / 2) / area))
    }
  }

  (robust.median(levels) + robust.nth(levels, levels.size / 2)) / 2
}

fn blocks_of(whole: Span) -> List<Span> {
  count = max(whole.size() / block_side, 1)
  List.filled_by(count, index => share_of(whole, index, count))
}

// The plot whose jury judges a cell.
fn Axis.plot_for(self, cell: Int) -> Int {
  if is_short(@side) { @count / 2 } else { cell }
}

// Where a cell's level is taken, in plots from the first one's center. A lone cell stands for the
// whole side.
fn Axis.center_of(self, cell: Int) -> F64 {
  if not is_short(@side) { return F64(cell) }
  center = if cell_count(@side) == 1 {
    F64(@side) / 2.0
  } else {
    F64(cell * cell_side + cell_side / 2)
  }

  center * F64(@count) / F64(@covered) - 0.5
}

// How much grain moves the mean of a rectangle, in the fog's units.
fn deviation(clumps: Clumps, grain: F32, columns: Size, rows: Size) -> F64 {
  F64(grain * clumps.rectangle_gain(columns, rows)) * F64(level_units) / F64(columns * rows).sqrt()
}

// A plot's level is a median, which varies a quarter more than a mean.
pub fn Plots.level_deviation(self, clumps: Clumps, grain: F32, x: Int, y: Int) -> F64 {
  1.25 * deviation(clumps, grain, @across.plot(x).size(), @down.plot(y).size())
}

const half_gray = F64(level_units) / 2.0

// A cell's fog and grain, and whether a patch could pass for that fog.
data Verdict { level: Level, grain: Grain, is_doubted: Bool }

// The measures and the vote are of the seated plots alone, and `x` and `y` count among those.
fn Plots.judge(
  self,
  texture: Texture,
  column: Int,
  row: Int,
  measures: [List<Cell>],
  voted: Background,
  widest_patch: Side,
) -> Verdict {
  (across, down) = @seated(texture)
  (x, y) = (nearest(across, @across.plot_for(column)), nearest(down, @down.plot_for(row)))
  columns = Seats.around(x, across.size(), widest_patch)
  rows = Seats.around(y, down.size(), widest_patch)

  clumps = texture.clumps()
  grain = @whole_grain(texture, voted.grain_at(x * cell_side, y * cell_side).pixel)
  of_plot = @level_deviation(clumps, grain.summed, across.start + x, down.start + y)
  jury = Jury { x, y, columns, rows }
  fit = jury.fit(measures, voted.fog.levels, 3.5 * of_plot + half_gray)

  // Fog that most of the sky stands out from may be a patch's, or be curved where one could fill
  // it.
  of_square = deviation(clumps, grain.summed, 16, 16)
  outliers = fit.excesses.count(excess => excess.abs() > 5.0 * max(of_plot, of_square) + half_gray)

  // A patch could also cancel a slope that isn't stored. Grain alone tilts the jury by less.
  most = jury_side * cell_side
  of_jury = deviation(clumps, grain.summed, min(@across.side, most), min(@down.side, most))
  lost = max(@across.lost_at_edge(fit.plane.across), @down.lost_at_edge(fit.plane.down))
  is_tilted = lost > max(2.0 * of_square, 9.0 * of_jury) + half_gray

  right = @across.center_of(column) - F64(across.start + x)
  level = fit.plane.at(right, @down.center_of(row) - F64(down.start + y))
  Verdict {
    level: Level(level.round().to_int_clamped(0, max_level)),
    grain,
    is_doubted: is_tilted or 2 * outliers > fit.excesses.size,
  }
}

// The columns and rows of the plots that may sit on a jury. A margin could fill half of one, so the
// plots along a blank edge may not.
fn Plots.seated(self, texture: Texture) -> (Span, Span) {
  (left, right) = (texture.is_blank_along(:left), texture.is_blank_along(:right))
  (top, bottom) = (texture.is_blank_along(:top), texture.is_blank_along(:bottom))
  (@across.without_rims(left, right), @down.without_rims(top, bottom))
}

// A rim is two plots wide if that leaves a whole jury.
fn Axis.without_rims(self, at_start: Bool, at_end: Bool) -> Span {
  rim = if @count >= jury_side + 4 { 2 } else { 1 }
  Span { start: rim * Int(at_start), end: @count - rim * Int(at_end) }
}

// Which of the seated plots is nearest to this one.
fn nearest(seated: Span, plot: Int) -> Int { (plot - seated.start).clamp(0, seated.size() - 1) }

// Twists miss the share of the grain that their corners have in common, and they exaggerate
// sharpened grain.
fn Plots.whole_grain(self, texture: Texture, seen: F32) -> Grain {
  (pixel, summed) = match texture {
    :plain => (seen, seen)
    :clumped(clumps, _) => {
      whole = seen / clumps.twist_gain(@across.lag(texture), @down.lag(texture))
      (whole, whole)
    }
    :sharpened(shares) => (seen * shares.pixel, seen * shares.summed)
  }

  Grain { pixel: max(pixel, least_grain), summed: max(summed, least_grain) }
}

// A lone cell's fog is level.
fn Axis.lost_at_edge(self, rise: F64) -> F64 {
  if cell_count(@side) == 1 { rise.abs() * F64(@count) / 2.0 } else { 0.0 }
}

pub fn Plots.background(
  self,
  texture: Texture,
  frame: Frame,
  measures: [List<Cell>],
  widest_patch: Side,
) -> Background {
  (across, down) = @seated(texture)
  jurors = measures[down.start..down.end].map(row => copy row[across.start..across.end])
  voted = Background.of(as_cells(frame, jurors), jurors, widest_patch)
  verdicts = parallel.filled_by(cell_count(frame.height), row => {
    List.filled_by(
      cell_count(frame.width),
      column => @judge(texture, column, row, jurors, voted, widest_patch),
    )
  })

  Background {
    fog: Fog { frame, levels: verdicts.map(row => row.map(verdict => verdict.level)) },
    grain: verdicts.map(row => row.map(verdict => verdict.grain)),
    clumps: texture.clumps(),
    doubts: verdicts.map(row => row.map(verdict => verdict.is_doubted)),
  }
}
