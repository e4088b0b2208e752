// Reads a scan, and measures the level and the grain of each of its cells or plots by itself.
import cores
import cpu/simd512
import ./cells { Cell, Tally, block_side }
import ./fog { cell_count, cell_side, level_units }
import ./plots { Axis, Plots }
import ./raster { Span }
import ./robust
import ./scan_file { ScanFile }
import ./texture { Texture }
import ./window { Window }

// A core takes about this many pixels at a time.
const job_pixels = 1 << 22

pub fn measure_cells(scan: ScanFile) -> List<List<Cell>> {
  all_rows = Span { start: 0, end: cell_count(scan.frame.height) }
  per_job =
    min(job_pixels.ceil_div(cell_side * scan.frame.width), all_rows.size().ceil_div(cores.count()))
  cores.map(all_rows.pieces(per_job), cell_rows => measure_rows(scan, cell_rows)).flatten()
}

fn measure_rows(scan: ScanFile, cell_rows: Span) -> List<List<Cell>> {
  per_read = scan.rows_per_read(block_side)
  var window = Window.new(scan.frame, cell_rows.start * cell_side, per_read)
  var tally = Tally.new(scan.frame.width)
  List.filled_by(cell_rows.size(), index => {
    first = (cell_rows.start + index) * cell_side
    for top in first..first + cell_side by block_side {
      if top >= window.rows.end { scan.read_to(top + per_read, edit window) }
      tally.add(window, top)
    }

    tally.measure()
  })
}

// A job's rows are all held at once.
pub fn measure_plots(scan: ScanFile, texture: Texture) -> List<List<Cell>> {
  layout = Plots.of(scan.frame)
  per_job = (1 << 17).ceil_div(scan.frame.width * layout.down.plot(0).size())
  jobs = Span { start: 0, end: layout.down.count }.pieces(per_job)
  measured = cores.map(jobs, plot_rows => {
    window = scan.window(rows_for(layout.down, plot_rows))
    List.filled_by(plot_rows.size(), y => {
      List.filled_by(
        layout.across.count,
        x => measure_plot(layout, texture, window, x, plot_rows.start + y),
      )
    })
  })

  measured.flatten()
}

// The rows of the scan that some rows of plots are measured from.
fn rows_for(down: Axis, plot_rows: Span) -> Span {
  (first, last) = (down.plot(plot_rows.start), down.plot(plot_rows.end - 1))
  rows = Span { start: first.start, end: last.end }.widened(least_twists + block_side)
  rows.inside(Span { start: 0, end: down.side })
}

fn measure_plot(layout: Plots, texture: Texture, scan: Window, x: Int, y: Int) -> Cell {
  level = level_of(scan, layout.across.plot(x), layout.down.plot(y))
  grain = cells.to_units(grain_of(layout, texture, scan, x, y, level))
  Cell { level, pixel_grain: grain, summed_grain: grain }
}

// Like a cell's, it's only as much of the grain as the twists see.
fn grain_of(layout: Plots, texture: Texture, scan: Window, x: Int, y: Int, level: i32) -> F32 {
  // On so narrow a scan a patch can spoil half the twists, so nothing can be excused as grain.
  if min(layout.across.side, layout.down.side) < 5 { return 0.0 }

  (right, down) = (texture.lag(layout.across.side), texture.lag(layout.down.side))
  (columns, rows) = (twist_starts(layout.across, x, right), twist_starts(layout.down, y, down))
  twists = twists_in(scan, columns, rows, right, down)

  // Corners that add up to far more or less than the level are on a star. Grain twists alike
  // whatever they add up to, and twice as much as one corner varies.
  cutoff = robust.cutoff_for(twists.map(twist => twist.size))
  usual_sum = 4 * level / level_units
  clear = twists.filter(twist => 2 * (twist.sum - usual_sum).abs() <= cutoff)
  F32(robust.mean_square(clear.map(twist => twist.size), cutoff).sqrt()) / 2.0
}

// A tiny plot has too few twists of its own.
const least_twists = 6

// Where the twists of a plot start. They end on the scan.
fn twist_starts(axis: Axis, index: Int, lag: Size) -> Span {
  (plot, room) = (axis.plot(index), axis.side - lag)
  size = min(max(plot.size(), least_twists), room)
  start = (plot.start - (size - plot.size()) / 2).clamp(0, room - size)
  Span { start, end: start + size }
}

data Twist { size: i32, sum: i32 }

// A large plot has more twists than it needs, so some of its rows are skipped.
fn twists_in(scan: Window, columns: Span, rows: Span, right: Size, down: Size) -> List<Twist> {
  var twists = List<Twist>()
  for y in rows.start..rows.end by 1 + columns.size() * rows.size() / 512 {
    (upper, lower) = (scan.from(columns.start, y), scan.from(columns.start, y + down))
    for x in 0..columns.size() {
      first = i32(upper.load_be16(2 * x)) + lower.load_be16(2 * (x + right))
      second = i32(upper.load_be16(2 * (x + right))) + lower.load_be16(2 * x)
      twists.push(Twist { size: i32((first - second).abs()), sum: first + second })
    }
  }

  twists
}

// The median of a plot's blocks, in the fog's units.
simd fn level_of(scan: Window, columns: Span, rows: Span) -> i32 {
  require columns.size() <= cell_side

  simd512.enable()
  (across, down) = (blocks_of(Span { start: 0, end: columns.size() }), blocks_of(rows))
  var levels = List<i32>()
  levels.reserve(across.size * down.size)
  for block_rows in down {
    // What's past the plot is summed too, and never used.
    var sums = [u32(0); cell_side]
    for y in block_rows.start..block_rows.end {
      pixels = window.load<cell_side>(scan.from(columns.start, y))
      for x in 0..cell_side { sums[x] += u32(pixels[x]) }
    }

    for block in across {
      area = u32(block.size() * block_rows.size())
      levels.push(i32((level_units * sums[block.start..block.end].sum() + area / 2) / area))
    }
  }

  (robust.median(levels) + robust.nth(levels, levels.size / 2)) / 2
}

fn blocks_of(whole: Span) -> List<Span> {
  count = max(whole.size() / block_side, 1)
  List.filled_by(count, index => plots.share_of(whole, index, count))
}
