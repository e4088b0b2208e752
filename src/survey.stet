// What has to be known about a whole scan before its first strip can be packed.
import cores
import ./background { Background }
import ./cells { Cell, Tally, block_side }
import ./clumps { Clumps, no_clumps }
import ./fog { cell_count, cell_side }
import ./margins
import ./patches
import ./plots { Plots }
import ./raster { Side, Span }
import ./scan_file { ScanFile }
import ./scouting
import ./stars { Polarity, Shape }
import ./swatches { Blocks, Sharpening, Swatch, no_sharpening }
import ./window { Window }

pub data Survey { background: Background, polarity: Polarity, shape: Shape }

// Without a polarity, it takes the one that shows more stars.
pub fn Survey.of(scan: ScanFile, given_polarity: Polarity?, widest_patch: Side) -> Survey {
  measured = measure_background(scan, widest_patch)
  (polarity, shape) = scouting.typical_star(scan, measured, given_polarity)
  Survey { background: measured, polarity, shape }
}

pub fn measure_background(scan: ScanFile, widest_patch: Side) -> Background {
  if plots.is_small(scan.frame) {
    layout = lay_out_plots(scan)
    measures = measure_plots(scan, layout)
    refined = layout.background(scan.frame, measures, widest_patch)
    return patches.with_doubts(refined, layout, measures, widest_patch)
  }

  measures = measure_cells(scan)
  var estimate = Background.of(scan.frame, measures, widest_patch)
  layout = if estimate.may_clump() { lay_out_plots(scan) } else { Plots.of(scan.frame, no_clumps) }
  if layout.clumps != no_clumps {
    estimate = layout.background(scan.frame, measures, widest_patch)
  }

  patches.with_doubts(estimate, layout, measures, widest_patch)
}

// How the plots are measured and judged depends on what swatches of the sky show.
fn lay_out_plots(scan: ScanFile) -> Plots {
  var field = Field { columns: scan.frame.columns(), rows: scan.frame.rows() }
  var grid = field.cut_swatches(scan, 1)
  blank_edges = margins.blank_edges(grid)
  if not blank_edges.is_empty() {
    field = Field {
      columns: margins.inside(scan.frame.width),
      rows: margins.inside(scan.frame.height),
    }

    grid = field.cut_swatches(scan, 1)
  }

  (learned, sharpening) = learn_grain(scan, field, grid.flatten())
  layout = Plots { ..Plots.of(scan.frame, learned), sharpening }

  // Without clumps, the grain is measured well enough beside a margin.
  if learned == no_clumps { layout } else { Plots { ..layout, blank_edges } }
}

fn learn_grain(scan: ScanFile, field: Field, samples: [Swatch]) -> (Clumps, Sharpening) {
  var learned = swatches.learn(samples)
  if learned != no_clumps { return (learned, no_sharpening) }

  blocks = Blocks.of(samples) else return (no_clumps, no_sharpening)
  if blocks.may_hide_clumps() {
    learned = swatches.learn_under_noise(field.cut_swatches(scan, 2).flatten())
  }

  // Without clumps a large scan keeps its cells, which measure sharpened grain as it is.
  may_be_exaggerated = learned == no_clumps and plots.is_small(scan.frame)
  (learned, if may_be_exaggerated { blocks.sharpening(samples) } else { no_sharpening })
}

// The part of a scan that swatches are cut from.
data Field { columns: Span, rows: Span }

// There's a list for each row of swatches, with `density` times the usual number.
fn Field.cut_swatches(self, scan: ScanFile, density: Size) -> List<List<Swatch>> {
  cores.map(swatches.places(@rows), rows => {
    window = scan.window(rows)
    swatches.places(@columns, density).map(columns => Swatch.cut(window, columns, rows))
  })
}

// A core takes about this many pixels at a time.
const job_pixels = 1 << 22

fn measure_cells(scan: ScanFile) -> List<List<Cell>> {
  all_rows = Span { start: 0, end: cell_count(scan.frame.height) }
  per_job =
    min(job_pixels.ceil_div(cell_side * scan.frame.width), all_rows.size().ceil_div(cores.count()))
  cores.map(all_rows.pieces(per_job), cell_rows => measure_rows(scan, cell_rows)).flatten()
}

fn measure_rows(scan: ScanFile, cell_rows: Span) -> List<List<Cell>> {
  per_read = scan.rows_per_read(block_side)
  var window = Window.new(scan.frame, cell_rows.start * cell_side, per_read)
  var tally = Tally.new(scan.frame.width)
  List.filled_by(cell_rows.size(), index => {
    first = (cell_rows.start + index) * cell_side
    for top in first..first + cell_side by block_side {
      if top >= window.rows.end { scan.read_to(top + per_read, edit window) }
      tally.add(window, top)
    }

    tally.measure()
  })
}

// A job's rows are all held at once.
fn measure_plots(scan: ScanFile, layout: Plots) -> List<List<Cell>> {
  per_job = (1 << 17).ceil_div(scan.frame.width * layout.down.plot(0).size())
  jobs = Span { start: 0, end: layout.down.count }.pieces(per_job)
  measured = cores.map(jobs, plot_rows => {
    window = scan.window(layout.rows_for(plot_rows))
    List.filled_by(plot_rows.size(), y => {
      List.filled_by(layout.across.count, x => layout.measure(window, x, plot_rows.start + y))
    })
  })

  measured.flatten()
}
