// What has to be known about a whole scan before its first strip can be packed.
import cores
import ./background { Background }
import ./cells { Cell, Tally, block_side }
import ./fog { cell_count, cell_side }
import ./patches
import ./plots { Plots }
import ./raster { Side, Span }
import ./scan_file { ScanFile }
import ./scouting
import ./stars { Polarity, Shape }
import ./texture { Texture }
import ./window { Window }

pub data Survey { background: Background, polarity: Polarity, shape: Shape }

// Without a polarity, it takes the one that shows more stars.
pub fn Survey.of(scan: ScanFile, given_polarity: Polarity?, widest_patch: Side) -> Survey {
  measured = measure_background(scan, widest_patch)
  (polarity, shape) = scouting.typical_star(scan, measured, given_polarity)
  Survey { background: measured, polarity, shape }
}

// A large scan has enough cells to outvote a patch, and a small one doesn't. Each function below
// has all the steps for its kind of scan.
pub fn measure_background(scan: ScanFile, widest_patch: Side) -> Background {
  if plots.is_small(scan.frame) {
    small_scan_background(scan, widest_patch)
  } else {
    large_scan_background(scan, widest_patch)
  }
}

fn large_scan_background(scan: ScanFile, widest_patch: Side) -> Background {
  layout = Plots.of(scan.frame)
  measures = measure_cells(scan)
  var estimate = Background.of(scan.frame, measures, widest_patch)

  // Cells measure sharpened grain as it is, so only clumps need more than that vote.
  if estimate.may_clump() {
    texture = Texture.of(scan, seeks_sharpening: false)
    if texture is :clumped(_, _) {
      estimate = layout.background(texture, scan.frame, measures, widest_patch)
    }
  }

  patches.with_doubts(estimate, layout, measures, widest_patch)
}

// The texture comes first, since it decides how the plots are measured. They're small, so their
// vote is always refined.
fn small_scan_background(scan: ScanFile, widest_patch: Side) -> Background {
  layout = Plots.of(scan.frame)
  texture = Texture.of(scan, seeks_sharpening: true)
  measures = measure_plots(scan, layout, texture)
  estimate = layout.background(texture, scan.frame, measures, widest_patch)
  patches.with_doubts(estimate, layout, measures, widest_patch)
}

// A core takes about this many pixels at a time.
const job_pixels = 1 << 22

fn measure_cells(scan: ScanFile) -> List<List<Cell>> {
  all_rows = Span { start: 0, end: cell_count(scan.frame.height) }
  per_job =
    min(job_pixels.ceil_div(cell_side * scan.frame.width), all_rows.size().ceil_div(cores.count()))
  cores.map(all_rows.pieces(per_job), cell_rows => measure_rows(scan, cell_rows)).flatten()
}

fn measure_rows(scan: ScanFile, cell_rows: Span) -> List<List<Cell>> {
  per_read = scan.rows_per_read(block_side)
  var window = Window.new(scan.frame, cell_rows.start * cell_side, per_read)
  var tally = Tally.new(scan.frame.width)
  List.filled_by(cell_rows.size(), index => {
    first = (cell_rows.start + index) * cell_side
    for top in first..first + cell_side by block_side {
      if top >= window.rows.end { scan.read_to(top + per_read, edit window) }
      tally.add(window, top)
    }

    tally.measure()
  })
}

// A job's rows are all held at once.
fn measure_plots(scan: ScanFile, layout: Plots, texture: Texture) -> List<List<Cell>> {
  per_job = (1 << 17).ceil_div(scan.frame.width * layout.down.plot(0).size())
  jobs = Span { start: 0, end: layout.down.count }.pieces(per_job)
  measured = cores.map(jobs, plot_rows => {
    window = scan.window(layout.rows_for(plot_rows))
    List.filled_by(plot_rows.size(), y => {
      List.filled_by(
        layout.across.count,
        x => layout.measure(texture, window, x, plot_rows.start + y),
      )
    })
  })

  measured.flatten()
}
