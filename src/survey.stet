// What has to be known about a whole scan before its first strip can be packed.
import cores
import ./areas { area_side }
import ./background { Background }
import ./cells { Cell, Tally, block_side }
import ./clumps { Clumps, no_clumps }
import ./exposure { Exposure }
import ./fitting { Fitter }
import ./fog { cell_count, cell_side }
import ./learning { Collector, Lesson, Specimen }
import ./listing { Lister }
import ./margins
import ./patches
import ./plots { Plots }
import ./raster { Frame, Side, Span }
import ./scan_file { ScanFile }
import ./stars { Polarity, Shape, Star }
import ./swatches { Blocks, Sharpening, Swatch, no_sharpening }
import ./window { Window }

pub data Survey { background: Background, polarity: Polarity, shape: Shape }

// Without a polarity, it takes the one that shows more stars.
pub fn Survey.of(scan: ScanFile, given_polarity: Polarity?, widest_patch: Side) -> Survey {
  measured = measure_background(scan, widest_patch)

  polarities = Polarity.all.filter(polarity => polarity == (given_polarity else polarity))
  lessons = gather_specimens(scan, measured, polarities).map(specimens => learning.learn(specimens))
  best = if polarities.size == 1 { 0 } else { richest(scan, measured, polarities, lessons) }
  Survey { background: measured, polarity: polarities[best], shape: lessons[best].shape }
}

pub fn measure_background(scan: ScanFile, widest_patch: Side) -> Background {
  if plots.is_small(scan.frame) {
    layout = lay_out_plots(scan)
    measures = measure_plots(scan, layout)
    refined = layout.background(scan.frame, measures, widest_patch)
    return patches.with_doubts(refined, layout, measures, widest_patch)
  }

  measures = measure_cells(scan)
  var estimate = Background.of(scan.frame, measures, widest_patch)
  layout = if estimate.may_clump() { lay_out_plots(scan) } else { Plots.of(scan.frame, no_clumps) }
  if layout.clumps != no_clumps {
    estimate = layout.background(scan.frame, measures, widest_patch)
  }

  patches.with_doubts(estimate, layout, measures, widest_patch)
}

// How the plots are measured and judged depends on what swatches of the sky show.
fn lay_out_plots(scan: ScanFile) -> Plots {
  var field = Field { columns: scan.frame.columns(), rows: scan.frame.rows() }
  var grid = field.cut_swatches(scan, 1)
  blank_edges = margins.blank_edges(grid)
  if not blank_edges.is_empty() {
    field = Field {
      columns: margins.inside(scan.frame.width),
      rows: margins.inside(scan.frame.height),
    }

    grid = field.cut_swatches(scan, 1)
  }

  (learned, sharpening) = learn_grain(scan, field, grid.flatten())
  layout = Plots { ..Plots.of(scan.frame, learned), sharpening }

  // Without clumps, the grain is measured well enough beside a margin.
  if learned == no_clumps { layout } else { Plots { ..layout, blank_edges } }
}

fn learn_grain(scan: ScanFile, field: Field, samples: [Swatch]) -> (Clumps, Sharpening) {
  var learned = swatches.learn(samples)
  if learned != no_clumps { return (learned, no_sharpening) }

  blocks = Blocks.of(samples) else return (no_clumps, no_sharpening)
  if blocks.may_hide_clumps() {
    learned = swatches.learn_under_noise(field.cut_swatches(scan, 2).flatten())
  }

  // Without clumps a large scan keeps its cells, which measure sharpened grain as it is.
  may_be_exaggerated = learned == no_clumps and plots.is_small(scan.frame)
  (learned, if may_be_exaggerated { blocks.sharpening(samples) } else { no_sharpening })
}

// The part of a scan that swatches are cut from.
data Field { columns: Span, rows: Span }

// There's a list for each row of swatches, with `density` times the usual number.
fn Field.cut_swatches(self, scan: ScanFile, density: Size) -> List<List<Swatch>> {
  cores.map(swatches.places(@rows), rows => {
    window = scan.window(rows)
    swatches.places(@columns, density).map(columns => Swatch.cut(window, columns, rows))
  })
}

// A core takes about this many pixels at a time.
const job_pixels = 1 << 22

fn measure_cells(scan: ScanFile) -> List<List<Cell>> {
  all_rows = Span { start: 0, end: cell_count(scan.frame.height) }
  per_job =
    min(job_pixels.ceil_div(cell_side * scan.frame.width), all_rows.size().ceil_div(cores.count()))
  cores.map(all_rows.pieces(per_job), cell_rows => measure_rows(scan, cell_rows)).flatten()
}

fn measure_rows(scan: ScanFile, cell_rows: Span) -> List<List<Cell>> {
  per_read = scan.rows_per_read(block_side)
  var window = Window.new(scan.frame, cell_rows.start * cell_side, per_read)
  var tally = Tally.new(scan.frame.width)
  List.filled_by(cell_rows.size(), index => {
    first = (cell_rows.start + index) * cell_side
    for top in first..first + cell_side by block_side {
      if top >= window.rows.end { scan.read_to(top + per_read, edit window) }
      tally.add(window, top)
    }

    tally.measure()
  })
}

// A job's rows are all held at once.
fn measure_plots(scan: ScanFile, layout: Plots) -> List<List<Cell>> {
  per_job = (1 << 17).ceil_div(scan.frame.width * layout.down.plot(0).size())
  jobs = Span { start: 0, end: layout.down.count }.pieces(per_job)
  measured = cores.map(jobs, plot_rows => {
    window = scan.window(layout.rows_for(plot_rows))
    List.filled_by(plot_rows.size(), y => {
      List.filled_by(layout.across.count, x => layout.measure(window, x, plot_rows.start + y))
    })
  })

  measured.flatten()
}

const band_rows = 128
const bands_per_round = 4
const enough_found = 200

// Each round has bands that are spread over the plate. A rich plate needs only one round, and a
// sparse one is searched all over.
fn rounds_of(frame: Frame) -> List<List<Span>> {
  bands = frame.rows().pieces(band_rows)
  rounds = bands.size.ceil_div(bands_per_round)
  List.filled_by(rounds, round => {
    first = (round + rounds / 2) % rounds
    List.filled_by((bands.size - first).ceil_div(rounds), at => bands[first + at * rounds])
  })
}

fn gather_specimens(
  scan: ScanFile,
  measured: Background,
  polarities: [Polarity],
) -> List<List<Specimen>> {
  var gathered = polarities.map(_ => List<Specimen>())
  for bands in rounds_of(scan.frame) {
    for found in cores.map(bands, rows => search_band(scan, rows, measured, polarities)) {
      for at, specimens in found { gathered[at].extend(specimens) }
    }

    if gathered.any(specimens => specimens.size >= enough_found) { break }
  }

  gathered
}

fn search_band(
  scan: ScanFile,
  rows: Span,
  measured: Background,
  polarities: [Polarity],
) -> List<List<Specimen>> {
  (margin, per_read) = (learning.margin, scan.rows_per_read(area_side))
  var window = Window.new(scan.frame, max(rows.start - margin, 0), 2 * margin + per_read)
  var collectors = polarities.map(_ => Collector.new(measured))
  for piece in rows.pieces(per_read) {
    scan.read_to(piece.end + margin, edit window)
    for at, polarity in polarities {
      collectors[at].search(piece, Exposure { scan: window, fog: measured.fog, polarity }, measured)
    }
  }

  collectors.map(collector => collector.chosen())
}

// The index of the polarity that lists more stars, or else has more specimens. Specimens alone
// can't tell, since a faint or saturated star isn't one.
fn richest(
  scan: ScanFile,
  measured: Background,
  polarities: [Polarity],
  lessons: [Lesson],
) -> Size {
  fitters = lessons.map(lesson => Fitter.of(lesson.shape, measured.clumps))
  var counts = polarities.map(_ => 0)
  for bands in rounds_of(scan.frame) {
    for at, polarity in polarities {
      counts[at] += cores
        .map(bands, rows => count_stars(scan, rows, measured, fitters[at], polarity))
        .sum()
    }

    if counts.any(count => count >= enough_found) { break }
  }

  List.filled_by(counts.size, at => (counts[at], lessons[at].votes)).find_max_by(score => score)
    else panic("at least one polarity is tried")
}

// How many stars packing would list in these rows.
fn count_stars(
  scan: ScanFile,
  rows: Span,
  measured: Background,
  fitter: Fitter,
  polarity: Polarity,
) -> Size {
  (margin, per_read) = (listing.margin(fitter), scan.rows_per_read(area_side))
  first = max(rows.start - margin, 0).round_down(area_side)
  var window = Window.new(scan.frame, max(first - margin, 0), 2 * margin + per_read)
  var lister = Lister.new(measured, fitter), known = List<Star>(), top = first
  while top < rows.end + margin {
    searched = Span { start: top, end: min(top + per_read, rows.end + margin) }
    scan.read_to(searched.end + margin, edit window)
    exposure = Exposure { scan: window, fog: measured.fog, polarity }
    lister.advance(searched, exposure, measured, fitter, edit known)
    top = searched.end
  }

  known.count(star => rows.has(star.row()))
}
