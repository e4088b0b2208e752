// Searches some bands of a scan for stars, to learn their polarity and their typical shape.
import cores
import ./areas { area_side }
import ./background { Background }
import ./exposure { Exposure }
import ./fitting { Fitter }
import ./learning { Collector, Lesson, Specimen }
import ./listing { Lister }
import ./raster { Frame, Span }
import ./scan_file { ScanFile }
import ./stars { Polarity, Shape, Star }
import ./window { Window }

// Without a polarity, it takes the one that shows more stars.
pub fn typical_star(
  scan: ScanFile,
  measured: Background,
  given_polarity: Polarity?,
) -> (Polarity, Shape) {
  polarities = Polarity.all.filter(polarity => polarity == (given_polarity else polarity))
  lessons = gather_specimens(scan, measured, polarities).map(specimens => learning.learn(specimens))
  best = if polarities.size == 1 { 0 } else { richest(scan, measured, polarities, lessons) }
  (polarities[best], lessons[best].shape)
}

const band_rows = 128
const bands_per_round = 4
const enough_found = 200

// Each round has bands that are spread over the plate. A rich plate needs only one round, and a
// sparse one is searched all over.
fn rounds_of(frame: Frame) -> List<List<Span>> {
  bands = frame.rows().pieces(band_rows)
  rounds = bands.size.ceil_div(bands_per_round)
  List.filled_by(rounds, round => {
    first = (round + rounds / 2) % rounds
    List.filled_by((bands.size - first).ceil_div(rounds), at => bands[first + at * rounds])
  })
}

fn gather_specimens(
  scan: ScanFile,
  measured: Background,
  polarities: [Polarity],
) -> List<List<Specimen>> {
  var gathered = polarities.map(_ => List<Specimen>())
  for bands in rounds_of(scan.frame) {
    for found in cores.map(bands, rows => search_band(scan, rows, measured, polarities)) {
      for at, specimens in found { gathered[at].extend(specimens) }
    }

    if gathered.any(specimens => specimens.size >= enough_found) { break }
  }

  gathered
}

fn search_band(
  scan: ScanFile,
  rows: Span,
  measured: Background,
  polarities: [Polarity],
) -> List<List<Specimen>> {
  (extra_rows, per_read) = (learning.extra_rows, scan.rows_per_read(area_side))
  var window = Window.new(scan.frame, max(rows.start - extra_rows, 0), 2 * extra_rows + per_read)
  var collectors = polarities.map(_ => Collector.new(measured))
  for piece in rows.pieces(per_read) {
    scan.read_to(piece.end + extra_rows, edit window)
    for at, polarity in polarities {
      collectors[at].search(piece, Exposure { scan: window, fog: measured.fog, polarity }, measured)
    }
  }

  collectors.map(collector => collector.chosen())
}

// The index of the polarity that lists more stars, or else has more specimens. Specimens alone
// can't tell, since a faint or saturated star isn't one.
fn richest(
  scan: ScanFile,
  measured: Background,
  polarities: [Polarity],
  lessons: [Lesson],
) -> Size {
  fitters = lessons.map(lesson => Fitter.of(lesson.shape, measured.clumps))
  var counts = polarities.map(_ => 0)
  for bands in rounds_of(scan.frame) {
    for at, polarity in polarities {
      counts[at] += cores
        .map(bands, rows => count_stars(scan, rows, measured, fitters[at], polarity))
        .sum()
    }

    if counts.any(count => count >= enough_found) { break }
  }

  List.filled_by(counts.size, at => (counts[at], lessons[at].votes)).find_max_by(score => score)
    else panic("at least one polarity is tried")
}

// How many stars packing would list in these rows.
fn count_stars(
  scan: ScanFile,
  rows: Span,
  measured: Background,
  fitter: Fitter,
  polarity: Polarity,
) -> Size {
  (overlap, per_read) = (listing.overlap(fitter), scan.rows_per_read(area_side))
  first = max(rows.start - overlap, 0).round_down(area_side)
  var window = Window.new(scan.frame, max(first - overlap, 0), 2 * overlap + per_read)
  var lister = Lister.new(measured, fitter), known = List<Star>(), top = first
  while top < rows.end + overlap {
    searched = Span { start: top, end: min(top + per_read, rows.end + overlap) }
    scan.read_to(searched.end + overlap, edit window)
    exposure = Exposure { scan: window, fog: measured.fog, polarity }
    lister.advance(searched, exposure, measured, fitter, edit known)
    top = searched.end
  }

  known.count(star => rows.has(star.row()))
}
