// Lists stars from top to bottom. The row of a star's center says which strip lists it. Whoever
// lists some rows fits the peaks in a margin around them too, from the same pixels as whoever lists
// the next, so the two agree on where a star is without talking to each other.
import ./background { Background }
import ./exposure { Exposure }
import ./fitting { Bench, Fitter }
import ./peaks { PeakFinder }
import ./raster { Side, Span }
import ./stars { Star, subpixels }

// How far from some rows their stars' peaks are sought, and how far from those rows are read. A
// rival is within one core of a star, and its peak within another. A fit may stray from its peak by
// one core, and it reads another.
pub fn margin(fitter: Fitter) -> Size { 2 * fitter.core() }

// This is lower than a star needs, since a box gathers its light less well than its shape does.
const peak_deviations: F32 = 4.5

// `fits` are those that may still be listed, or be a rival of one that is.
pub type Lister { finder: PeakFinder, bench: Bench, fits: List<Star> = [] }

pub fn Lister.new(width: Side, fitter: Fitter) -> Lister {
  Lister {
    finder: PeakFinder.new(width, fitter.core() / 2, peak_deviations),
    bench: fitter.bench(),
  }
}

// Fits the peaks in the next rows.
pub fn Lister.search(
  edit self,
  rows: Span,
  exposure: Exposure,
  background: Background,
  fitter: Fitter,
) {
  for peak in @finder.find(exposure, background, rows.inside(exposure.scan.frame.rows())) {
    if fitter.fit(exposure, peak, background.grain_at(peak.x, peak.y), edit @bench) is some(star) {
      @fits.push(star)
    }
  }
}

// The stars whose centers are in the next rows, from left to right, once the margin around those
// has been searched.
pub fn Lister.stars_in(edit self, rows: Span, fitter: Fitter) -> List<Star> {
  claim every star in result { rows.start * 16 - 8 <= star.y < rows.end * 16 - 8 }

  @fits.retain(star => star.row() >= rows.start - fitter.core())
  without_repeats(edit @fits, fitter.core() * subpixels).filter(star => rows.has(star.row()))
}

// Several peaks can lead to one star, as on a saturated one's flat top. A fit is dropped if any
// earlier one is near it, even one that's dropped too. Otherwise a chain of fits could carry a
// decision in from beyond the margin.
fn without_repeats(edit fits: List<Star>, distance: Size) -> List<Star> {
  sort_across(edit fits)
  var kept = List<Star>(), first_rival = 0
  for at, star in fits {
    while first_rival < at and star.x - fits[first_rival].x >= distance { first_rival += 1 }
    if fits[first_rival..at].all(rival => (rival.y - star.y).abs() >= distance) { kept.push(star) }
  }

  kept
}

pub fn sort_across(edit listed: [Star]) {
  listed.sort_by(star => (star.x, star.y, star.brightness))
}
