// Lists the stars of one strip. The row of a star's center says which strip lists it. Each strip
// fits the peaks in a margin around its rows too, from the same pixels as its neighbor does, so the
// two agree on where a star is without talking to each other.
import ./background { Background }
import ./exposure { Cutout, Exposure }
import ./fitting { Fitter }
import ./peaks { PeakFinder }
import ./raster { Span }
import ./stars { Star, subpixels }

// How many rows `stars_in` reads on each side. A rival is within one core of a star, its peak
// within another, the fit may stray by a third, and it reads a fourth.
pub fn margin(fitter: Fitter) -> Size { 4 * fitter.core() }

// The stars whose centers are in these rows, from left to right.
pub fn stars_in(
  rows: Span,
  exposure: Exposure,
  background: Background,
  fitter: Fitter,
) -> List<Star> {
  claim every star in result { rows.start * 16 - 8 <= star.y < rows.end * 16 - 8 }

  searched = rows.widened(2 * fitter.core()).inside(exposure.scan.frame.rows())
  var finder = PeakFinder.new(exposure.scan.frame.width, fitter.core() / 2, peak_deviations)
  var cutout = Cutout.new(fitter.core())
  fits = finder.find(exposure, background, searched).filter_map(
    peak => fitter.fit(exposure, peak, background.grain_at(peak.x, peak.y), edit cutout)
  )
  without_repeats(fits, fitter.core() * subpixels).filter(star => rows.has(star.row()))
}

// This is lower than a star needs, since a box gathers its light less well than its shape does.
const peak_deviations: F32 = 4.5

// Several peaks can lead to one star, as on a saturated one's flat top. A fit is dropped if any
// earlier one is near it, even one that's dropped too. Otherwise a chain of fits could carry a
// decision in from beyond the margin.
fn without_repeats(take fits: List<Star>, distance: Size) -> List<Star> {
  fits.sort_by(star => (star.x, star.y, star.brightness))
  var kept = List<Star>(), first_rival = 0
  for at, star in fits {
    while first_rival < at and star.x - fits[first_rival].x >= distance { first_rival += 1 }
    if fits[first_rival..at].all(rival => (rival.y - star.y).abs() >= distance) { kept.push(star) }
  }

  kept
}
