// Lists stars from top to bottom. The row of a star's center says which strip lists it. Whoever
// lists some rows fits the peaks in an overlap around them too, from the same pixels as whoever
// lists the next, so the two agree on where a star is without talking to each other.
import ./background { Background }
import ./exposure { Exposure }
import ./fitting { Bench, Fitter }
import ./peaks { PeakFinder }
import ./raster { Span }
import ./stars { Star, subpixels }

// How far from some rows their stars' peaks are sought, and how far from those rows are read. A
// rival is within one core of a star, and its peak within another. A fit may stray from its peak by
// one core, and it reads another.
pub fn overlap(fitter: Fitter) -> Size { 2 * fitter.core() }

// This is lower than a star needs, since a box gathers its light less well than its shape does.
const peak_deviations: F32 = 4.5

// `fits` are those that may still be listed, or be a rival of one that is.
pub type Lister { finder: PeakFinder, bench: Bench, fits: List<Star> = [] }

pub fn Lister.new(background: Background, fitter: Fitter) -> Lister {
  Lister {
    finder: PeakFinder.new(background, fitter.core() / 2, peak_deviations),
    bench: fitter.bench(),
  }
}

// Two fits that are this near in both directions are taken for one star.
pub spec fn are_near(first: Star, second: Star, core: Int) -> Bool {
  (first.x - second.x).abs() < 16 * core and (first.y - second.y).abs() < 16 * core
}

// Whether no star is there twice, even at slightly different places.
pub spec fn are_apart(listed: [Star], core: Int) -> Bool {
  every later in 0..listed.size {
    every earlier in 0..later { not are_near(listed[earlier], listed[later], core) }
  }
}

spec fn comes_before(first: Star, second: Star) -> Bool {
  first.x < second.x
    or (first.x == second.x
      and (first.y < second.y or (first.y == second.y and first.brightness < second.brightness)))
}

// Of the fits that are near each other, only the first from the left is listed.
spec fn wins(star: Star, fits: [Star], core: Int) -> Bool {
  fits.has(star) and every rival in fits {
    not (are_near(rival, star, core) and comes_before(rival, star))
  }
}

// Whether the stars are apart and in order, all above `row`, and beat any rival that's still to be
// judged.
pub spec fn Lister.has_listed(self, known: [Star], row: Int, core: Int) -> Bool {
  opaque

  are_apart(known, core) and stars.run_down(known) and every star in known {
    star.y < 16 * row - 8 and every fit in @fits {
      if fit.y >= 16 * row - 8 and are_near(star, fit, core) {
        @fits.has(star) and comes_before(star, fit)
      }
    }
  }
}

pub proof fn forgetting_is_harmless(
  lister: Lister,
  known: [Star],
  kept: [Star],
  first: Int,
  row: Int,
  core: Int,
) {
  require lister.has_listed(known, row, core), kept == known.filter(star => star.y >= first)
  claim lister.has_listed(kept, row, core)
}

// Searches the next rows, and adds the stars that this settles, which are an overlap further up.
pub fn Lister.advance(
  edit self,
  rows: Span,
  exposure: Exposure,
  background: Background,
  fitter: Fitter,
  edit known: List<Star>,
) {
  proved require @has_listed(known, rows.start - overlap(fitter), fitter.core())
  claim @has_listed(known, rows.end - overlap(fitter), fitter.core())
  claim are_apart(known, fitter.core()) and stars.run_down(known)
  claim (old known).is_prefix_of(known)
  claim every fit in @fits {
    if rows.has(fit.row() + overlap(fitter)) and wins(fit, @fits, fitter.core()) { known.has(fit) }
  }

  claim every star in known[(old known).size..] {
    star.y >= 16 * (rows.start - overlap(fitter)) - 8
  }

  @search(rows, exposure, background, fitter)
  settled = Span { start: rows.start - overlap(fitter), end: rows.end - overlap(fitter) }
  prove @has_listed(known, settled.start, fitter.core())
  var listed = @stars_in(settled, fitter)
  prove every star in known {
    every added in listed { not are_near(star, added, fitter.core()) }
  }

  listed.sort_by_int(star => star.y)

  known.extend(listed)
}

// Fits the peaks in the next rows.
fn Lister.search(
  edit self,
  rows: Span,
  exposure: Exposure,
  background: Background,
  fitter: Fitter,
) {
  claim every fit in old @fits { @fits.has(fit) }
  claim every fit in @fits {
    (old @fits).has(fit) or fit.y >= 16 * (rows.start - fitter.core()) - 8
  }

  for peak in @finder.find(exposure, background, rows.inside(exposure.scan.frame.rows())) {
    if fitter.fit(exposure, peak, background.grain_at(peak.x, peak.y), edit @bench) is some(star) {
      @fits.push(star)
    }
  }
}

// The stars whose centers are in the next rows, from left to right, once the overlap around those
// has been searched.
fn Lister.stars_in(edit self, rows: Span, fitter: Fitter) -> List<Star> {
  claim every star in result { rows.start * 16 - 8 <= star.y < rows.end * 16 - 8 }
  claim are_apart(result, fitter.core())
  claim every star in result { wins(star, @fits, fitter.core()) }
  claim every fit in @fits {
    if rows.has(fit.row()) and wins(fit, @fits, fitter.core()) { result.has(fit) }
  }

  // Only fits that are too far up to be rivals are forgotten.
  claim every fit in @fits { (old @fits).has(fit) }
  claim every fit in old @fits {
    fit.y < 16 * (rows.start - fitter.core()) - 8 or @fits.has(fit)
  }

  @fits.retain(star => star.row() >= rows.start - fitter.core())
  without_repeats(edit @fits, fitter.core()).filter(star => rows.has(star.row()))
}

// Several peaks can lead to one star, as on a saturated one's flat top. A fit is dropped if any
// earlier one is near it, even one that's dropped too. Otherwise a chain of fits could carry a
// decision in from beyond the overlap.
fn without_repeats(edit fits: List<Star>, core: Size) -> List<Star> {
  require core > 0
  claim is_permutation(fits, old fits)
  claim are_apart(result, core)
  claim every star in result { wins(star, fits, core) }
  claim every fit in fits {
    if wins(fit, fits, core) { result.has(fit) }
  }

  sort_across(edit fits)
  distance = core * subpixels
  var kept = List<Star>(), first_rival = 0
  for at, star in fits {
    invariant every listed in kept { fits[..at].has(listed) and wins(listed, fits, core) }
    invariant every done in 0..at {
      if wins(fits[done], fits, core) { kept.has(fits[done]) }
    }

    while first_rival < at and star.x - fits[first_rival].x >= distance {
      invariant every passed in 0..first_rival { star.x - fits[passed].x >= distance }

      first_rival += 1
    }

    if fits[first_rival..at].all(rival => (rival.y - star.y).abs() >= distance) { kept.push(star) }
  }

  kept
}

pub fn sort_across(edit listed: [Star]) {
  claim is_permutation(listed, old listed)
  claim every later in 0..listed.size {
    every earlier in 0..later { not comes_before(listed[later], listed[earlier]) }
  }

  listed.sort_by(star => (star.x, star.y, star.brightness))
}
