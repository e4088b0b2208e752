// Fits the typical star to a peak by least squares, and decides whether it really is one.
import math
import cpu/simd512
import ./background { Grain }
import ./clumps { Clumps }
import ./exposure { Cutout, Exposure }
import ./peaks { Peak }
import ./raster { Span }
import ./stars { Brightness, Shape, Stamps, Star, nearest_pixel, phase_at, shape_peak, subpixels }

// A star has to stand out from the grain by this many deviations.
const least_significance: F32 = 6.0

// It may differ from the shape by this many deviations, and by this share of its own light.
const misfit_deviations: F32 = 4.0
const misfit_share: F32 = 0.12

const max_moves = 12

// What a cutout is taken apart into. Each is a unit vector at right angles to those before it, so
// fitting one takes a single dot product. A star needs the first four, and none of the others.
type Term = floor | star | right | down | wider | taller | slanted

// The vectors follow one another. Each is padded to whole cache lines, and its last item is its
// length from before it was scaled down to 1.
type Basis { items: [F32], size: Size }

const line_items = 16

fn stride_for(size: Size) -> Size { (size + 1).round_up(line_items) }
fn basis_items(size: Size) -> Size { Term.all.size * stride_for(size) }

inline fn Basis.vector(self, term: Term) -> [F32] {
  @items[Int(term) * stride_for(@size)..][..@size]
}

inline fn Basis.length(self, term: Term) -> F32 { @items[(Int(term) + 1) * stride_for(@size) - 1] }

inline fn Basis.prefetch(self, first: Term, last: Term) {
  stride = stride_for(@size)
  for at in Int(first) * stride..(Int(last) + 1) * stride by line_items { @items.prefetch(at) }
}

simd fn build_basis(stamps: Stamps, phase: Int, unknown: [Int], edit items: [F32]) {
  simd512.enable()
  core = stamps.radius / 2
  side = 2 * core + 1
  (size, stride) = (side * side, stride_for(side * side))
  for y in -core..=core {
    (above, row, below) = (stamps.row(phase, y - 1), stamps.row(phase, y), stamps.row(phase, y + 1))
    for x in -core..=core {
      (at, column) = ((y + core) * side + x + core, stamps.radius + x)
      star = share(row[column])
      items[Int(Term.floor) * stride + at] = 1.0
      items[Int(Term.star) * stride + at] = star
      items[Int(Term.right) * stride + at] = (share(row[column - 1]) - share(row[column + 1])) / 2.0
      items[Int(Term.down) * stride + at] = (share(above[column]) - share(below[column])) / 2.0
      items[Int(Term.wider) * stride + at] = star * F32(x * x)
      items[Int(Term.taller) * stride + at] = star * F32(y * y)
      items[Int(Term.slanted) * stride + at] = star * F32(x * y)
    }
  }

  for term in 0..Term.all.size {
    make_unit(items[..term * stride], unknown, size, edit items[term * stride..(term + 1) * stride])
  }
}

inline fn share(sample: u16) -> F32 { F32(sample) / F32(shape_peak) }

// Turns a padded vector at right angles to the earlier ones, and scales it down to 1.
inline fn make_unit(earlier: [F32], unknown: [Int], size: Size, edit padded: [F32]) {
  edit vector = padded[..size]
  for at in unknown { vector[at] = 0.0 }
  for start in 0..earlier.size by stride_for(size) {
    other = earlier[start..][..size]
    subtract(other, math.dot(other, vector), edit vector)
  }

  length = math.dot(vector, vector).sqrt()
  for edit value in vector { value /= length }
  padded[padded.size - 1] = length
}

inline fn subtract(vector: [F32], amount: F32, edit light: [F32]) {
  require vector.size == light.size

  for at in 0..light.size { light[at] -= amount * vector[at] }
}

// How much of the light lies along a term. Independent grain gives one deviation of it.
inline fn Basis.strength(self, term: Term, light: [F32]) -> F32 { math.dot(@vector(term), light) }

// The clumps' gains for the strength of the star, for those of its distortions, and for the misfit.
data Gains { star: F32, distortion: F32, misfit: F32 }

const distortions: List<Term> = [:wider, :taller, :slanted]

fn Gains.of(clumps: Clumps, basis: Basis, side: Size) -> Gains {
  squares = distortions.sum(term => clumps.weighted_gain(basis.vector(term), side).powi(2))
  Gains {
    star: clumps.weighted_gain(basis.vector(:star), side),
    distortion: (squares / F32(distortions.size)).sqrt(),
    misfit: clumps.power_gain(),
  }
}

// `signal` is the light's strength along the star.
inline fn Basis.is_star(
  self,
  light: [F32],
  signal: F32,
  known_pixels: Int,
  grain: Grain,
  gains: Gains,
  edit rest: [F32],
) -> Bool {
  if not (signal >= least_significance * grain.summed * gains.star) { return false }

  @prefetch(:wider, :slanted)
  rest.copy_from(light)
  subtract(@vector(:floor), @strength(:floor, light), edit rest)
  subtract(@vector(:star), signal, edit rest)

  slack = (misfit_share * signal).powi(2)
  distortion = distortions.sum(term => @strength(term, light).powi(2))
  usual_misfit = F32(known_pixels) * grain.pixel.powi(2)
  misfit_deviation = F32(2 * known_pixels).sqrt() * grain.pixel * grain.summed * gains.misfit

  distortion <= (misfit_deviations * grain.summed * gains.distortion).powi(2) + slack
    and math.dot(rest, rest) <= usual_misfit + misfit_deviations * misfit_deviation + slack
}

// `bases` has the basis for each phase in turn, for a cutout whose pixels are all known.
pub type Fitter { pub readonly stamps: Stamps, bases: List<F32>, gains: Gains }

pub fn Fitter.of(shape: Shape, clumps: Clumps) -> Fitter {
  stamps = Stamps.of(shape)
  each_basis = basis_items(cutout_size(shape.radius / 2))
  var bases = List.filled(stars.phases * each_basis, F32(0))
  bases.parallel_chunks(
    each_basis,
    (start, edit items) => build_basis(stamps, start / each_basis, [], edit items),
  )

  // The gains hardly differ between the phases.
  core = shape.radius / 2
  centered = Basis {
    items: bases[phase_at(0, 0) * each_basis..][..each_basis],
    size: cutout_size(core),
  }

  gains = Gains.of(clumps, centered, 2 * core + 1)
  Fitter { stamps, bases, gains }
}

fn cutout_size(core: Size) -> Size { (2 * core + 1) * (2 * core + 1) }

// The radius of the square that's fitted. A fit also ends no further than this from its peak.
pub fn Fitter.core(self) -> Size { @stamps.radius / 2 }

// Room for fitting, which is used again for each peak.
pub type Bench { cutout: Cutout, partial: List<F32>, rest: List<F32> }

pub fn Fitter.bench(self) -> Bench {
  size = cutout_size(@core())
  Bench {
    cutout: Cutout.new(@core()),
    partial: List.filled(basis_items(size), F32(0)),
    rest: List.filled(size, F32(0)),
  }
}

// Moves the shape from the peak toward its best fit, and returns none unless that's a star.
pub simd fn Fitter.fit(
  self,
  exposure: Exposure,
  peak: Peak,
  grain: Grain,
  edit bench: Bench,
) -> Star? {
  claim if result is some(star) { (star.row() - peak.y).abs() <= @core() }

  simd512.enable()
  size = cutout_size(@core())
  columns = Span.around(peak.x, @core()).inside(exposure.scan.frame.columns())
  rows = Span.around(peak.y, @core()).inside(exposure.scan.frame.rows())
  var x = peak.x * subpixels, y = peak.y * subpixels, moves = 0, cut_at: Peak? = none
  while columns.has(nearest_pixel(x)) and rows.has(nearest_pixel(y)) {
    whole = @bases[phase_at(x, y) * basis_items(size)..][..basis_items(size)]
    Basis { items: whole, size }.prefetch(:star, :down)
    center = Peak { x: nearest_pixel(x), y: nearest_pixel(y) }
    if cut_at != center { bench.cutout.cut(exposure, center.x, center.y) }
    cut_at = center
    (light, unknown) = (bench.cutout.light(), bench.cutout.unknown[..])
    known_pixels = size - unknown.size
    if 4 * known_pixels < size { return none }

    if not unknown.is_empty() {
      build_basis(@stamps, phase_at(x, y), unknown, edit bench.partial)
    }

    basis = Basis { items: if unknown.is_empty() { whole } else { bench.partial[..] }, size }
    signal = basis.strength(:star, light)
    (rightward, downward) = (basis.strength(:right, light), basis.strength(:down, light))
    height = signal / basis.length(:star)
    brightness = try Brightness.of(try height.round().to_int())
    right = @move_for(rightward / basis.length(:right) / height)
    down = @move_for(downward / basis.length(:down) / height)
    if (right == 0 and down == 0) or moves == max_moves {
      is_star = basis.is_star(light, signal, known_pixels, grain, @gains, edit bench.rest)
      return if is_star { Star { x, y, brightness } } else { none }
    }

    x += right
    y += down
    moves += 1
  }

  none
}

// A slope that's taken across two pixels is too shallow, so a full move would overshoot.
const damping: F32 = 0.8

fn Fitter.move_for(self, pixels: F32) -> Int {
  longest = @core() * subpixels / 4
  (damping * pixels * F32(subpixels)).round().to_int_clamped(-longest, longest)
}
