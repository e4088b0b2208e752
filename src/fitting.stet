// Fits the typical star to a peak by least squares, and decides whether it really is one.
import math
import parallel
import ./background { Grain }
import ./exposure { Cutout, Exposure }
import ./peaks { Peak }
import ./raster { Span }
import ./stars { Brightness, Shape, Stamps, Star, nearest_pixel, phase_at, shape_peak, subpixels }

// A star has to stand out from the grain by this many deviations.
const least_significance: F32 = 6.0

// It may differ from the shape by this many deviations, and by this share of its own light.
const misfit_deviations: F32 = 4.0
const misfit_share: F32 = 0.12

const max_moves = 12

// What a cutout is taken apart into. Each is a unit vector at right angles to those before it, so
// fitting one takes a single dot product. A star needs the first four, and none of the others.
type Term = floor | star | right | down | wider | taller | slanted

// `lengths` are from before the vectors were scaled down to 1.
type Basis { vectors: List<List<F32>>, lengths: List<F32> }

fn Basis.new(stamps: Stamps, phase: Int, unknown: [Int]) -> Basis {
  core = stamps.radius / 2
  side = 2 * core + 1
  var basis = Basis { vectors: [], lengths: [] }
  for term in Term.all {
    var vector = List<F32>()
    vector.reserve(side * side)
    for y in -core..=core {
      for x in -core..=core { vector.push(term_at(term, stamps, phase, x, y)) }
    }

    for at in unknown { vector[at] = 0.0 }
    for earlier in basis.vectors { subtract(earlier, math.dot(earlier, vector), edit vector) }
    length = math.dot(vector, vector).sqrt()
    for edit value in vector { value /= length }
    basis.vectors.push(vector)
    basis.lengths.push(length)
  }

  basis
}

inline fn term_at(term: Term, stamps: Stamps, phase: Int, x: Int, y: Int) -> F32 {
  match term {
    :floor => 1.0
    :star => sample(stamps, phase, x, y)
    :right => (sample(stamps, phase, x - 1, y) - sample(stamps, phase, x + 1, y)) / 2.0
    :down => (sample(stamps, phase, x, y - 1) - sample(stamps, phase, x, y + 1)) / 2.0
    :wider => sample(stamps, phase, x, y) * F32(x * x)
    :taller => sample(stamps, phase, x, y) * F32(y * y)
    :slanted => sample(stamps, phase, x, y) * F32(x * y)
  }
}

inline fn sample(stamps: Stamps, phase: Int, x: Int, y: Int) -> F32 {
  F32(stamps.row(phase, y)[stamps.radius + x]) / F32(shape_peak)
}

simd fn subtract(vector: [F32], amount: F32, edit light: [F32]) {
  require vector.size == light.size

  for at in 0..light.size { light[at] -= amount * vector[at] }
}

// How much of the light lies along a term. Grain alone gives about one deviation of it.
fn Basis.strength(self, term: Term, light: [F32]) -> F32 { math.dot(@vectors[Int(term)], light) }

// The multiple of a term that fits the light best.
fn Basis.multiple(self, term: Term, light: [F32]) -> F32 {
  @strength(term, light) / @lengths[Int(term)]
}

fn Basis.is_star(self, light: [F32], known_pixels: Int, grain: Grain) -> Bool {
  signal = @strength(:star, light)
  slack = (misfit_share * signal).powi(2)
  distortion = [Term.wider, :taller, :slanted].sum(term => @strength(term, light).powi(2))

  var rest = copy light
  for term in [Term.floor, :star] {
    subtract(@vectors[Int(term)], @strength(term, light), edit rest)
  }

  usual_misfit = F32(known_pixels) * grain.pixel.powi(2)
  misfit_deviation = F32(2 * known_pixels).sqrt() * grain.pixel * grain.clumped

  signal >= least_significance * grain.clumped
    and distortion <= (misfit_deviations * grain.clumped).powi(2) + slack
    and math.dot(rest, rest) <= usual_misfit + misfit_deviations * misfit_deviation + slack
}

pub type Fitter { pub readonly stamps: Stamps, by_phase: List<Basis> }

pub fn Fitter.of(shape: Shape) -> Fitter {
  stamps = Stamps.of(shape)
  by_phase = parallel.filled_by(stars.phases, phase => Basis.new(stamps, phase, []))
  Fitter { stamps, by_phase }
}

// The radius of the square that's fitted. A fit also ends no further than this from its peak.
pub fn Fitter.core(self) -> Size { @stamps.radius / 2 }

// Moves the shape from the peak toward its best fit, and returns none unless that's a star. The
// cutout is room to work in, and has the core's radius.
pub fn Fitter.fit(
  self,
  exposure: Exposure,
  peak: Peak,
  grain: Grain,
  edit cutout: Cutout,
) -> Star? {
  columns = Span.around(peak.x, @core()).inside(exposure.scan.frame.columns())
  rows = Span.around(peak.y, @core()).inside(exposure.scan.frame.rows())
  var x = peak.x * subpixels, y = peak.y * subpixels, moves = 0, cut_at: Peak? = none
  while columns.has(nearest_pixel(x)) and rows.has(nearest_pixel(y)) {
    center = Peak { x: nearest_pixel(x), y: nearest_pixel(y) }
    if cut_at != center { cutout.cut(exposure, center.x, center.y) }
    cut_at = center
    known_pixels = cutout.light().size - cutout.unknown.size
    if 4 * known_pixels < cutout.light().size { return none }

    partial = if cutout.unknown.is_empty() {
      none
    } else {
      Basis.new(@stamps, phase_at(x, y), cutout.unknown)
    }

    basis = partial else @by_phase[phase_at(x, y)]
    height = basis.multiple(:star, cutout.light())
    brightness = try Brightness.of(try height.round().to_int())
    right = @move_for(basis.multiple(:right, cutout.light()) / height)
    down = @move_for(basis.multiple(:down, cutout.light()) / height)
    if (right == 0 and down == 0) or moves == max_moves {
      return if basis.is_star(cutout.light(), known_pixels, grain) {
        Star { x, y, brightness }
      } else {
        none
      }
    }

    x += right
    y += down
    moves += 1
  }

  none
}

// A slope that's taken across two pixels is too shallow, so a full move would overshoot.
const damping: F32 = 0.8

fn Fitter.move_for(self, pixels: F32) -> Int {
  longest = @core() * subpixels / 4
  (damping * pixels * F32(subpixels)).round().to_int_clamped(-longest, longest)
}
