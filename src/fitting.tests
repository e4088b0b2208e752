import random
import ./skies { Sky, Spot, background_of, window_of }
import ./stars { Polarity }

// `lengths` are from before the vectors were scaled down to 1.
type PlainBasis { vectors: List<List<F32>>, lengths: List<F32> }

fn PlainBasis.new(stamps: Stamps, phase: Int, unknown: [Int]) -> PlainBasis {
  core = stamps.radius / 2
  side = 2 * core + 1
  var basis = PlainBasis { vectors: [], lengths: [] }
  for term in Term.all {
    var vector = List<F32>()
    vector.reserve(side * side)
    for y in -core..=core {
      for x in -core..=core { vector.push(term_at(term, stamps, phase, x, y)) }
    }

    for at in unknown { vector[at] = 0.0 }
    for earlier in basis.vectors { subtract(earlier, math.dot(earlier, vector), edit vector) }
    length = math.dot(vector, vector).sqrt()
    for edit value in vector { value /= length }
    basis.vectors.push(vector)
    basis.lengths.push(length)
  }

  basis
}

fn term_at(term: Term, stamps: Stamps, phase: Int, x: Int, y: Int) -> F32 {
  match term {
    :floor => 1.0
    :star => sample(stamps, phase, x, y)
    :right => (sample(stamps, phase, x - 1, y) - sample(stamps, phase, x + 1, y)) / 2.0
    :down => (sample(stamps, phase, x, y - 1) - sample(stamps, phase, x, y + 1)) / 2.0
    :wider => sample(stamps, phase, x, y) * F32(x * x)
    :taller => sample(stamps, phase, x, y) * F32(y * y)
    :slanted => sample(stamps, phase, x, y) * F32(x * y)
  }
}

fn sample(stamps: Stamps, phase: Int, x: Int, y: Int) -> F32 {
  F32(stamps.row(phase, y)[stamps.radius + x]) / F32(shape_peak)
}

// How much of the light lies along a term. Grain alone gives about one deviation of it.
fn PlainBasis.strength(self, term: Term, light: [F32]) -> F32 {
  math.dot(@vectors[Int(term)], light)
}

// The multiple of a term that fits the light best.
fn PlainBasis.multiple(self, term: Term, light: [F32]) -> F32 {
  @strength(term, light) / @lengths[Int(term)]
}

fn PlainBasis.is_star(self, light: [F32], known_pixels: Int, grain: Grain, gains: Gains) -> Bool {
  signal = @strength(:star, light)
  slack = (misfit_share * signal).powi(2)
  distortion = [Term.wider, :taller, :slanted].sum(term => @strength(term, light).powi(2))

  var rest = copy light
  for term in [Term.floor, :star] {
    subtract(@vectors[Int(term)], @strength(term, light), edit rest)
  }

  usual_misfit = F32(known_pixels) * grain.pixel.powi(2)
  misfit_deviation = F32(2 * known_pixels).sqrt() * grain.pixel * grain.summed * gains.misfit

  signal >= least_significance * grain.summed * gains.star
    and distortion <= (misfit_deviations * grain.summed * gains.distortion).powi(2) + slack
    and math.dot(rest, rest) <= usual_misfit + misfit_deviations * misfit_deviation + slack
}

// Makes a new cutout and a new basis for each move.
fn plain_fit(fitter: Fitter, exposure: Exposure, peak: Peak, grain: Grain) -> Star? {
  columns = Span.around(peak.x, fitter.core()).inside(exposure.scan.frame.columns())
  rows = Span.around(peak.y, fitter.core()).inside(exposure.scan.frame.rows())
  var x = peak.x * subpixels, y = peak.y * subpixels, moves = 0
  while columns.has(nearest_pixel(x)) and rows.has(nearest_pixel(y)) {
    cutout = exposure.cutout(nearest_pixel(x), nearest_pixel(y), fitter.core())
    light = cutout.light()
    known_pixels = light.size - cutout.unknown.size
    if 4 * known_pixels < light.size { return none }

    basis = PlainBasis.new(fitter.stamps, phase_at(x, y), cutout.unknown)
    height = basis.multiple(:star, light)
    brightness = try Brightness.of(try height.round().to_int())
    right = fitter.move_for(basis.multiple(:right, light) / height)
    down = fitter.move_for(basis.multiple(:down, light) / height)
    if (right == 0 and down == 0) or moves == max_moves {
      return if basis.is_star(light, known_pixels, grain, fitter.gains) {
        Star { x, y, brightness }
      } else {
        none
      }
    }

    x += right
    y += down
    moves += 1
  }

  none
}

test "fits match the plain ones, for stars of any brightness and for smudges" (
  seed: Int,
  polarity: Polarity,
) {
  var rng = random.new(seed)
  spots = List.filled_by(12, _ => Spot {
    x: 100.0 * rng.float(),
    y: 70.0 * rng.float(),
    height: 150.0 * (11.0 * rng.float()).exp2(),
    width: if rng.chance(0.2) { 6.0 } else { 3.5 },
  })

  blur = skies.any_blur(edit rng)
  scan =
    Sky { width: 100, height: 70, blur, spots, is_negative: polarity is :negative, seed }.scan()
  (window, background) = (window_of(scan), background_of(scan))
  exposure = Exposure { scan: window, fog: background.fog, polarity }
  fitter = Fitter.of(Shape.round(3.5), background.clumps)
  var bench = fitter.bench()
  for spot in spots {
    peak = Peak { x: min(skies.whole(spot.x) + rng.below(2), 99), y: min(skies.whole(spot.y), 69) }
    grain = background.grain_at(peak.x, peak.y)
    expect fitter.fit(exposure, peak, grain, edit bench) == plain_fit(fitter, exposure, peak, grain)
  }
}

test "however the grain clumps, a star is judged by the deviations that it really has" {
  set_time_limit(120s)
  scan = Sky { width: 512, height: 512, tilt: 0.0, blur: each(skies.blurs) }.scan()
  (window, background) = (window_of(scan), background_of(scan))
  exposure = Exposure { scan: window, fog: background.fog, polarity: :positive }
  for width in [3.5, 10.0] {
    fitter = Fitter.of(Shape.round(width), background.clumps)
    basis = PlainBasis.new(fitter.stamps, phase_at(5, 11), [])
    var signal: F32 = 0.0, distortion: F32 = 0.0
    for at in 0..3600 {
      cutout = exposure.cutout(20 + at % 60 * 8, 20 + at / 60 * 8, fitter.core())
      signal += basis.strength(:star, cutout.light()).powi(2) / 3600.0
      for term in [Term.wider, :taller, :slanted] {
        distortion += basis.strength(term, cutout.light()).powi(2) / 3.0 / 3600.0
      }
    }

    grain = background.grain_at(256, 256).summed
    expect (grain * fitter.gains.star / signal.sqrt()).is_near(1.0, 0.07)
    expect (grain * fitter.gains.distortion / distortion.sqrt()).is_near(1.0, 0.07)
  }
}
