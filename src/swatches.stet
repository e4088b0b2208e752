// Learns how the grain clumps, from swatches that are spread over the plate.
//
// A twist is two opposite corners of a rectangle less the other two, which cancels any slope in the
// fog. Its variance grows with the rectangle until that's larger than a clump, and the clumps are
// those whose twists would grow most nearly as the swatches' do.
part blocks, noisy_clumps, sharpening

import parallel
import ./cells { block_side }
import ./clumps { Clumps, Spread, no_clumps, spreads, widest_clump }
import ./raster { Side, Span }
import ./robust { cutoff_for, nth }
import ./scaling
import ./window { Window }

const swatch_side = 40
const most_per_side = 8

// The columns or the rows of the swatches, among these, with `density` times the usual number. On a
// small scan they overlap.
pub fn places(among: Span, density: Size = 1) -> List<Span> {
  side = among.size()
  size = min(swatch_side, side)
  count = density * min(side.ceil_div(swatch_side - widest_clump), most_per_side)
  List.filled_by(count, at => {
    start = among.start + (side * (2 * at + 1) / (2 * count) - size / 2).clamp(0, side - size)
    Span { start, end: start + size }
  })
}

// The pixels are in reading order. `quartiles` are their lower one, their median and their upper
// one. They all differ by multiples of `step`, which is 257 if the scan was scaled up from 8 bits.
pub type Swatch {
  pub readonly width: Size,
  pub readonly height: Size,
  pub readonly pixels: List<i32>,
  quartiles: List<i32>,
  step: Int,
}

pub fn Swatch.cut(scan: Window, columns: Span, rows: Span) -> Swatch {
  var pixels = List<i32>()
  for y in rows.start..rows.end {
    for x in columns.start..columns.end { pixels.push(scan.pixel(x, y)) }
  }

  Swatch.of(columns.size(), rows.size(), pixels)
}

fn Swatch.of(width: Size, height: Size, take pixels: List<i32>) -> Swatch {
  quartiles = [1, 2, 3].map(quarters => nth(pixels, pixels.size * quarters / 4))
  step = scaling.step_of(pixels)
  Swatch { width, height, pixels, quartiles, step }
}

pub fn Swatch.level(self) -> i32 { @quartiles[1] }

// A twist's shade is how the mean of its corners compares with a quartile. Grain twists alike in
// every shade. Stars all fall on one side of the sky's level, so the other shows the grain alone.
table Shade | sign: i32 | quartile: Size {
  darkest   | -1        | 0
  dark      | -1        | 1
  bright    | 1         | 1
  brightest | 1         | 2
}

fn Shade.deepest(self) -> Shade {
  if @sign < 0 { :darkest } else { :brightest }
}

// What the sum of a twist's corners has to be past. Where the levels are far apart, a twist is
// nothing unless it lies across two of them. A bound that's on a level would take too many of
// those.
fn Shade.bound(self, swatch: Swatch) -> i32 {
  4 * swatch.quartiles[@quartile] - if swatch.step > 1 { @sign * 2 * i32(swatch.step) } else { 0 }
}

// The swatches are all of one size, and a rectangle spans at most half of it.
fn fitted(swatches: [Swatch], columns: Size, rows: Size) -> (Size, Size) {
  (min(columns, swatches[0].width / 2), min(rows, swatches[0].height / 2))
}

// Without a shade, it takes them all.
fn twist_sizes(swatches: [Swatch], shade: Shade?, columns: Size, rows: Size) -> List<i32> {
  (right, down) = fitted(swatches, columns, rows)
  var sizes = List.filled(swatches.sum(swatch => swatch.pixels.size), i32(0)), count = 0
  for swatch in swatches {
    (sign, bound) = (shade?.sign else 0, shade?.bound(swatch) else 0)
    for y in 0..swatch.height - down {
      upper = swatch.pixels[y * swatch.width..][..swatch.width]
      lower = swatch.pixels[(y + down) * swatch.width..][..swatch.width]
      for x in 0..swatch.width - right {
        (first, second) = (upper[x] + lower[x + right], upper[x + right] + lower[x])
        sizes[count] = i32((first - second).abs())
        count += Int((sign == 0) | (sign * (first + second - bound) > 0))
      }
    }
  }

  sizes.truncate(count)
  sizes
}

// The twists of one shade. Those beyond `cutoff` aren't grain, whatever the rectangle.
type Twists { swatches: [Swatch], shade: Shade, cutoff: i32, count: Size, widest: F64 }

fn Twists.of(swatches: [Swatch], shade: Shade) -> Twists {
  sizes = twist_sizes(swatches, shade, widest_clump, widest_clump)
  cutoff = cutoff_for(sizes)
  Twists { swatches, shade, cutoff, count: sizes.size, widest: variance_within(sizes, cutoff) }
}

// Of one corner, if the four were independent. Rounding to whole gray levels sets the least.
fn variance_within(sizes: [i32], cutoff: i32) -> F64 {
  max(robust.mean_square(sizes, cutoff) / 4.0, rounding_variance)
}

const rounding_variance = 1.0 / 12.0

fn Twists.variance(self, right: Size, down: Size) -> F64 {
  sizes = twist_sizes(@swatches, @shade, right, down)

  // Where pixels are repeated, most small twists are nothing, and say nothing of the others' size.
  variance_within(sizes, min(@cutoff, cutoff_for(sizes.filter(size => size > 1))))
}

// Returns none if the pixels show no clumps.
pub fn learn(swatches: [Swatch]) -> Clumps? {
  // With less than this, clumps can't be told from a patch.
  is_narrow = swatches.any(swatch => min(swatch.width, swatch.height) < widest_clump)
  if is_narrow or swatches.sum(swatch => swatch.pixels.size) < 256 { return none }

  (dark, bright) = (Twists.of(swatches, :dark), Twists.of(swatches, :bright))
  (sky, starry) = if dark.widest <= bright.widest { (dark, bright) } else { (bright, dark) }
  if sky.are_of_clumps(starry) { best_fit(sky) } else { none }
}

fn Twists.are_of_clumps(self, starry: Twists) -> Bool {
  (one, two) = (@variance(1, 1), @variance(2, 2))

  // Under stars or a nebula, independent grain still gives the smallest twists most of the variance
  // of the next. Where the shades are alike there are no stars to speak of, and a slighter growth
  // will do.
  by_chance = 5.0 / F64(@count + 1).sqrt()
  most_kept = if starry.widest < 1.25 * @widest { 0.9 - by_chance } else { 0.56 }
  if one - rounding_variance >= most_kept * (two - rounding_variance) { return false }

  // Where stars leave little sky, the gaps between them are quieter than the rest of the shade.
  gaps = Twists { ..self, shade: @shade.deepest() }

  // And a nebula's twists are still growing where the widest clump's stop.
  @variance(4, 4) < 1.8 * gaps.variance(4, 4) and @widest < 2.4 * @variance(6, 6)
}

// The sides of the rectangles that are compared.
const lags: List<Int> = [1, 2, 3, 4, 6, widest_clump]

data Fit { clumps: Clumps, misfit: F64 }

data Measure { right: Size, down: Size, variance: F64 }

// If the smallest twists are mostly the rounding of levels that are far apart, then neighbors
// round alike, which would pass for narrow clumps.
fn Twists.are_rounded_alike(self) -> Bool {
  step = @swatches.map(swatch => swatch.step).sorted()[@swatches.size / 2]
  step > 1 and @variance(1, 1) < 1.5 * rounding_variance * F64(step * step)
}

// Returns none if independent grain fits best.
fn best_fit(twists: Twists) -> Clumps? {
  used = if twists.are_rounded_alike() { lags[1..] } else { lags[..] }
  measures = parallel.filled_by(used.size * used.size, at => {
    (right, down) = fitted(twists.swatches, used[at % used.size], used[at / used.size])
    Measure { right, down, variance: twists.variance(right, down) }
  })

  fits = parallel.map(spreads, across => spreads.map(down => fit(across, down, measures))).flatten()
  best = fits.min_by(fit => fit.misfit) else panic("there are spreads")
  if best.clumps == no_clumps { none } else { best.clumps }
}

// Finds the independent variance and the spread one by least squares. An error counts by its share
// of what was measured, and for less in a large rectangle, where stars and chance do more.
fn fit(across: Spread, down: Spread, measures: [Measure]) -> Fit {
  var weights = 0.0, shapes = 0.0, shapes_squared = 0.0
  var variances = 0.0, products = 0.0, variances_squared = 0.0
  for measure in measures {
    variance = measure.variance
    shape = F64((1.0 - across.correlation(measure.right)) * (1.0 - down.correlation(measure.down)))
    weight = 1.0 / (F64(measure.right * measure.down) * variance * variance)
    weights += weight
    shapes += weight * shape
    shapes_squared += weight * shape * shape
    variances += weight * variance
    products += weight * shape * variance
    variances_squared += weight * variance * variance
  }

  determinant = weights * shapes_squared - shapes * shapes
  unbounded = if determinant > 0.0 {
    (weights * products - shapes * variances) / determinant
  } else {
    0.0
  }

  // Neither variance can be negative.
  spread = unbounded.clamp(0.0, products / shapes_squared)
  independent = max(variances - spread * shapes, 0.0) / weights
  Fit {
    clumps: Clumps { share: F32(spread / (spread + independent)), across, down },
    misfit: variances_squared - independent * variances - spread * products,
  }
}
