// A scanner's own noise can swamp the clumps in the smallest twists. Blocks of 4 by 4 pixels
// average it out, so the swatches are twisted again as blocks. They show sharpening too.
part of swatches

// Blocks start at every second pixel, so they overlap by half.
const block_stride = 2

// The sums of a swatch's blocks. They vary so little that the fog's slope would set their shades,
// so that's taken out.
fn Swatch.in_blocks(self) -> Swatch {
  (width, height) = (@width / block_stride - 1, @height / block_stride - 1)
  var sums = List<i32>()
  sums.reserve(width * height)
  for y in 0..height {
    rows = @pixels[block_stride * y * @width..]
    columns = List.filled_by(@width, x => {
      rows[x] + rows[@width + x] + rows[2 * @width + x] + rows[3 * @width + x]
    })

    for x in 0..width {
      sums.push(i32(columns[block_stride * x..][..block_side].sum()))
    }
  }

  (right, down) = (width / 2, height / 2)
  (across, downward) = (usual_rise(sums, width, right, 0), usual_rise(sums, width, 0, down))
  tilt = List.filled_by(width, x => i32(x * across / right))
  for y in 0..height {
    lift = i32(y * downward / down)
    for x in 0..width { sums[y * width + x] -= tilt[x] + lift }
  }

  Swatch.of(width, height, sums)
}

// The median difference between levels that are this far apart.
fn usual_rise(levels: [i32], width: Size, right: Size, down: Size) -> i32 {
  var rises = List<i32>()
  rises.reserve(levels.size)
  for first in 0..levels.size - down * width by width {
    for at in first..first + width - right {
      rises.push(levels[at + down * width + right] - levels[at])
    }
  }

  robust.median(rises)
}

// `smallest` is the variance that the smallest twists of the pixels show. What's measured is out by
// some multiple of `chance`.
pub type Blocks { swatches: List<Swatch>, smallest: F64, chance: F64 }

// A narrow swatch has too few blocks to twist.
pub fn Blocks.of(swatches: [Swatch]) -> Blocks? {
  if min(swatches[0].width, swatches[0].height) < 4 * block_side { return none }
  Blocks {
    swatches: parallel.map(swatches, swatch => swatch.in_blocks()),
    smallest: square_variance(swatches, none, 1),
    chance: 1.0 / F64(swatches.sum(swatch => swatch.pixels.size)).sqrt(),
  }
}

fn square_variance(swatches: [Swatch], shade: Shade?, side: Size) -> F64 {
  sizes = twist_sizes(swatches, shade, side, side)
  variance_within(sizes, cutoff_for(sizes))
}

// How much more the blocks vary than they would if the pixels were independent, as a share of that.
fn Blocks.excess(self, variance: F64) -> F64 {
  max(variance / F64(block_side * block_side), rounding_variance) / @smallest - 1.0
}

// For twists of this many pixels each way.
fn Blocks.twist_excess(self, shade: Shade?, side: Size) -> F64 {
  @excess(square_variance(@swatches, shade, side / block_stride))
}

// For the blocks themselves, in the typical swatch. Quartiles are 1.35 deviations apart.
fn Blocks.level_excess(self) -> F64 {
  spread = robust.median(@swatches.map(swatch => swatch.quartiles[2] - swatch.quartiles[0]))
  @excess((F64(spread) / 1.35).powi(2))
}

// The shade that has less of the stars, and its excess.
fn Blocks.sky(self) -> (Shade, F64) {
  (dark, bright) = (@twist_excess(:dark, widest_clump), @twist_excess(:bright, widest_clump))
  if dark <= bright { (:dark, dark) } else { (:bright, bright) }
}

// The slightest clumps have an excess of 0.65 under noise of twice the grain.
fn Blocks.is_notable(self, excess: F64) -> Bool { excess > 0.35 + 25.0 * @chance }

// Crowded stars give an excess too.
pub fn Blocks.may_hide_clumps(self) -> Bool { @is_notable(@sky().1) }

// Faint clumps are easily confused with stars, so this keeps only the calmer half of the swatches.
pub fn learn_under_noise(take swatches: List<Swatch>) -> Clumps {
  swatches.sort_by(swatch => swatch.range())
  swatches.truncate(swatches.size.ceil_div(2))
  blocks = Blocks.of(swatches) else return no_clumps
  (sky, in_sky) = blocks.sky()

  // Clumps have the same excess in all four. Stars and nebulae have least in the gaps between them,
  // and most in larger twists and in the levels.
  least = min(in_sky, blocks.twist_excess(sky.deepest(), widest_clump))
  most = max(in_sky, max(blocks.twist_excess(sky, 2 * widest_clump), blocks.level_excess()))

  // The widest clumps have a fifth of it in twists of half the size, and smooth light has less.
  is_smooth = blocks.twist_excess(sky, widest_clump / 2) < 0.14 * in_sky
  if is_smooth or not blocks.is_notable(least) or most >= 1.8 * least { return no_clumps }
  best_fit(Twists.of(swatches, sky))
}

fn Swatch.range(self) -> i32 {
  (some(low), some(high)) = (@pixels.min(), @pixels.max()) else panic("a swatch has pixels")
  high - low
}

// Sharpening sets each pixel against its neighbors. That adds to the smallest twists, and cancels
// in a sum. These are the shares of those twists' deviation that a pixel and a sum really have.
pub data Sharpening { pixel: F32, summed: F32 }

pub const no_sharpening = Sharpening { pixel: 1.0, summed: 1.0 }

// It compares the smallest twists with those that a cell's grain is measured by. The swatches are
// the ones that the blocks were made from.
pub fn Blocks.sharpening(self, swatches: [Swatch]) -> Sharpening {
  summed = (1.0 + @twist_excess(none, block_side)).sqrt()
  if summed > 0.9 - 14.0 * @chance { return no_sharpening }

  // Only stars could make the larger twists vary more.
  pixel = min(square_variance(swatches, none, block_side) / @smallest, 1.0).sqrt()
  Sharpening { pixel: F32(pixel), summed: F32(summed) }
}
