// Sums the swatches in blocks of 4 by 4 pixels, and compares the blocks' twists with the pixels'.
// Clumps make blocks vary more than independent pixels would, and sharpening makes them vary less.
part of swatches

// Blocks start at every second pixel, so they overlap by half.
const block_stride = 2

// The sums of a swatch's blocks. They vary so little that the fog's slope would set their shades,
// so that's taken out.
fn Swatch.in_blocks(self) -> Swatch {
  (width, height) = (@width / block_stride - 1, @height / block_stride - 1)
  var sums = List<i32>()
  sums.reserve(width * height)
  for y in 0..height {
    rows = @pixels[block_stride * y * @width..]
    columns = List.filled_by(@width, x => {
      rows[x] + rows[@width + x] + rows[2 * @width + x] + rows[3 * @width + x]
    })

    for x in 0..width {
      sums.push(i32(columns[block_stride * x..][..block_side].sum()))
    }
  }

  (right, down) = (width / 2, height / 2)
  (across, downward) = (usual_rise(sums, width, right, 0), usual_rise(sums, width, 0, down))
  tilt = List.filled_by(width, x => i32(x * across / right))
  for y in 0..height {
    lift = i32(y * downward / down)
    for x in 0..width { sums[y * width + x] -= tilt[x] + lift }
  }

  Swatch.of(width, height, sums)
}

// The median difference between levels that are this far apart.
fn usual_rise(levels: [i32], width: Size, right: Size, down: Size) -> i32 {
  var rises = List<i32>()
  rises.reserve(levels.size)
  for first in 0..levels.size - down * width by width {
    for at in first..first + width - right {
      rises.push(levels[at + down * width + right] - levels[at])
    }
  }

  robust.median(rises)
}

// `smallest` is the variance that the smallest twists of the pixels show. What's measured is out by
// some multiple of `chance`.
pub type Blocks { swatches: List<Swatch>, smallest: F64, chance: F64 }

// A narrow swatch has too few blocks to twist.
pub fn Blocks.of(swatches: [Swatch]) -> Blocks? {
  if min(swatches[0].width, swatches[0].height) < 4 * block_side { return none }
  Blocks {
    swatches: parallel.map(swatches, swatch => swatch.in_blocks()),
    smallest: square_variance(swatches, none, 1),
    chance: 1.0 / F64(swatches.sum(swatch => swatch.pixels.size)).sqrt(),
  }
}

fn square_variance(swatches: [Swatch], shade: Shade?, side: Size) -> F64 {
  sizes = twist_sizes(swatches, shade, side, side)
  variance_within(sizes, cutoff_for(sizes))
}

// How much more the blocks vary than they would if the pixels were independent, as a share of that.
fn Blocks.excess(self, variance: F64) -> F64 {
  max(variance / F64(block_side * block_side), rounding_variance) / @smallest - 1.0
}

// For twists of this many pixels each way.
fn Blocks.twist_excess(self, shade: Shade?, side: Size) -> F64 {
  @excess(square_variance(@swatches, shade, side / block_stride))
}
