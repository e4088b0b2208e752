// Sharpening sets each pixel against its neighbors. That adds to the smallest twists, which then
// exaggerate the grain, and it cancels in a sum.
part of swatches

// The shares of the smallest twists' deviation that a pixel and a sum really have.
pub data Sharpening { pixel: F32, summed: F32 }

// It compares the smallest twists with those that a cell's grain is measured by. The swatches are
// the ones that the blocks were made from. Returns none if there's too little to tell from chance.
pub fn Blocks.sharpening(self, swatches: [Swatch]) -> Sharpening? {
  summed = (1.0 + @twist_excess(none, block_side)).sqrt()
  if summed > 0.9 - 14.0 * @chance { return none }

  // Only stars could make the larger twists vary more.
  pixel = min(square_variance(swatches, none, block_side) / @smallest, 1.0).sqrt()
  Sharpening { pixel: F32(pixel), summed: F32(summed) }
}
