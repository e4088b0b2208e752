// Recognizes a scan that was scaled up from 8 bits, whose levels are 256 or 257 apart.
//
// There are two ways, since there are two kinds of evidence. A swatch keeps its pixels, so it finds
// their exact step, whatever that is. A cutoff for outliers is given only the sizes of some twists,
// in the hot loop over every cell too, so it just asks whether one size is a whole step. The two
// can disagree, as on a scan that was scaled up from 12 bits, so swapping them would change plates.

// The pixels all differ by multiples of this. It's 0 if they're all alike.
pub fn step_of(pixels: [i32]) -> Int {
  var step = 0
  for pixel in pixels {
    step = step.gcd(pixel - pixels[0])
    if step == 1 { break }
  }

  step
}

// Repeating each byte multiplies a level by 257, and shifting it multiplies it by 256.
pub const eight_bit_step = 257

pub inline fn is_eight_bit_step(size: i32) -> Bool { size is 256 | 257 }
