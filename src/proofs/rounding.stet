part of rounding

pub proof fn a_small_code_reaches(bounds: Reaches, limit: u16, excess: Int, leftover: i16) {
  require bounds.are_for(limit), leftover == saturated(excess)
  claim if bounds.are_small(leftover, leftover) {
    reaches(small_correction(bounds.small_code(leftover)), excess, limit)
  }
}

// `round` and the small codes give corrections that reach, and both ways of restoring give
// `corrected`. So this holds of either.
pub proof fn a_correction_that_reaches_restores(
  pixel: u16,
  model: u16,
  correction: Int,
  limit: u16,
  white: u16,
) {
  spec back = corrected(model, correction, limit, white)

  require pixel <= white, reaches(correction, Int(pixel) - Int(model), limit)

  claim 0 <= back <= white and -Int(limit) <= back - Int(pixel) <= Int(limit)
}

// So empty sky takes the quick way, with codes of two bits.
pub proof fn a_pixel_near_the_model_is_small(pixel: u16, model: u16, limit: u16) {
  require (Int(pixel) - Int(model)).abs() <= min(3 * Int(limit) + 1, 32766)
  claim Reaches.of(limit).are_small(subtract(pixel, model), subtract(pixel, model))
}
