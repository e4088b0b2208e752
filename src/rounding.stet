// The only step that loses anything. A pixel is stored as a correction: the whole number of steps
// that takes the model's value nearest to it. A step is 2 * limit + 1 gray levels, which is the
// widest that leaves every pixel within the limit.
//
// That a whole plate keeps its limits is claimed by `pixels_come_back`, in correcting.stet.
part proofs/rounding

must not panic

// The most that a restored pixel may differ from the scan's, in gray levels.
pub data Limits { coarse: u16, fine: u16 } where fine <= coarse

pub fn Limits.of_area(self, is_fine: Bool) -> u16 {
  if is_fine { @fine } else { @coarse }
}

fn step_for(limit: u16) -> Int { 2 * Int(limit) + 1 }

// Whether the correction comes within the limit of `excess`, which is the pixel less the model.
pub spec fn reaches(correction: Int, excess: Int, limit: u16) -> Bool {
  -Int(limit) <= correction * (2 * Int(limit) + 1) - excess <= Int(limit)
}

// What a pixel is restored as.
pub spec fn corrected(model: Int, correction: Int, limit: u16, white: u16) -> Int {
  min(max(model + correction * (2 * Int(limit) + 1), 0), Int(white))
}

// Divides a distance by the step, to the nearest whole number. Vectors can't divide integers, so
// this multiplies by the step's inverse, which may fall up to two short, and then mends the answer.
inline fn nearest_steps(distance: u16, limit: u16, inverse: u32) -> u32 {
  proved require inverse == 65536 / step_for(limit)
  claim result <= 65535
  claim -Int(limit) <= Int(result) * (2 * Int(limit) + 1) - Int(distance) <= Int(limit)

  step = 2 * u32(limit) + 1
  estimate = (u32(distance) * inverse) >> 16
  left = u32(distance) -% estimate * step  // The estimate is never over, so this doesn't wrap.
  prove estimate * step <= distance

  // Rounding the inverse down loses less than one step.
  prove inverse * step + step > 65536

  // The shift loses less than another.
  prove left < 2 * step
  estimate + u32(left > u32(limit)) + u32(left > u32(limit) + step)
}

pub simd fn round(pixels: [u16], model: [u16], limit: u16, edit corrections: [i32]) {
  require model.size == pixels.size, corrections.size == pixels.size
  claim every x in 0..pixels.size { reaches(corrections[x], Int(pixels[x]) - model[x], limit) }

  inverse = u32(65536 / step_for(limit))
  for x in 0..pixels.size {
    distance = u16((i32(pixels[x]) - i32(model[x])).abs())
    steps = i32(nearest_steps(distance, limit, inverse))
    corrections[x] = if pixels[x] < model[x] { -steps } else { steps }
  }
}

// A step may overshoot black or white. Clamping it only brings it nearer to the scan's pixel.
pub simd fn restore(model: [u16], corrections: [i32], limit: u16, white: u16, edit pixels: [u16]) {
  require model.size == pixels.size, corrections.size == pixels.size
  claim every x in 0..pixels.size {
    pixels[x] == corrected(model[x], corrections[x], limit, white)
  }

  // This many steps cross all the gray levels, so more change nothing, and the sum fits in an i32.
  step = i32(step_for(limit))
  most = 65535 / step + 1
  for x in 0..pixels.size {
    moved = i32(model[x]) + corrections[x].clamp(-most, most) * step
    pixels[x] = u16(moved.clamp(0, i32(white)))
  }
}

pub spec fn saturated(number: Int) -> Int { min(max(number, -32768), 32767) }

// A pixel less the model's value, or the nearest that fits in 16 bits.
pub inline fn subtract(pixel: u16, model: u16) -> i16 {
  claim result == saturated(Int(pixel) - Int(model)) by bits

  i16.wrap(pixel ^ 0x8000).saturating_sub(i16.wrap(model ^ 0x8000))
}

// The correction that a two-bit code stands for.
pub spec fn small_correction(code: Int) -> Int {
  if code == 0 { 0 } else if code == 1 { -1 } else if code == 2 { 1 } else { -2 }
}

// The leftovers at which a correction becomes 1, 2 and -3 are just beyond these. They stop short of
// a leftover that may have saturated.
pub data Reaches { zero: Reach, one: Reach, two: Reach }
type Reach = i16 where 0 <= it < 32767

pub spec fn Reaches.are_for(self, limit: u16) -> Bool {
  @zero == min(Int(limit), 32766)
    and @one == min(3 * Int(limit) + 1, 32766)
    and @two == min(5 * Int(limit) + 2, 32766)
}

pub fn Reaches.of(limit: u16) -> Reaches {
  claim result.are_for(limit)

  Reaches {
    zero: i16(min(Int(limit), 32766)),
    one: i16(min(3 * Int(limit) + 1, 32766)),
    two: i16(min(5 * Int(limit) + 2, 32766)),
  }
}

// Whether all the leftovers from `lowest` to `highest` have two-bit codes.
pub inline fn Reaches.are_small(self, lowest: i16, highest: i16) -> Bool {
  (-@two <= lowest) & (highest <= @one)
}

pub inline fn Reaches.small_code(self, leftover: i16) -> u16 {
  claim result < 4

  if leftover > @zero {
    2
  } else if leftover < -@one {
    3
  } else if leftover < -@zero {
    1
  } else {
    0
  }
}

// Restores one pixel as `restore` does, without leaving 16 bits.
pub inline fn restore_small(model: u16, code: u16, limit: u16, white: u16) -> u16 {
  require code < 4
  claim result == corrected(model, small_correction(code), limit, white)

  step = limit.saturating_add(limit).saturating_add(1)
  rise = if code == 2 { step } else { 0 }
  fall = if code & 1 == 0 { 0 } else if code == 1 { step } else { step.saturating_add(step) }
  min(model.saturating_add(rise).saturating_sub(fall), white)
}
