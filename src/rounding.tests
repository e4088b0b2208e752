// What a run of pixels comes back as.
fn round_trip(pixels: [u16], model: [u16], limit: u16, white: u16) -> List<u16> {
  var corrections = List.filled(pixels.size, i32(0)), restored = List.filled(pixels.size, u16(0))
  round(pixels, model, limit, edit corrections)
  restore(model, corrections, limit, white, edit restored)
  restored
}

// What a pixel of empty sky comes back as, or none if it needs more than two bits.
fn small_round_trip(pixel: u16, model: u16, limit: u16, white: u16) -> u16? {
  bounds = Reaches.of(limit)
  leftover = subtract(pixel, model)
  if not bounds.are_small(leftover, leftover) { return none }
  restore_small(model, bounds.small_code(leftover), limit, white)
}

test round_trip {
  [100, 102, 103, 97], [100, 100, 100, 100], 2, 255 => [100, 100, 105, 95]
  [0, 65535], [65535, 0], 0, 65535                  => [0, 65535]
  [0, 65535], [65535, 0], 65535, 65535              => [65535, 0]
  [255, 0], [251, 4], 3, 255                        => [255, 0]
}

test "rounding matches plain division" (pairs: List<(u16, u16)>, limit: u16) {
  var corrections = List.filled(pairs.size, i32(0))
  round(pairs.map(pair => pair.0), pairs.map(pair => pair.1), limit, edit corrections)
  expect corrections == pairs.map(
    ((pixel, model)) => i32((Int(pixel) - model + limit).floor_div(2 * Int(limit) + 1))
  )
}

test "a small code restores as its correction does" (
  model: u16,
  nearby: i16,
  limit: u16,
  shift: u8,
) {
  small_limit = limit >> (shift % 16)
  pixel = u16((Int(model) + (Int(nearby) >> (shift % 16)) * 4).clamp(0, 65535))
  if small_round_trip(pixel, model, small_limit, 65535) is some(back) {
    expect round_trip([pixel], [model], small_limit, 65535) == [back]
  }
}
