import random
import ./bands { draw_fog }

test "a single cell is flat" (width: u8, height: u8) {
  frame = Frame { width: width % 127 + 1, height: height % 127 + 1, white: 255 }
  expect draw_fog(Fog { frame, levels: [[40 * 16]] }, frame.rows()).pixels.all(pixel => pixel == 40)
}

test "a slope is drawn exactly, out to every edge" {
  frame = Frame { width: each(128, 255), height: each(128, 200), white: 65535 }
  levels = List.filled_by(frame.height / 64, row => {
    List.filled_by(
      frame.width / 64,
      column => Level(i32(16 * (2 * 64 * column + 63 + 4 * 64 * row + 126))),
    )
  })

  expect draw_fog(Fog { frame, levels }, frame.rows()).pixels == List.filled_by(
    frame.width * frame.height,
    at => u16(2 * (at % frame.width) + 4 * (at / frame.width)),
  )
}

test "a slope stops at black and at white" {
  frame = Frame { width: 191, height: 1, white: 255 }
  pixels = draw_fog(Fog { frame, levels: [[0, 255 * 16]] }, frame.rows()).pixels
  expect pixels[0] == 0 and pixels[190] == 255 and pixels.is_sorted()
}

test "a bound is never crossed by the fog in its rows" (seed: Int, is_lower: Bool) {
  var rng = random.new(seed)
  frame = Frame { width: rng.between(1, 260), height: rng.between(1, 260), white: 60000 }
  levels = List.filled_by(cell_count(frame.height), _ => {
    List.filled_by(cell_count(frame.width), _ => Level(i32(rng.below(max_level))))
  })

  fog = Fog { frame, levels }
  top = rng.below(frame.height)
  rows = Span { start: top, end: top + rng.between(1, 32) }.inside(frame.rows())
  var bound = List.filled(frame.width + 2 * cell_side, u16(0))
  fog.draw_bound(rows, is_lower, edit bound)
  for at, gray in draw_fog(fog, rows).pixels {
    drawn = bound[cell_side / 2 + at % frame.width]
    expect if is_lower { drawn <= gray } else { drawn >= gray }
  }
}
