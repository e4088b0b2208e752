// Prints a made-up survey plate as a 16-bit negative: survey_plate SEED GRAIN [SIDE] > plate.pgm
//
// At the usual side of 24,000 pixels it has 200,000 stars, and several hundred galaxies, scratches
// and specks of dust. Its fog is uneven, and thins toward the corners.
import io
import parallel
import random

const band_rows = 64

type Look = star | galaxy | speck

// `size` is a half width, in pixels. A galaxy is drawn out along the diagonal by `slant`.
data Mark { look: Look, x: F64, y: F64, height: F64, size: F64, slant: F64 = 0.0 }

fn Mark.reach(self) -> F64 {
  @size * if @look is :speck { 1.0 } else { 8.0 }
}

fn Mark.light(self, right: F64, down: F64) -> F64 {
  distance = (right + @slant * down).hypot(down + @slant * right) / @size
  @height * match @look {
    :star => (1.0 + 0.19 * distance * distance).powi(-4)
    :galaxy => (-distance).exp()
    :speck => if distance < 1.0 { 1.0 } else { 0.0 }
  }
}

fn marks_for(side: F64, grain: F64, edit rng: random.Rng) -> List<Mark> {
  share = (side / 24000.0).powi(2)
  var marks = List<Mark>()
  for _ in 0..whole(200000.0 * share) {
    height = 2.5 * grain / (1.0 - rng.float())
    marks.push(Mark {
      look: :star,
      x: side * rng.float(),
      y: side * rng.float(),
      height,
      size: 2.0,
    })
  }

  for _ in 0..whole(300.0 * share) {
    marks.push(Mark {
      look: :galaxy,
      x: side * rng.float(),
      y: side * rng.float(),
      height: grain * (3.0 + 40.0 * rng.float()),
      size: 4.0 + 25.0 * rng.float().powi(2),
      slant: rng.float() - 0.5,
    })

    marks.push(Mark {
      look: :speck,
      x: side * rng.float(),
      y: side * rng.float(),
      height: 40.0 * grain * (rng.float() - 0.3),
      size: 1.0 + 8.0 * rng.float(),
    })
  }

  for _ in 0..whole(100.0 * share) {
    (x, y, angle) = (side * rng.float(), side * rng.float(), 7.0 * rng.float())
    height = -grain * (2.0 + 6.0 * rng.float())
    for step in 0..rng.between(100, 2000) {
      (right, down) = (F64(step) * angle.cos(), F64(step) * angle.sin())
      marks.push(Mark { look: :speck, x: x + right, y: y + down, height, size: 1.2 })
    }
  }

  marks
}

fn draw_band(top: Int, side: Int, grain: F64, marks: [Mark], seed: Int) -> List<u8> {
  rows = min(band_rows, side - top)
  ripple = List.filled_by(side, x => (F64(x) / 1900.0 + F64(seed)).sin())
  var rng = random.new(seed * side + top), light = List<F64>()
  for y in top..top + rows {
    swell = 1500.0 * (F64(y) / 2300.0).cos()
    for x in 0..side {
      off_center = (F64(x) / F64(side) - 0.5).powi(2) + (F64(y) / F64(side) - 0.5).powi(2)
      light.push(14000.0 * (1.0 - off_center) + swell * ripple[x] + grain * rng.normal())
    }
  }

  for mark in marks {
    reach = mark.reach()
    for y in max(whole(mark.y - reach), top)..min(whole(mark.y + reach) + 1, top + rows) {
      for x in max(whole(mark.x - reach), 0)..min(whole(mark.x + reach) + 1, side) {
        light[(y - top) * side + x] += mark.light(F64(x) - mark.x, F64(y) - mark.y)
      }
    }
  }

  var bytes = List<u8>()
  for level in light {
    bytes.put_be16(u16(65535 - level.round().to_int_clamped(0, 65535)))
  }

  bytes
}

fn whole(number: F64) -> Int { number.round().to_int() else panic("the numbers are finite") }

fn main() -> u8 {
  numbers = Env.args().filter_map(argument => argument.to_int())
  [seed, grain, ..] = numbers else return io.report(2, "usage: survey_plate SEED GRAIN [SIDE]")
  side = numbers.get(2) else 24000
  var rng = random.new(seed)
  marks = marks_for(F64(side), F64(grain), edit rng)
  io.write_stdout("P5\n{side} {side}\n65535\n")
  for first in 0..side by 16 * band_rows {
    bands = parallel.filled_by(
      min(16, (side - first).ceil_div(band_rows)),
      index => draw_band(first + index * band_rows, side, F64(grain), marks, seed),
    )
    for band in bands { io.write_stdout(band) }
  }

  0
}
