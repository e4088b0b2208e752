// Made-up photographs for the tests, whose fog, stars and smudges are known exactly.
import io
import math
import random
import system { FakeDisk }
import ./bands { Band }
import ./background { Background }
import ./cells { Cell, Tally }
import ./fog
import ./pgm
import ./raster { Frame, Side, Span, White }
import ./scan_file { ScanFile }
import ./survey
import ./window { Window }

// A Gaussian spot. `width` is across it at half its height, and it's `stretch` times as tall.
pub data Spot { x: F64, y: F64, height: F64, width: F64 = 3.5, stretch: F64 = 1.0 }

// A rectangle that's evenly brighter, or darker.
pub data Blot { left: Int, top: Int, columns: Int, rows: Int, height: F64 }

// How a scanner spreads each grain: over a sliding square, or a Gaussian that's this wide at half
// its height.
pub type Blur = square(Size) | gaussian(F64)

// From no clumps to the widest that README.md allows.
pub const blurs: List<Blur> =
  List.filled_by(8, at => Blur.square(at + 1)) + List.filled_by(4, at => Blur.gaussian(F64(at + 2)))

// Half of these have no clumps.
pub fn any_blur(edit rng: random.Rng) -> Blur {
  if rng.chance(0.5) { :square(1) } else { blurs[rng.below(blurs.size)] }
}

// The weights along one side. They leave the grain's deviation as it was.
fn Blur.weights(self) -> List<F64> {
  weights = match self {
    :square(side) => List.filled(side, 1.0)
    :gaussian(width) => List.filled_by(17, at => (-4.0 * (F64(at - 8) / width).powi(2)).exp2())
  }

  length = math.dot(weights, weights).sqrt()
  weights.map(weight => weight / length)
}

// Grain whose deviation is 1, in reading order.
pub fn Blur.noise(self, width: Side, height: Side, seed: Int) -> List<F64> {
  var rng = random.new(seed)
  weights = @weights()
  rows = List.filled_by(height + weights.size - 1, _ => {
    sharp = List.filled_by(width + weights.size - 1, _ => rng.normal())
    List.filled_by(width, x => math.dot(weights, sharp[x..][..weights.size]))
  })

  var noise = List.filled(width * height, 0.0)
  for y in 0..height {
    for down, weight in weights {
      for x, value in rows[y + down] { noise[y * width + x] += weight * value }
    }
  }

  noise
}

// A blank rim of so many pixels at each edge, with a level and a grain of its own.
pub data Margin { left: Int, top: Int, right: Int, bottom: Int, level: F64, grain: F64 }

pub fn Margin.all_around(width: Int, level: F64, grain: F64) -> Margin {
  Margin { left: width, top: width, right: width, bottom: width, level, grain }
}

pub data Sky {
  width: Side = 128,
  height: Side = 128,
  white: White = 65535,
  fog: F64 = 9000.0,
  tilt: F64 = 2.0,
  grain: F64 = 100.0,
  clump: Int = 1,  // Squares of this side share their grain.
  blur: Blur = :square(1),
  sharpening: F64 = 0.0,  // Each grain gains this much of its differences from its four neighbors.
  noise: F64 = 0.0,       // The scanner's own, which is independent.
  step: Int = 1,          // Levels are multiples of this.
  spots: List<Spot> = [],
  blots: List<Blot> = [],
  margin: Margin = Margin.all_around(0, 0.0, 0.0),
  is_negative: Bool = false,
  seed: Int = 1,
}

pub fn Sky.fog_at(self, x: Int, y: Int) -> F64 {
  @fog + @tilt * (F64(x) - F64(y) / 2.0 + 50.0 * (F64(x + y) / 500.0).sin())
}

// Whether a pixel is clear of the margins by more than `depth`.
pub fn Sky.is_inside(self, x: Int, y: Int, depth: Int) -> Bool {
  is_between(x, @width, @margin.left, @margin.right, depth)
    and is_between(y, @height, @margin.top, @margin.bottom, depth)
}

fn is_between(at: Int, side: Side, before: Int, after: Int, depth: Int) -> Bool {
  (before == 0 or at >= before + depth) and (after == 0 or at < side - after - depth)
}

// Sharpening leaves independent grain's deviation as it was.
fn Sky.grains(self) -> List<F64> {
  if @sharpening == 0.0 { return @blur.noise(@width, @height, @seed) }
  (stride, own) = (@width + 2, 1.0 + 4.0 * @sharpening)
  plain = @blur.noise(stride, @height + 2, @seed)
  gain = (own.powi(2) + 4.0 * @sharpening.powi(2)).sqrt()
  List.filled_by(@width * @height, index => {
    at = (index / @width + 1) * stride + index % @width + 1
    neighbors = plain[at - 1] + plain[at + 1] + plain[at - stride] + plain[at + stride]
    (own * plain[at] - @sharpening * neighbors) / gain
  })
}

pub fn Sky.scan(self) -> Band {
  grains = @grains()
  var light = List.filled_by(grains.size, at => {
    (x, y) = (at % @width, at / @width)
    @fog_at(x, y) + @grain * grains[y / @clump * @width + x / @clump]
  })

  for spot in @spots {
    reach = whole(2.5 * spot.width * max(spot.stretch, 1.0))
    for y in max(whole(spot.y) - reach, 0)..min(whole(spot.y) + reach + 1, @height) {
      for x in max(whole(spot.x) - reach, 0)..min(whole(spot.x) + reach + 1, @width) {
        squared = (F64(x) - spot.x).powi(2) + ((F64(y) - spot.y) / spot.stretch).powi(2)
        light[y * @width + x] += spot.height * (-4.0 * squared / spot.width.powi(2)).exp2()
      }
    }
  }

  for blot in @blots {
    for y in blot.top..blot.top + blot.rows {
      for x in blot.left..blot.left + blot.columns { light[y * @width + x] += blot.height }
    }
  }

  var rng = random.new(-@seed - 1)
  if @noise > 0.0 {
    for edit level in light { level += @noise * rng.normal() }
  }

  for at in 0..light.size {
    if not @is_inside(at % @width, at / @width, 0) {
      light[at] = @margin.level + @margin.grain * rng.normal()
    }
  }

  frame = Frame { width: @width, height: @height, white: @white }
  pixels = light.map(level => {
    pixel = u16((@step * whole(level / F64(@step))).clamp(0, @white))
    if @is_negative { @white - pixel } else { pixel }
  })

  Band { frame, rows: frame.rows(), pixels }
}

pub fn whole(number: F64) -> Int {
  number.round().to_int() else panic("a test's numbers are finite")
}

// Holds just these rows.
pub fn window_of(scan: Band, rows: Span? = none) -> Window {
  held = rows else scan.rows
  var window = Window.new(scan.frame, held.start, held.size())
  window.slide_to(held.end, (added, edit bytes) => {
    first = (added.start - scan.rows.start) * scan.frame.width
    for at in 0..bytes.size / 2 { bytes.store_be16(2 * at, scan.pixels[first + at]) }
  })

  window
}

pub fn cells_of(scan: Band) -> List<List<Cell>> {
  window = window_of(scan)
  var tally = Tally.new(scan.frame.width)
  List.filled_by(fog.cell_count(scan.frame.height), index => {
    for top in 0..fog.cell_side by 4 { tally.add(window, index * fog.cell_side + top) }
    tally.measure()
  })
}

pub fn background_of(scan: Band, widest_patch: Side = background.usual_widest_patch) -> Background {
  with Fs, Disk, FileInfo, FileControl = FakeDisk.new() {
    {
      io.save("scan", pgm_of(scan))
      survey.measure_background(ScanFile.open("scan"), widest_patch)
    } catch _ {
      panic("a made-up scan can be read")
    }
  }
}

// Copies of a spot on a square grid, each at another place inside its pixel and of another height.
pub fn grid_of(spot: Spot, per_side: Int, spacing: F64) -> List<Spot> {
  List.filled_by(per_side * per_side, at => Spot {
    ..spot,
    x: spot.x + spacing * F64(at % per_side) + F64(at * 5 % 16) / 16.0,
    y: spot.y + spacing * F64(at / per_side) + F64(at * 7 % 13) / 13.0,
    height: spot.height * (1.0 + F64(at % 7) / 7.0),
  })
}

// Stars at random places, of which half are over twice as high as the faintest.
pub data Crowd { count: Size, faintest: F64, width: F64 = 3.5, seed: Int }

pub fn Sky.with_crowd(self, crowd: Crowd) -> Sky {
  var rng = random.new(crowd.seed)
  spots = List.filled_by(crowd.count, _ => Spot {
    x: F64(@width) * rng.float(),
    y: F64(@height) * rng.float(),
    height: crowd.faintest / (1.0 - rng.float()),
    width: crowd.width,
  })

  Sky { ..self, spots }
}

pub fn blot_in(sky: Sky, columns: Int, rows: Int, height: F64, edit rng: random.Rng) -> Blot {
  Blot {
    left: rng.between(0, sky.width - columns),
    top: rng.between(0, sky.height - rows),
    columns,
    rows,
    height,
  }
}

// Each doubling up to 512 is as likely as the next.
pub fn any_side(least: Int, edit rng: random.Rng) -> Side {
  whole(F64(least) * (512.0 / F64(least)).pow(rng.float()))
}

// Up to 60 stars of any brightness, of which some are too wide to be like the rest.
pub fn busy_sky(seed: Int, columns: Int? = none, rows: Int? = none) -> Sky {
  var rng = random.new(seed)
  (width, height) = (columns else rng.between(40, 200), rows else rng.between(40, 200))
  star_width = 2.0 + 4.0 * rng.float()
  spots = List.filled_by(rng.below(60), _ => Spot {
    x: F64(width) * rng.float(),
    y: F64(height) * rng.float(),
    height: 300.0 * (9.0 * rng.float()).exp2(),
    width: if rng.chance(0.1) { 12.0 } else { star_width },
  })

  Sky { width, height, spots, is_negative: rng.chance(0.5), seed }
}

// Its grain clumps over a square of 6, and it has a wide star to every 120 by 120 pixels.
pub fn clumpy_starry_sky(side: Side) -> Sky {
  Sky {
    width: side,
    height: side,
    fog: 12000.0,
    tilt: 0.0,
    grain: 200.0,
    blur: :square(6),
    spots: grid_of(
      Spot { x: 90.0, y: 90.0, height: 8000.0, width: 10.0 },
      (side - 20) / 120,
      120.0,
    ),
  }
}

pub fn any_clumpy_sky(side: Side, edit rng: random.Rng) -> Sky {
  sky = clumpy_starry_sky(side)
  Sky {
    ..sky,
    tilt: 0.3 * rng.float(),
    blur: blurs[rng.between(1, blurs.size - 1)],
    spots: if rng.chance(0.25) { [] } else { sky.spots },
    is_negative: rng.chance(0.5),
    seed: rng.below(1000),
  }
}

pub const eight_bit_sky = Sky {
  width: 512,
  height: 512,
  white: 255,
  fog: 60.0,
  tilt: 0.0,
  grain: 3.0,
}

pub const clumpy_eight_bit_sky = Sky {
  ..eight_bit_sky,
  blur: :square(6),
  spots: grid_of(Spot { x: 90.0, y: 90.0, height: 50.0, width: 10.0 }, 4, 120.0),
}

// A band's pixels as a PGM file has them.
pub fn bytes_of(band: Band) -> List<u8> {
  if band.frame.white < 256 { return band.pixels.map(pixel => u8(pixel)) }
  var bytes = List<u8>()
  for pixel in band.pixels { bytes.put_be16(pixel) }
  bytes
}

pub fn pgm_of(scan: Band) -> List<u8> { concat([pgm.header_text(scan.frame), bytes_of(scan)]) }
