// Stars, and the shape that they share. They're drawn with integers alone, so that packing and
// restoring draw the same.
import ./areas { area_side }
import ./tiles { Tile, tile_width }

// Whether stars are brighter than the sky, as on a print, or darker, as on the glass itself.
pub table Polarity | sign: i32 {
  positive         | 1
  negative         | -1
}

// The gray level past which the scan can't record any more light.
pub fn Polarity.saturated(self, white: u16) -> u16 {
  if self is :positive { white } else { 0 }
}

// Positions count sixteenths of a pixel, from the center of the top left pixel.
pub const subpixels = 16

pub fn nearest_pixel(position: Int) -> Int { (position + subpixels / 2).floor_div(subpixels) }

// A saturated star's peak may lie far beyond white.
pub type Brightness = Int where 1 <= it < 1 << 32

// `brightness` is how far the star's peak stands out from the fog, in gray levels.
pub data Star { x: Int, y: Int, brightness: Brightness }

pub fn Star.column(self) -> Int { nearest_pixel(@x) }
pub fn Star.row(self) -> Int { nearest_pixel(@y) }

// Whether the stars are in order from top to bottom.
pub spec fn run_down(listed: [Star]) -> Bool {
  every later in 0..listed.size {
    every earlier in 0..later { listed[earlier].y <= listed[later].y }
  }
}

pub const max_radius = 48
pub type Radius = Int where 4 <= it <= max_radius

// The value of a shape at its peak.
pub const shape_peak = 1 << 15

// A star that's centered on a pixel, as a square of samples in reading order.
pub data Shape { radius: Radius, samples: List<u16> }
  where samples.size == (2 * radius + 1) * (2 * radius + 1)

pub const phases = subpixels * subpixels

// Numbers the places that a star's center can have inside its pixel.
pub fn phase_at(x: Int, y: Int) -> Int {
  (y + subpixels / 2).floor_mod(subpixels) * subpixels + (x + subpixels / 2).floor_mod(subpixels)
}

// A shape, moved to every phase. The stamps follow one another, with a tile's width to spare at
// each end, so that a whole vector can be loaded wherever it overlaps one.
pub type Stamps { pub readonly radius: Radius, samples: List<u16> }

pub fn Stamps.of(shape: Shape) -> Stamps {
  side = 2 * shape.radius + 1
  samples = shape.samples.map(sample => Int(sample))
  across = List.filled_by(subpixels, x => slide_and_transpose(samples, side, x - subpixels / 2))
  var stamped = List.filled(phases * side * side + 2 * tile_width, u16(0))
  stamped[tile_width..][..phases * side * side].parallel_chunks(
    side * side,
    (first, edit stamp) => {
      phase = first / (side * side)
      moved =
        slide_and_transpose(across[phase % subpixels], side, phase / subpixels - subpixels / 2)
      for at, sample in moved { stamp[at] = u16(sample.clamp(0, 65535)) }
    },
  )

  Stamps { radius: shape.radius, samples: stamped }
}

fn Stamps.side(self) -> Size { 2 * @radius + 1 }

// Where a row of a stamp starts, `down` rows below its middle one.
fn Stamps.row_start(self, phase: Int, down: Int) -> Int {
  tile_width + (phase * @side() + @radius + down) * @side()
}

pub fn Stamps.row(self, phase: Int, down: Int) -> [u16] {
  @samples[@row_start(phase, down)..][..@side()]
}

// Moves a square picture right and down, by sixteenths of a pixel.
pub fn slide(square: [Int], side: Size, right: Int, down: Int) -> List<Int> {
  slide_and_transpose(slide_and_transpose(square, side, right), side, down)
}

fn slide_and_transpose(square: [Int], side: Size, right: Int) -> List<Int> {
  weights = interpolation_weights[(-right).floor_mod(subpixels)]
  var moved = List.filled(square.size, 0)
  for y in 0..side {
    row = square[y * side..][..side]
    for x in 0..side {
      first = x + (-right).floor_div(subpixels) - taps_before
      var sum = weight_unit / 2
      for source in max(first, 0)..min(first + taps, side) {
        sum += weights[source - first] * row[source]
      }

      moved[x * side + y] = sum.floor_div(weight_unit)
    }
  }

  moved
}

const taps = 6
const taps_before = 2
const weight_unit = 1 << 20

// Lagrange's weights for each sixteenth between the two middle samples of six.
const interpolation_weights: List<List<Int>> = List.filled_by(subpixels, fraction => {
  List.filled_by(taps, tap => lagrange_weight(tap, taps_before * subpixels + fraction))
})

fn lagrange_weight(tap: Int, position: Int) -> Int {
  var numerator = weight_unit, denominator = 1
  for other in 0..taps {
    if other == tap { continue }
    numerator *= position - other * subpixels
    denominator *= (tap - other) * subpixels
  }

  numerator / denominator
}

// The part of a star that falls on a shelf. Its first sample goes at `left`, in row `first_row`.
pub data Imprint {
  left: Position,
  first_row: ShelfRow,
  end_row: ShelfRow,
  first_sample: Size,
  brightness: Brightness,
}

type Position = Int where -(1 << 32) < it < 1 << 32
type ShelfRow = Int where 0 <= it <= area_side

// The light of one sample of a star. More than 65,535 would change no pixel.
spec fn Stamps.light(self, brightness: Int, sample: Int) -> Int {
  opaque

  claim result >= 0

  min(max((brightness * (@samples.get(sample) else 0) + shape_peak / 2) / shape_peak, 0), 65535)
}

// The light that a star adds to a pixel of the plate.
pub spec fn Stamps.star_light(self, star: Star, x: Int, y: Int) -> Int {
  (right, down) = (x - (star.x + 8).floor_div(16), y - (star.y + 8).floor_div(16))
  if right.abs() > @radius or down.abs() > @radius { return 0 }
  phase = (star.y + 8).floor_mod(16) * 16 + (star.x + 8).floor_mod(16)
  side = 2 * @radius + 1
  @light(star.brightness, tile_width + (phase * side + @radius + down) * side + @radius + right)
}

// The light that an imprint adds to column `x`, in a row of its shelf.
pub spec fn Stamps.imprint_light(self, imprint: Imprint, x: Int, row: Int) -> Int {
  claim result >= 0

  (right, down) = (x - imprint.left, row - imprint.first_row)
  if right < 0 or right > 2 * @radius or down < 0 or row >= imprint.end_row { return 0 }
  @light(imprint.brightness, imprint.first_sample + down * (2 * @radius + 1) + right)
}

// A gray level with some light on it.
pub spec fn Polarity.lit(self, gray: Int, light: Int, white: u16) -> Int {
  if self is :positive { min(gray + light, Int(white)) } else { max(gray - light, 0) }
}

pub inline fn Stamps.imprint(self, star: Star, top: Int) -> Imprint {
  claim every x: Int {
    every row in 0..area_side {
      @imprint_light(result, x, row) == @star_light(star, x, top + row)
    }
  }

  down = star.row() - top
  first_row = max(down - @radius, 0)
  Imprint {
    left: star.column() - @radius,
    first_row,
    end_row: min(down + @radius + 1, area_side),
    first_sample: @row_start(phase_at(star.x, star.y), first_row - down),
    brightness: star.brightness,
  }
}

pub inline fn Stamps.prefetch(self, imprint: Imprint) {
  for line in 0..6 { @samples.prefetch(imprint.first_sample + line * tile_width) }
}

// Adds an imprint to the tile that starts at column `left`, which it has to overlap.
pub inline fn Stamps.stamp(
  self,
  imprint: Imprint,
  left: Position,
  polarity: Polarity,
  white: u16,
  edit tile: Tile,
) {
  proved require every y in 0..area_side {
    every x in 0..tile_width { tile[y][x] <= white }
  }

  claim every y in 0..area_side {
    every x in 0..tile_width {
      tile[y][x] == polarity.lit((old tile)[y][x], @imprint_light(imprint, left + x, y), white)
    }
  }

  side = @side()
  shift = left - imprint.left
  if not (-tile_width < shift < side) { panic("the imprint overlaps the tile") }

  // Lanes that are beside the stamp get no light.
  var heights = [u16(0); tile_width]
  for x in 0..tile_width {
    is_covered = 0 <= i16(shift) + i16(x) < i16(side)
    heights[x] = if is_covered { u16(min(imprint.brightness, 65535)) } else { 0 }
  }

  for y in imprint.first_row..imprint.end_row {
    invariant every row in 0..area_side {
      every x in 0..tile_width {
        tile[row][x]
          == if row < y {
            polarity.lit((old tile)[row][x], @imprint_light(imprint, left + x, row), white)
          } else {
            Int((old tile)[row][x])
          }
      }
    }

    samples =
      @samples[imprint.first_sample + (y - imprint.first_row) * side + shift..][..tile_width]
    var light = [u16(0); tile_width]
    if imprint.brightness <= 65535 {
      for x in 0..tile_width { light[x] = light_of(heights[x], samples[x]) }
    } else {
      for x in 0..tile_width {
        exact = (imprint.brightness * samples[x] + shape_peak / 2) / shape_peak
        light[x] = min(u16(min(exact, 65535)), heights[x])
      }
    }

    add_light(light, polarity, white, edit tile[y])
  }
}

inline fn add_light(
  light: [u16; tile_width],
  polarity: Polarity,
  white: u16,
  edit pixels: [u16; tile_width],
) {
  claim every x in 0..tile_width { pixels[x] == polarity.lit((old pixels)[x], light[x], white) }

  if polarity is :positive {
    for x in 0..tile_width { pixels[x] = min(pixels[x].saturating_add(light[x]), white) }
  } else {
    for x in 0..tile_width { pixels[x] = pixels[x].saturating_sub(light[x]) }
  }
}

// Rounds a product from its two halves, so that it never needs wider lanes.
inline fn light_of(brightness: u16, sample: u16) -> u16 {
  claim result == min((Int(brightness) * sample + shape_peak / 2) / shape_peak, 65535) by bits

  high = u16((u32(brightness) * u32(sample)) >> 16)
  low = brightness *% sample
  high.saturating_add(high).saturating_add(((low >> 14) + 1) >> 1)
}

// How far a shape has to reach, for a star that's this wide at half its height.
pub fn radius_for(width: F64) -> Radius {
  2 * (1.1 * width).ceil().to_int_clamped(2, max_radius / 2)
}

// A round Gaussian that's this wide at half its height.
pub fn Shape.round(width: F64) -> Shape {
  radius = radius_for(width)
  side = 2 * radius + 1
  samples = List.filled_by(side * side, at => {
    distance = F64(at % side - radius).hypot(F64(at / side - radius))
    u16(
      (F64(shape_peak) * (-(2.0 * distance / width).powi(2)).exp2()).to_int_clamped(0, shape_peak)
    )
  })

  Shape { radius, samples }
}
