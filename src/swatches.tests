import random
import ./bands { Band }
import ./skies { Blur, Crowd, Sky }

fn learned_from(scan: Band) -> Clumps { skies.background_of(scan).clumps }

fn crowded_sky(count: Size, width: F64) -> Sky {
  Sky { width: 256, height: 256 }.with_crowd(Crowd { count, faintest: 500.0, width, seed: count })
}

fn is_near(learned: Clumps, across: Spread, down: Spread, share: F32 = 1.0) -> Bool {
  real = Clumps { share, across, down }
  every side in [2, 4, 16] {
    (learned.square_gain(side) / real.square_gain(side)).is_near(1.0, 0.1)
  }
}

test "clumps are learned, under stars of either polarity too" {
  (side, stars, is_negative) = (each(2, 5, 8), each(0, 100), each(false, true))
  sky = Sky { ..crowded_sky(stars, 3.5), blur: :square(side), is_negative }
  expect is_near(learned_from(sky.scan()), :even(F32(side)), :even(F32(side)))
}

test "round clumps are learned, even if the grain is hardly a gray level" {
  width = each(2.0, 3.5, 5.0)
  sky = Sky { width: 256, height: 256, blur: :gaussian(width), grain: each(1.5, 100.0), tilt: 0.0 }
  expect is_near(
    learned_from(sky.scan()),
    :round(F32(width)),
    :round(F32(width)),
    F32(1.0 - 1.0 / (1.0 + 12.0 * sky.grain.powi(2))),
  )
}

test "small clumps are learned on a scan that's one area wide or high" {
  (width, height) = each((8, 600), (600, 8))
  learned = learned_from(Sky { width, height, blur: :square(2) }.scan())
  expect is_near(learned, :even(2.0), :even(2.0))
}

test "a scanner's own noise may lie over the clumps" {
  var scan = Sky { width: 256, height: 256, blur: :square(4) }.scan(), rng = random.new(2)
  for edit pixel in scan.pixels { pixel = u16(pixel + skies.whole(50.0 * rng.normal())) }
  expect is_near(learned_from(scan), :even(4.0), :even(4.0), 0.8)
}

test "clumps are learned under more noise than grain, among stars of either polarity" {
  (side, stars, is_negative) = (each(2, 5, 8), each(0, 40), each(false, true))
  sky = Sky { ..crowded_sky(stars, 3.5), blur: :square(side), noise: 200.0, is_negative }
  real = Clumps { share: 0.2, across: :even(F32(side)), down: :even(F32(side)) }
  expect (learned_from(sky.scan()).square_gain(16) / real.square_gain(16)).is_near(1.0, 0.2)
}

test "repeated pixels are clumps, even along one axis alone" {
  (across, down) = (each(2, 4), each(1, 2))
  sharp = Sky { width: 256, height: 256 }.scan()
  pixels = List.filled_by(256 * 256, at => sharp.row(at / 256 / down)[at % 256 / across])
  learned = learned_from(Band { ..sharp, pixels })
  expect is_near(learned, :even(F32(across)), :even(F32(down)))
}

test "stars and nebulae aren't clumps, however crowded" {
  (count, width) = each(
    (0, 3.5),
    (200, 3.5),
    (1500, 3.5),
    (4000, 3.5),
    (2000, 2.0),
    (80, 10.0),
    (150, 10.0),
    (30, 20.0),
    (80, 40.0),
  )
  sky = Sky { ..crowded_sky(count, width), is_negative: each(false, true) }
  expect learned_from(sky.scan()) == no_clumps
}

test "a nebula with no grain over it isn't clumps" {
  sky = Sky { ..crowded_sky(80, 40.0), grain: 0.0 }
  expect learned_from(sky.scan()) == no_clumps
}
