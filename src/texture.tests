// Grain sets the limits and is neither smudge nor star, whether or not it clumps.
import random
import server/scenarios
import ./machines { table_heading, table_of }
import ./round_trips { expect_grain_is_understood, plate_checksum, round_trip }
import ./rounding { Limits }
import ./skies {
  Blot, Crowd, Sky, Spot, any_clumpy_sky, any_side, clumpy_eight_bit_sky, clumpy_starry_sky,
  grid_of,
}

// One square that's out by chance would be over 5% of the smallest, so they're counted together.
test "level, empty sky is coarse on a small scan, whether or not its grain clumps" {
  set_time_limit(120s)
  (least, blur) =
    each((8, skies.Blur.square(1)), (32, :square(2)), (32, :square(8)), (32, :gaussian(5.0)))
  shares = List.filled_by(60, seed => {
    var rng = random.new(seed)
    (width, height) = (any_side(least, edit rng), any_side(least, edit rng))
    round_trip(Sky { width, height, tilt: 0.0, blur, seed }.scan()).fine_share()
  })

  expect shares.sum() / 60.0 < 0.02
}

test "empty sky whose grain is averaged over 8 pixels has no stars, and is coarse" {
  sky = Sky {
    width: 256,
    height: 256,
    white: 255,
    fog: 80.0,
    tilt: 0.0,
    grain: 6.0,
    blur: :square(8),
  }

  restored = round_trip(sky.scan())
  expect restored.fine_share() < 0.05
  expect restored.listed == [] and restored.limits == Limits { coarse: 9, fine: 1 }
}

test "however the grain clumps, it sets the limits, and is neither smudge nor star" {
  set_time_limit(120s)
  (blur, is_negative) = (each(skies.blurs), each(false, true))
  spots = grid_of(Spot { x: 40.0, y: 40.0, height: 1200.0, width: 10.0 }, 4, 80.0)
  blot = Blot { left: 370, top: 200, columns: 40, rows: 40, height: 300.0 }
  sky = Sky { width: 448, height: 448, tilt: 0.5, blur, spots, blots: [blot], is_negative }
  restored = round_trip(sky.scan())
  expect F64(restored.limits.coarse).is_near(150.0, 15.0)
  expect F64(restored.limits.fine).is_near(25.0, 3.0)
  expect restored.is_fine_all_over(blot, sky.width) and restored.fine_share() < 0.05
  expect spots.all(spot => restored.count_near(spot, 3.0) == 1)
  expect restored.listed.size <= spots.size + 1
}

test "clumps under a scanner's noise, or on a scan that was scaled up from 8 bits, aren't stars" {
  set_time_limit(120s)
  (noise, step) = each((60.0, 1), (0.0, 257))
  restored = round_trip(Sky { ..clumpy_starry_sky(1024), noise, step }.scan())
  expect restored.listed.size == 64 and restored.fine_share() < 0.01
  expect F64(restored.limits.coarse).is_near(315.0, 15.0)
}

test "any clumps are understood under any noise up to twice the grain" {
  set_time_limit(120s)
  var rng = random.new(each(0..40))
  sky = any_clumpy_sky(rng.between(500, 640), edit rng)
  expect_grain_is_understood(Sky { ..sky, noise: min(500.0 * rng.float(), 400.0) })
}

test "any clumps are understood on a scan that was scaled up from 8 bits" {
  set_time_limit(120s)
  var rng = random.new(each(0..40))
  sky = any_clumpy_sky(rng.between(500, 640), edit rng)
  (fog, grain) = (12000.0 + 257.0 * rng.float(), 257.0 * (0.5 + rng.float().powi(2)))
  expect_grain_is_understood(Sky { ..sky, fog, grain, step: 257 })
}

// The checksums were taken before clumps were looked for.
test "on a large plate, crowded stars and nebulae aren't taken for clumps" {
  set_time_limit(120s)
  crowds = [(0, 3.5), (80, 3.5), (700, 3.5), (4000, 3.5), (6000, 2.0), (400, 10.0), (300, 30.0)]
  checksums = crowds.map(((count, width)) => {
    sky = Sky { width: 450, height: 460, is_negative: count % 3 == 1 }
    plate_checksum(sky.with_crowd(Crowd { count, faintest: 300.0, width, seed: count }).scan())
  })

  expect checksums
    == [61231273, 1800164112, 2346638467, 1842062849, 3522621808, 3310471722, 1701152732]
}

test "noisy clumps add no stars" with scenarios {
  expect table_of(
    Sky { ..clumpy_eight_bit_sky, noise: 1.0 },
    "--coarse 6 --fine 6",
    "all,0,0,512,512\n",
  ) == "{table_heading}all,0,0,512,512,16,6\n"
}
