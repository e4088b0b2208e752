import random
import server/scenarios
import ./bands { Band }
import ./machines { table_heading, table_of }
import ./round_trips { round_trip }
import ./skies { Blot, Sky, eight_bit_sky }

// The speck's pixel is this many deviations above the fog, whatever its grain would have been.
fn with_speck(sky: Sky, x: Int, y: Int, deviations: F64) -> Band {
  var scan = sky.scan()
  scan.row(y)[x] = u16(skies.whole(sky.fog_at(x, y) + deviations * sky.grain))
  scan
}

test "a sharpened scan keeps a speck and a faint patch, even if it's small" {
  (width, height) = each((448, 448), (447, 447), (128, 128), (1000, 200))
  patch = Blot { left: 16, top: 16, columns: 64, rows: 64, height: 70.0 }
  speck = Blot { left: 110, top: 110, columns: 1, rows: 1, height: 0.0 }
  sky = Sky { width, height, tilt: 0.0, grain: 200.0, sharpening: 1.0, blots: [patch] }
  restored = round_trip(with_speck(sky, speck.left, speck.top, 6.5))
  expect restored.is_fine_all_over(patch, width) and restored.is_fine_all_over(speck, width)
  expect F64(restored.limits.coarse).is_near(300.0, 15.0)
}

test "on a small scan with any sharpening, the limits follow the grain, and only marks are fine" {
  set_time_limit(120s)
  var rng = random.new(each(0..60))
  (short, long) = (rng.between(128, 447), rng.between(128, 1000))
  (width, height) = if rng.chance(0.5) { (short, long) } else { (long, short) }
  (sharpening, sign) = (1.2 * rng.float(), if rng.chance(0.5) { 1.0 } else { -1.0 })
  var sky = Sky { width, height, tilt: 0.0, grain: 200.0, sharpening, seed: width }
  expect round_trip(sky.scan()).fine_share() < 0.05

  // Sharpened grain cancels in a sum, so a fainter patch stands out from it.
  (left, top) = (rng.below(width - 48), rng.below(height - 48))
  patch = Blot { left, top, columns: 48, rows: 48, height: sign * 160.0 / (1.0 + sharpening) }
  speck = Blot { left: rng.below(width), top: rng.below(height), columns: 1, rows: 1, height: 0.0 }
  sky.blots = [patch]
  restored = round_trip(with_speck(sky, speck.left, speck.top, 6.5 * sign))
  expect restored.is_fine_all_over(patch, width) and restored.is_fine_all_over(speck, width)
  expect (F64(restored.limits.coarse) / 300.0).is_near(1.0, 0.15)
}

test "a small sharpened scan keeps its marks" with scenarios {
  blots = [
    Blot { left: 16, top: 16, columns: 32, rows: 32, height: 2.0 },
    Blot { left: 120, top: 120, columns: 1, rows: 1, height: 39.0 },
  ]

  sky = Sky { ..eight_bit_sky, width: 160, height: 160, grain: 6.0, sharpening: 1.0, blots }
  expect table_of(sky, "--coarse 9 --fine 1", "patch,16,16,32,32\nspeck,120,120,1,1\n")
    == "{table_heading}patch,16,16,32,32,0,1\nspeck,120,120,1,1,0,1\n"
}
