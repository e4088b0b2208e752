import random
import ./fog { cell_side }
import ./skies { Blot, Sky, Spot, background_of }

fn worst_fog_error(sky: Sky, widest_patch: Side = usual_widest_patch, rim: Int = 0) -> F64 {
  scan = sky.scan()
  var worst = 0.0
  for at, level in background_of(scan, widest_patch).fog.draw(scan.rows).pixels {
    (x, y) = (at % sky.width, at / sky.width)
    if rim <= x < sky.width - rim and rim <= y < sky.height - rim {
      worst = max(worst, (F64(level) - sky.fog_at(x, y)).abs())
    }
  }

  worst
}

// In the rim, where juries have moved inward, the estimate runs straight and misses the curve.
test "uneven fog is followed to a tenth of the grain, and less closely in the rim" {
  sky = Sky { width: 600, height: 500 }
  expect worst_fog_error(sky, rim: 3 * cell_side) < 10.0
  expect worst_fog_error(sky) < 55.0
}

test "a wide patch isn't taken for fog, even in a corner" {
  corner = each(0, 100, 256)
  blot = Blot { left: corner, top: corner, columns: 256, rows: 256, height: each(-900.0, 900.0) }
  expect worst_fog_error(Sky { width: 512, height: 512, blots: [blot] }) < 50.0
}

test "a patch on a quarter of a small plate isn't taken for fog" {
  blot = Blot {
    left: each(0, 64),
    top: each(0, 64),
    columns: 64,
    rows: 64,
    height: each(-900.0, 900.0),
  }

  expect worst_fog_error(Sky { tilt: 0.0, blots: [blot] }) < 20.0
}

test "a wider patch can be kept out of the fog too" {
  sky = Sky {
    width: 900,
    height: 900,
    blots: [Blot { left: 190, top: 190, columns: 500, rows: 500, height: 900.0 }],
  }

  expect worst_fog_error(sky) > 800.0
  expect worst_fog_error(sky, 500) < 150.0
}

test "grain is measured, and so is its clumping" {
  clump = each(1, 2)
  grain = background_of(Sky { width: 256, height: 256, clump }.scan()).grain_at(255, 255)
  expect grain.pixel.is_near(100.0, 8.0)
  expect (grain.clumped / F32(clump)).is_near(100.0, 8.0)
}

test "crowded stars aren't taken for grain, which would hide faint smudges" {
  var rng = random.new(1)
  spots = List.filled_by(220, _ => Spot {
    x: 256.0 * rng.float(),
    y: 256.0 * rng.float(),
    height: 900.0 / (1.0 - rng.float()),
  })

  sky = Sky { width: 256, height: 256, spots, tilt: 0.5, is_negative: each(false, true) }
  grain = background_of(sky.scan()).grain_at(0, 0)
  expect grain.pixel.is_near(100.0, 10.0)
  expect grain.clumped.is_near(100.0, 20.0)
}

test "a scan may be smaller than a cell" {
  sky = Sky { width: each(1, 5, 130), height: each(1, 63, 130), grain: 0.0, tilt: 0.0 }
  expect worst_fog_error(sky) == 0.0
}
