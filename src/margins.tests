import random
import server/scenarios
import ./machines { table_heading, table_of }
import ./round_trips { expect_grain_is_understood, round_trip }
import ./skies { Blot, Margin, Sky, any_clumpy_sky, clumpy_eight_bit_sky, clumpy_starry_sky }

fn edges_of(sky: Sky) -> List<Edge> {
  scan = sky.scan()
  (window, across) = (skies.window_of(scan), swatches.places(scan.frame.columns()))
  grid = swatches.places(scan.frame.rows())
    .map(rows => across.map(columns => Swatch.cut(window, columns, rows)))
  blank_edges(grid)
}

const clumpy_sky = Sky { width: 400, height: 300, blur: :square(6) }

// Most are as wide as they may be, and some edges have none.
fn any_margin(side: Side, edit rng: random.Rng) -> Margin {
  widths = List.filled_by(4, _ => rng.between(-side / 32, side / 4).clamp(0, side / 8))
  Margin {
    left: widths[0],
    top: widths[1],
    right: widths[2],
    bottom: widths[3],
    level: [2000.0, 10500.0, 40000.0][rng.below(3)],
    grain: [0.0, 20.0, 20.0, 200.0][rng.below(4)],
  }
}

test "an edge is blank if it's quiet, or far from the fog's level" {
  (level, grain) = each((9000.0, 5.0), (2000.0, 100.0), (40000.0, 100.0))
  margin = Margin { left: 30, top: 0, right: 0, bottom: 30, level, grain }
  expect edges_of(Sky { ..clumpy_sky, margin }) == [:bottom, :left]
}

test "steep fog isn't a margin, and nor is a patch along half of an edge" {
  blot = Blot { left: each(0, 100, 200), top: 0, columns: 200, rows: 30, height: 5000.0 }
  expect edges_of(Sky { ..clumpy_sky, tilt: each(0.0, 12.0), blots: [blot] }) == []
}

test "a blank margin around clumped grain adds no stars, and leaves the sky coarse" {
  set_time_limit(120s)
  sky = Sky { ..clumpy_starry_sky(1024), margin: Margin.all_around(60, 2000.0, 20.0) }
  restored = round_trip(sky.scan())
  expect restored.listed.size == 64 and restored.fine_share_inside(sky) < 0.01
  expect F64(restored.limits.coarse).is_near(300.0, 15.0)
}

test "any clumps are understood inside any margin up to an eighth of the side" {
  set_time_limit(120s)
  var rng = random.new(each(0..40))
  sky = any_clumpy_sky(rng.between(600, 900), edit rng)
  noise = if rng.chance(0.5) { 0.0 } else { 400.0 * rng.float() }
  expect_grain_is_understood(Sky { ..sky, noise, margin: any_margin(sky.width, edit rng) })
}

test "a blank margin adds no stars" with scenarios {
  sky = Sky {
    ..clumpy_eight_bit_sky,
    fog: 95.0,
    grain: 2.0,
    margin: Margin.all_around(32, 40.0, 1.0),
  }

  expect table_of(sky, "--coarse 6 --fine 6", "all,0,0,512,512\n")
    == "{table_heading}all,0,0,512,512,16,6\n"
}
