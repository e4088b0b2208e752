import ./packing { Options }
import ./round_trips { round_trip }
import ./skies { Blot, Sky, Spot, background_of, grid_of }
import ./stars { Polarity, Shape }

// Gives each strip only the rows that it's meant to need.
fn list_in_strips(sky: Sky, strip_rows: Size) -> List<Star> {
  scan = sky.scan()
  background = background_of(scan)
  fitter = Fitter.of(Shape.round(3.5), background.clumps)
  found = scan.rows.pieces(strip_rows).flat_map(strip => {
    searched = strip.widened(overlap(fitter))
    rows = searched.widened(overlap(fitter)).inside(scan.rows)
    window = skies.window_of(scan, rows)
    polarity = if sky.is_negative { Polarity.negative } else { :positive }
    exposure = Exposure { scan: window, fog: background.fog, polarity }
    var lister = Lister.new(background, fitter)
    lister.search(searched, exposure, background, fitter)
    lister.stars_in(strip, fitter)
  })

  found.sorted_by(star => (star.x, star.y))
}

fn is_at(star: Star, spot: Spot) -> Bool {
  (F64(star.x) / 16.0).is_near(spot.x, 0.2)
    and (F64(star.y) / 16.0).is_near(spot.y, 0.2)
    and F64(star.brightness).is_near(spot.height, 0.1 * spot.height)
}

test "a star on the line between two strips is listed once, even if it's saturated" {
  spot = Spot {
    x: 30.5,
    y: each(30.0, 31.4, 31.47, 31.5, 31.53, 32.0),
    height: each(3000.0, 900000.0),
  }

  sky = Sky {
    width: 64,
    height: 64,
    tilt: 0.0,
    spots: [spot],
    grain: each(0.0, 100.0),
    is_negative: each(false, true),
  }

  listed = list_in_strips(sky, 32)
  expect listed.size == 1 and is_at(listed[0], spot)
}

test "a star at the plate's edge is listed" {
  spot = Spot { x: each(0.7, 126.0), y: each(1.2, 60.0, 126.4), height: 20000.0 }
  listed = list_in_strips(Sky { spots: [spot] }, 64)
  expect listed.size == 1 and is_at(listed[0], spot)
}

test "a galaxy, a streak, a speck and a scratch aren't stars" {
  spots = [
    Spot { x: 30.0, y: 30.0, height: 2000.0, width: 7.0 },
    Spot { x: 90.0, y: 30.0, height: 2000.0, stretch: 2.0 },
  ]

  blots = [
    Blot { left: 30, top: 80, columns: 1, rows: 1, height: 5000.0 },
    Blot { left: 60, top: 80, columns: 6, rows: 6, height: 99999.0 },
    Blot { left: 10, top: 110, columns: 100, rows: 2, height: 900.0 },
  ]

  expect list_in_strips(Sky { spots, blots }, 64) == []
}

test "however crowded the sky, the list doesn't depend on the strips" (
  places: List<(u8, u8, u8)>,
  strip_rows: u8,
  seed: Int,
) {
  spots = places.map(((x, y, magnitude)) => {
    Spot { x: F64(x) / 6.0, y: F64(y) / 6.0, height: 500.0 * F64(magnitude % 12).exp2() }
  })

  sky = Sky { width: 48, height: 48, spots, seed }
  expect list_in_strips(sky, strip_rows % 20 + 1) == list_in_strips(sky, 48)
}

test "dropping repeats matches a plain version" (places: List<(u8, u8)>) {
  fits = places.sorted().map(((x, y)) => Star { x, y, brightness: 1 })
  var expected = List<Star>()
  for at, star in fits {
    if fits[..at].all(other => (other.x - star.x).abs() >= 16 or (other.y - star.y).abs() >= 16) {
      expected.push(star)
    }
  }

  var reversed = fits.reversed()
  expect without_repeats(edit reversed, 1) == expected
}

test "stars that cross strips are each listed once, and need no fine limit" {
  spots = grid_of(Spot { x: 14.0, y: 14.0, height: 2000.0, stretch: 1.3 }, 8, 21.0)
  sky = Sky { width: 192, height: 192, spots, is_negative: each(false, true) }
  restored = round_trip(sky.scan(), Options { strip_rows: each(8, 16, 64) })
  expect restored.listed.size == 64 and not restored.is_fine.has(true)
  for spot in spots { expect restored.count_near(spot, 0.3) == 1 }
}
