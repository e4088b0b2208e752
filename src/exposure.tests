import random
import ./bands { draw_fog }
import ./skies { Blot, Sky, background_of, window_of }

test "a cutout knows nothing of saturated pixels, or of those off the plate" {
  blots = [
    Blot { left: 0, top: 0, columns: 1, rows: 1, height: 99999.0 },
    Blot { left: 1, top: 1, columns: 1, rows: 1, height: 7.0 },
  ]

  scan = Sky { grain: 0.0, tilt: 0.0, blots, is_negative: true }.scan()
  (window, background) = (window_of(scan), background_of(scan))
  cutout = Exposure { scan: window, fog: background.fog, polarity: :negative }.cutout(0, 0, 1)
  expect cutout.unknown == [0, 1, 2, 3, 4, 6] and cutout.light()[8] == 7.0
}

test "a cutout matches the plain difference of the scan and the fog" (
  seed: Int,
  polarity: Polarity,
) {
  var rng = random.new(seed)
  (width, height) = (rng.between(1, 200), rng.between(1, 140))
  scan = Sky { width, height, white: 9999, tilt: 60.0, grain: 3000.0, seed }.scan()
  (window, background) = (window_of(scan), background_of(scan))
  fog = draw_fog(background.fog, scan.rows)
  exposure = Exposure { scan: window, fog: background.fog, polarity }
  for _ in 0..8 {
    (x, y, radius) = (rng.below(width), rng.below(height), rng.below(53) >> rng.below(4))
    var light = List<F32>(), unknown = List<Int>()
    for row in y - radius..=y + radius {
      for column in x - radius..=x + radius {
        is_known = 0 <= row < height
          and 0 <= column < width
          and scan.row(row)[column] != polarity.saturated(9999)
        if not is_known { unknown.push(light.size) }
        light.push(
          if is_known {
            F32(polarity.sign * (Int(scan.row(row)[column]) - fog.row(row)[column]))
          } else {
            0.0
          }
        )
      }
    }

    cutout = exposure.cutout(x, y, radius)
    expect cutout.light() == light[..] and cutout.unknown.sorted() == unknown
    expect exposure.light_at(x, y) == polarity.sign * (i32(scan.row(y)[x]) - i32(fog.row(y)[x]))
  }
}
