import ./skies { Blot, Sky, Spot, background_of }

fn plain_peaks(
  exposure: Exposure,
  background: Background,
  radius: Size,
  deviations: F32,
) -> List<Peak> {
  var found = List<Peak>()
  for y in 0..exposure.scan.frame.height {
    for x in 0..exposure.scan.frame.width {
      around = List.filled_by(9, at => plain_sum(exposure, x + at % 3 - 1, y + at / 3 - 1, radius))
      noise = background.grain_at(x, y).clumped * F32(2 * radius + 1)
      if around.find_max_by(sum => sum) == 4 and F32(around[4]) > deviations * noise {
        found.push(Peak { x, y })
      }
    }
  }

  found
}

fn plain_sum(exposure: Exposure, x: Int, y: Int, radius: Size) -> Int {
  frame = exposure.scan.frame
  if not (0 <= x < frame.width) { return 0 }
  var sum = 0
  for row in max(y - radius, 0)..min(y + radius + 1, frame.height) {
    for column in max(x - radius, 0)..min(x + radius + 1, frame.width) {
      sum += Int(exposure.scan.row(row)[column]) - exposure.fog.row(row)[column]
    }
  }

  sum * exposure.polarity.sign
}

test "peaks match a plain search" (seed: Int, radius: u8, polarity: Polarity) {
  scan = Sky { width: 70, height: 12, grain: 2.0, tilt: 0.0, seed }.scan()
  background = background_of(scan)
  exposure = Exposure.of(scan, background, polarity)
  expect exposure.peaks(background, scan.rows, radius % 3, 1.0)
    == plain_peaks(exposure, background, radius % 3, 1.0)
}

test "a star that's centered between four pixels has one peak" {
  scan = Sky { grain: 0.0, tilt: 0.0, spots: [Spot { x: 40.5, y: 63.5, height: 5000.0 }] }.scan()
  background = background_of(scan)
  expect Exposure.of(scan, background, :positive).peaks(background, scan.rows, 2, 4.0)
    == [Peak { x: 40, y: 63 }]
}

test "a cutout knows nothing of saturated pixels, or of those off the plate" {
  blots = [
    Blot { left: 0, top: 0, columns: 1, rows: 1, height: 99999.0 },
    Blot { left: 1, top: 1, columns: 1, rows: 1, height: 7.0 },
  ]

  scan = Sky { grain: 0.0, tilt: 0.0, blots, is_negative: true }.scan()
  cutout = Exposure.of(scan, background_of(scan), :negative).cutout(0, 0, 1)
  expect cutout.unknown == [0, 1, 2, 3, 4, 6] and cutout.light[8] == 7.0
}
