import random
import ./bands { Band, draw_fog }
import ./skies { Sky, Spot, background_of, window_of }
import ./stars { Polarity }

fn peaks_of(
  scan: Band,
  background: Background,
  polarity: Polarity,
  radius: BoxRadius,
  deviations: F32,
) -> List<Peak> {
  window = window_of(scan)
  var finder = PeakFinder.new(background, radius, deviations)
  finder.find(Exposure { scan: window, fog: background.fog, polarity }, background, scan.rows)
    .sorted_by(peak => (peak.y, peak.x))
}

fn plain_peaks(
  scan: Band,
  background: Background,
  polarity: Polarity,
  radius: Size,
  deviations: F32,
) -> List<Peak> {
  fog = draw_fog(background.fog, scan.rows)
  (width, height) = (scan.frame.width, scan.frame.height)
  sums = List.filled_by(height + 2, y => {
    List.filled_by(width + 2, x => polarity.sign * plain_sum(scan, fog, x - 1, y - 1, radius))
  })

  gain = background.clumps.square_gain(2 * radius + 1)
  var found = List<Peak>()
  for y in 0..height {
    for x in 0..width {
      noise = background.grain_at(x, y).summed * F32(2 * radius + 1)
      if F32(sums[y + 1][x + 1]) <= gain * deviations * noise { continue }
      around = List.filled_by(9, at => sums[y + at / 3][x + at % 3])
      if around.find_max_by(sum => sum) == 4 { found.push(Peak { x, y }) }
    }
  }

  found
}

fn plain_sum(scan: Band, fog: Band, x: Int, y: Int, radius: Size) -> Int {
  frame = scan.frame
  if not (0 <= x < frame.width) { return 0 }
  var sum = 0
  for row in max(y - radius, 0)..min(y + radius + 1, frame.height) {
    (pixels, levels) = (scan.row(row), fog.row(row))
    for column in max(x - radius, 0)..min(x + radius + 1, frame.width) {
      sum += Int(pixels[column]) - levels[column]
    }
  }

  sum
}

test "peaks match a plain search" (seed: Int, radius: u8, polarity: Polarity) {
  scan = Sky { width: 70, height: 12, grain: 2.0, tilt: 0.0, seed }.scan()
  background = background_of(scan)
  expect peaks_of(scan, background, polarity, radius % 3, 1.0)
    == plain_peaks(scan, background, polarity, radius % 3, 1.0)
}

// The fog may be steep, or reach black or white, and the grain may be far too loud for 16 bits.
test "the sieve loses no peak in any sky" (seed: Int, polarity: Polarity) {
  var rng = random.new(seed)
  radius = if rng.chance(0.1) { rng.below(13) } else { rng.below(4) }
  is_wide = radius < 3 and rng.chance(0.3)
  scan = Sky {
    width: rng.between(1, if is_wide { 800 } else { 200 }),
    height: rng.between(1, if is_wide or radius > 3 { 40 } else { 150 }),
    fog: 65535.0 * rng.float().powi(4),
    tilt: (8.0 * rng.float()).exp2() - 1.0,
    grain: (14.0 * rng.float()).exp2() - 1.0,
    is_negative: rng.chance(0.5),
    seed,
  }.scan()

  background = background_of(scan)
  expect peaks_of(scan, background, polarity, radius, 2.0)
    == plain_peaks(scan, background, polarity, radius, 2.0)
}

test "the sieve lets hardly any grain through" {
  scan = Sky {
    width: 900,
    height: 64,
    fog: 9000.0,
    grain: each(50.0, 2500.0),
    tilt: 0.0,
    is_negative: each(false, true),
  }.scan()

  (window, background) = (window_of(scan), background_of(scan))
  polarity = if scan.pixels[0] > 32768 { Polarity.negative } else { :positive }
  var finder = PeakFinder.new(background, 2, 4.5)
  suspects = finder.sift(Exposure { scan: window, fog: background.fog, polarity }, background, 24)
  expect suspects.size < 12
}

test "a star that's centered between four pixels has one peak" {
  scan = Sky { grain: 0.0, tilt: 0.0, spots: [Spot { x: 40.5, y: 63.5, height: 5000.0 }] }.scan()
  expect peaks_of(scan, background_of(scan), :positive, 2, 4.0) == [Peak { x: 40, y: 63 }]
}
