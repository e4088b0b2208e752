import io
import random
import system { FakeDisk }
import ./bands { Band, draw_fog, draw_star }
import ./fog
import ./raster { Frame, White }
import ./restoring { PlateReader }
import ./round_trips { piped_plate, round_trip_on_disk }
import ./skies { Sky, Spot, blot_in, busy_sky }
import ./smudges

with Fs, Disk, FileInfo, FileControl = FakeDisk.new()

test "a sky comes back within its limits, and the same in strips of any size" (
  seed: Int,
  shelves: u8,
) {
  set_time_limit(120s)
  scan = busy_sky(seed).scan()
  options = Options { strip_rows: 8 * (Int(shelves) % 9 + 1) }
  restored = round_trip_on_disk(scan, options)
  expect restored.is_within_limits_of(scan)
  expect piped_plate(options) == io.read("plate")
  expect restored == round_trip_on_disk(scan, Options { strip_rows: 256 })
}

test "any picture comes back within any limits" (
  levels: List<u16>,
  width: u8,
  height: u8,
  white: White,
  limits: Limits,
  seed: Int,
) {
  var rng = random.new(seed)
  frame = Frame { width: width % 70 + 1, height: height % 70 + 1, white }
  palette = levels.map(level => min(level, white)) + [0, white]
  scan = Band {
    frame,
    rows: frame.rows(),
    pixels: List.filled_by(frame.width * frame.height, _ => palette[rng.below(palette.size)]),
  }

  options = Options { coarse: limits.coarse, fine: limits.fine, strip_rows: 16 }
  restored = round_trip_on_disk(scan, options)
  expect restored.limits == limits and restored.is_within_limits_of(scan)
  expect piped_plate(options) == io.read("plate")
}

// A shelf of over 512 pixels takes paths that a narrower one doesn't. The model is drawn from the
// plate's own fog and stars, so this also fails if any part packed against other stars than those.
test "a wide plate has just the limits and pixels that plain loops over its whole model give" (
  seed: Int,
) {
  set_time_limit(120s)
  var rng = random.new(seed)
  var sky = busy_sky(seed, rng.between(505, 620), rng.between(17, 60))
  sky.blots = List.filled_by(6, _ => {
    side = 1 << rng.below(5)
    blot_in(sky, side, side, 700.0 * rng.normal() / F64(side), edit rng)
  })

  scan = sky.scan()
  restored = round_trip_on_disk(scan, Options { coarse: u16(rng.between(60, 200)), strip_rows: 8 })
  reader = PlateReader.new(io.reader("plate"))
  header = reader.header
  stamps = Stamps.of(header.shape)
  var model = draw_fog(header.fog, scan.rows)
  for star in restored.listed { draw_star(stamps, star, header.polarity, edit model) }

  measured = skies.background_of(scan)
  var fine = smudges.plain_find(scan, model, measured)
  for y in 0..sky.height {
    for x in 0..sky.width {
      if not measured.doubts[0][fog.cell_at(x, sky.width)] { continue }
      for across in x / 8 - 1..=x / 8 + 1 { fine.add((across, y / 8)) }
    }
  }

  for at, pixel in scan.pixels {
    is_fine = fine.has((at % sky.width / 8, at / sky.width / 8))
    limit = Int(if is_fine { header.limits.fine } else { header.limits.coarse })
    (drawn, step) = (Int(model.pixels[at]), 2 * limit + 1)
    expect restored.is_fine[at] == is_fine
    expect restored.pixels[at]
      == (drawn + (pixel - drawn + limit).floor_div(step) * step).clamp(0, 65535)
  }
}

test "a part isn't written unless it has the stars that the one above passed on" {
  star = Star { x: 100, y: 503, brightness: 900 }
  var writer = PartWriter { sections: SectionWriter {} }, written = 0
  writer.write(PackedPart { sections: [], inherited: [], passed_on: [star] }, _ => {})

  part = PackedPart { sections: [[1]], inherited: [star], passed_on: [] }
  others: List<List<Star>> = [[], [Star { ..star, y: 504 }], [Star { ..star, brightness: 901 }]]
  for inherited in others {
    expect writer.write(
      PackedPart { ..part, inherited },
      bytes => written += bytes.size,
    ) fails BadScan.unsteady
  }

  writer.write(part, bytes => written += bytes.size)
  expect written == 13
}

test "a scan whose star moves between two parts is refused" {
  sky = Sky { width: 40, height: 64, spots: [Spot { x: 20.0, y: 33.0, height: 5000.0 }] }
  io.save("before", skies.pgm_of(sky.scan()))
  io.save("after", skies.pgm_of(Sky { ..sky, spots: [Spot { ..sky.spots[0], y: 34.0 }] }.scan()))
  (before, after) = (ScanFile.open("before"), ScanFile.open("after"))
  plan = Plan.of(before, Options { strip_rows: 32 })
  var writer = plan.start(_ => {})
  writer.write(plan.pack_part(before, Span { start: 0, end: 1 }), _ => {})

  lower = Span { start: 1, end: 2 }
  expect writer.write(plan.pack_part(after, lower), _ => {}) fails BadScan.unsteady
  expect writer.write(plan.pack_part(before, lower), _ => {}) succeeds
}

test "a limit that isn't given follows from the grain, and from the other limit" {
  expect Options {}.limits(100.0) == Limits { coarse: 150, fine: 25 }
  expect Options {}.limits(0.3) == Limits { coarse: 1, fine: 0 }
  expect Options { coarse: 12 }.limits(100.0) == Limits { coarse: 12, fine: 2 }
  expect Options { coarse: 900 }.limits(100.0) == Limits { coarse: 900, fine: 25 }
  expect Options { fine: 200 }.limits(100.0) == Limits { coarse: 200, fine: 200 }
}
