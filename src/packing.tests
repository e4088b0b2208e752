import crc
import io
import random
import system { FakeDisk }
import tasks
import ./bands { Band, draw_fog, draw_star }
import ./fog
import ./raster { Frame, White }
import ./restoring { PlateReader }
import ./round_trips { expect_grain_is_understood, piped_plate, round_trip, written_scan }
import ./skies {
  Blot, Crowd, Margin, Sky, Spot, any_clumpy_sky, any_side, blot_in, busy_sky, clumpy_starry_sky,
  grid_of,
}
import ./smudges

with Fs, Disk, FileInfo, FileControl = FakeDisk.new()

test "a sky comes back within its limits, and the same in strips of any size" (
  seed: Int,
  shelves: u8,
) {
  set_time_limit(120s)
  scan = busy_sky(seed).scan()
  options = Options { strip_rows: 8 * (Int(shelves) % 9 + 1) }
  restored = round_trip(scan, options)
  expect restored.is_within_limits_of(scan)
  expect piped_plate(options) == io.read("plate")
  expect restored == round_trip(scan, Options { strip_rows: 256 })
}

test "any picture comes back within any limits" (
  levels: List<u16>,
  width: u8,
  height: u8,
  white: White,
  limits: Limits,
  seed: Int,
) {
  var rng = random.new(seed)
  frame = Frame { width: width % 70 + 1, height: height % 70 + 1, white }
  palette = levels.map(level => min(level, white)) + [0, white]
  scan = Band {
    frame,
    rows: frame.rows(),
    pixels: List.filled_by(frame.width * frame.height, _ => palette[rng.below(palette.size)]),
  }

  options = Options { coarse: limits.coarse, fine: limits.fine, strip_rows: 16 }
  restored = round_trip(scan, options)
  expect restored.limits == limits and restored.is_within_limits_of(scan)
  expect piped_plate(options) == io.read("plate")
}

// A shelf of over 512 pixels takes paths that a narrower one doesn't. The model is drawn from the
// plate's own fog and stars, so this also fails if any part packed against other stars than those.
test "a wide plate has just the limits and pixels that plain loops over its whole model give" (
  seed: Int,
) {
  set_time_limit(120s)
  var rng = random.new(seed)
  var sky = busy_sky(seed, rng.between(505, 620), rng.between(17, 60))
  sky.blots = List.filled_by(6, _ => {
    side = 1 << rng.below(5)
    blot_in(sky, side, side, 700.0 * rng.normal() / F64(side), edit rng)
  })

  scan = sky.scan()
  restored = round_trip(scan, Options { coarse: u16(rng.between(60, 200)), strip_rows: 8 })
  reader = PlateReader.new(io.reader("plate"))
  header = reader.header
  stamps = Stamps.of(header.shape)
  var model = draw_fog(header.fog, scan.rows)
  for star in restored.listed { draw_star(stamps, star, header.polarity, edit model) }

  measured = skies.background_of(scan)
  var fine = smudges.plain_find(scan, model, measured)
  for y in 0..sky.height {
    for x in 0..sky.width {
      if not measured.doubts[0][fog.cell_at(x, sky.width)] { continue }
      for across in x / 8 - 1..=x / 8 + 1 { fine.add((across, y / 8)) }
    }
  }

  for at, pixel in scan.pixels {
    is_fine = fine.has((at % sky.width / 8, at / sky.width / 8))
    limit = Int(if is_fine { header.limits.fine } else { header.limits.coarse })
    (drawn, step) = (Int(model.pixels[at]), 2 * limit + 1)
    expect restored.is_fine[at] == is_fine
    expect restored.pixels[at]
      == (drawn + (pixel - drawn + limit).floor_div(step) * step).clamp(0, 65535)
  }
}

type Smudge = speck | scratch | haze | galaxy | streak

fn with_smudge(take sky: Sky, smudge: Smudge, edit rng: random.Rng) -> Sky {
  sign = if rng.chance(0.5) { 1.0 } else { -1.0 }
  (x, y) = (F64(sky.width) * rng.float(), F64(sky.height) * rng.float())
  height = 300.0 * (6.0 * rng.float()).exp2()
  match smudge {
    :speck => sky.blots.push(blot_in(sky, 1, 1, sign * 1200.0, edit rng))
    :scratch => sky.blots.push(blot_in(sky, 2, 90, sign * 500.0, edit rng))
    :haze =>
      sky.blots.push(blot_in(sky, rng.between(24, 70), rng.between(24, 70), sign * 100.0, edit rng))
    :galaxy => sky.spots.push(Spot { x, y, height, width: 9.0 + 20.0 * rng.float() })
    :streak => sky.spots.push(Spot { x, y, height: 2.0 * height, stretch: 5.0 })
  }

  sky
}

test "wherever a smudge is as strong as the grain, it comes back within the fine limit" (
  smudge: Smudge,
  is_negative: Bool,
  seed: Int,
) {
  var rng = random.new(seed)
  spots = grid_of(Spot { x: 25.0, y: 25.0, height: 3000.0 }, 4, 55.0)
  clean = Sky { width: 256, height: 200, tilt: 1.0, spots, is_negative, seed }
  scan = with_smudge(clean, smudge, edit rng).scan()
  restored = round_trip(scan, Options { coarse: 2000, fine: 3, strip_rows: 24 })
  for at, pixel in clean.scan().pixels {
    if (Int(pixel) - scan.pixels[at]).abs() >= 100 {
      expect restored.is_fine[at] and (Int(restored.pixels[at]) - scan.pixels[at]).abs() <= 3
    }
  }
}

// One square that's out by chance would be over 5% of the smallest, so they're counted together.
test "level, empty sky is coarse on a small scan, whether or not its grain clumps" {
  set_time_limit(120s)
  (least, blur) =
    each((8, skies.Blur.square(1)), (32, :square(2)), (32, :square(8)), (32, :gaussian(5.0)))
  shares = List.filled_by(60, seed => {
    var rng = random.new(seed)
    (width, height) = (any_side(least, edit rng), any_side(least, edit rng))
    round_trip(Sky { width, height, tilt: 0.0, blur, seed }.scan()).fine_share()
  })

  expect shares.sum() / 60.0 < 0.02
}

test "empty sky whose grain is averaged over 8 pixels has no stars, and is coarse" {
  sky = Sky {
    width: 256,
    height: 256,
    white: 255,
    fog: 80.0,
    tilt: 0.0,
    grain: 6.0,
    blur: :square(8),
  }

  restored = round_trip(sky.scan())
  expect restored.fine_share() < 0.05
  expect restored.listed == [] and restored.limits == Limits { coarse: 9, fine: 1 }
}

test "however the grain clumps, it sets the limits, and is neither smudge nor star" {
  set_time_limit(120s)
  (blur, is_negative) = (each(skies.blurs), each(false, true))
  spots = grid_of(Spot { x: 40.0, y: 40.0, height: 1200.0, width: 10.0 }, 4, 80.0)
  blot = Blot { left: 370, top: 200, columns: 40, rows: 40, height: 300.0 }
  sky = Sky { width: 448, height: 448, tilt: 0.5, blur, spots, blots: [blot], is_negative }
  restored = round_trip(sky.scan())
  expect F64(restored.limits.coarse).is_near(150.0, 15.0)
  expect F64(restored.limits.fine).is_near(25.0, 3.0)
  expect restored.is_fine_all_over(blot, sky.width) and restored.fine_share() < 0.05
  expect spots.all(spot => restored.count_near(spot, 3.0) == 1)
  expect restored.listed.size <= spots.size + 1
}

test "clumps under a scanner's noise, or on a scan that was scaled up from 8 bits, aren't stars" {
  set_time_limit(120s)
  (noise, step) = each((60.0, 1), (0.0, 257))
  restored = round_trip(Sky { ..clumpy_starry_sky(1024), noise, step }.scan())
  expect restored.listed.size == 64 and restored.fine_share() < 0.01
  expect F64(restored.limits.coarse).is_near(315.0, 15.0)
}

test "a blank margin around clumped grain adds no stars, and leaves the sky coarse" {
  set_time_limit(120s)
  sky = Sky { ..clumpy_starry_sky(1024), margin: Margin.all_around(60, 2000.0, 20.0) }
  restored = round_trip(sky.scan())
  expect restored.listed.size == 64 and restored.fine_share_inside(sky) < 0.01
  expect F64(restored.limits.coarse).is_near(300.0, 15.0)
}

test "any clumps are understood under any noise up to twice the grain" {
  set_time_limit(120s)
  var rng = random.new(each(0..40))
  sky = any_clumpy_sky(rng.between(500, 640), edit rng)
  expect_grain_is_understood(Sky { ..sky, noise: min(500.0 * rng.float(), 400.0) })
}

test "any clumps are understood on a scan that was scaled up from 8 bits" {
  set_time_limit(120s)
  var rng = random.new(each(0..40))
  sky = any_clumpy_sky(rng.between(500, 640), edit rng)
  (fog, grain) = (12000.0 + 257.0 * rng.float(), 257.0 * (0.5 + rng.float().powi(2)))
  expect_grain_is_understood(Sky { ..sky, fog, grain, step: 257 })
}

// Most are as wide as they may be, and some edges have none.
fn any_margin(side: Side, edit rng: random.Rng) -> Margin {
  widths = List.filled_by(4, _ => rng.between(-side / 32, side / 4).clamp(0, side / 8))
  Margin {
    left: widths[0],
    top: widths[1],
    right: widths[2],
    bottom: widths[3],
    level: [2000.0, 10500.0, 40000.0][rng.below(3)],
    grain: [0.0, 20.0, 20.0, 200.0][rng.below(4)],
  }
}

test "any clumps are understood inside any margin up to an eighth of the side" {
  set_time_limit(120s)
  var rng = random.new(each(0..40))
  sky = any_clumpy_sky(rng.between(600, 900), edit rng)
  noise = if rng.chance(0.5) { 0.0 } else { 400.0 * rng.float() }
  expect_grain_is_understood(Sky { ..sky, noise, margin: any_margin(sky.width, edit rng) })
}

// The speck's pixel is this many deviations above the fog, whatever its grain would have been.
fn with_speck(sky: Sky, x: Int, y: Int, deviations: F64) -> Band {
  var scan = sky.scan()
  scan.row(y)[x] = u16(skies.whole(sky.fog_at(x, y) + deviations * sky.grain))
  scan
}

test "a sharpened scan keeps a speck and a faint patch, even if it's small" {
  (width, height) = each((448, 448), (447, 447), (128, 128), (1000, 200))
  patch = Blot { left: 16, top: 16, columns: 64, rows: 64, height: 70.0 }
  speck = Blot { left: 110, top: 110, columns: 1, rows: 1, height: 0.0 }
  sky = Sky { width, height, tilt: 0.0, grain: 200.0, sharpening: 1.0, blots: [patch] }
  restored = round_trip(with_speck(sky, speck.left, speck.top, 6.5))
  expect restored.is_fine_all_over(patch, width) and restored.is_fine_all_over(speck, width)
  expect F64(restored.limits.coarse).is_near(300.0, 15.0)
}

test "on a small scan with any sharpening, the limits follow the grain, and only marks are fine" {
  set_time_limit(120s)
  var rng = random.new(each(0..60))
  (short, long) = (rng.between(128, 447), rng.between(128, 1000))
  (width, height) = if rng.chance(0.5) { (short, long) } else { (long, short) }
  (sharpening, sign) = (1.2 * rng.float(), if rng.chance(0.5) { 1.0 } else { -1.0 })
  var sky = Sky { width, height, tilt: 0.0, grain: 200.0, sharpening, seed: width }
  expect round_trip(sky.scan()).fine_share() < 0.05

  // Sharpened grain cancels in a sum, so a fainter patch stands out from it.
  (left, top) = (rng.below(width - 48), rng.below(height - 48))
  patch = Blot { left, top, columns: 48, rows: 48, height: sign * 160.0 / (1.0 + sharpening) }
  speck = Blot { left: rng.below(width), top: rng.below(height), columns: 1, rows: 1, height: 0.0 }
  sky.blots = [patch]
  restored = round_trip(with_speck(sky, speck.left, speck.top, 6.5 * sign))
  expect restored.is_fine_all_over(patch, width) and restored.is_fine_all_over(speck, width)
  expect (F64(restored.limits.coarse) / 300.0).is_near(1.0, 0.15)
}

// The checksums were taken before clumps were looked for.
test "on a large plate, crowded stars and nebulae aren't taken for clumps" {
  set_time_limit(120s)
  crowds = [(0, 3.5), (80, 3.5), (700, 3.5), (4000, 3.5), (6000, 2.0), (400, 10.0), (300, 30.0)]
  checksums = crowds.map(((count, width)) => {
    sky = Sky { width: 450, height: 460, is_negative: count % 3 == 1 }
    _ = round_trip(sky.with_crowd(Crowd { count, faintest: 300.0, width, seed: count }).scan())
    crc.crc32(0, io.read("plate"))
  })

  expect checksums
    == [61231273, 1800164112, 2346638467, 1842062849, 3522621808, 3310471722, 1701152732]
}

test "stars that cross strips are each listed once, and need no fine limit" {
  spots = grid_of(Spot { x: 14.0, y: 14.0, height: 2000.0, stretch: 1.3 }, 8, 21.0)
  sky = Sky { width: 192, height: 192, spots, is_negative: each(false, true) }
  restored = round_trip(sky.scan(), Options { strip_rows: each(8, 16, 64) })
  expect restored.listed.size == 64 and not restored.is_fine.has(true)
  for spot in spots { expect restored.count_near(spot, 0.3) == 1 }
}

test "a negative whose stars are all faint has them listed" {
  spots = grid_of(Spot { x: 20.0, y: 20.0, height: 400.0 }, 3, 40.0)
    .map(spot => Spot { ..spot, height: 420.0 })
  expect round_trip(Sky { spots, is_negative: true }.scan()).listed.size == 9
}

test "the polarity that's found lists as many stars as either that's given" {
  set_time_limit(120s)
  (height, pinholes) = (each(250.0, 4000.0, 200_000.0), each(0, 2))
  spots = grid_of(Spot { x: 20.0, y: 20.0, height }, 3, 40.0)
    + grid_of(Spot { x: 40.0, y: 40.0, height: -3000.0 }, pinholes, 40.0)
  scan = Sky { spots, is_negative: each(false, true) }.scan()
  counts = Polarity.all.map(polarity => round_trip(scan, Options { polarity }).listed.size)
  expect round_trip(scan).listed.size == counts.max()
}

test "a part isn't written unless it has the stars that the one above passed on" {
  star = Star { x: 100, y: 503, brightness: 900 }
  var writer = PartWriter { sections: SectionWriter {} }, written = 0
  writer.write(PackedPart { sections: [], inherited: [], passed_on: [star] }, _ => {})

  part = PackedPart { sections: [[1]], inherited: [star], passed_on: [] }
  others: List<List<Star>> = [[], [Star { ..star, y: 504 }], [Star { ..star, brightness: 901 }]]
  for inherited in others {
    expect writer.write(
      PackedPart { ..part, inherited },
      bytes => written += bytes.size,
    ) fails BadScan.unsteady
  }

  writer.write(part, bytes => written += bytes.size)
  expect written == 13
}

test "a scan whose star moves between two parts is refused" {
  sky = Sky { width: 40, height: 64, spots: [Spot { x: 20.0, y: 33.0, height: 5000.0 }] }
  io.save("before", skies.pgm_of(sky.scan()))
  io.save("after", skies.pgm_of(Sky { ..sky, spots: [Spot { ..sky.spots[0], y: 34.0 }] }.scan()))
  (before, after) = (ScanFile.open("before"), ScanFile.open("after"))
  plan = Plan.of(before, Options { strip_rows: 32 })
  var writer = plan.start(_ => {})
  writer.write(plan.pack_part(before, Span { start: 0, end: 1 }), _ => {})

  lower = Span { start: 1, end: 2 }
  expect writer.write(plan.pack_part(after, lower), _ => {}) fails BadScan.unsteady
  expect writer.write(plan.pack_part(before, lower), _ => {}) succeeds
}

type Tampering = overwrite | extend | cut | replace

fn tamper(how: Tampering, whole: [u8], at: Int) {
  _ = tasks.sleep(1s)
  var file = io.open_to_write("scan")
  match how {
    :overwrite => file.write_at(at, [~whole[at]])
    :extend => file.add(whole[at..])
    :cut => file.resize(at)
    :replace => io.save("scan", whole[at..])
  }
}

test "whenever and however a scan changes, its plate is of the scan as it was opened, or refused" (
  how: Tampering,
  position: u16,
  moment: u8,
) {
  scan = Sky { width: 24, height: 64 }.scan()
  (whole, options) = (skies.pgm_of(scan), Options { coarse: 0, strip_rows: 16 })
  io.save("scan", whole)
  undisturbed = piped_plate(options)

  // The moments are before the survey, and then at each of the first writes.
  (opened, at) = (ScanFile.open("scan"), Int(position) % whole.size)
  var plate = List<u8>(), writes = 0
  if moment % 12 == 0 { tamper(how, whole, at) }
  pack(opened, options, bytes => {
    plate.extend(bytes)
    writes += 1
    if moment % 12 == writes {
      tamper(how, whole, at) catch _ { panic("the fake disk works") }
    }
  }) catch BadScan(_) {
    expect how is not :replace  // That leaves the open file as it was.
    return
  }

  expect crc.crc32(0, plate) == crc.crc32(0, undisturbed)
}

test "a forged plate with good checksums is read or refused, alike by both readers" (
  section: u8,
  edits: List<(u16, u8)>,
) {
  spots = [
    Spot { x: 9.0, y: 30.0, height: 5000.0 },
    Spot { x: 4.0, y: 4.0, height: 50000.0, width: 12.0 },
  ]
  _ = round_trip(Sky { width: 20, height: 40, spots }.scan(), Options { strip_rows: 24 })
  var input = sections.SectionReader.new(io.reader("plate")), writer = SectionWriter {}
  var forged = copy sections.signature.bytes
  for index in 0..5 {
    var contents = input.next()
    if index == section % 5 {
      for (position, byte) in edits {
        at = Int(position) % (contents.size + 1)
        if at < contents.size { contents[at] = byte } else { contents.push(byte) }
      }
    }

    writer.write(contents, piece => forged.extend(piece))
  }

  io.save("plate", forged)
  by_pieces: List<u8>? = {
    var reader = PlateReader.new(io.reader("plate"))
    var scan = pgm.header_text(reader.header.frame()).into_bytes()
    totals = reader.each_piece((_, pixels) => scan.extend(pixels))
    expect totals.plate_size == forged.size
    some(scan)
  } catch sections.BadPlate(_) {
    expect not edits.is_empty()
    none
  }

  written: List<u8>? = some(written_scan()) catch sections.BadPlate(_) { none }
  expect written == by_pieces
}

test "a limit that isn't given follows from the grain, and from the other limit" {
  expect Options {}.limits(100.0) == Limits { coarse: 150, fine: 25 }
  expect Options {}.limits(0.3) == Limits { coarse: 1, fine: 0 }
  expect Options { coarse: 12 }.limits(100.0) == Limits { coarse: 12, fine: 2 }
  expect Options { coarse: 900 }.limits(100.0) == Limits { coarse: 900, fine: 25 }
  expect Options { fine: 200 }.limits(100.0) == Limits { coarse: 200, fine: 200 }
}

// The checksums were taken from a version that still packed small plates just as the first one did,
// in plain loops over whole strips.
test "large plates are the very ones that earlier versions packed" {
  set_time_limit(120s)
  checksums = List.filled_by(12, seed => {
    sky = busy_sky(seed, 448 + 9 * seed, 547 - 9 * seed)
    _ = round_trip(sky.scan(), Options { strip_rows: 8 * (seed + 1) })
    crc.crc32(0, io.read("plate"))
  })

  expect checksums == [
    620176229, 4128914261, 3342832590, 3649603774, 384525088, 2619402512, 2156959683, 1150246169,
    3790909102, 4112529676, 1827570943, 2265782567,
  ]
}
