import io
import random
import system { FakeDisk }
import ./pgm
import ./raster { Frame, White }
import ./restoring { PlateReader }
import ./skies { Blot, Sky, Spot, grid_of }

with Fs, Disk, FileInfo, FileControl = FakeDisk.new()

// Everything that a plate gives back, with `pixels` and `is_fine` in reading order.
data Restored { limits: Limits, pixels: List<u16>, is_fine: List<Bool>, listed: List<Star> }

fn round_trip(scan: Band, options: Options = Options {}) -> Restored {
  io.save("scan", concat([pgm.header_text(scan.frame), pgm.encode(scan)]))
  io.save_with("plate", add => pack(ScanFile.open("scan"), options, add))

  var reader = PlateReader.new(io.reader("plate"))
  var restored = Restored { limits: reader.header.limits, pixels: [], is_fine: [], listed: [] }
  _ = reader.each_strip(strip => {
    restored.pixels.extend(strip.band.pixels)
    for y in strip.band.rows.start..strip.band.rows.end {
      for x in 0..scan.frame.width { restored.is_fine.push(strip.areas.is_fine(x, y)) }
    }
  })

  reader = PlateReader.new(io.reader("plate"))
  reader.each_star(star => restored.listed.push(star))
  restored
}

fn Restored.is_within_limits_of(self, scan: Band) -> Bool {
  @pixels.size == scan.pixels.size and every at, pixel in scan.pixels {
    (Int(pixel) - @pixels[at]).abs() <= if @is_fine[at] { @limits.fine } else { @limits.coarse }
  }
}

fn busy_sky(seed: Int) -> Sky {
  var rng = random.new(seed)
  (width, height) = (rng.between(40, 200), rng.between(40, 200))
  star_width = 2.0 + 4.0 * rng.float()
  spots = List.filled_by(rng.below(60), _ => Spot {
    x: F64(width) * rng.float(),
    y: F64(height) * rng.float(),
    height: 300.0 * (9.0 * rng.float()).exp2(),
    width: if rng.chance(0.1) { 12.0 } else { star_width },
  })

  Sky { width, height, spots, is_negative: rng.chance(0.5), seed }
}

test "a sky comes back within its limits, and the same in strips of any size" (
  seed: Int,
  shelves: u8,
) {
  scan = busy_sky(seed).scan()
  restored = round_trip(scan, Options { strip_rows: 8 * (Int(shelves) % 9 + 1) })
  expect restored.is_within_limits_of(scan)
  expect restored == round_trip(scan, Options { strip_rows: 256 })
}

test "any picture comes back within any limits" (
  levels: List<u16>,
  width: u8,
  height: u8,
  white: White,
  limits: Limits,
  seed: Int,
) {
  var rng = random.new(seed)
  frame = Frame { width: width % 70 + 1, height: height % 70 + 1, white }
  palette = levels.map(level => min(level, white)) + [0, white]
  scan = Band {
    frame,
    rows: frame.rows(),
    pixels: List.filled_by(frame.width * frame.height, _ => palette[rng.below(palette.size)]),
  }

  restored = round_trip(scan, Options { coarse: limits.coarse, fine: limits.fine, strip_rows: 16 })
  expect restored.limits == limits and restored.is_within_limits_of(scan)
}

test "a limit that isn't given follows from the grain, and from the other limit" {
  expect Options {}.limits(100.0) == Limits { coarse: 150, fine: 25 }
  expect Options {}.limits(0.3) == Limits { coarse: 1, fine: 0 }
  expect Options { coarse: 12 }.limits(100.0) == Limits { coarse: 12, fine: 2 }
  expect Options { coarse: 900 }.limits(100.0) == Limits { coarse: 900, fine: 25 }
  expect Options { fine: 200 }.limits(100.0) == Limits { coarse: 200, fine: 200 }
}
