// Helpers that pack a made-up scan and restore it.
import crc
import file_changes
import io
import system { FakeDisk }
import ./areas
import ./bands { Band }
import ./packing { Options }
import ./raster { Side }
import ./restoring { PlateReader }
import ./rounding { Limits }
import ./scan_file { ScanFile }
import ./skies { Blot, Sky, Spot }
import ./stars { Star }

// Everything that a plate gives back, with `pixels` and `is_fine` in reading order.
pub data Restored { limits: Limits, pixels: List<u16>, is_fine: List<Bool>, listed: List<Star> }

// Packs and restores as main does for plain files. The pieces, which go to anything else and to
// `verify`, have to hold the same pixels. It leaves "scan" and "plate" on the test's fake disk.
pub fn round_trip_on_disk(scan: Band, options: Options = Options {}) -> Restored {
  io.save("scan", skies.pgm_of(scan))
  file_changes.save_by_writer(
    "plate",
    file => packing.pack_to_file(ScanFile.open("scan"), options, edit file),
  )
  written = written_scan()

  var reader = PlateReader.new(io.reader("plate"))
  var restored = Restored { limits: reader.header.limits, pixels: [], is_fine: [], listed: [] }
  _ = reader.each_piece((piece, pixels) => {
    restored.pixels.extend(Band.of_bytes(scan.frame, piece.rows, pixels).pixels)
    for y in piece.rows.start..piece.rows.end {
      for x in 0..scan.frame.width { restored.is_fine.push(areas.is_fine_at(piece.areas, x, y)) }
    }
  })

  expect written == skies.pgm_of(Band { ..scan, pixels: restored.pixels })
  reader = PlateReader.new(io.reader("plate"))
  reader.each_star(star => restored.listed.push(star))
  restored
}

// The same, on a disk of its own.
pub fn round_trip(scan: Band, options: Options = Options {}) -> Restored {
  with Fs, Disk, FileInfo, FileControl = FakeDisk.new() { round_trip_on_disk(scan, options) }
}

pub fn plate_checksum(scan: Band, options: Options = Options {}) -> u32 {
  with Fs, Disk, FileInfo, FileControl = FakeDisk.new() {
    _ = round_trip_on_disk(scan, options)
    crc.crc32(0, io.read("plate"))
  }
}

pub fn written_scan() -> List<u8> {
  var reader = PlateReader.new(io.reader("plate"))
  file_changes.save_by_writer("restored", file => reader.write_scan(bytes => file.add(bytes)))
  io.read("restored")
}

// Packs "scan" as main does for a pipe.
pub fn piped_plate(options: Options) -> List<u8> {
  var plate = List<u8>()
  packing.pack(ScanFile.open("scan"), options, bytes => plate.extend(bytes))
  plate
}

pub fn Restored.is_within_limits_of(self, scan: Band) -> Bool {
  @pixels.size == scan.pixels.size and every at, pixel in scan.pixels {
    (Int(pixel) - @pixels[at]).abs() <= if @is_fine[at] { @limits.fine } else { @limits.coarse }
  }
}

pub fn Restored.fine_share(self) -> F64 {
  F64(@is_fine.count(is_fine => is_fine)) / F64(@is_fine.size)
}

// A margin may make the sky fine for 128 pixels.
pub fn Restored.fine_share_inside(self, sky: Sky) -> F64 {
  inside = List
    .filled_by(@is_fine.size, at => at)
    .filter(at => sky.is_inside(at % sky.width, at / sky.width, 128))
  F64(inside.count(at => @is_fine[at])) / F64(inside.size)
}

pub fn Restored.is_fine_all_over(self, blot: Blot, width: Side) -> Bool {
  every y in blot.top..blot.top + blot.rows {
    not @is_fine[y * width + blot.left..][..blot.columns].has(false)
  }
}

pub fn Restored.count_near(self, spot: Spot, distance: F64) -> Size {
  @listed.count(star => (F64(star.x) / 16.0 - spot.x).hypot(F64(star.y) / 16.0 - spot.y) < distance)
}

// Whatever its grain is like, a sky's limits follow from the whole deviation, its stars are listed
// and hardly any others, and the rest of it is coarse.
pub fn expect_grain_is_understood(sky: Sky) {
  restored = round_trip(sky.scan())
  deviation = (sky.grain.powi(2) + sky.noise.powi(2) + F64(sky.step).powi(2) / 12.0).sqrt()
  expect (F64(restored.limits.coarse) / (1.5 * deviation)).is_near(1.0, 0.15)
  expect (F64(restored.limits.fine) / (0.25 * deviation)).is_near(1.0, 0.15)

  spots = sky.spots.filter(spot => sky.is_inside(skies.whole(spot.x), skies.whole(spot.y), 128))
  found = spots.count(spot => restored.count_near(spot, 3.0) == 1)
  listed = restored.listed.count(star => sky.is_inside(star.x / 16, star.y / 16, 128))
  expect found >= spots.size * 9 / 10 and listed <= found + 3
  expect restored.fine_share_inside(sky) < 0.05
}
