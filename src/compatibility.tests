// Today's program agrees with earlier versions.
import crc
import io
import system { FakeDisk }
import ./packing { Options }
import ./round_trips { round_trip }
import ./skies { busy_sky }

with Fs, Disk, FileInfo, FileControl = FakeDisk.new()

// The checksums were taken from a version that still packed small plates just as the first one did,
// in plain loops over whole strips.
test "large plates are the very ones that earlier versions packed" {
  set_time_limit(120s)
  checksums = List.filled_by(12, seed => {
    sky = busy_sky(seed, 448 + 9 * seed, 547 - 9 * seed)
    _ = round_trip(sky.scan(), Options { strip_rows: 8 * (seed + 1) })
    crc.crc32(0, io.read("plate"))
  })

  expect checksums == [
    620176229, 4128914261, 3342832590, 3649603774, 384525088, 2619402512, 2156959683, 1150246169,
    3790909102, 4112529676, 1827570943, 2265782567,
  ]
}
