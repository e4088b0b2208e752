// Today's program agrees with earlier versions.
import crc
import server/scenarios { CommandResult, read_file_bytes, run_command }
import ./machines { with_tool }
import ./packing { Options }
import ./round_trips { plate_checksum }
import ./skies { busy_sky }

const first_plate: [u8] = embed "golden/first.plate"

// A round trip can't notice a change to the format, or to how the fog and the stars are drawn.
test "a plate that the first version packed still restores to the same pixels" with scenarios {
  with_tool(() => {
    expect run_command("restore - back", input: first_plate) == CommandResult {}
    expect crc.crc32(0, read_file_bytes("back") else []) == 0xd2e44c93
  })
}

// The checksums were taken from a version that still packed small plates just as the first one did,
// in plain loops over whole strips.
test "large plates are the very ones that earlier versions packed" {
  set_time_limit(120s)
  checksums = List.filled_by(12, seed => {
    sky = busy_sky(seed, 448 + 9 * seed, 547 - 9 * seed)
    plate_checksum(sky.scan(), Options { strip_rows: 8 * (seed + 1) })
  })

  expect checksums == [
    620176229, 4128914261, 3342832590, 3649603774, 384525088, 2619402512, 2156959683, 1150246169,
    3790909102, 4112529676, 1827570943, 2265782567,
  ]
}
