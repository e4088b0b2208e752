import server/scenarios { CommandResult, read_file_bytes, run_command, write_file }
import ./machines { refusal, small_scan, with_tool }

// Runs a scene on a machine that has the program, and a file named "scan".
pub fn with_scan(scan: [u8], scene: fn()) {
  scenarios.run(main, autostart: false, files: [("scan", scan)], scene)
}

// These two are for tests that have a fake disk of their own, and no machine.
pub fn pack_directly(scan: Path, plate: Path) { pack(scan, plate, packing.Options {}) }

pub fn replace_directly(plate: Path, list: Path, folder: Path) {
  cut(plate, list, folder, may_replace: true)
}

// It's 16 by 8, and all one gray level but for the last pixel.
fn flat_pixels(last: Str = "A") -> Text { "A".repeat(127) + last }

fn with_flat_plate(scene: fn()) {
  scan = "P5\r\n# plate 7\r\n16\t8\n126\n{flat_pixels()}"
  with_scan(scan, () => {
    expect run_command("pack scan plate --coarse 4 --fine 1") == CommandResult {}
    scene()
  })
}

test "the stars are listed, from a file or a pipe" with scenarios {
  with_tool(() => {
    expected = CommandResult { stdout: "x,y,brightness\n12.2500,15.5000,200\n" }
    expect run_command("stars plate") == expected
    expect run_command("stars -", input: read_file_bytes("plate") else []) == expected
  })
}

test "limits of 0 lose nothing" with scenarios {
  with_tool(() => {
    expect run_command("pack scan plate --coarse 0") == CommandResult {}
    expect run_command("restore plate back") == CommandResult {}
    expect read_file_bytes("back") == small_scan()
  })
}

test "the map and the description show which areas are fine" with scenarios {
  with_tool(() => {
    expect run_command("map plate map") == CommandResult {}
    around_the_speck =
      List.filled_by(40 * 32, at => u8(if at % 40 >= 24 and at / 40 < 16 { 255 } else { 0 }))
    expect read_file_bytes("map") == concat(["P5\n40 32\n255\n", around_the_speck])

    size = (read_file_bytes("plate") else []).size
    expect run_command("info plate").stdout.lines() == [
      "scan: 40 by 32, positive, white at 255",
      "stars: 1",
      "coarse limit: 4",
      "fine limit: 1, on 20.0% of the areas",
      "packed: {size} bytes, {(F64(size) / 160.0).to_fixed(2)} bits per pixel",
    ]
  })
}

test "verify holds each pixel to its own area's limit" with scenarios {
  with_tool(() => {
    for (x, y, limit) in [(0, 31, 4), (25, 0, 1)] {
      for error in [limit, limit + 1] {
        var scan = small_scan()
        scan[scan.size - 40 * 32 + 40 * y + x] += u8(error)
        write_file("other", scan)
        outcome = run_command("verify other plate")
        expect outcome.exit_code == Int(error > limit)
        expect outcome.stdout.contains("largest error {error}, limit {limit}\n")
      }
    }

    write_file("other", "P5 1 1 255\nx")
    expect run_command("verify other plate")
      == refusal(1, "the plate has another size or white level")
  })
}

test "a picture has a plain header, with an origin just when a region is asked for" with scenarios {
  with_flat_plate(() => {
    expect run_command("restore plate -")
      == CommandResult { stdout: "P5\n16 8\n126\n{flat_pixels()}" }
    expect run_command("restore plate - --region 0,0,16,8")
      == CommandResult { stdout: "P5\n# origin 0 0\n16 8\n126\n{flat_pixels()}" }
    expect run_command("map plate -")
      == CommandResult { stdout: "P5\n16 8\n255\n" + "\0".repeat(128) }
    expect run_command("map plate - --region 13,-1,9,3")
      == CommandResult { stdout: "P5\n# origin 13 0\n3 2\n255\n" + "\0".repeat(6) }
  })
}

test "verify prints both errors before it says that a plate doesn't match" with scenarios {
  with_flat_plate(() => {
    write_file("other", "P5\n16 8\n126\n" + flat_pixels(last: "F"))
    expect run_command("verify other plate") == CommandResult {
      ..refusal(1, "the plate doesn't match the scan"),
      stdout: "coarse areas: largest error 5, limit 4\nfine areas: largest error 0, limit 1\n",
    }
  })
}

test "bad input is refused, and nothing is written" with scenarios {
  with_tool(() => {
    var damaged = read_file_bytes("plate") else []
    damaged[damaged.size - 5] ^= 1
    write_file("damaged", damaged)
    write_file("bright", "P5 1 1 9\nx")

    expect run_command("restore damaged out")
      == refusal(1, "can't use the plate: it's damaged: a checksum is wrong")
    expect run_command("restore scan out")
      == refusal(1, "can't use the plate: it isn't a packed plate")
    expect run_command("pack plate out")
      == refusal(1, "can't use the scan: it isn't a binary PGM (P5)")
    expect run_command("pack bright out")
      == refusal(1, "can't use the scan: it has a pixel above its white level")
    expect run_command("pack x out") == refusal(2, "\"x\": no such file or folder")
    for options in ["--coarse 1 --fine 2", "--coarse 65536", "--strip-rows 12", "--polarity up"] {
      expect run_command("pack scan out {options}").exit_code == 2
    }

    expect read_file_bytes("out") is none
  })
}
