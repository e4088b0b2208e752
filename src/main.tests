import crc
import file_details
import system { FakeDisk }
import server/scenarios {
  CommandResult, check_all_or_nothing, check_concurrent, read_file_bytes, run_command, write_file,
}
import ./machines {
  list_heading, names_left, refusal, small_scan, table_heading, table_of, with_list, with_tool,
}
import ./skies { Blot, Margin, Sky, clumpy_eight_bit_sky, eight_bit_sky }

// Runs a scene on a machine that has the program, and a file named "scan".
pub fn with_scan(scan: [u8], scene: fn()) {
  scenarios.run(main, autostart: false, files: [("scan", scan)], scene)
}

// These two are for tests that have a fake disk of their own, and no machine.
pub fn pack_directly(scan: Path, plate: Path) { pack(scan, plate, packing.Options {}) }

pub fn replace_directly(plate: Path, list: Path, folder: Path) {
  cut(plate, list, folder, may_replace: true)
}

// It's 16 by 8, and all one gray level but for the last pixel.
fn flat_pixels(last: Str = "A") -> Text { "A".repeat(127) + last }

fn with_flat_plate(scene: fn()) {
  scan = "P5\r\n# plate 7\r\n16\t8\n126\n{flat_pixels()}"
  with_scan(scan, () => {
    expect run_command("pack scan plate --coarse 4 --fine 1") == CommandResult {}
    scene()
  })
}

test "the stars are listed, from a file or a pipe" with scenarios {
  with_tool(() => {
    expected = CommandResult { stdout: "x,y,brightness\n12.2500,15.5000,200\n" }
    expect run_command("stars plate") == expected
    expect run_command("stars -", input: read_file_bytes("plate") else []) == expected
  })
}

test "limits of 0 lose nothing" with scenarios {
  with_tool(() => {
    expect run_command("pack scan plate --coarse 0") == CommandResult {}
    expect run_command("restore plate back") == CommandResult {}
    expect read_file_bytes("back") == small_scan()
  })
}

test "the map and the description show which areas are fine" with scenarios {
  with_tool(() => {
    expect run_command("map plate map") == CommandResult {}
    around_the_speck =
      List.filled_by(40 * 32, at => u8(if at % 40 >= 24 and at / 40 < 16 { 255 } else { 0 }))
    expect read_file_bytes("map") == concat(["P5\n40 32\n255\n", around_the_speck])

    size = (read_file_bytes("plate") else []).size
    expect run_command("info plate").stdout.lines() == [
      "scan: 40 by 32, positive, white at 255",
      "stars: 1",
      "coarse limit: 4",
      "fine limit: 1, on 20.0% of the areas",
      "packed: {size} bytes, {(F64(size) / 160.0).to_fixed(2)} bits per pixel",
    ]
  })
}

test "verify holds each pixel to its own area's limit" with scenarios {
  with_tool(() => {
    for (x, y, limit) in [(0, 31, 4), (25, 0, 1)] {
      for error in [limit, limit + 1] {
        var scan = small_scan()
        scan[scan.size - 40 * 32 + 40 * y + x] += u8(error)
        write_file("other", scan)
        outcome = run_command("verify other plate")
        expect outcome.exit_code == Int(error > limit)
        expect outcome.stdout.contains("largest error {error}, limit {limit}\n")
      }
    }

    write_file("other", "P5 1 1 255\nx")
    expect run_command("verify other plate")
      == refusal(1, "the plate has another size or white level")
  })
}

test "a picture has a plain header, with an origin just when a region is asked for" with scenarios {
  with_flat_plate(() => {
    expect run_command("restore plate -")
      == CommandResult { stdout: "P5\n16 8\n126\n{flat_pixels()}" }
    expect run_command("restore plate - --region 0,0,16,8")
      == CommandResult { stdout: "P5\n# origin 0 0\n16 8\n126\n{flat_pixels()}" }
    expect run_command("map plate -")
      == CommandResult { stdout: "P5\n16 8\n255\n" + "\0".repeat(128) }
    expect run_command("map plate - --region 13,-1,9,3")
      == CommandResult { stdout: "P5\n# origin 13 0\n3 2\n255\n" + "\0".repeat(6) }
  })
}

test "verify prints both errors before it says that a plate doesn't match" with scenarios {
  with_flat_plate(() => {
    write_file("other", "P5\n16 8\n126\n" + flat_pixels(last: "F"))
    expect run_command("verify other plate") == CommandResult {
      ..refusal(1, "the plate doesn't match the scan"),
      stdout: "coarse areas: largest error 5, limit 4\nfine areas: largest error 0, limit 1\n",
    }
  })
}

test "bad input is refused, and nothing is written" with scenarios {
  with_tool(() => {
    var damaged = read_file_bytes("plate") else []
    damaged[damaged.size - 5] ^= 1
    write_file("damaged", damaged)
    write_file("bright", "P5 1 1 9\nx")

    expect run_command("restore damaged out")
      == refusal(1, "can't use the plate: it's damaged: a checksum is wrong")
    expect run_command("restore scan out")
      == refusal(1, "can't use the plate: it isn't a packed plate")
    expect run_command("pack plate out")
      == refusal(1, "can't use the scan: it isn't a binary PGM (P5)")
    expect run_command("pack bright out")
      == refusal(1, "can't use the scan: it has a pixel above its white level")
    expect run_command("pack x out") == refusal(2, "\"x\": no such file or folder")
    for options in ["--coarse 1 --fine 2", "--coarse 65536", "--strip-rows 12", "--polarity up"] {
      expect run_command("pack scan out {options}").exit_code == 2
    }

    expect read_file_bytes("out") is none
  })
}

test "an input is never overwritten" with scenarios {
  with_tool(() => {
    expect run_command("pack scan ./scan") == refusal(2, "the output would overwrite the input")
    expect run_command("restore plate plate") == refusal(2, "the output would overwrite the input")
    expect run_command("map plate ./plate") == refusal(2, "the output would overwrite the input")
    expect read_file_bytes("scan") == small_scan()
  })
}

test "packing one scan over another is refused" with scenarios {
  with_tool(() => {
    write_file("a.pgm", "P5\n4 2\n255\nAAAAAAAA")
    write_file("b.pgm", "P5\n4 2\n255\nabcdefgh")
    write_file("old.plate", "P5x is no scan\n")
    expect run_command("pack a.pgm b.pgm") == refusal(2, "the output would overwrite a scan")
    expect run_command("pack b.pgm old.plate --coarse 0") == CommandResult {}
    expect run_command("restore old.plate -") == CommandResult { stdout: "P5\n4 2\n255\nabcdefgh" }
  })
}

test "packing leaves a file that it can't read, which may be a scan"
    with Fs, Disk, FileInfo, FileControl = FakeDisk.new() {
  io.save("scan", small_scan())
  io.save("other", small_scan())
  file_details.chmod("other", 0o200)
  expect pack_directly("scan", "other") fails io.Error { reason: :denied, .. }
  expect Fs.files.get("other") == small_scan()
}

test "every command refuses a plate that's changed or cut anywhere, and leaves the old output"
    with scenarios {
  command = each(
    "restore bad out",
    "map bad out",
    "stars bad",
    "info bad",
    "verify scan bad",
    "restore bad out --region 0,0,1,1",
    "map bad out --region 0,31,1,1",
    "stars bad --region 0,0,1,1",
    "stars bad --region 99,0,1,1",
  )

  with_tool(() => {
    whole = read_file_bytes("plate") else []
    write_file("out", "old")
    for at in 0..whole.size by 11 {
      var changed = copy whole
      changed[at] ^= u8(1 << (at % 8))
      for bad in [changed, copy whole[..at], whole + changed[at..]] {
        write_file("bad", bad)
        outcome = run_command(command)
        expect outcome.exit_code == 1
          and outcome.stderr.starts_with("starplate: can't use the plate")
        expect read_file_bytes("out") == "old".bytes
      }
    }
  })
}

test "a polarity that's given is kept, even against the stars" with scenarios {
  with_tool(() => {
    expect run_command("pack scan plate --polarity negative") == CommandResult {}
    expect run_command("info plate").stdout
      .starts_with("scan: 40 by 32, negative, white at 255\nstars: 0\n")
    expect run_command("verify scan plate").exit_code == 0
  })
}

table Writer | arguments: Str {
  pack       | "pack scan plate --coarse 0"
  restore    | "restore plate back"
  map        | "map plate back"
  region     | "restore plate back --region 5,9,20,20"
}

test "whatever fails, a file is the old one or the new one" with scenarios {
  command = each(Writer.all)
  with_tool(() => check_all_or_nothing(command.arguments))
}

test "two commands at once act as if one ran after the other" (first: Writer, second: Writer)
    with scenarios {
  with_tool(() => check_concurrent(first.arguments, second.arguments))
}

const first_plate: [u8] = embed "golden/first.plate"

// A round trip can't notice a change to the format, or to how the fog and the stars are drawn.
test "a plate that the first version packed still restores to the same pixels" with scenarios {
  with_tool(() => {
    expect run_command("restore - back", input: first_plate) == CommandResult {}
    expect crc.crc32(0, read_file_bytes("back") else []) == 0xd2e44c93
  })
}

test "four patches that nearly touch each have the fine limit" with scenarios {
  blots = [(0, 0), (160, 0), (0, 160), (160, 160)].map(((left, top)) => {
    Blot { left, top, columns: 144, rows: 144, height: 30.0 }
  })

  lines = blots.map(blot => "at{blot.left}_{blot.top},{blot.left},{blot.top},144,144")
  sky = Sky { ..eight_bit_sky, width: 576, height: 576, blots }
  expect table_of(sky, "--coarse 6 --fine 1", lines.join("\n"))
    == table_heading + lines.map(line => "{line},0,1\n").join("")
}

test "noisy clumps add no stars" with scenarios {
  expect table_of(
    Sky { ..clumpy_eight_bit_sky, noise: 1.0 },
    "--coarse 6 --fine 6",
    "all,0,0,512,512\n",
  ) == "{table_heading}all,0,0,512,512,16,6\n"
}

test "a blank margin adds no stars" with scenarios {
  sky = Sky {
    ..clumpy_eight_bit_sky,
    fog: 95.0,
    grain: 2.0,
    margin: Margin.all_around(32, 40.0, 1.0),
  }

  expect table_of(sky, "--coarse 6 --fine 6", "all,0,0,512,512\n")
    == "{table_heading}all,0,0,512,512,16,6\n"
}

test "a small sharpened scan keeps its marks" with scenarios {
  blots = [
    Blot { left: 16, top: 16, columns: 32, rows: 32, height: 2.0 },
    Blot { left: 120, top: 120, columns: 1, rows: 1, height: 39.0 },
  ]

  sky = Sky { ..eight_bit_sky, width: 160, height: 160, grain: 6.0, sharpening: 1.0, blots }
  expect table_of(sky, "--coarse 9 --fine 1", "patch,16,16,32,32\nspeck,120,120,1,1\n")
    == "{table_heading}patch,16,16,32,32,0,1\nspeck,120,120,1,1,0,1\n"
}

test "cut leaves nothing if the plate is changed or cut anywhere, even far from every region"
    with scenarios {
  with_list(() => {
    whole = read_file_bytes("plate") else []
    names = names_left()
    write_file("list", list_heading + each("", "a,0,0,1,1", "away,50,0,1,1"))
    for at in 0..whole.size by 11 {
      var changed = copy whole
      changed[at] ^= u8(1 << (at % 8))
      for bad in [changed, copy whole[..at], whole + changed[at..]] {
        outcome = run_command("cut - list cuts", input: bad)
        expect outcome.exit_code == 1 and outcome.stdout == ""
        expect outcome.stderr.starts_with("starplate: can't use the plate")
        expect names_left() == names
      }
    }
  })
}
