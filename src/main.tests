import crc
import file_details
import random
import server/scenarios {
  CommandResult, check_all_or_nothing, check_concurrent, main_host, read_file_bytes, run_command,
  write_file,
}
import system { FakeDisk }
import unix
import ./skies { Blot, Sky, Spot }

fn small_scan() -> List<u8> {
  scan = Sky {
    width: 40,
    height: 32,
    white: 255,
    fog: 30.0,
    tilt: 0.0,
    grain: 0.0,
    spots: [Spot { x: 12.25, y: 15.5, height: 200.0 }],
    blots: [Blot { left: 36, top: 2, columns: 2, rows: 2, height: 11.0 }],
  }.scan()

  skies.pgm_of(scan)
}

// The machine starts with a scan, and its packed plate.
fn with_tool(scene: fn()) {
  scan = small_scan()
  scenarios.run(main, autostart: false, files: [("scan", scan)], () => {
    expect run_command("pack scan plate --coarse 4 --fine 1 --strip-rows 16") == CommandResult {}
    scene()
  })
}

fn refusal(exit_code: Int, message: Str) -> CommandResult {
  CommandResult { exit_code, stderr: "starplate: {message}\n" }
}

test "the stars are listed, from a file or a pipe" with scenarios {
  with_tool(() => {
    expected = CommandResult { stdout: "x,y,brightness\n12.2500,15.5000,200\n" }
    expect run_command("stars plate") == expected
    expect run_command("stars -", input: read_file_bytes("plate") else []) == expected
  })
}

test "limits of 0 lose nothing" with scenarios {
  with_tool(() => {
    expect run_command("pack scan plate --coarse 0") == CommandResult {}
    expect run_command("restore plate back") == CommandResult {}
    expect read_file_bytes("back") == small_scan()
  })
}

test "the map and the description show which areas are fine" with scenarios {
  with_tool(() => {
    expect run_command("map plate map") == CommandResult {}
    around_the_speck =
      List.filled_by(40 * 32, at => u8(if at % 40 >= 24 and at / 40 < 16 { 255 } else { 0 }))
    expect read_file_bytes("map") == concat(["P5\n40 32\n255\n", around_the_speck])

    size = (read_file_bytes("plate") else []).size
    expect run_command("info plate").stdout.lines() == [
      "scan: 40 by 32, positive, white at 255",
      "stars: 1",
      "coarse limit: 4",
      "fine limit: 1, on 20.0% of the areas",
      "packed: {size} bytes, {(F64(size) / 160.0).to_fixed(2)} bits per pixel",
    ]
  })
}

test "verify holds each pixel to its own area's limit" with scenarios {
  with_tool(() => {
    for (x, y, limit) in [(0, 31, 4), (25, 0, 1)] {
      for error in [limit, limit + 1] {
        var scan = small_scan()
        scan[scan.size - 40 * 32 + 40 * y + x] += u8(error)
        write_file("other", scan)
        outcome = run_command("verify other plate")
        expect outcome.exit_code == Int(error > limit)
        expect outcome.stdout.contains("largest error {error}, limit {limit}\n")
      }
    }

    write_file("other", "P5 1 1 255\nx")
    expect run_command("verify other plate")
      == refusal(1, "the plate has another size or white level")
  })
}

// It's 16 by 8, and all one gray level but for the last pixel.
fn flat_pixels(last: Str = "A") -> Text { "A".repeat(127) + last }

fn with_flat_plate(scene: fn()) {
  scan = "P5\r\n# plate 7\r\n16\t8\n126\n{flat_pixels()}"
  scenarios.run(main, autostart: false, files: [("scan", scan)], () => {
    expect run_command("pack scan plate --coarse 4 --fine 1") == CommandResult {}
    scene()
  })
}

test "a picture has a plain header, with an origin just when a region is asked for" with scenarios {
  with_flat_plate(() => {
    expect run_command("restore plate -")
      == CommandResult { stdout: "P5\n16 8\n126\n{flat_pixels()}" }
    expect run_command("restore plate - --region 0,0,16,8")
      == CommandResult { stdout: "P5\n# origin 0 0\n16 8\n126\n{flat_pixels()}" }
    expect run_command("map plate -")
      == CommandResult { stdout: "P5\n16 8\n255\n" + "\0".repeat(128) }
    expect run_command("map plate - --region 13,-1,9,3")
      == CommandResult { stdout: "P5\n# origin 13 0\n3 2\n255\n" + "\0".repeat(6) }
  })
}

test "verify prints both errors before it says that a plate doesn't match" with scenarios {
  with_flat_plate(() => {
    write_file("other", "P5\n16 8\n126\n" + flat_pixels(last: "F"))
    expect run_command("verify other plate") == CommandResult {
      ..refusal(1, "the plate doesn't match the scan"),
      stdout: "coarse areas: largest error 5, limit 4\nfine areas: largest error 0, limit 1\n",
    }
  })
}

test "bad input is refused, and nothing is written" with scenarios {
  with_tool(() => {
    var damaged = read_file_bytes("plate") else []
    damaged[damaged.size - 5] ^= 1
    write_file("damaged", damaged)
    write_file("bright", "P5 1 1 9\nx")

    expect run_command("restore damaged out")
      == refusal(1, "can't use the plate: it's damaged: a checksum is wrong")
    expect run_command("restore scan out")
      == refusal(1, "can't use the plate: it isn't a packed plate")
    expect run_command("pack plate out")
      == refusal(1, "can't use the scan: it isn't a binary PGM (P5)")
    expect run_command("pack bright out")
      == refusal(1, "can't use the scan: it has a pixel above its white level")
    expect run_command("pack x out") == refusal(2, "\"x\": no such file or folder")
    for options in ["--coarse 1 --fine 2", "--coarse 65536", "--strip-rows 12", "--polarity up"] {
      expect run_command("pack scan out {options}").exit_code == 2
    }

    expect read_file_bytes("out") is none
  })
}

test "an input is never overwritten" with scenarios {
  with_tool(() => {
    expect run_command("pack scan ./scan") == refusal(2, "the output would overwrite the input")
    expect run_command("restore plate plate") == refusal(2, "the output would overwrite the input")
    expect run_command("map plate ./plate") == refusal(2, "the output would overwrite the input")
    expect read_file_bytes("scan") == small_scan()
  })
}

test "packing one scan over another is refused" with scenarios {
  with_tool(() => {
    write_file("a.pgm", "P5\n4 2\n255\nAAAAAAAA")
    write_file("b.pgm", "P5\n4 2\n255\nabcdefgh")
    write_file("old.plate", "P5x is no scan\n")
    expect run_command("pack a.pgm b.pgm") == refusal(2, "the output would overwrite a scan")
    expect run_command("pack b.pgm old.plate --coarse 0") == CommandResult {}
    expect run_command("restore old.plate -") == CommandResult { stdout: "P5\n4 2\n255\nabcdefgh" }
  })
}

test "packing leaves a file that it can't read, which may be a scan"
    with Fs, Disk, FileInfo, FileControl = FakeDisk.new() {
  io.save("scan", small_scan())
  io.save("other", small_scan())
  file_details.chmod("other", 0o200)
  expect pack("scan", "other", packing.Options {}) fails io.Error { reason: :denied, .. }
  expect Fs.files.get("other") == small_scan()
}

test "every command refuses a plate that's changed or cut anywhere, and leaves the old output"
    with scenarios {
  command = each(
    "restore bad out",
    "map bad out",
    "stars bad",
    "info bad",
    "verify scan bad",
    "restore bad out --region 0,0,1,1",
    "map bad out --region 0,31,1,1",
    "stars bad --region 0,0,1,1",
    "stars bad --region 99,0,1,1",
  )

  with_tool(() => {
    whole = read_file_bytes("plate") else []
    write_file("out", "old")
    for at in 0..whole.size by 11 {
      var changed = copy whole
      changed[at] ^= u8(1 << (at % 8))
      for bad in [changed, copy whole[..at], whole + changed[at..]] {
        write_file("bad", bad)
        outcome = run_command(command)
        expect outcome.exit_code == 1
          and outcome.stderr.starts_with("starplate: can't use the plate")
        expect read_file_bytes("out") == "old".bytes
      }
    }
  })
}

test "a polarity that's given is kept, even against the stars" with scenarios {
  with_tool(() => {
    expect run_command("pack scan plate --polarity negative") == CommandResult {}
    expect run_command("info plate").stdout
      .starts_with("scan: 40 by 32, negative, white at 255\nstars: 0\n")
    expect run_command("verify scan plate").exit_code == 0
  })
}

table Writer | arguments: Str {
  pack       | "pack scan plate --coarse 0"
  restore    | "restore plate back"
  map        | "map plate back"
  region     | "restore plate back --region 5,9,20,20"
}

test "whatever fails, a file is the old one or the new one" with scenarios {
  command = each(Writer.all)
  with_tool(() => check_all_or_nothing(command.arguments))
}

test "two commands at once act as if one ran after the other" (first: Writer, second: Writer)
    with scenarios {
  with_tool(() => check_concurrent(first.arguments, second.arguments))
}

const first_plate: [u8] = embed "golden/first.plate"

// A round trip can't notice a change to the format, or to how the fog and the stars are drawn.
test "a plate that the first version packed still restores to the same pixels" with scenarios {
  with_tool(() => {
    expect run_command("restore - back", input: first_plate) == CommandResult {}
    expect crc.crc32(0, read_file_bytes("back") else []) == 0xd2e44c93
  })
}

// Three stars and a smudge on flat sky, with a letter for each gray level.
fn lettered_scan() -> List<u8> {
  marks: List<(Int, Int, Text)> = [
    (47, 9, "ABCDCBA BEKOKEB CK[d[KC DOdqdOD CK[d[KC BEKOKEB ABCDCBA"),
    (20, 36, "AABBBBAA ABEIIEBA BEO[[OEB BI[qq[IB BI[qq[IB BEO[[OEB ABEIIEBA AABBBBAA"),
    (9, 63, "ABCDCBA BELPLEB CL]g]LC DPgugPD CL]g]LC BELPLEB ABCDCBA"),
    (84, 61, "abcdefghijkl defghijklmno ghijklmnopqr jklmnopqrstu mnopqrstuvwx pqrstuvwxyza"),
  ]

  var pixels = List.filled(96 * 80, u8('A'))
  for (left, top, rows) in marks {
    for down, row in rows.words().list() {
      pixels[(top + down) * 96 + left..][..row.size].copy_from(row)
    }
  }

  concat(["P5\n96 80\n255\n", pixels])
}

fn with_lettered_plate(scene: fn()) {
  scenarios.run(main, autostart: false, files: [("scan", lettered_scan())], () => {
    expect run_command("pack scan plate --coarse 20 --fine 0 --strip-rows 8") == CommandResult {}
    scene()
  })
}

test "a region's stars are listed in the plate's coordinates" with scenarios {
  with_lettered_plate(() => {
    expect run_command("stars plate --region 24,12,27,29")
      == CommandResult { stdout: "x,y,brightness\n50.0000,12.0000,46\n23.5000,39.5000,54\n" }
    expect run_command("stars plate --region -5,-5,29,45")
      == CommandResult { stdout: "x,y,brightness\n" }
  })
}

test "regions that tile a plate list each star once" with scenarios {
  (width, height) = each((24, 40), (25, 13), (12, 22))
  with_lettered_plate(() => {
    var listed = List<Text>()
    for top in 0..80 by height {
      for left in 0..96 by width {
        printed = run_command("stars plate --region {left},{top},{width},{height}").stdout
        for line in printed.lines()[1..] { listed.push(line) }
      }
    }

    expect listed.size == 3
      and listed.sorted().join(" ")
        == run_command("stars plate").stdout.lines()[1..].sorted().join(" ")
  })
}

test "a region that's malformed or outside the plate is refused, and nothing is written"
    with scenarios {
  command =
    each("stars plate", "restore plate out", "restore plate -", "map plate out", "map plate -")
  with_lettered_plate(() => {
    for region in ["96,0,4,4", "0,80,4,4", "-4,0,4,4", "0,-4,4,4"] {
      expect run_command("{command} --region {region}")
        == refusal(2, "the region is outside the plate")
    }

    malformed = run_command("{command} --region 0,0,0,4")
    expect malformed.exit_code == 2 and malformed.stdout == ""
    expect malformed.stderr.contains("LEFT,TOP,WIDTH,HEIGHT")
    expect read_file_bytes("out") is none
  })
}

test "a region's picture says where it starts, and drops what hangs over the edge" with scenarios {
  with_lettered_plate(() => {
    expect run_command("restore plate - --region 90,62,10,4")
      == CommandResult { stdout: "P5\n# origin 90 62\n6 4\n255\njklmnomnopqrpqrstustuvwx" }
    expect run_command("restore plate - --region -2,65,14,2")
      == CommandResult { stdout: "P5\n# origin 0 65\n12 2\n255\nAAAAAAAAACL]AAAAAAAAADPg" }
  })
}

// Packs a starry sky of 8 or 16 bits, and keeps the whole plate's answers in "whole" and "map".
fn with_random_plate(seed: Int, scene: fn()) {
  var rng = random.new(seed)
  (width, height, is_deep) = (rng.between(1, 100), rng.between(1, 150), rng.chance(0.5))
  scale = if is_deep { 100.0 } else { 1.0 }
  spots = List.filled_by(12, _ => Spot {
    x: F64(width) * rng.float(),
    y: F64(height) * rng.float(),
    height: 100.0 * scale,
    width: if rng.chance(0.2) { 9.0 } else { 3.5 },
  })

  white = u16(if is_deep { 65535 } else { 200 })
  sky = Sky { width, height, white, fog: 50.0 * scale, tilt: 0.0, grain: 4.0 * scale, spots, seed }
  strip_rows = 8 * rng.between(1, 6)
  scenarios.run(main, autostart: false, files: [("scan", skies.pgm_of(sky.scan()))], () => {
    expect run_command("pack scan plate --coarse 9 --fine 2 --strip-rows {strip_rows}")
      == CommandResult {}
    expect run_command("restore plate whole") == CommandResult {}
    expect run_command("map plate map") == CommandResult {}
    scene()
  })
}

// The plain way to get a region: look through all that the whole plate gives.
data Rectangle { left: Int, top: Int, width: Int, height: Int }

fn Rectangle.random(edit rng: random.Rng) -> Rectangle {
  longest = if rng.chance(0.5) { 12 } else { 160 }
  Rectangle {
    left: rng.between(-15, 60),
    top: rng.between(-15, 100),
    width: rng.between(1, longest),
    height: rng.between(1, longest),
  }
}

fn Rectangle.numbers(self) -> Text { "{@left},{@top},{@width},{@height}" }

fn Rectangle.has(self, x: F64, y: F64) -> Bool {
  F64(@left) <= x + 0.5 < F64(@left + @width) and F64(@top) <= y + 0.5 < F64(@top + @height)
}

data Cropped { rectangle: Rectangle, pixels: List<u8>, file: List<u8> }

fn Rectangle.crop(self, name: Str) -> Cropped? {
  whole = read_file_bytes(name) else []
  header = pgm.parse_header(whole) catch _ { panic("the whole plate was written") }
  frame = header.frame
  var places = List<(Int, Int)>(), pixels = List<u8>()
  for at, pixel in whole[header.size..].chunks(if frame.white > 255 { 2 } else { 1 }).list() {
    (x, y) = (at % frame.width, at / frame.width)
    if not @has(F64(x), F64(y)) { continue }
    places.push((x, y))
    pixels.extend(pixel)
  }

  ((left, top), (right, bottom)) = (try places.first(), try places.last())
  rectangle = Rectangle { left, top, width: right - left + 1, height: bottom - top + 1 }
  text = "P5\n# origin {left} {top}\n{rectangle.width} {rectangle.height}\n{frame.white}\n"
  Cropped { rectangle, pixels, file: concat([text, pixels]) }
}

fn Rectangle.star_lines(self, whole: Str) -> List<Text> {
  whole.lines()[1..].filter_map(line => {
    numbers = line.split(',').map(number => number.to_float() else panic("it's a number"))
    if @has(numbers[0], numbers[1]) { "{line}\n" } else { none }
  })
}

test "a region has just the pixels, the map and the stars that the whole plate has there" (
  seed: Int,
) with scenarios {
  set_time_limit(120s)
  var rng = random.new(seed ^ 1)
  rectangles = List.filled_by(4, _ => Rectangle.random(edit rng))
  with_random_plate(seed, () => {
    all_stars = run_command("stars plate").stdout
    for rectangle in rectangles {
      for (command, whole) in [("restore", "whole"), ("map", "map")] {
        outcome = run_command("{command} plate out --region {rectangle.numbers()}")
        if rectangle.crop(whole) is some(expected) {
          expect outcome == CommandResult {} and read_file_bytes("out") == expected.file
        } else {
          expect outcome == refusal(2, "the region is outside the plate")
        }
      }

      if rectangle.crop("whole") is none { continue }
      expect run_command("stars plate --region {rectangle.numbers()}")
        == CommandResult { stdout: "x,y,brightness\n" + rectangle.star_lines(all_stars).join("") }
    }
  })
}

const list_heading = "name,left,top,width,height\n"
const table_heading = "name,left,top,width,height,stars,limit\n"

// Every file on the machine.
fn files_left() -> Map<Text, List<u8>> {
  var files = Map<Text, List<u8>>()
  main_host().edit_disk(disk => { files = disk.files })
  files
}

fn names_left() -> List<Text> { files_left().keys().sorted() }

fn is_folder(name: Str) -> Bool {
  var is_found = false
  main_host().edit_disk(disk => { is_found = disk.is_folder(name) })
  is_found
}

test "each region on the plate gets a file, and each in the list gets a line" with scenarios {
  with_lettered_plate(() => {
    regions = "J0712+45.3,86,58,20,12 away,-10,0,10,80 upper-left,-5,-5,29,45 M_31,24,40,8,8 spill,24,40,17,8 all,0,0,96,80 "
    write_file("list", list_heading + regions.replace(" ", "\n"))
    expect run_command("cut plate list cuts").stdout.lines() == [
      "name,left,top,width,height,stars,limit",
      "J0712+45.3,86,58,10,12,0,0",
      "away,,,,,,",
      "upper-left,0,0,24,40,0,20",
      "M_31,24,40,8,8,1,0",
      "spill,24,40,17,8,1,20",
      "all,0,0,96,80,3,20",
    ]

    names = names_left()
    expect names == [
      "cuts/J0712+45.3.pgm", "cuts/M_31.pgm", "cuts/all.pgm", "cuts/spill.pgm",
      "cuts/upper-left.pgm", "list", "plate", "scan",
    ]

    expect run_command("cut plate list cuts") == refusal(2, "\"cuts\": it already exists")
    bad_list = "name,left,top,width,height\r\ngood,0,0,4,4\r\n../up,0,0,4,4\r\n"
    expect run_command("cut plate - refused", input: bad_list)
      == refusal(2, "line 3 of the list: {catalog.Problem.bad_name.message}")
    expect run_command("cut - - refused") == refusal(2, "the plate and the list can't both be -")
    expect names_left() == names
  })
}

// The table that `cut` prints for some regions of a sky, once it's packed with these limits.
fn table_of(sky: Sky, limits: Str, regions: Str) -> Text {
  var printed = ""
  scenarios.run(main, autostart: false, files: [("scan", skies.pgm_of(sky.scan()))], () => {
    expect run_command("pack scan plate {limits} --polarity positive") == CommandResult {}
    printed = run_command("cut plate - cuts", input: list_heading + regions).stdout
  })

  printed
}

const eight_bit_sky = Sky { width: 512, height: 512, white: 255, fog: 60.0, tilt: 0.0, grain: 3.0 }

test "four patches that nearly touch each have the fine limit" with scenarios {
  blots = [(0, 0), (160, 0), (0, 160), (160, 160)].map(((left, top)) => {
    Blot { left, top, columns: 144, rows: 144, height: 30.0 }
  })

  lines = blots.map(blot => "at{blot.left}_{blot.top},{blot.left},{blot.top},144,144")
  sky = Sky { ..eight_bit_sky, width: 576, height: 576, blots }
  expect table_of(sky, "--coarse 6 --fine 1", lines.join("\n"))
    == table_heading + lines.map(line => "{line},0,1\n").join("")
}

const clumpy_sky = Sky {
  ..eight_bit_sky,
  blur: :square(6),
  spots: skies.grid_of(Spot { x: 90.0, y: 90.0, height: 50.0, width: 10.0 }, 4, 120.0),
}

test "noisy clumps add no stars" with scenarios {
  expect table_of(Sky { ..clumpy_sky, noise: 1.0 }, "--coarse 6 --fine 6", "all,0,0,512,512\n")
    == "{table_heading}all,0,0,512,512,16,6\n"
}

test "a blank margin adds no stars" with scenarios {
  sky = Sky { ..clumpy_sky, fog: 95.0, grain: 2.0, margin: skies.Margin.all_around(32, 40.0, 1.0) }
  expect table_of(sky, "--coarse 6 --fine 6", "all,0,0,512,512\n")
    == "{table_heading}all,0,0,512,512,16,6\n"
}

test "a small sharpened scan keeps its marks" with scenarios {
  blots = [
    Blot { left: 16, top: 16, columns: 32, rows: 32, height: 2.0 },
    Blot { left: 120, top: 120, columns: 1, rows: 1, height: 39.0 },
  ]

  sky = Sky { ..eight_bit_sky, width: 160, height: 160, grain: 6.0, sharpening: 1.0, blots }
  expect table_of(sky, "--coarse 9 --fine 1", "patch,16,16,32,32\nspeck,120,120,1,1\n")
    == "{table_heading}patch,16,16,32,32,0,1\nspeck,120,120,1,1,0,1\n"
}

test "a list with no regions makes an empty folder" with scenarios {
  with_tool(() => {
    write_file("list", list_heading)
    expect run_command("cut - list cuts", input: read_file_bytes("plate") else [])
      == CommandResult { stdout: table_heading }
    expect run_command("cut plate list cuts") == refusal(2, "\"cuts\": it already exists")
  })
}

test "cut gives what looking through the whole plate does" (seed: Int) with scenarios {
  set_time_limit(120s)
  var rng = random.new(seed ^ 1)
  rectangles = List.filled_by(rng.below(12), _ => Rectangle.random(edit rng))
  with_random_plate(seed, () => {
    var list = copy list_heading, expected = copy table_heading
    for name, rectangle in rectangles { list.add("{name},{rectangle.numbers()}\n") }
    outcome = run_command("cut plate - cuts", input: list)

    all_stars = run_command("stars plate").stdout
    for name, rectangle in rectangles {
      expect read_file_bytes("cuts/{name}.pgm") == rectangle.crop("whole")?.file
      if rectangle.crop("map") is some(map) {
        (count, limit) =
          (rectangle.star_lines(all_stars).size, if map.pixels.has(0) { 9 } else { 2 })
        expected.add("{name},{map.rectangle.numbers()},{count},{limit}\n")
      } else {
        expected.add("{name},,,,,,\n")
      }
    }

    expect outcome == CommandResult { stdout: expected }
  })
}

fn with_list(scene: fn()) {
  with_tool(() => {
    write_file("list", "{list_heading}a,0,0,9,3\nb,4,1,30,9\naway,50,0,1,1\n")
    write_file("other", "{list_heading}a,1,20,9,3\n")
    scene()
  })
}

test "cut leaves nothing if the plate is changed or cut anywhere, even far from every region"
    with scenarios {
  with_list(() => {
    whole = read_file_bytes("plate") else []
    names = names_left()
    write_file("list", list_heading + each("", "a,0,0,1,1", "away,50,0,1,1"))
    for at in 0..whole.size by 11 {
      var changed = copy whole
      changed[at] ^= u8(1 << (at % 8))
      for bad in [changed, copy whole[..at], whole + changed[at..]] {
        outcome = run_command("cut - list cuts", input: bad)
        expect outcome.exit_code == 1 and outcome.stdout == ""
        expect outcome.stderr.starts_with("starplate: can't use the plate")
        expect names_left() == names
      }
    }
  })
}

test "whatever fails, the folder is complete or isn't there" with scenarios {
  with_list(() => check_all_or_nothing("cut plate list cuts"))
}

test "of two cuts into one folder at once, one makes all of it" with scenarios {
  with_list(() => check_concurrent("cut plate list cuts", "cut plate other cuts"))
}

test "a replaced folder has just the new pictures" with scenarios {
  with_lettered_plate(() => {
    write_file("list", "{list_heading}M_31,20,36,8,8\nold,96,0,4,4\ncorner,-4,60,24,30\n")
    write_file("broken", "STARPLT1 and then nothing of use")
    write_file("cuts/old.pgm", "P5\n# origin 0 0\n4 2\n255\nAAAAAAAA")
    write_file("cuts/M_31.pgm", "not a picture\n")
    write_file("cuts/previews/old.txt", "stale\n")

    failed = run_command("cut broken list cuts --replace")
    expect failed.exit_code == 1 and failed.stdout == ""
    expect run_command("pack cuts/old.pgm kept") == CommandResult {}

    expect run_command("cut plate list cuts --replace") == CommandResult {
      stdout: "{table_heading}M_31,20,36,8,8,1,0\nold,,,,,,\ncorner,0,60,20,20,1,0\n",
    }

    expect names_left()
      == ["broken", "cuts/M_31.pgm", "cuts/corner.pgm", "kept", "list", "plate", "scan"]
    expect run_command("pack cuts/old.pgm gone")
      == refusal(2, "\"cuts/old.pgm\": no such file or folder")
    expect run_command("pack cuts/M_31.pgm new") == CommandResult {}
  })
}

fn with_old_folder(scene: fn()) {
  with_list(() => {
    for name in ["a.pgm", "away.pgm", "b.pgm/stale", ".hidden"] { write_file("cuts/{name}", name) }
    scene()
  })
}

test "replacing gives just what a new folder gets, even if that's nothing" with scenarios {
  list = list_heading + each("", "away,0,80,4,4\n", "b,4,1,30,9\naway,50,0,1,1\na,0,0,9,3\n")
  var outcome = CommandResult {}, files = Map<Text, List<u8>>()
  with_list(() => {
    outcome = run_command("cut plate - cuts", input: list)
    files = files_left()
  })

  expect outcome.exit_code == 0
  with_list(() => {
    expect run_command("cut plate - cuts --replace", input: list) == outcome
    expect files_left() == files and is_folder("cuts")
  })

  can_swap = each(true, false)
  with_old_folder(() => {
    main_host().edit_disk(disk => { disk.supports_swaps = can_swap })
    expect run_command("cut plate - cuts --replace", input: list) == outcome
    expect files_left() == files and is_folder("cuts")
  })
}

test "only a folder is replaced, and only if cut is asked to" with scenarios {
  with_old_folder(() => {
    write_file("notes.txt", "Plates to scan next\n")
    files = files_left()
    expect run_command("cut plate list notes.txt --replace")
      == refusal(2, "\"notes.txt\": it already exists")
    expect run_command("cut plate list cuts") == refusal(2, "\"cuts\": it already exists")
    for command in [
      "pack scan out", "restore plate out", "map plate out", "stars plate", "info plate",
      "verify scan plate",
    ] {
      outcome = run_command("{command} --replace")
      expect outcome.exit_code == 2 and outcome.stderr.contains("--replace")
    }

    expect files_left() == files
  })
}

test "a folder that holds the plate or the list isn't replaced" with scenarios {
  with_old_folder(() => {
    write_file("cuts/deep/plate", read_file_bytes("plate") else [])
    write_file("cuts/list", list_heading)
    files = files_left()
    for inputs in ["cuts/deep/plate list", "plate cuts/list"] {
      expect run_command("cut {inputs} cuts --replace")
        == refusal(2, "replacing the folder would delete the input")
    }

    expect files_left() == files
  })
}

fn with_folder_of(group: Int, mode: Int, scene: fn()) {
  with_old_folder(() => {
    file_details.set_metadata(io.Folder.open_to_edit("cuts"), mode: mode, group: group) catch _ {
      panic("the user owns the folder")
    }

    scene()
  })
}

// Finding a new folder's group takes a scratch file. The fake disk lists a deleted file, under a
// name that begins with NUL, until its folder is next synced.
fn undeleted_files() -> Map<Text, List<u8>> {
  var files = files_left()
  files.retain((name, _) => not name.starts_with("\0"))
  files
}

const group_refusal =
  refusal(2, "the folder's group has its own access, which replacing would lose")

test "a folder that's shared with a group is refused, and the group is the reason" with scenarios {
  with_folder_of(50, 0o750, () => {
    files = files_left()
    expect run_command("cut plate list cuts --replace") == group_refusal
    expect undeleted_files() == files
  })
}

test "a folder of any mode is replaced, unless that would change what its group may do"
    with scenarios {
  (group, for_group, for_others) = (each(0, 50), each(0, 1, 5, 7), each(0, 1, 5))
  with_folder_of(group, 0o700 + 8 * for_group + for_others, () => {
    files = files_left()
    outcome = run_command("cut plate list cuts --replace")
    if group == 0 or for_group == for_others {
      expect outcome.exit_code == 0 and read_file_bytes("cuts/.hidden") is none
    } else {
      expect outcome == group_refusal and undeleted_files() == files
    }
  })
}

test "the group isn't blamed for another user's folder, or one that can't be changed"
    with scenarios {
  with_folder_of(50, 0o750, () => {
    (folder, mode, user): (Path, Int, Int) = if each(true, false) {
      ("cuts", 0o750, 1000)
    } else {
      (".", 0o555, 0)
    }

    file_details.set_metadata(io.Folder.open_to_edit(folder), mode: mode, user: user) catch _ {
      panic("root may give a folder away")
    }

    outcome = run_command("cut plate list cuts --replace")
    expect outcome.exit_code == 2 and not outcome.stderr.contains("group")
  })
}

test "a bad list, a damaged plate or a full disk leaves the old folder" with scenarios {
  with_old_folder(() => {
    whole = read_file_bytes("plate") else []
    files = files_left()
    expect run_command("cut plate - cuts --replace", input: "{list_heading}../up,0,0,4,4\n")
      == refusal(2, "line 2 of the list: {catalog.Problem.bad_name.message}")
    expect run_command("cut - list cuts --replace", input: whole[..whole.size - 1]).exit_code == 1

    room = each(0, 100, 400)
    main_host().edit_disk(disk => { disk.free_bytes = room })
    outcome = run_command("cut plate list cuts --replace")
    expect outcome.exit_code == 2 and outcome.stderr.ends_with("the disk is full\n")
    expect files_left() == files
  })
}

test "whatever fails, a replaced folder is the old one or the new one" with scenarios {
  with_old_folder(() => check_all_or_nothing("cut plate list cuts --replace"))
}

test "of two cuts that replace one folder at once, one gives way or comes after the other"
    with scenarios {
  with_old_folder(() => {
    check_concurrent("cut plate list cuts --replace", "cut plate other cuts --replace", busy: [
      "busy",
    ])
  })
}

test "a folder with another disk mounted in it isn't replaced" with scenarios {
  with_old_folder(() => {
    write_file("cuts/mounted/file", "on another disk")
    main_host().edit_disk(disk => disk.mount("cuts/mounted"))
    files = files_left()
    outcome = run_command("cut plate list cuts --replace")
    expect outcome.exit_code == 2 and outcome.stderr.contains("different disks")
    expect files_left() == files
  })
}

test "what can't be deleted stays hidden beside the folder, until a later cut can delete it"
    with Fs, Disk, FileInfo, FileControl = FakeDisk.new(),
      Process = unix.FakeProcess.new(),
      Stdin = system.FakeStdin.new([]),
      Stdout = system.FakeStdout.new() {
  io.save("scan", small_scan())
  pack("scan", "plate", packing.Options {})
  io.save("list", "{list_heading}a,0,0,9,3\n")
  io.make_folders("cuts/read_only")
  for name in ["before", "stale"] { io.save("cuts/{name}", "old") }
  io.save("cuts/read_only/stuck", "old")
  read_only = io.Folder.open_to_edit("cuts/read_only")
  file_details.set_metadata(read_only, mode: 0o555)

  expected: List<Text> = ["cuts/a.pgm", "list", "plate", "scan"]
  for _ in 0..2 {
    cut("plate", "list", "cuts", may_replace: true)
    names = Fs.files.keys().sorted()
    expect names[0].starts_with(".partial-tree-of-cuts/") and names[0].ends_with("/stuck")
    expect names[1..] == expected
  }

  file_details.set_metadata(read_only, mode: 0o755)
  cut("plate", "list", "cuts", may_replace: true)
  expect Fs.files.keys().sorted() == expected
}
