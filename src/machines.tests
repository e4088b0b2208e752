// Helpers that run the commands on a simulated machine.
import random
import server/scenarios { CommandResult, main_host, run_command, write_file }
import ./main { with_scan }
import ./skies { Blot, Sky, Spot }

pub fn refusal(exit_code: Int, message: Str) -> CommandResult {
  CommandResult { exit_code, stderr: "starplate: {message}\n" }
}

pub const list_heading = "name,left,top,width,height\n"
pub const table_heading = "name,left,top,width,height,stars,limit\n"

pub fn small_scan() -> List<u8> {
  scan = Sky {
    width: 40,
    height: 32,
    white: 255,
    fog: 30.0,
    tilt: 0.0,
    grain: 0.0,
    spots: [Spot { x: 12.25, y: 15.5, height: 200.0 }],
    blots: [Blot { left: 36, top: 2, columns: 2, rows: 2, height: 11.0 }],
  }.scan()

  skies.pgm_of(scan)
}

// The machine starts with a scan, and its packed plate.
pub fn with_tool(scene: fn()) {
  with_scan(small_scan(), () => {
    expect run_command("pack scan plate --coarse 4 --fine 1 --strip-rows 16") == CommandResult {}
    scene()
  })
}

pub fn with_list(scene: fn()) {
  with_tool(() => {
    write_file("list", "{list_heading}a,0,0,9,3\nb,4,1,30,9\naway,50,0,1,1\n")
    write_file("other", "{list_heading}a,1,20,9,3\n")
    scene()
  })
}

// Three stars and a smudge on flat sky, with a letter for each gray level.
fn lettered_scan() -> List<u8> {
  marks: List<(Int, Int, Text)> = [
    (47, 9, "ABCDCBA BEKOKEB CK[d[KC DOdqdOD CK[d[KC BEKOKEB ABCDCBA"),
    (20, 36, "AABBBBAA ABEIIEBA BEO[[OEB BI[qq[IB BI[qq[IB BEO[[OEB ABEIIEBA AABBBBAA"),
    (9, 63, "ABCDCBA BELPLEB CL]g]LC DPgugPD CL]g]LC BELPLEB ABCDCBA"),
    (84, 61, "abcdefghijkl defghijklmno ghijklmnopqr jklmnopqrstu mnopqrstuvwx pqrstuvwxyza"),
  ]

  var pixels = List.filled(96 * 80, u8('A'))
  for (left, top, rows) in marks {
    for down, row in rows.words().list() {
      pixels[(top + down) * 96 + left..][..row.size].copy_from(row)
    }
  }

  concat(["P5\n96 80\n255\n", pixels])
}

pub fn with_lettered_plate(scene: fn()) {
  with_scan(lettered_scan(), () => {
    expect run_command("pack scan plate --coarse 20 --fine 0 --strip-rows 8") == CommandResult {}
    scene()
  })
}

// Packs a starry sky of 8 or 16 bits, and keeps the whole plate's answers in "whole" and "map".
pub fn with_random_plate(seed: Int, scene: fn()) {
  var rng = random.new(seed)
  (width, height, is_deep) = (rng.between(1, 100), rng.between(1, 150), rng.chance(0.5))
  scale = if is_deep { 100.0 } else { 1.0 }
  spots = List.filled_by(12, _ => Spot {
    x: F64(width) * rng.float(),
    y: F64(height) * rng.float(),
    height: 100.0 * scale,
    width: if rng.chance(0.2) { 9.0 } else { 3.5 },
  })

  white = u16(if is_deep { 65535 } else { 200 })
  sky = Sky { width, height, white, fog: 50.0 * scale, tilt: 0.0, grain: 4.0 * scale, spots, seed }
  strip_rows = 8 * rng.between(1, 6)
  with_scan(skies.pgm_of(sky.scan()), () => {
    expect run_command("pack scan plate --coarse 9 --fine 2 --strip-rows {strip_rows}")
      == CommandResult {}
    expect run_command("restore plate whole") == CommandResult {}
    expect run_command("map plate map") == CommandResult {}
    scene()
  })
}

// The table that `cut` prints for some regions of a sky, once it's packed with these limits.
pub fn table_of(sky: Sky, limits: Str, regions: Str) -> Text {
  var printed = ""
  with_scan(skies.pgm_of(sky.scan()), () => {
    expect run_command("pack scan plate {limits} --polarity positive") == CommandResult {}
    printed = run_command("cut plate - cuts", input: list_heading + regions).stdout
  })

  printed
}

// Every file on the machine.
pub fn files_left() -> Map<Text, List<u8>> {
  var files = Map<Text, List<u8>>()
  main_host().edit_disk(disk => { files = disk.files })
  files
}

pub fn names_left() -> List<Text> { files_left().keys().sorted() }

pub fn is_folder(name: Str) -> Bool {
  var is_found = false
  main_host().edit_disk(disk => { is_found = disk.is_folder(name) })
  is_found
}
