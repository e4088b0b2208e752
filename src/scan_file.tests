import crc
import system { FakeDisk }
import tasks
import ./bands { Band }
import ./packing { Options }
import ./round_trips { piped_plate }
import ./skies { Sky }

with Fs, Disk, FileInfo, FileControl = FakeDisk.new()

fn open_with(contents: [u8]) -> ScanFile {
  io.save("scan.pgm", contents)
  ScanFile.open("scan.pgm")
}

type Tampering = overwrite | extend | cut | replace

fn tamper(how: Tampering, whole: [u8], at: Int) {
  _ = tasks.sleep(1s)
  var file = io.open_to_write("scan")
  match how {
    :overwrite => file.write_at(at, [~whole[at]])
    :extend => file.add(whole[at..])
    :cut => file.resize(at)
    :replace => io.save("scan", whole[at..])
  }
}

test "any rows can be read, after a header of any length" {
  comment = "x".repeat(each(0, 245, 5000))
  scan = open_with("P5 #{comment}\n2 3 255\nabcdef")
  window = scan.window(Span { start: 1, end: 3 })
  expect window.pixel(0, 2) == 101 and window.pixel(1, 2) == 102
}

test "a window may hold a whole scan" {
  frame = Frame { width: 300, height: 250, white: 65535 }
  band = Band { frame, rows: frame.rows(), pixels: List.filled_by(75000, at => u16(at % 65521)) }
  window = open_with(skies.pgm_of(band)).window(frame.rows())
  expect Band.of_bytes(frame, frame.rows(), window.from(0, 0)) == band
}

test "a scan has to be just as long as its header says" {
  expect open_with("P5 2 2 255\nabc") fails BadScan.cut_short
  expect open_with("P5 2147483647 2147483647 65535\n") fails BadScan.cut_short
  expect open_with("P5 2 2 255\nabcde") fails BadScan.extra_bytes
}

test "a scan that's cut after it was opened is refused" {
  scan = open_with("P5 2 2 255\nabcd")
  var file = io.open_to_write("scan.pgm")
  file.resize(14)
  expect scan.window(Span { start: 0, end: 2 }) fails BadScan.cut_short
}

test "a scan that's written over after it was opened is refused" {
  scan = open_with("P5 2 2 255\nabcd")
  _ = scan.window(Span { start: 0, end: 1 })
  _ = tasks.sleep(1s)
  var file = io.open_to_write("scan.pgm")
  file.write_at(11, "wxyz")
  expect scan.window(Span { start: 1, end: 2 }) fails BadScan.changed
}

test "whenever and however a scan changes, its plate is of the scan as it was opened, or refused" (
  how: Tampering,
  position: u16,
  moment: u8,
) {
  scan = Sky { width: 24, height: 64 }.scan()
  (whole, options) = (skies.pgm_of(scan), Options { coarse: 0, strip_rows: 16 })
  io.save("scan", whole)
  undisturbed = piped_plate(options)

  // The moments are before the survey, and then at each of the first writes.
  (opened, at) = (ScanFile.open("scan"), Int(position) % whole.size)
  var plate = List<u8>(), writes = 0
  if moment % 12 == 0 { tamper(how, whole, at) }
  packing.pack(opened, options, bytes => {
    plate.extend(bytes)
    writes += 1
    if moment % 12 == writes {
      tamper(how, whole, at) catch _ { panic("the fake disk works") }
    }
  }) catch BadScan(_) {
    expect how is not :replace  // That leaves the open file as it was.
    return
  }

  expect crc.crc32(0, plate) == crc.crc32(0, undisturbed)
}
