// Binary PGM: "P5", the width, the height and the white level in decimal, and then the rows. A
// pixel takes one byte if white is below 256, and otherwise two, with the high byte first.
import ./raster { Frame, Side, White }

pub table BadScan | message: LogLine {
  not_pgm         | "it isn't a binary PGM (P5)"
  bad_header      | "its width, height or white level is impossible"
  cut_short       | "it's cut short"
  extra_bytes     | "it has more bytes after its last row"
  too_bright      | "it has a pixel above its white level"
  changed         | "it changed while it was being read"
  unsteady        | "two readings of it gave different stars"
}

pub data Header { frame: Frame, size: Size }

const digits = ascii_set("0123456789")
const line_ends = ascii_set("\r\n")

// Reads the header from the first bytes of a file. It fails with :cut_short if it needs more.
pub fn parse_header(bytes: [u8]) -> Header {
  claim never panics

  if not bytes.starts_with("P5") { fail BadScan.not_pgm }
  var at: Size = 2
  skip_separator(bytes, edit at)
  width = Side.of(read_number(bytes, edit at)) else fail BadScan.bad_header
  height = Side.of(read_number(bytes, edit at)) else fail BadScan.bad_header
  white = White.of(read_number(bytes, edit at)) else fail BadScan.bad_header
  Header { frame: Frame { width, height, white }, size: at }
}

// Passes over one space, or one comment with the end of its line.
fn skip_separator(bytes: [u8], edit at: Size) {
  if bytes.get(at) == '#' { at += bytes[at..].find_in_or_end(line_ends) }
  byte = bytes.get(at) else fail BadScan.cut_short
  if not byte.is_space() { fail BadScan.bad_header }
  at += 1
}

// Takes only one separator after the number, since a first pixel may look like another.
fn read_number(bytes: [u8], edit at: Size) -> Int {
  while not (bytes.get(at) else fail BadScan.cut_short).is_digit() {
    skip_separator(bytes, edit at)
  }

  end = bytes.skip(at, digits)
  number = bytes[at..end].parse_digits(10) else fail BadScan.bad_header
  at = end
  skip_separator(bytes, edit at)
  number
}

pub fn header_text(frame: Frame) -> Text { "P5\n{frame.width} {frame.height}\n{frame.white}\n" }

pub fn pixel_size(white: White) -> Int {
  if white < 256 { 1 } else { 2 }
}

pub fn row_size(frame: Frame) -> Int { frame.width * pixel_size(frame.white) }

// Checks pixels that were read into the end of `bytes`, and makes each of them two bytes.
pub simd fn widen(white: White, edit bytes: [u8]) {
  claim if succeeds {
    every at in 0..bytes.size / 2 { pixel_at(bytes, 2 * at, 65535) <= white }
  }

  claim every at in 0..bytes.size / 2 {
    pixel_at(bytes, 2 * at, 65535)
      == pixel_at(old bytes, if white < 256 { bytes.size / 2 + at } else { 2 * at }, white)
  }

  count = bytes.size / 2
  if pixel_size(white) == 1 {
    var piece = [u8(0); 512]
    for first in 0..count by piece.size {
      invariant every at in 0..min(first, count) {
        pixel_at(bytes, 2 * at, 65535) == (old bytes)[count + at]
      }

      size = min(piece.size, count - first)
      piece[..size].copy_from(bytes[count + first..][..size])
      edit wide = bytes[2 * first..][..2 * size]
      for at in 0..size { wide.store_be16(2 * at, piece[at]) }
    }
  }

  if white == 255 or white == 65535 { return }
  var brightest = u16(0)
  for at in 0..count { brightest = max(brightest, bytes.load_be16(2 * at)) }
  if brightest > white { fail BadScan.too_bright }
}

// The pixel that starts at this byte of a file.
pub spec fn pixel_at(bytes: [u8], at: Int, white: u16) -> Int {
  first = Int(bytes.get(at) else 0)
  if white < 256 { first } else { 256 * first + (bytes.get(at + 1) else 0) }
}

// Writes the pixels at the start of `bytes`.
pub inline fn encode(pixels: [u16], white: White, edit bytes: [u8]) {
  require bytes.size >= pixels.size * pixel_size(white)
  claim bytes.size == (old bytes).size
  claim every at, pixel in pixels {
    pixel_at(bytes, if white < 256 { at } else { 2 * at }, white) == pixel
  }

  claim every at in (if white < 256 { pixels.size } else { 2 * pixels.size })..bytes.size {
    bytes[at] == (old bytes)[at]
  }

  if pixel_size(white) == 1 {
    for at in 0..pixels.size { bytes[at] = u8(pixels[at]) }
  } else {
    for at in 0..pixels.size { bytes.store_be16(2 * at, pixels[at]) }
  }
}
