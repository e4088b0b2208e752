// A plate's header and its lists of stars, as bytes. FORMAT.md gives the layout.
import leb128
import ./fog { Fog, Level, cell_count, max_level }
import ./raster { Frame, Side, Span, White }
import ./rounding { Limits }
import ./sections { BadPlate }
import ./stars { Brightness, Polarity, Radius, Shape, Star, subpixels }
import ./strips { StripRows, Strips }

pub data Header {
  limits: Limits,
  polarity: Polarity,
  strip_rows: StripRows,
  shape: Shape,
  fog: Fog,
}

pub fn Header.frame(self) -> Frame { @fog.frame }

pub fn Header.strips(self) -> Strips {
  Strips { height: @frame().height, strip_rows: @strip_rows, star_radius: @shape.radius }
}

pub fn Header.encode(self) -> List<u8> {
  var out = List<u8>()
  put_all([@frame().width, @frame().height, @frame().white, @limits.coarse, @limits.fine], edit out)
  put_all([Int(@polarity), @strip_rows, @shape.radius], edit out)
  for sample in @shape.samples { leb128.put(edit out, sample) }

  var previous = 0
  for row in @fog.levels {
    for level in row {
      leb128.put_zigzag(edit out, level - previous)
      previous = level
    }
  }

  out
}

pub fn Header.decode(bytes: [u8]) -> Header {
  claim never panics

  var numbers = Numbers { bytes }
  header = parse_header(edit numbers) else fail BadPlate.malformed
  if not numbers.is_finished() { fail BadPlate.malformed }
  header
}

fn parse_header(edit numbers: Numbers) -> Header? {
  width = try Side.of(try numbers.next())
  height = try Side.of(try numbers.next())
  white = try White.of(try numbers.next())
  coarse = try u16.of(try numbers.next())
  fine = try u16.of(try numbers.next())
  if fine > coarse { return none }

  polarity = try Polarity.all.get(try Int.of(try numbers.next()))
  strip_rows = try StripRows.of(try numbers.next())
  shape = try parse_shape(edit numbers)
  fog = try parse_fog(edit numbers, Frame { width, height, white })
  Header { limits: Limits { coarse, fine }, polarity, strip_rows, shape, fog }
}

fn parse_shape(edit numbers: Numbers) -> Shape? {
  radius = try Radius.of(try numbers.next())
  var samples = List.filled((2 * radius + 1) * (2 * radius + 1), u16(0))
  for edit sample in samples { sample = try u16.of(try numbers.next()) }
  Shape { radius, samples }
}

// The lists grow only as levels are read, so a short header can't ask for much memory.
fn parse_fog(edit numbers: Numbers, frame: Frame) -> Fog? {
  var levels = List<List<Level>>(), level: Level = 0
  for _ in 0..cell_count(frame.height) {
    var row = List<Level>()
    for _ in 0..cell_count(frame.width) {
      level = try Level.of(i128(level) + leb128.from_zigzag(try numbers.next()))
      row.push(level)
    }

    levels.push(row)
  }

  Fog { frame, levels }
}

// The first position that's in a row or a column.
fn first_position(pixel: Int) -> Int { pixel * subpixels - subpixels / 2 }

// The stars are from left to right, and their centers are in `rows`.
pub fn encode_stars(listed: [Star], rows: Span) -> List<u8> {
  proved require every star in listed { rows.has(star.row()) }

  var out = List<u8>(), x = first_position(0)
  for star in listed {
    put_all([star.x - x, star.y - first_position(rows.start), star.brightness], edit out)
    x = star.x
  }

  out
}

pub fn decode_stars(bytes: [u8], rows: Span, width: Side) -> List<Star> {
  claim if succeeds {
    every star in result { rows.has(star.row()) and 0 <= star.column() < width }
  }

  var numbers = Numbers { bytes }, listed = List<Star>(), x = first_position(0)
  while not numbers.is_finished() {
    x += numbers.next_below(first_position(width) - x)
    y = first_position(rows.start) + numbers.next_below(rows.size() * subpixels)
    brightness =
      Brightness.of(numbers.next() else fail BadPlate.malformed) else fail BadPlate.malformed
    listed.push(Star { x, y, brightness })
  }

  listed
}

fn put_all(numbers: [Int], edit out: List<u8>) {
  for number in numbers { leb128.put(edit out, u64(number)) }
}

type Numbers { bytes: [u8], at: Int = 0 }

fn Numbers.next(edit self) -> u64? { leb128.read(@bytes, edit @at) }
fn Numbers.is_finished(self) -> Bool { @at == @bytes.size }

fn Numbers.next_below(edit self, limit: Int) -> Int {
  number = @next() else fail BadPlate.malformed
  if number >= limit { fail BadPlate.malformed }
  Int(number)
}
