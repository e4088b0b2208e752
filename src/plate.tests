import ./raster

fn sample_header() -> Header {
  Header {
    limits: Limits { coarse: 300, fine: 20 },
    polarity: :negative,
    strip_rows: 64,
    shape: Shape.round(1.5),
    fog: Fog {
      frame: Frame { width: 130, height: 128, white: 65535 },
      levels: [[0, fog.max_level], [77, 5]],
    },
  }
}

test "a header reads back, and only if it's whole" {
  bytes = sample_header().encode()
  expect Header.decode(bytes) == sample_header()
  expect Header.decode(bytes + [0]) fails :malformed
  for size in 0..bytes.size { expect Header.decode(bytes[..size]) fails :malformed }
}

test "a header can't claim a huge plate without the fog for it" {
  var header = sample_header()
  header.fog.frame = Frame { width: raster.max_side, height: raster.max_side, white: 9 }
  expect Header.decode(header.encode()) fails :malformed
}

test "stars read back" (places: List<(u8, u8, Brightness)>) {
  rows = Span { start: 32, end: 48 }
  listed =
    places.sorted().map(((x, y, brightness)) => Star { x: Int(x) - 8, y: Int(y) + 504, brightness })
  expect decode_stars(encode_stars(listed, rows), rows, 16) == listed
}

test "a star outside its strip or without light is refused" {
  rows = Span { start: 2, end: 3 }
  expect decode_stars([15, 15, 1], rows, 1) == [Star { x: 7, y: 39, brightness: 1 }]
  expect decode_stars([16, 15, 1], rows, 1) fails :malformed
  expect decode_stars([15, 16, 1], rows, 1) fails :malformed
  expect decode_stars([15, 15, 0], rows, 1) fails :malformed
}
