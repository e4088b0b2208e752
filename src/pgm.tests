fn header(width: Side, height: Side, white: White, size: Size) -> Header {
  Header { frame: Frame { width, height, white }, size }
}

test "a header may have comments and any spacing" {
  expect parse_header("P5 3 2 255 ") == header(3, 2, 255, 11)
  expect parse_header("P5\r\n# plate 7\r\n3\t2#x\n65535\n") == header(3, 2, 65535, 27)
}

test "pixels that look like spaces or comments aren't part of the header" {
  expect parse_header("P5 3 1 255\n\n# ").size == 11
}

test "a bad header is refused" {
  expect parse_header(each("", "P2 1 1 255 ", "P6 1 1 255 ")) fails :not_pgm
  expect parse_header(each("P5", "P5 1 1 255", "P5 # note")) fails :cut_short
  for text in [
    "P51 1 9 ",
    "P5 0 1 9 ",
    "P5 1 -1 9 ",
    "P5 1 1 0 ",
    "P5 1 1 65536 ",
    "P5 2147483648 1 9 ",
    "P5 1 99999999999999999999 9 ",
  ] {
    expect parse_header(text) fails :bad_header
  }
}

test "a header reads back" (frame: Frame) {
  text = header_text(frame)
  expect parse_header(text) == Header { frame, size: text.size }
}

// Reads pixels as a window does, from the end of the room that they'll fill.
fn widened(bytes: [u8], white: White) -> List<u16> {
  var room = List.filled(if white < 256 { bytes.size } else { 0 }, u8(0))
  room.extend(bytes)
  widen(white, edit room)
  List.filled_by(room.size / 2, at => room.load_be16(2 * at))
}

test "pixels read back" (levels: List<u16>, white: White, repeats: u8) {
  palette = levels.map(level => min(level, white)) + [white]
  pixels = List.filled_by(palette.size + 5 * Int(repeats), at => palette[at % palette.size])
  var bytes = List.filled(pixels.size * pixel_size(white), u8(0))
  encode(pixels, white, edit bytes)
  expect widened(bytes, white) == pixels
}

test "the high byte comes first, and no pixel may be above white" {
  expect widened([1, 2], 258) == [258]
  expect widened([1, 3], 258) fails :too_bright
  expect widened([9, 10], 9) fails :too_bright
}
