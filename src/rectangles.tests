// The plain way to get a region: look through all that the whole plate gives.
import random
import server/scenarios { read_file_bytes }
import ./pgm

pub data Rectangle { left: Int, top: Int, width: Int, height: Int }

pub fn Rectangle.random(edit rng: random.Rng) -> Rectangle {
  longest = if rng.chance(0.5) { 12 } else { 160 }
  Rectangle {
    left: rng.between(-15, 60),
    top: rng.between(-15, 100),
    width: rng.between(1, longest),
    height: rng.between(1, longest),
  }
}

pub fn Rectangle.numbers(self) -> Text { "{@left},{@top},{@width},{@height}" }

fn Rectangle.has(self, x: F64, y: F64) -> Bool {
  F64(@left) <= x + 0.5 < F64(@left + @width) and F64(@top) <= y + 0.5 < F64(@top + @height)
}

pub data Cropped { rectangle: Rectangle, pixels: List<u8>, file: List<u8> }

pub fn Rectangle.crop(self, name: Str) -> Cropped? {
  whole = read_file_bytes(name) else []
  header = pgm.parse_header(whole) catch _ { panic("the whole plate was written") }
  frame = header.frame
  var places = List<(Int, Int)>(), pixels = List<u8>()
  for at, pixel in whole[header.size..].chunks(if frame.white > 255 { 2 } else { 1 }).list() {
    (x, y) = (at % frame.width, at / frame.width)
    if not @has(F64(x), F64(y)) { continue }
    places.push((x, y))
    pixels.extend(pixel)
  }

  ((left, top), (right, bottom)) = (try places.first(), try places.last())
  rectangle = Rectangle { left, top, width: right - left + 1, height: bottom - top + 1 }
  text = "P5\n# origin {left} {top}\n{rectangle.width} {rectangle.height}\n{frame.white}\n"
  Cropped { rectangle, pixels, file: concat([text, pixels]) }
}

pub fn Rectangle.star_lines(self, whole: Str) -> List<Text> {
  whole.lines()[1..].filter_map(line => {
    numbers = line.split(',').map(number => number.to_float() else panic("it's a number"))
    if @has(numbers[0], numbers[1]) { "{line}\n" } else { none }
  })
}
