import ./bands { Band, draw_star }
import ./raster { Frame }
import ./skies { Sky, Spot }

const usual = Stamps.of(Shape.round(3.5))

test "a star is drawn where it is, to a hundredth of its brightness" (
  x: u8,
  y: u8,
  polarity: Polarity,
) {
  empty = Sky { width: 17, height: 17, grain: 0.0, is_negative: polarity is :negative }
  expected =
    Sky { ..empty, spots: [Spot { x: F64(x) / 16.0, y: F64(y) / 16.0, height: 10000.0 }] }.scan()
  var band = empty.scan()
  draw_star(usual, Star { x, y, brightness: 10000 }, polarity, edit band)
  for at, pixel in band.pixels { expect (Int(pixel) - expected.pixels[at]).abs() <= 100 }
}

test "a band gets just its part of a star, which stops at white" {
  frame = Frame { width: 20, height: 30, white: 255 }
  star = Star { x: 163, y: 151, brightness: 5000 }
  rows = frame.rows().piece(each(0..6), 5)
  var whole = Band.blank(frame, frame.rows()), part = Band.blank(frame, rows)
  draw_star(usual, star, :positive, edit whole)
  draw_star(usual, star, :positive, edit part)
  expect whole.pixels.max() == 255
  expect part.pixels == whole.pixels[rows.start * 20..rows.end * 20]
}
