test "a region is four whole numbers of at most 12 digits" {
  expect Region.read("-2,65,14,2")
    == Region { columns: Span { start: -2, end: 12 }, rows: Span { start: 65, end: 67 } }
  expect Region.read("-0,007,01,1") == Region.read("0,7,1,1")

  nines = "9".repeat(12)
  for text in ["0,0,1,1", "-{nines},-{nines},{nines},{nines}", "{nines},{nines},{nines},{nines}"] {
    expect Region.read(text)?.text() == text
  }
}

test "anything else isn't a region" {
  for text in ["", "1,1,1", "1,1,1,1,1", "1,1,1,1,", "1,1,0,1", "1,1,1,0", "1,1,-1,1", "1,1,1,-1"] {
    expect Region.read(text) is none
  }

  var numbers: List<Text> = ["1", "1", "1", "1"]
  numbers[each(0..4)] =
    each("", "-", "--1", "+1", " 1", "1 ", "1.0", "1e1", "0x1", "1_0", "١", "0000000000001")
  expect Region.read(numbers.join(",")) is none
}

test "a star that's halfway between two pixels belongs to the right or lower one" {
  pixel = Region { columns: Span { start: 2, end: 3 }, rows: Span { start: 5, end: 6 } }
  (right, down) = (each(-9, -8, 7, 8), each(-9, -8, 7, 8))
  expect pixel.has_star(Star { x: 32 + right, y: 80 + down, brightness: 1 })
    == (right is -8 | 7 and down is -8 | 7)
}
