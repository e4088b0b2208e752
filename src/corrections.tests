import random
import ./areas { Areas }

// The corrections of a shelf, with the row above it and a column of zeros on its left. Areas that
// hang over the plate's edge are filled out with zeros.
type Grid { stride: Size, values: List<i32> }

fn Grid.new(width: Side) -> Grid {
  stride = width.round_up(area_side) + 1
  Grid { stride, values: List.filled(stride * (area_side + 1), i32(0)) }
}

fn Grid.position(self, x: Int, y: Int) -> Int { (y + 1) * @stride + x + 1 }

fn Grid.cells(self, x: Int, y: Int, count: Size) -> edit [i32] {
  start = @position(x, y)
  @values[start..start + count]
}

fn Grid.move_down(edit self) { @values.copy_items(area_side * @stride, 0, @stride) }

// `fill_row` gives the corrections of each row in turn.
pub fn plain_encode(
  width: Side,
  rows: Span,
  limits: Areas,
  fill_row: fn(Int, edit [i32]),
) -> List<u8> {
  var shelf = Grid.new(width), draft = PlainDraft {}
  for index, shelf_rows in rows.pieces(area_side) {
    for y in 0..area_side {
      edit row = shelf.cells(0, y, width)
      if y < shelf_rows.size() { fill_row(shelf_rows.start + y, edit row) } else { row.fill(0) }
    }

    draft.add_shelf(shelf, limits.shelves[index])
    shelf.move_down()
  }

  draft.finish()
}

// The symbols wait here until they've all been counted. Each area's kind comes before its others.
type PlainDraft {
  symbols: List<u8> = [],
  counts: List<[Int; 256]> = List.filled(alphabets, [0; 256]),
  raw: Writer = Writer.new(),
  was_fine: Bool = false,
}

fn PlainDraft.add_shelf(edit self, shelf: Grid, are_fine: [Bool]) {
  var codes = [u32(0); area_pixels], symbols = [u8(0); area_pixels]
  for index, is_fine in are_fine {
    left = index * area_side
    for y in 0..area_side {
      values = shelf.cells(left, y, area_side)
      for x in 0..area_side { codes[y * area_side + x] = to_code(values[x]) }
    }

    // Prediction only makes grain louder, so it isn't tried on small corrections.
    is_predicted = bits_needed(codes) > 3 and plain_predict(shelf, left, edit codes)
    kind = Kind { bits: bits_needed(codes), is_fine, is_predicted }
    @symbols.push(kind.symbol())
    @counts[Int(@was_fine)][kind.symbol()] += 1
    @was_fine = is_fine

    group(codes, kind.bits, edit symbols, edit @raw)
    used = symbols[..symbols_per_area(kind.bits)]
    @symbols.extend(used)
    edit counts = @counts[kind.alphabet()]
    for symbol in used { counts[symbol] += 1 }
  }
}

fn plain_predict(shelf: Grid, left: Int, edit codes: [u32; area_pixels]) -> Bool {
  var predicted = [u32(0); area_pixels]
  for y in 0..area_side {
    values = shelf.cells(left - 1, y, area_side + 1)
    above = shelf.cells(left, y - 1, area_side)
    for x in 0..area_side {
      predicted[y * area_side + x] = to_code(values[x + 1] - prediction(values[x], above[x]))
    }
  }

  var saving = 0
  for at in 0..area_pixels { saving += Int(codes[at]) - predicted[at] }
  if saving > 0 { codes = predicted }
  saving > 0
}

fn PlainDraft.finish(take self) -> List<u8> {
  var bytes = List<u8>()
  cursor.put_length_prefixed(edit bytes, (take @raw).finish())
  var out = Writer.append_to(bytes), encoders = List<huffman.Encoder>()
  for alphabet, counts in @counts {
    is_used = counts.any(count => count > 0)
    code = Code.for_counts(counts[..if is_used { alphabet_size(alphabet / 2) } else { 0 }])
    out.put(Int(is_used), 1)
    code.write(edit out)
    encoders.push(code.encoder())
  }

  var at = 0, was_fine = false
  while at < @symbols.size {
    kind = Kind.of_symbol(@symbols[at])
    put_word(encoders[Int(was_fine)], @symbols[at], edit out)
    was_fine = kind.is_fine
    symbols = @symbols[at + 1..][..symbols_per_area(kind.bits)]
    for symbol in symbols { put_word(encoders[kind.alphabet()], symbol, edit out) }
    at += 1 + symbols.size
  }

  out.finish()
}

fn put_word(encoder: huffman.Encoder, symbol: u8, edit out: Writer) {
  out.put(encoder.word(symbol).bits, encoder.word(symbol).length)
}

// Each strip is encoded twice by one encoder, and has to match the plain encoding both times.
fn encoded(rows: [List<i32>], limits: Areas) -> List<u8> {
  width = rows[0].size
  span = Span { start: 16, end: 16 + rows.size }
  expected = plain_encode(width, span, limits, (y, edit row) => row.copy_from(rows[y - 16]))
  var encoder = Encoder.new(), previous: Shelf? = none
  for _ in 0..2 {
    for index, are_fine in limits.shelves {
      shelf = shelf_of(rows[8 * index..].first_items(8), are_fine)
      encoder.add(shelf, previous)
      previous = shelf
    }

    expect encoder.finish() == expected
  }

  expected
}

fn shelf_of(rows: [List<i32>], are_fine: [Bool]) -> Shelf {
  var shelf = Shelf.new(rows[0].size)
  shelf.are_fine.copy_from(are_fine)
  for area, is_fine in are_fine {
    var block = [i32(0); 64]
    for at in 0..64 { block[at] = rows.get(at / 8)?.get(8 * area + at % 8) else 0 }
    if is_fine or block.any(correction => to_code(correction) > 3) {
      shelf.set_large(area, block)
    } else {
      for at in 0..64 {
        shelf.small[16 * area + at % 16] |= u8(to_code(block[at]) << (2 * (at / 16)))
      }
    }
  }

  shelf
}

// Passes `use_row` each row's number and its corrections.
fn decode(bytes: [u8], width: Side, rows: Span, use_row: fn(Int, [i32])) -> Areas {
  var decoder = Decoder.new(bytes, width, rows), limits = Areas { top: rows.start, shelves: [] }
  var shelf = Shelf.new(width)
  for shelf_rows in rows.pieces(8) {
    decoder.read(edit shelf, copy shelf)
    limits.shelves.push(shelf.are_fine)
    for y in 0..shelf_rows.size() {
      row = List.filled_by(width, x => shelf.correction(x / 8, 8 * y + x % 8))
      use_row(shelf_rows.start + y, row)
    }
  }

  if not decoder.is_used_up() { fail BadCode {} }
  limits
}

fn all_coarse(width: Side, height: Side) -> Areas {
  Areas.all_coarse(width, Span { start: 16, end: 16 + height })
}

test "corrections of every size read back, with their areas" (seed: Int) {
  var rng = random.new(seed)
  (width, height) = (rng.between(1, 30), rng.between(1, 20))
  var limits = all_coarse(width, height)
  for edit shelf in limits.shelves {
    for edit is_fine in shelf { is_fine = rng.chance(0.3) }
  }

  for bits in 0..=19 {
    slope = rng.below(2) * rng.between(-900, 900)
    rows = List.filled_by(height, y => List.filled_by(width, x => {
      i32((slope * (x + y) + rng.below(1 << bits) - (1 << bits) / 2).clamp(-65535, 65535))
    }))

    var decoded = List<List<i32>>()
    span = Span { start: 16, end: 16 + height }
    expect decode(encoded(rows, limits), width, span, (_, row) => decoded.push(row)) == limits
    expect decoded == rows
  }
}

test "the greatest jump inside a predicted area reads back" {
  rows = List.filled_by(
    8,
    y => List.filled_by(8, x => i32(if x == 4 and y == 4 { -65535 } else { 65535 })),
  )
  _ = decode(encoded(rows, all_coarse(8, 8)), 8, Span { start: 0, end: 8 }, (y, row) => {
    expect row == rows[y]
  })
}

test "a predicted correction that no pixel could need is refused" {
  rows = List.filled(8, List.filled(8, i32(each(65536, -65536))))
  expect decode(
    encoded(rows, all_coarse(8, 8)),
    8,
    Span { start: 0, end: 8 },
    (_, _) => {},
  ) fails BadCode {}
}

test "empty sky takes less than a bit for each pixel, and a smooth slope less than two" {
  var rng = random.new(1)
  sky = List.filled_by(
    128,
    _ => List.filled_by(256, _ => i32((rng.normal() / 3.0).round().to_int_clamped(-9, 9))),
  )
  slope = List.filled_by(128, y => List.filled_by(256, x => i32(5000 + x + y)))
  expect 8 * encoded(sky, all_coarse(256, 128)).size < 128 * 256 * 8 / 10
  expect 8 * encoded(slope, all_coarse(256, 128)).size < 128 * 256 * 2
}

test "bytes that are cut short or left over are refused" {
  bytes =
    encoded(List.filled_by(9, y => List.filled_by(9, x => i32(x * x * y * y))), all_coarse(9, 9))
  for size in 0..bytes.size + 2 {
    is_refused = {
      _ = decode((bytes + [0])[..size], 9, Span { start: 0, end: 9 }, (_, _) => {})
      false
    } catch _ {
      true
    }

    expect is_refused == (size != bytes.size)
  }
}

// Where nearly all codes are 0, the others get words too long to be joined in eights.
test "long runs of empty sky read back, with bursts of rare codes" (seed: Int) {
  var rng = random.new(seed)
  (width, height) = (rng.between(1, 900), rng.between(1, 24))
  var limits = all_coarse(width, height)
  for edit shelf in limits.shelves {
    for edit is_fine in shelf { is_fine = rng.chance(0.02) }
  }

  spreads = List.filled_by(width.ceil_div(8), _ => if rng.chance(0.1) { 2.0 } else { 0.33 })
  rows = List.filled_by(height, _ => {
    List.filled_by(width, x => i32((rng.normal() * spreads[x / 8]).round().to_int_clamped(-2, 1)))
  })

  var decoded = List<List<i32>>()
  span = Span { start: 16, end: 16 + height }
  expect decode(encoded(rows, limits), width, span, (_, row) => decoded.push(row)) == limits
  expect decoded == rows
}
