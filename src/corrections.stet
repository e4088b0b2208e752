// Stores a strip's areas and corrections, and loses nothing. FORMAT.md gives the layout.
//
// An area's corrections become 64 codes, which count 0, -1, 1, -2… as 0, 1, 2, 3… The number of
// bits in the largest says how they're grouped into symbols. On empty sky four share a symbol,
// which is quick, and lets a pixel cost less than a bit.
import cursor
import cursor/low_bits { Reader, Writer }
import ./areas { Areas, area_side }
import ./huffman { BadCode, Code }
import ./raster { Side, Span }

const area_pixels = area_side * area_side
const max_correction = 65535

// Enough for the code of a difference between two corrections.
const max_bits = 18
type Bits = Int where 0 <= it <= max_bits

// A long code's symbol is its top bits. The rest are nearly random, and are stored as they are.
const top_bits = 6

// A predicted area holds each correction's difference from the mean of those above and left of it.
data Kind { bits: Bits, is_fine: Bool, is_predicted: Bool }

fn Kind.symbol(self) -> u8 { u8(4 * @bits + 2 * Int(@is_fine) + Int(@is_predicted)) }

fn Kind.of_symbol(symbol: u8) -> Kind {
  Kind { bits: symbol / 4, is_fine: symbol & 2 != 0, is_predicted: symbol & 1 != 0 }
}

// There's an alphabet for each number of bits and each limit. An area of 0 bits has no symbols, so
// the first two are for kinds: those that follow a coarse area, and those that follow a fine one.
const alphabets = 2 * (max_bits + 1)

fn Kind.alphabet(self) -> Int { 2 * @bits + Int(@is_fine) }

table alphabet_size(bits: Bits) -> Size {
  0     => 4 * (max_bits + 1)
  1..=4 => 256
  else  => 1 << top_bits
}

table symbols_per_area(bits: Bits) -> Size {
  0     => 0
  1..=2 => area_pixels / 4
  3..=4 => area_pixels / 2
  else  => area_pixels
}

// The corrections of a shelf, with the row above it and a column of zeros on its left. Areas that
// hang over the plate's edge are filled out with zeros.
type Shelf { stride: Size, values: List<i32> }

fn Shelf.new(width: Side) -> Shelf {
  stride = width.round_up(area_side) + 1
  Shelf { stride, values: List.filled(stride * (area_side + 1), i32(0)) }
}

fn Shelf.position(self, x: Int, y: Int) -> Int { (y + 1) * @stride + x + 1 }

fn Shelf.cells(self, x: Int, y: Int, count: Size) -> edit [i32] {
  start = @position(x, y)
  @values[start..start + count]
}

fn Shelf.move_down(edit self) { @values.copy_items(area_side * @stride, 0, @stride) }

inline fn prediction(left: i32, above: i32) -> i32 { (left + above) >> 1 }

inline fn to_code(value: i32) -> u32 {
  claim from_code(result) == value by bits

  (u32.wrap(value) <<% 1) ^ u32.wrap(value >> 31)
}

inline fn from_code(code: u32) -> i32 { i32(code >> 1) ^ -i32(code & 1) }

// `fill_row` gives the corrections of each row in turn.
pub fn encode(width: Side, rows: Span, limits: Areas, fill_row: fn(Int, edit [i32])) -> List<u8> {
  var shelf = Shelf.new(width), draft = Draft {}
  for index, shelf_rows in rows.pieces(area_side) {
    for y in 0..area_side {
      edit row = shelf.cells(0, y, width)
      if y < shelf_rows.size() { fill_row(shelf_rows.start + y, edit row) } else { row.fill(0) }
    }

    draft.add_shelf(shelf, limits.shelves[index])
    shelf.move_down()
  }

  draft.finish()
}

// The symbols wait here until they've all been counted. Each area's kind comes before its others.
type Draft {
  symbols: List<u8> = [],
  counts: List<[Int; 256]> = List.filled(alphabets, [0; 256]),
  raw: Writer = Writer.new(),
  was_fine: Bool = false,
}

simd fn Draft.add_shelf(edit self, shelf: Shelf, are_fine: [Bool]) {
  var codes = [u32(0); area_pixels], symbols = [u8(0); area_pixels]
  for index, is_fine in are_fine {
    left = index * area_side
    for y in 0..area_side {
      values = shelf.cells(left, y, area_side)
      for x in 0..area_side { codes[y * area_side + x] = to_code(values[x]) }
    }

    // Prediction only makes grain louder, so it isn't tried on small corrections.
    is_predicted = bits_needed(codes) > 3 and predict_if_smaller(shelf, left, edit codes)
    kind = Kind { bits: bits_needed(codes), is_fine, is_predicted }
    @symbols.push(kind.symbol())
    @counts[Int(@was_fine)][kind.symbol()] += 1
    @was_fine = is_fine

    group(codes, kind.bits, edit symbols, edit @raw)
    used = symbols[..symbols_per_area(kind.bits)]
    @symbols.extend(used)
    edit counts = @counts[kind.alphabet()]
    for symbol in used { counts[symbol] += 1 }
  }
}

inline fn bits_needed(codes: [u32; area_pixels]) -> Bits {
  var all_bits = u32(0)
  for code in codes { all_bits |= code }
  u64(all_bits).bit_width()
}

simd fn predict_if_smaller(shelf: Shelf, left: Int, edit codes: [u32; area_pixels]) -> Bool {
  var predicted = [u32(0); area_pixels]
  for y in 0..area_side {
    values = shelf.cells(left - 1, y, area_side + 1)
    above = shelf.cells(left, y - 1, area_side)
    for x in 0..area_side {
      predicted[y * area_side + x] = to_code(values[x + 1] - prediction(values[x], above[x]))
    }
  }

  var saving = 0
  for at in 0..area_pixels { saving += Int(codes[at]) - predicted[at] }
  if saving > 0 { codes = predicted }
  saving > 0
}

inline fn group(
  codes: [u32; area_pixels],
  bits: Bits,
  edit symbols: [u8; area_pixels],
  edit raw: Writer,
) {
  if bits <= 2 {
    for at in 0..16 {
      symbols[at] =
        u8(codes[at] | (codes[at + 16] << 2) | (codes[at + 32] << 4) | (codes[at + 48] << 6))
    }
  } else if bits <= 4 {
    for at in 0..32 { symbols[at] = u8(codes[at] | (codes[at + 32] << 4)) }
  } else {
    raw_bits = max(bits - top_bits, 0)
    for at in 0..area_pixels { symbols[at] = u8(codes[at] >> raw_bits) }
    if raw_bits > 0 {
      for code in codes { raw.put(code, raw_bits) }
    }
  }
}

inline fn ungroup(
  symbols: [u8; area_pixels],
  bits: Bits,
  edit raw: Reader,
  edit codes: [u32; area_pixels],
) {
  if bits == 0 {
    codes.fill(0)
  } else if bits <= 2 {
    for part in 0..4 {
      for at in 0..16 { codes[16 * part + at] = (u32(symbols[at]) >> (2 * part)) & 3 }
    }
  } else if bits <= 4 {
    for part in 0..2 {
      for at in 0..32 {
        codes[32 * part + at] = (u32(symbols[at]) >> (4 * part)) & 15
      }
    }
  } else {
    raw_bits = max(bits - top_bits, 0)
    for at in 0..area_pixels { codes[at] = u32(symbols[at]) << raw_bits }
    if raw_bits > 0 {
      for edit code in codes { code |= u32(raw.unsigned(raw_bits)) }
    }
  }
}

fn Draft.finish(take self) -> List<u8> {
  var bytes = List<u8>()
  cursor.put_length_prefixed(edit bytes, (take @raw).finish())
  var out = Writer.append_to(bytes), encoders = List<huffman.Encoder>()
  for alphabet, counts in @counts {
    is_used = counts.any(count => count > 0)
    code = Code.for_counts(counts[..if is_used { alphabet_size(alphabet / 2) } else { 0 }])
    out.put(Int(is_used), 1)
    code.write(edit out)
    encoders.push(code.encoder())
  }

  var at = 0, was_fine = false
  while at < @symbols.size {
    kind = Kind.of_symbol(@symbols[at])
    encoders[Int(was_fine)].put(@symbols[at], edit out)
    was_fine = kind.is_fine
    encoder = encoders[kind.alphabet()]
    symbols = @symbols[at + 1..][..symbols_per_area(kind.bits)]
    for pair in 0..symbols.size / 2 {
      encoder.put_pair(symbols[2 * pair], symbols[2 * pair + 1], edit out)
    }

    at += 1 + symbols.size
  }

  out.finish()
}

// Passes `use_row` each row's number, its shelf of areas and its corrections.
pub fn decode(bytes: [u8], width: Side, rows: Span, use_row: fn(Int, [Bool], [i32])) -> Areas {
  var source = Source.new(bytes), shelf = Shelf.new(width), limits = Areas.all_coarse(width, rows)
  for index, shelf_rows in rows.pieces(area_side) {
    source.read_shelf(edit shelf, edit limits.shelves[index])
    for y in 0..shelf_rows.size() {
      use_row(shelf_rows.start + y, limits.shelves[index], shelf.cells(0, y, width))
    }

    shelf.move_down()
  }

  if source.coded.remaining() >= 8 or source.raw.remaining() >= 8 { fail BadCode {} }
  limits
}

type Source { raw: Reader, coded: Reader, decoders: List<huffman.Decoder>, was_fine: Bool = false }

fn Source.new(bytes: [u8]) -> Source {
  var input = cursor.new(bytes)
  raw = low_bits.reader(input.length_prefixed())
  var coded = low_bits.reader(input.rest), decoders = List<huffman.Decoder>()
  for alphabet in 0..alphabets {
    size = if coded.unsigned(1) == 1 { alphabet_size(alphabet / 2) } else { 0 }
    decoders.push(Code.parse(edit coded, size).decoder())
  }

  Source { raw, coded, decoders }
}

simd fn Source.read_shelf(edit self, edit shelf: Shelf, edit are_fine: [Bool]) {
  var codes = [u32(0); area_pixels], symbols = [u8(0); area_pixels]
  for index in 0..are_fine.size {
    @decoders[Int(@was_fine)].read_into(edit @coded, edit symbols[..1])
    kind = Kind.of_symbol(symbols[0])
    are_fine[index] = kind.is_fine
    @was_fine = kind.is_fine

    decoder = @decoders[kind.alphabet()]
    for at in 0..symbols_per_area(kind.bits) by 4 {
      decoder.read_into(edit @coded, edit symbols[at..at + 4])
    }

    ungroup(symbols, kind.bits, edit @raw, edit codes)
    left = index * area_side
    for y in 0..area_side {
      edit values = shelf.cells(left, y, area_side)
      for x in 0..area_side { values[x] = from_code(codes[y * area_side + x]) }
    }

    if kind.is_predicted { add_predictions(edit shelf, left) }
  }
}

fn add_predictions(edit shelf: Shelf, left: Int) {
  for y in 0..area_side {
    start = shelf.position(left, y)
    for at in start..start + area_side {
      shelf.values[at] += prediction(shelf.values[at - 1], shelf.values[at - shelf.stride])
      if shelf.values[at].abs() > max_correction { fail BadCode {} }
    }
  }
}
