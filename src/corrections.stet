// Stores a strip's areas and corrections, and loses nothing. FORMAT.md gives the layout.
//
// The number of bits in an area's largest code says how its codes are grouped into symbols. On
// empty sky four share a symbol, which is quick, and lets a pixel cost less than a bit.
import cursor
import cpu/simd512
import cursor/low_bits { Writer }
import ./areas { Areas, area_side }
import ./huffman { BadCode, Code }
import ./raster { Side, Span }
import ./shelves { Block, Border, Shelf, area_pixels, from_code, small_size, to_code }

const max_correction = 65535

// Enough for the code of a difference between two corrections.
const max_bits = 18
type Bits = Int where 0 <= it <= max_bits

// A long code's symbol is its top bits. The rest are nearly random, and are stored as they are.
const top_bits = 6

// A predicted area holds each correction's difference from the mean of those above and left of it.
data Kind { bits: Bits, is_fine: Bool, is_predicted: Bool }

fn Kind.symbol(self) -> u8 { u8(4 * @bits + 2 * Int(@is_fine) + Int(@is_predicted)) }

fn Kind.of_symbol(symbol: u8) -> Kind {
  Kind { bits: symbol / 4, is_fine: symbol & 2 != 0, is_predicted: symbol & 1 != 0 }
}

// There's an alphabet for each number of bits and each limit. An area of 0 bits has no symbols, so
// the first two are for kinds: those that follow a coarse area, and those that follow a fine one.
const alphabets = 2 * (max_bits + 1)

fn Kind.alphabet(self) -> Int { 2 * @bits + Int(@is_fine) }

// Empty sky.
const usual = Kind { bits: 2, is_fine: false, is_predicted: false }

table alphabet_size(bits: Bits) -> Size {
  0     => 4 * (max_bits + 1)
  1..=4 => 256
  else  => 1 << top_bits
}

table symbols_per_area(bits: Bits) -> Size {
  0     => 0
  1..=2 => area_pixels / 4
  3..=4 => area_pixels / 2
  else  => area_pixels
}

// The corrections of a shelf, with the row above it and a column of zeros on its left. Areas that
// hang over the plate's edge are filled out with zeros.
type Grid { stride: Size, values: List<i32> }

fn Grid.new(width: Side) -> Grid {
  stride = width.round_up(area_side) + 1
  Grid { stride, values: List.filled(stride * (area_side + 1), i32(0)) }
}

fn Grid.position(self, x: Int, y: Int) -> Int { (y + 1) * @stride + x + 1 }

fn Grid.cells(self, x: Int, y: Int, count: Size) -> edit [i32] {
  start = @position(x, y)
  @values[start..start + count]
}

fn Grid.move_down(edit self) { @values.copy_items(area_side * @stride, 0, @stride) }

inline fn prediction(left: i32, above: i32) -> i32 { (left + above) >> 1 }

// `fill_row` gives the corrections of each row in turn.
pub fn encode(width: Side, rows: Span, limits: Areas, fill_row: fn(Int, edit [i32])) -> List<u8> {
  var shelf = Grid.new(width), draft = Draft {}
  for index, shelf_rows in rows.pieces(area_side) {
    for y in 0..area_side {
      edit row = shelf.cells(0, y, width)
      if y < shelf_rows.size() { fill_row(shelf_rows.start + y, edit row) } else { row.fill(0) }
    }

    draft.add_shelf(shelf, limits.shelves[index])
    shelf.move_down()
  }

  draft.finish()
}

// The symbols wait here until they've all been counted. Each area's kind comes before its others.
type Draft {
  symbols: List<u8> = [],
  counts: List<[Int; 256]> = List.filled(alphabets, [0; 256]),
  raw: Writer = Writer.new(),
  was_fine: Bool = false,
}

simd fn Draft.add_shelf(edit self, shelf: Grid, are_fine: [Bool]) {
  var codes = [u32(0); area_pixels], symbols = [u8(0); area_pixels]
  for index, is_fine in are_fine {
    left = index * area_side
    for y in 0..area_side {
      values = shelf.cells(left, y, area_side)
      for x in 0..area_side { codes[y * area_side + x] = to_code(values[x]) }
    }

    // Prediction only makes grain louder, so it isn't tried on small corrections.
    is_predicted = bits_needed(codes) > 3 and predict_if_smaller(shelf, left, edit codes)
    kind = Kind { bits: bits_needed(codes), is_fine, is_predicted }
    @symbols.push(kind.symbol())
    @counts[Int(@was_fine)][kind.symbol()] += 1
    @was_fine = is_fine

    group(codes, kind.bits, edit symbols, edit @raw)
    used = symbols[..symbols_per_area(kind.bits)]
    @symbols.extend(used)
    edit counts = @counts[kind.alphabet()]
    for symbol in used { counts[symbol] += 1 }
  }
}

inline fn bits_needed(codes: [u32; area_pixels]) -> Bits {
  var all_bits = u32(0)
  for code in codes { all_bits |= code }
  u64(all_bits).bit_width()
}

simd fn predict_if_smaller(shelf: Grid, left: Int, edit codes: [u32; area_pixels]) -> Bool {
  var predicted = [u32(0); area_pixels]
  for y in 0..area_side {
    values = shelf.cells(left - 1, y, area_side + 1)
    above = shelf.cells(left, y - 1, area_side)
    for x in 0..area_side {
      predicted[y * area_side + x] = to_code(values[x + 1] - prediction(values[x], above[x]))
    }
  }

  var saving = 0
  for at in 0..area_pixels { saving += Int(codes[at]) - predicted[at] }
  if saving > 0 { codes = predicted }
  saving > 0
}

inline fn group(
  codes: [u32; area_pixels],
  bits: Bits,
  edit symbols: [u8; area_pixels],
  edit raw: Writer,
) {
  if bits <= 2 {
    for at in 0..16 {
      symbols[at] =
        u8(codes[at] | (codes[at + 16] << 2) | (codes[at + 32] << 4) | (codes[at + 48] << 6))
    }
  } else if bits <= 4 {
    for at in 0..32 { symbols[at] = u8(codes[at] | (codes[at + 32] << 4)) }
  } else {
    raw_bits = max(bits - top_bits, 0)
    for at in 0..area_pixels { symbols[at] = u8(codes[at] >> raw_bits) }
    if raw_bits > 0 {
      for code in codes { raw.put(code, raw_bits) }
    }
  }
}

inline fn ungroup(
  symbols: [u8; area_pixels],
  bits: Bits,
  raw: [u8],
  edit raw_position: Size,
  edit codes: [u32; area_pixels],
) {
  if bits == 0 {
    codes.fill(0)
  } else if bits <= 2 {
    for part in 0..4 {
      for at in 0..16 { codes[16 * part + at] = (u32(symbols[at]) >> (2 * part)) & 3 }
    }
  } else if bits <= 4 {
    for part in 0..2 {
      for at in 0..32 {
        codes[32 * part + at] = (u32(symbols[at]) >> (4 * part)) & 15
      }
    }
  } else {
    raw_bits = max(bits - top_bits, 0)
    for at in 0..area_pixels { codes[at] = u32(symbols[at]) << raw_bits }
    if raw_bits > 0 {
      for first in 0..area_pixels by 4 {
        four = low_bits.peek_at(raw, raw_position)
        for at in 0..4 {
          codes[first + at] |= u32((four >> (at * raw_bits)) & ((1 << raw_bits) - 1))
        }

        raw_position += 4 * raw_bits
      }
    }
  }
}

fn Draft.finish(take self) -> List<u8> {
  var bytes = List<u8>()
  cursor.put_length_prefixed(edit bytes, (take @raw).finish())
  var out = Writer.append_to(bytes), encoders = List<huffman.Encoder>()
  for alphabet, counts in @counts {
    is_used = counts.any(count => count > 0)
    code = Code.for_counts(counts[..if is_used { alphabet_size(alphabet / 2) } else { 0 }])
    out.put(Int(is_used), 1)
    code.write(edit out)
    encoders.push(code.encoder())
  }

  var at = 0, was_fine = false
  while at < @symbols.size {
    kind = Kind.of_symbol(@symbols[at])
    encoders[Int(was_fine)].put(@symbols[at], edit out)
    was_fine = kind.is_fine
    encoder = encoders[kind.alphabet()]
    symbols = @symbols[at + 1..][..symbols_per_area(kind.bits)]
    for pair in 0..symbols.size / 2 {
      encoder.put_pair(symbols[2 * pair], symbols[2 * pair + 1], edit out)
    }

    at += 1 + symbols.size
  }

  out.finish()
}

// Reads a strip's shelves in turn. The positions count bits.
pub type Decoder {
  bytes: List<u8>,
  raw: Span,
  raw_position: Size = 0,
  position: Size,
  decoders: List<huffman.Decoder?>,
  usual_runs: UsualRuns?,
  was_fine: Bool = false,
  is_at_top: Bool = true,
}

// The word for the usual kind after a coarse area, and the code of its symbols.
data UsualRuns { kind: huffman.Word, decoder: huffman.RunDecoder }

fn UsualRuns.of(codes: [Code?]) -> UsualRuns? {
  kind = (try codes[0]).encoder().word(usual.symbol())
  if kind.length == 0 { return none }
  UsualRuns { kind, decoder: (try codes[usual.alphabet()]).decoder().for_runs() }
}

pub fn Decoder.new(take bytes: List<u8>, width: Side, rows: Span) -> Decoder {
  // Every area takes at least a bit, so a short strip can't ask for much memory.
  if width.ceil_div(area_side) * rows.size().ceil_div(area_side) > 8 * bytes.size {
    fail BadCode {}
  }

  var input = cursor.new(bytes)
  raw_size = input.length_prefixed().size
  raw_end = bytes.size - input.rest.size
  var coded = low_bits.reader(input.rest), codes = List<Code?>()
  for alphabet in 0..alphabets {
    is_used = coded.unsigned(1) == 1
    codes.push(if is_used { Code.parse(edit coded, alphabet_size(alphabet / 2)) } else { none })
  }

  position = 8 * raw_end + coded.position
  Decoder {
    bytes,
    raw: Span { start: raw_end - raw_size, end: raw_end },
    position,
    decoders: codes.map(code => code?.decoder()),
    usual_runs: UsualRuns.of(codes),
  }
}

// Reads the next shelf. `previous` is the one before it, and is ignored at the top of the strip.
pub simd fn Decoder.read(edit self, edit shelf: Shelf, previous: read Shelf?) {
  simd512.enable()
  above = if @is_at_top { none } else { previous }
  @is_at_top = false
  shelf.forget_large()
  var area = 0
  while area < shelf.are_fine.size {
    if not @was_fine { area = @read_usual_areas(area, edit shelf) }
    if area < shelf.are_fine.size { @read_area(area, edit shelf, above) }
    area += 1
  }

  if @position > 8 * @bytes.size or @raw_position > 8 * @raw.size() { fail BadCode {} }
}

// Whether only padding is left.
pub fn Decoder.is_used_up(self) -> Bool {
  8 * @bytes.size - @position < 8 and 8 * @raw.size() - @raw_position < 8
}

// Returns the first area from `first` on that's of another kind.
inline fn Decoder.read_usual_areas(edit self, first: Size, edit shelf: Shelf) -> Size {
  runs = @usual_runs else return first
  edit small = shelf.small[first * small_size..shelf.are_fine.size * small_size + 3]
  end = first + runs.decoder.read_groups(runs.kind, @bytes, edit @position, edit small)
  shelf.are_fine[first..end].fill(false)
  end
}

inline fn Decoder.read_symbols(edit self, alphabet: Int, edit symbols: [u8]) {
  if symbols.is_empty() { return }
  decoder = @decoders[alphabet] else fail BadCode {}
  decoder.read_into(@bytes, edit @position, edit symbols)
}

inline fn Decoder.read_area(edit self, area: Size, edit shelf: Shelf, above: read Shelf?) {
  var symbols = [u8(0); area_pixels]
  @read_symbols(Int(@was_fine), edit symbols[..1])
  kind = Kind.of_symbol(symbols[0])
  shelf.are_fine[area] = kind.is_fine
  @was_fine = kind.is_fine

  symbols[0] = 0
  @read_symbols(kind.alphabet(), edit symbols[..symbols_per_area(kind.bits)])
  if kind.bits <= 2 and not kind.is_fine and not kind.is_predicted {
    shelf.small[area * small_size..][..small_size].copy_from(symbols[..small_size])
    return
  }

  var codes = [u32(0); area_pixels], block = [i32(0); area_pixels]
  ungroup(symbols, kind.bits, @bytes[@raw.start..@raw.end], edit @raw_position, edit codes)
  for at in 0..area_pixels { block[at] = from_code(codes[at]) }
  if kind.is_predicted { add_predictions(Border.of(area, shelf, above), edit block) }

  shelf.set_large(area, block)
}

fn add_predictions(border: Border, edit block: Block) {
  var above = border.above
  for y in 0..area_side {
    var left = border.left[y]
    for x in 0..area_side {
      left = block[y * area_side + x] + prediction(left, above[x])
      if not (-max_correction <= left <= max_correction) { fail BadCode {} }
      block[y * area_side + x] = left
      above[x] = left
    }
  }
}
