// Stores a strip's areas and corrections, and loses nothing. FORMAT.md gives the layout.
//
// The number of bits in an area's largest code says how its codes are grouped into symbols. On
// empty sky four share a symbol, which is quick, and lets a pixel cost less than a bit.
import cursor
import masks
import cpu/simd512
import cursor/low_bits { Writer }
import ./areas { area_side }
import ./huffman { BadCode, Code }
import ./raster { Side, Span }
import ./shelves { Block, Border, Shelf, area_pixels, from_code, small_size, tile_size, to_code }
import ./tiles { areas_per_tile }

const max_correction = 65535

// Enough for the code of a difference between two corrections.
const max_bits = 18
type Bits = Int where 0 <= it <= max_bits

// A long code's symbol is its top bits. The rest are nearly random, and are stored as they are.
const top_bits = 6

// A predicted area holds each correction's difference from the mean of those above and left of it.
data Kind { bits: Bits, is_fine: Bool, is_predicted: Bool }

fn Kind.symbol(self) -> u8 {
  claim Kind.of_symbol(result) == self

  u8(4 * @bits + 2 * Int(@is_fine) + Int(@is_predicted))
}

fn Kind.of_symbol(symbol: u8) -> Kind {
  Kind { bits: symbol / 4, is_fine: symbol & 2 != 0, is_predicted: symbol & 1 != 0 }
}

// There's an alphabet for each number of bits and each limit. An area of 0 bits has no symbols, so
// the first two are for kinds: those that follow a coarse area, and those that follow a fine one.
const alphabets = 2 * (max_bits + 1)

fn Kind.alphabet(self) -> Int { 2 * @bits + Int(@is_fine) }

// Empty sky.
const usual = Kind { bits: 2, is_fine: false, is_predicted: false }

table alphabet_size(bits: Bits) -> Size {
  0     => 4 * (max_bits + 1)
  1..=4 => 256
  else  => 1 << top_bits
}

table symbols_per_area(bits: Bits) -> Size {
  0     => 0
  1..=2 => area_pixels / 4
  3..=4 => area_pixels / 2
  else  => area_pixels
}

inline fn prediction(left: i32, above: i32) -> i32 { (left + above) >> 1 }

// Takes a strip's shelves in turn. The symbols wait here until they've all been counted.
//
// Runs of usual areas that follow a coarse one are most of a plate, and are kept apart to be coded
// in bulk. `runs` has the length of the run before each other area, whose kind and symbols are in
// `others`.
pub type Encoder {
  usual: List<u8> = [],
  others: List<u8> = [],
  runs: List<Size> = [],
  run: Size = 0,
  counts: List<[Int; 256]> = List.filled(alphabets, [0; 256]),
  raw: Writer = Writer.new(),
  was_fine: Bool = false,
  is_at_top: Bool = true,
}

pub fn Encoder.new() -> Encoder { Encoder {} }

// `previous` is the shelf before this one, and is ignored at the top of the strip.
pub simd fn Encoder.add(edit self, shelf: Shelf, previous: read Shelf?) {
  simd512.enable()
  above = if @is_at_top { none } else { previous }
  @is_at_top = false
  var area = 0
  while area < shelf.are_fine.size {
    if not @was_fine {
      end = end_of_usual(shelf, area)
      @usual.extend(shelf.small[area * small_size..end * small_size])
      @run += end - area
      area = end
    }

    if area < shelf.are_fine.size { @add_other(area, shelf, above) }
    area += 1
  }
}

// An area is usual if its small bytes have a code of 2 or 3. A large area's are all 0.
inline fn end_of_usual(shelf: Shelf, first: Size) -> Size {
  var area = first
  while area < shelf.are_fine.size {
    bytes = shelf.small[area * small_size..][..tile_size]
    has_high_bit = masks.bitmask_x64(at => bytes[at] & 0b1010_1010 != 0)

    // The lowest bit that's set is at the top of the first 16 that are all 0.
    empty = (has_high_bit -% 0x0001_0001_0001_0001) & ~has_high_bit & 0x8000_8000_8000_8000
    if empty != 0 {
      return min(area + empty.trailing_zeros() / small_size, shelf.are_fine.size)
    }

    area += areas_per_tile
  }

  shelf.are_fine.size
}

inline fn Encoder.add_other(edit self, area: Size, shelf: Shelf, above: read Shelf?) {
  var symbols = [u8(0); area_pixels], kind = usual
  if shelf.slots[area] == 0 {
    small = shelf.small[area * small_size..][..small_size]
    for at in 0..small_size { symbols[at] = small[at] }
    all_bits = small.load_le64(0) | small.load_le64(8)
    kind.bits = Int(all_bits != 0) + Int(all_bits & 0xaaaa_aaaa_aaaa_aaaa != 0)
  } else {
    block = shelf.large[shelf.slots[area] - 1]
    var codes = [u32(0); area_pixels]
    for at in 0..area_pixels { codes[at] = to_code(block[at]) }

    // Prediction only makes grain louder, so it isn't tried on small corrections.
    is_predicted = bits_needed(codes) > 3
      and predict_if_smaller(block, Border.of(area, shelf, above), edit codes)
    kind = Kind { bits: bits_needed(codes), is_fine: shelf.are_fine[area], is_predicted }
    group(codes, kind.bits, edit symbols, edit @raw)
  }

  @runs.push(replace(edit @run, 0))
  @others.push(kind.symbol())
  @counts[Int(@was_fine)][kind.symbol()] += 1
  @was_fine = kind.is_fine

  used = symbols[..symbols_per_area(kind.bits)]
  @others.extend(used)
  edit counts = @counts[kind.alphabet()]
  for symbol in used { counts[symbol] += 1 }
}

inline fn bits_needed(codes: [u32; area_pixels]) -> Bits {
  var all_bits = u32(0)
  for code in codes { all_bits |= code }
  u64(all_bits).bit_width()
}

inline fn predict_if_smaller(block: Block, border: Border, edit codes: [u32; area_pixels]) -> Bool {
  var lefts = [i32(0); area_pixels], aboves = [i32(0); area_pixels]
  for at in 0..area_pixels {
    lefts[at] = if at % area_side == 0 { border.left[at / area_side] } else { block[at - 1] }
  }

  for at in 0..area_pixels {
    aboves[at] = if at < area_side { border.above[at] } else { block[at - area_side] }
  }

  var predicted = [u32(0); area_pixels], saving = i32(0)
  for at in 0..area_pixels {
    predicted[at] = to_code(block[at] - prediction(lefts[at], aboves[at]))
  }

  for at in 0..area_pixels { saving += i32(codes[at]) - i32(predicted[at]) }
  if saving > 0 { codes = predicted }
  saving > 0
}

inline fn group(
  codes: [u32; area_pixels],
  bits: Bits,
  edit symbols: [u8; area_pixels],
  edit raw: Writer,
) {
  if bits <= 2 {
    for at in 0..16 {
      symbols[at] =
        u8(codes[at] | (codes[at + 16] << 2) | (codes[at + 32] << 4) | (codes[at + 48] << 6))
    }
  } else if bits <= 4 {
    for at in 0..32 { symbols[at] = u8(codes[at] | (codes[at + 32] << 4)) }
  } else {
    raw_bits = max(bits - top_bits, 0)
    for at in 0..area_pixels { symbols[at] = u8(codes[at] >> raw_bits) }
    if raw_bits > 0 {
      mask = (1 << raw_bits) - 1
      for at in 0..area_pixels by 2 {
        raw.put((codes[at] & mask) | ((codes[at + 1] & mask) << raw_bits), 2 * raw_bits)
      }
    }
  }
}

inline fn ungroup(
  symbols: [u8; area_pixels],
  bits: Bits,
  raw: [u8],
  edit raw_position: Size,
  edit codes: [u32; area_pixels],
) {
  if bits == 0 {
    codes.fill(0)
  } else if bits <= 2 {
    for part in 0..4 {
      for at in 0..16 { codes[16 * part + at] = (u32(symbols[at]) >> (2 * part)) & 3 }
    }
  } else if bits <= 4 {
    for part in 0..2 {
      for at in 0..32 {
        codes[32 * part + at] = (u32(symbols[at]) >> (4 * part)) & 15
      }
    }
  } else {
    raw_bits = max(bits - top_bits, 0)
    for at in 0..area_pixels { codes[at] = u32(symbols[at]) << raw_bits }
    if raw_bits > 0 {
      for first in 0..area_pixels by 4 {
        four = low_bits.peek_at(raw, raw_position)
        for at in 0..4 {
          codes[first + at] |= u32((four >> (at * raw_bits)) & ((1 << raw_bits) - 1))
        }

        raw_position += 4 * raw_bits
      }
    }
  }
}

// Returns the strip's bytes, and starts another strip.
pub simd fn Encoder.finish(edit self) -> List<u8> {
  simd512.enable()
  huffman.count(@usual, edit @counts[usual.alphabet()])
  @counts[0][usual.symbol()] += @usual.size / small_size
  var bytes = List<u8>()
  cursor.put_length_prefixed(edit bytes, replace(edit @raw, Writer.new()).finish())
  var head = Writer.append_to(bytes), encoders = List<huffman.Encoder>(), total_bits = 0
  for alphabet, counts in @counts {
    is_used = counts.any(count => count > 0)
    code = Code.for_counts(counts[..if is_used { alphabet_size(alphabet / 2) } else { 0 }])
    head.put(Int(is_used), 1)
    code.write(edit head)
    encoders.push(code.encoder())
    total_bits += code.bits_for(counts)
  }

  var out = huffman.Output.after(head, total_bits), usual_at = 0, other_at = 0, was_fine = false
  bulk = encoders[usual.alphabet()].for_groups(encoders[0].word(usual.symbol()))
  @usual.grow_by(huffman.spare_symbols, 0)
  for run in @runs {
    bulk.put_groups(@usual[usual_at..], run, edit out)
    usual_at += run * small_size

    kind = Kind.of_symbol(@others[other_at])
    encoders[Int(was_fine)].put(@others[other_at], edit out)
    was_fine = kind.is_fine
    symbols = @others[other_at + 1..][..symbols_per_area(kind.bits)]
    encoders[kind.alphabet()].put_all(symbols, edit out)
    other_at += 1 + symbols.size
  }

  bulk.put_groups(@usual[usual_at..], @run, edit out)
  @clear()
  out.finish()
}

// Keeps the lists' memory for the next strip.
fn Encoder.clear(edit self) {
  @usual.clear()
  @others.clear()
  @runs.clear()
  @counts.fill([0; 256])
  (@run, @was_fine, @is_at_top) = (0, false, true)
}

// Reads a strip's shelves in turn. The positions count bits.
pub type Decoder {
  bytes: List<u8>,
  raw: Span,
  raw_position: Size = 0,
  position: Size,
  decoders: List<huffman.Decoder?>,
  usual_runs: UsualRuns?,
  was_fine: Bool = false,
  is_at_top: Bool = true,
}

// The word for the usual kind after a coarse area, and the code of its symbols.
data UsualRuns { kind: huffman.Word, decoder: huffman.RunDecoder }

fn UsualRuns.of(codes: [Code?]) -> UsualRuns? {
  kind = (try codes[0]).encoder().word(usual.symbol())
  if kind.length == 0 { return none }
  UsualRuns { kind, decoder: (try codes[usual.alphabet()]).decoder().for_runs() }
}

pub fn Decoder.new(take bytes: List<u8>, width: Side, rows: Span) -> Decoder {
  // Every area takes at least a bit, so a short strip can't ask for much memory.
  if width.ceil_div(area_side) * rows.size().ceil_div(area_side) > 8 * bytes.size {
    fail BadCode {}
  }

  var input = cursor.new(bytes)
  raw_size = input.length_prefixed().size
  raw_end = bytes.size - input.rest.size
  var coded = low_bits.reader(input.rest), codes = List<Code?>()
  for alphabet in 0..alphabets {
    is_used = coded.unsigned(1) == 1
    codes.push(if is_used { Code.parse(edit coded, alphabet_size(alphabet / 2)) } else { none })
  }

  position = 8 * raw_end + coded.position
  Decoder {
    bytes,
    raw: Span { start: raw_end - raw_size, end: raw_end },
    position,
    decoders: codes.map(code => code?.decoder()),
    usual_runs: UsualRuns.of(codes),
  }
}

// Reads the next shelf. `previous` is the one before it, and is ignored at the top of the strip.
pub simd fn Decoder.read(edit self, edit shelf: Shelf, previous: read Shelf?) {
  // Whatever the bytes are, no fine area is left to the coarse shortcut.
  claim if succeeds { shelf.is_sound() }

  simd512.enable()
  above = if @is_at_top { none } else { previous }
  @is_at_top = false
  shelf.forget_large()
  var area = 0
  while area < shelf.are_fine.size {
    if not @was_fine { area = @read_usual_areas(area, edit shelf) }
    if area < shelf.are_fine.size { @read_area(area, edit shelf, above) }
    area += 1
  }

  if @position > 8 * @bytes.size or @raw_position > 8 * @raw.size() { fail BadCode {} }
}

spec fn is_read_to(shelf: Shelf, end: Int) -> Bool {
  (every area in 0..end { shelf.is_sound_at(area) })
    and every area in max(end, 0)..shelf.slots.size { shelf.slots[area] == 0 }
}

// Whether only padding is left.
pub fn Decoder.is_used_up(self) -> Bool {
  8 * @bytes.size - @position < 8 and 8 * @raw.size() - @raw_position < 8
}

// Returns the first area from `first` on that's of another kind.
inline fn Decoder.read_usual_areas(edit self, first: Size, edit shelf: Shelf) -> Size {
  proved require is_read_to(shelf, first)
  claim if succeeds { is_read_to(shelf, result) }

  runs = @usual_runs else return first
  edit small = shelf.small[first * small_size..shelf.are_fine.size * small_size + 3]
  end = first + runs.decoder.read_groups(runs.kind, @bytes, edit @position, edit small)
  shelf.are_fine[first..end].fill(false)
  end
}

inline fn Decoder.read_symbols(edit self, alphabet: Int, edit symbols: [u8]) {
  if symbols.is_empty() { return }
  decoder = @decoders[alphabet] else fail BadCode {}
  decoder.read_into(@bytes, edit @position, edit symbols)
}

inline fn Decoder.read_area(edit self, area: Size, edit shelf: Shelf, above: read Shelf?) {
  proved require is_read_to(shelf, area)
  claim if succeeds { is_read_to(shelf, area + 1) }

  var symbols = [u8(0); area_pixels]
  @read_symbols(Int(@was_fine), edit symbols[..1])
  kind = Kind.of_symbol(symbols[0])
  shelf.are_fine[area] = kind.is_fine
  @was_fine = kind.is_fine

  symbols[0] = 0
  @read_symbols(kind.alphabet(), edit symbols[..symbols_per_area(kind.bits)])
  if kind.bits <= 2 and not kind.is_fine and not kind.is_predicted {
    shelf.small[area * small_size..][..small_size].copy_from(symbols[..small_size])
    return
  }

  var codes = [u32(0); area_pixels], block = [i32(0); area_pixels]
  ungroup(symbols, kind.bits, @bytes[@raw.start..@raw.end], edit @raw_position, edit codes)
  for at in 0..area_pixels { block[at] = from_code(codes[at]) }
  if kind.is_predicted { add_predictions(Border.of(area, shelf, above), edit block) }

  shelf.set_large(area, block)
}

fn add_predictions(border: Border, edit block: Block) {
  var above = border.above
  for y in 0..area_side {
    var left = border.left[y]
    for x in 0..area_side {
      left = block[y * area_side + x] + prediction(left, above[x])
      if not (-max_correction <= left <= max_correction) { fail BadCode {} }
      block[y * area_side + x] = left
      above[x] = left
    }
  }
}
