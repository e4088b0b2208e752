// Canonical Huffman codes for up to 256 symbols, written lowest bit first.
import masks
import cpu/filters
import cpu/simd512
import cursor/low_bits { Reader, Writer }

pub const max_length = 11
type Length = u8 where it <= max_length

// A symbol that's never used has a length of 0.
pub type Code { lengths: List<Length> }

pub data BadCode {}

// Flattens the counts until no word is too long.
pub fn Code.for_counts(counts: [Int]) -> Code {
  require counts.size <= 256

  var weights = copy counts
  loop {
    depths = tree_depths(weights)
    if depths.all(depth => depth <= max_length) {
      return Code { lengths: depths.map(depth => Length(u8(depth))) }
    }

    for edit weight in weights { weight = weight.ceil_div(4) }
  }
}

// Joined nodes come out in order of weight, so two queues do the job of a heap.
fn tree_depths(counts: [Int]) -> List<Int> {
  var leaves = List.filled_by(counts.size, symbol => symbol).filter(symbol => counts[symbol] > 0)
  leaves.sort_by(symbol => counts[symbol])
  var weights = leaves.map(symbol => counts[symbol]), parents = List.filled(2 * leaves.size, 0)
  var next_leaf = 0, next_joined = leaves.size
  for joined in leaves.size..2 * leaves.size - 1 {
    var weight = 0
    for _ in 0..2 {
      is_leaf = next_leaf < leaves.size
        and (next_joined == joined or weights[next_leaf] <= weights[next_joined])
      edit next = if is_leaf { next_leaf } else { next_joined }
      weight += weights[next]
      parents[next] = joined
      next += 1
    }

    weights.push(weight)
  }

  var node_depths = List.filled(weights.size, 0), depths = List.filled(counts.size, 0)
  for node in reverse 0..weights.size - 1 { node_depths[node] = node_depths[parents[node]] + 1 }

  // A lone symbol still takes a bit.
  for node, symbol in leaves { depths[symbol] = max(node_depths[node], 1) }
  depths
}

// Each symbol takes a 0 if it's unused, or else a 1 and four bits of length.
pub fn Code.write(self, edit out: Writer) {
  for length in @lengths {
    if length == 0 { out.put(0, 1) } else { out.put(2 * Int(length) + 1, 5) }
  }
}

pub fn Code.bits_for(self, counts: [Int]) -> Size {
  var bits = 0
  for symbol, length in @lengths { bits += counts[symbol] * length }
  bits
}

pub fn Code.parse(edit input: Reader, symbols: Size) -> Code {
  var lengths = List<Length>(), room = 1 << max_length
  for _ in 0..symbols {
    length = Length.of(if input.unsigned(1) == 0 { 0 } else { input.unsigned(4) })
      else fail BadCode {}
    if length > 0 { room -= 1 << (max_length - length) }
    lengths.push(length)
  }

  if room < 0 { fail BadCode {} }
  Code { lengths }
}

pub data Word { bits: u16, length: Length }

pub type Encoder { words: [Word; 256] }

pub fn Code.encoder(self) -> Encoder {
  var counts = [0; max_length + 1], next = [0; max_length + 1]
  for length in @lengths { counts[length] += 1 }
  for length in 2..=max_length { next[length] = 2 * (next[length - 1] + counts[length - 1]) }

  var words = [Word { bits: 0, length: 0 }; 256]
  for symbol, length in @lengths {
    if length == 0 { continue }
    words[symbol] = Word { bits: u16(next[length]).reverse_bits() >> (16 - length), length }
    next[length] += 1
  }

  Encoder { words }
}

pub fn Encoder.word(self, symbol: u8) -> Word { @words[symbol] }

// Where words go. There's room in `bytes` for all of them, and for a whole `waiting` after those.
pub type Output { bytes: List<u8>, at: Int, waiting: u64, count: BitCount }
type BitCount = Int where 0 <= it < 8

// Carries on where a writer left off, for this many more bits.
pub fn Output.after(take head: Writer, bits: Size) -> Output {
  count = head.pending % 8
  var bytes = head.finish()
  waiting = u64(if count > 0 { bytes.pop() else panic("the bits are in a byte") } else { 0 })
  at = bytes.size
  bytes.grow_by((count + bits) / 8 + 8, 0)
  Output { bytes, at, waiting, count }
}

// The most bits that can be put at once.
const most_bits = 56

inline fn Output.put(edit self, bits: u64, length: Int) {
  all = @waiting | (bits << @count)
  total = @count + length
  @bytes.store_le64(@at, all)
  @at += total >> 3
  @waiting = all >> (total & 56)
  @count = total & 7
}

pub fn Output.finish(take self) -> List<u8> {
  var bytes = take @bytes
  bytes.truncate(@at + Int(@count > 0))
  if @count > 0 { bytes[@at] = u8(@waiting) }
  bytes
}

pub inline fn Encoder.put(self, symbol: u8, edit out: Output) {
  word = @words[symbol]
  out.put(word.bits, word.length)
}

pub inline fn Encoder.put_all(self, symbols: [u8], edit out: Output) {
  require symbols.size % 4 == 0

  for first in 0..symbols.size by 4 {
    var bits = u64(0), length = 0
    for symbol in symbols[first..][..4] {
      word = @words[symbol]
      bits |= u64(word.bits) << length
      length += word.length
    }

    out.put(bits, length)
  }
}

// Writes groups of 16 symbols, each after the word `lead`. It looks up 64 symbols at once, in a
// table of the low bytes of their words and another of the high bits with the lengths above them.
pub type GroupEncoder { lead: Word, lows: ByteTable, highs: ByteTable }
type ByteTable = [[u8; 64]; 4]
const length_place = 12

pub const group_size = 16

// The symbols have to run on for this many more, which aren't written.
pub const spare_symbols = 64

pub fn Encoder.for_groups(self, lead: Word) -> GroupEncoder {
  var lows = [[u8(0); 64]; 4], highs = [[u8(0); 64]; 4]
  for symbol, word in @words {
    lows[symbol / 64][symbol % 64] = u8.wrap(word.bits)
    highs[symbol / 64][symbol % 64] = u8(word.bits >> 8) | (word.length << (length_place - 8))
  }

  GroupEncoder { lead, lows, highs }
}

inline fn look_up(bytes: ByteTable, symbols: [u8; 64]) -> [u8; 64] {
  var parts = [[u8(0); 64]; 4], found = [u8(0); 64]
  for part in 0..4 {
    for at in 0..64 { parts[part][at] = bytes[part][symbols[at] % 64] }
  }

  for at in 0..64 {
    lower = if symbols[at] & 64 == 0 { parts[0][at] } else { parts[1][at] }
    upper = if symbols[at] & 64 == 0 { parts[2][at] } else { parts[3][at] }
    found[at] = if symbols[at] < 128 { lower } else { upper }
  }

  found
}

type TwoLength = u32 where it < 32
type FourLength = u64 where it < 64

// Neighboring words are joined in twos, fours and eights, so that a group takes only two puts.
pub inline fn GroupEncoder.put_groups(self, symbols: [u8], groups: Size, edit out: Output) {
  for first in 0..groups by 4 {
    source = symbols[first * group_size..][..64]
    var block = [u8(0); 64], words = [u16(0); 64]
    for at in 0..64 { block[at] = source[at] }
    (lows, highs) = (look_up(@lows, block), look_up(@highs, block))
    for at in 0..64 { words[at] = u16(lows[at]) | (u16(highs[at]) << 8) }

    var twos = [u32(0); 32], two_lengths: [TwoLength; 32] = [0; 32]
    for at in 0..32 {
      (low, high) = (u32(words[2 * at]), u32(words[2 * at + 1]))
      mask = u32((1 << max_length) - 1)
      twos[at] = (low & mask) | ((high & mask) << (low >> length_place))
      two_lengths[at] = (low >> length_place) + (high >> length_place)
    }

    var fours = [u64(0); 16], four_lengths: [FourLength; 16] = [0; 16]
    for at in 0..16 {
      low_length = u64(two_lengths[2 * at])
      fours[at] = u64(twos[2 * at]) | (u64(twos[2 * at + 1]) << low_length)
      four_lengths[at] = low_length + u64(two_lengths[2 * at + 1])
    }

    // Eight words may not fit, and then they go four at a time instead.
    var eights = [u64(0); 8], lengths = [u64(0); 8]
    for at in 0..8 {
      lead = if at % 2 == 0 { u64(@lead.bits) } else { 0 }
      lead_length = if at % 2 == 0 { u64(@lead.length) } else { 0 }
      low_length = four_lengths[2 * at]
      eights[at] = lead | ((fours[2 * at] | (fours[2 * at + 1] <<% low_length)) <<% lead_length)
      lengths[at] = lead_length + low_length + four_lengths[2 * at + 1]
    }

    var longest = u64(0)
    for length in lengths { longest = max(longest, length) }
    if groups - first >= 4 and longest <= most_bits {
      for at in 0..8 { out.put(eights[at], Int(lengths[at])) }
    } else {
      for at in 0..4 * min(groups - first, 4) {
        if at % 4 == 0 { out.put(@lead.bits, @lead.length) }
        out.put(fours[at], Int(four_lengths[at]))
      }
    }
  }
}

// Adds how often each symbol comes to `counts`. On empty sky most are 0, and most of the rest have
// one bit set. Vectors count those and take them out, which leaves few to count one at a time.
pub simd fn count(symbols: [u8], edit counts: [Int; 256]) {
  simd512.enable()
  var nonzero = [u8(0); piece_size + 64], rare = [u8(0); piece_size + 64]
  for piece in symbols.chunks(piece_size) {
    nonzero_size = count_out<1>(piece, [0], edit counts, edit nonzero)
    rare_size =
      count_out<8>(nonzero[..nonzero_size], [1, 2, 4, 8, 16, 32, 64, 128], edit counts, edit rare)
    for symbol in rare[..rare_size] { counts[symbol] += 1 }
  }
}

const piece_size = 1 << 13

// Counts the common symbols, and copies the others to `rest`. Returns how many those are.
inline fn count_out<n>(
  symbols: [u8],
  common: [u8; n],
  edit counts: [Int; 256],
  edit rest: [u8],
) -> Size {
  var totals = [0; n], size = 0
  whole = symbols.size.round_down(64)
  for first in 0..whole by 64 {
    var block = [u8(0); 64], are_common = u64(0)
    for at in 0..64 { block[at] = symbols[first + at] }
    for which in 0..n {
      matches = masks.bitmask_x64(at => block[at] == common[which])
      totals[which] += matches.count_ones()
      are_common |= matches
    }

    size = filters.append_selected_u8(block, ~are_common, edit rest, size)
  }

  for which in 0..n { counts[common[which]] += totals[which] }
  for symbol in symbols[whole..] { counts[symbol] += 1 }
  size
}

// Bits that start no word have a length of 0.
pub data Entry { symbol: u8, length: Length }

// There's an entry for each value of the next `max_length` bits.
pub type Decoder { entries: Box<[Entry; 1 << max_length]> }

pub fn Code.decoder(self) -> Decoder {
  var entries = Box.of([Entry { symbol: 0, length: 0 }; 1 << max_length])
  for symbol, word in @encoder().words {
    if word.length == 0 { continue }
    for rest in 0..1 << (max_length - word.length) {
      entries[(rest << word.length) | word.bits] = Entry { symbol: u8(symbol), length: word.length }
    }
  }

  Decoder { entries }
}

pub inline fn Decoder.entry_for(self, bits: u64) -> Entry { @entries[table_index(bits)] }

inline fn table_index(bits: u64) -> Int { Int(bits & ((1 << max_length) - 1)) }

// One load has enough bits for this many words.
const words_per_load = 5

// Past the end of the bytes it reads zeros, so the caller has to check where `position` ends up.
pub inline fn Decoder.read_into(self, bytes: [u8], edit position: Size, edit symbols: [u8]) {
  var at = position
  for first in 0..symbols.size by words_per_load {
    var bits = low_bits.peek_at(bytes, at)
    for edit symbol in symbols[first..min(first + words_per_load, symbols.size)] {
      entry = @entry_for(bits)
      if entry.length == 0 { fail BadCode {} }
      symbol = entry.symbol
      bits >>= entry.length
      at += entry.length
    }
  }

  position = at
}

// The words that fit in `max_length` bits together, up to four of them. There's a byte of `symbols`
// for each, and four bits of `ends` to say where it ends.
data Run { length: Length, count: RunCount, ends: u16, symbols: u32 }
type RunCount = u8 where it <= 4

// Where words are short, this reads several with each lookup.
pub type RunDecoder { runs: Box<[Run; 1 << max_length]> }

pub fn Decoder.for_runs(self) -> RunDecoder {
  var runs = Box.of([Run { length: 0, count: 0, ends: 0, symbols: 0 }; 1 << max_length])
  for bits in 0..1 << max_length {
    edit run = runs[bits]
    for index in 0..4 {
      entry = @entries[bits >> run.length]
      if entry.length == 0 or run.length + entry.length > max_length { break }
      run.length += entry.length
      run.count = u8(index + 1)
      run.ends |= u16(run.length) << (4 * index)
      run.symbols |= u32(entry.symbol) << (8 * index)
    }
  }

  RunDecoder { runs }
}

// Reads groups of 16 symbols for as long as each follows the word `lead`, and there's room for it
// and three bytes more. It returns how many it read, and treats the end as `read_into` does.
pub simd fn RunDecoder.read_groups(
  self,
  lead: Word,
  bytes: [u8],
  edit position: Size,
  edit symbols: [u8],
) -> Size {
  lead_mask = (u64(1) << lead.length) - 1
  var next = position / 8, bits = u64(0), count = 0, filled = 0
  low_bits.refill_padded(bytes, edit next, edit bits, edit count)
  bits >>= position % 8
  count -= position % 8
  while filled + group_size + 3 <= symbols.size and bits & lead_mask == lead.bits {
    bits >>= lead.length
    count -= lead.length
    @read_group(bytes, edit next, edit bits, edit count, edit symbols[filled..][..group_size + 3])
    filled += group_size
  }

  position = 8 * next - count
  filled / group_size
}

// Four lookups take at most 44 of the 56 bits that a refill gives, which leaves enough for a lead.
inline fn RunDecoder.read_group(
  self,
  bytes: [u8],
  edit next: Int,
  edit bits: u64,
  edit count: Int,
  edit symbols: [u8],
) {
  require symbols.size == group_size + 3

  var done = 0
  loop {
    low_bits.refill_padded(bytes, edit next, edit bits, edit count)
    for _ in 0..4 {
      run = @runs[table_index(bits)]
      symbols.store_le32(done, run.symbols)
      if done + run.count >= group_size {
        length = (run.ends >> (4 * (group_size - 1 - done))) & 15
        bits >>= length
        count -= length
        return
      }

      done += run.count
      bits >>= run.length
      count -= run.length
    }

    if @runs[table_index(bits)].count == 0 { fail BadCode {} }
  }
}
