// Canonical Huffman codes for up to 256 symbols, written lowest bit first.
import cursor/low_bits { Reader, Writer }

pub const max_length = 11
type Length = u8 where it <= max_length

// A symbol that's never used has a length of 0.
pub type Code { lengths: List<Length> }

pub data BadCode {}

// Flattens the counts until no word is too long.
pub fn Code.for_counts(counts: [Int]) -> Code {
  require counts.size <= 256

  var weights = copy counts
  loop {
    depths = tree_depths(weights)
    if depths.all(depth => depth <= max_length) {
      return Code { lengths: depths.map(depth => Length(u8(depth))) }
    }

    for edit weight in weights { weight = weight.ceil_div(4) }
  }
}

// Joined nodes come out in order of weight, so two queues do the job of a heap.
fn tree_depths(counts: [Int]) -> List<Int> {
  var leaves = List.filled_by(counts.size, symbol => symbol).filter(symbol => counts[symbol] > 0)
  leaves.sort_by(symbol => counts[symbol])
  var weights = leaves.map(symbol => counts[symbol]), parents = List.filled(2 * leaves.size, 0)
  var next_leaf = 0, next_joined = leaves.size
  for joined in leaves.size..2 * leaves.size - 1 {
    var weight = 0
    for _ in 0..2 {
      is_leaf = next_leaf < leaves.size
        and (next_joined == joined or weights[next_leaf] <= weights[next_joined])
      edit next = if is_leaf { next_leaf } else { next_joined }
      weight += weights[next]
      parents[next] = joined
      next += 1
    }

    weights.push(weight)
  }

  var node_depths = List.filled(weights.size, 0), depths = List.filled(counts.size, 0)
  for node in reverse 0..weights.size - 1 { node_depths[node] = node_depths[parents[node]] + 1 }

  // A lone symbol still takes a bit.
  for node, symbol in leaves { depths[symbol] = max(node_depths[node], 1) }
  depths
}

// Each symbol takes a 0 if it's unused, or else a 1 and four bits of length.
pub fn Code.write(self, edit out: Writer) {
  for length in @lengths {
    if length == 0 { out.put(0, 1) } else { out.put(2 * Int(length) + 1, 5) }
  }
}

pub fn Code.parse(edit input: Reader, symbols: Size) -> Code {
  var lengths = List<Length>(), room = 1 << max_length
  for _ in 0..symbols {
    length = Length.of(if input.unsigned(1) == 0 { 0 } else { input.unsigned(4) })
      else fail BadCode {}
    if length > 0 { room -= 1 << (max_length - length) }
    lengths.push(length)
  }

  if room < 0 { fail BadCode {} }
  Code { lengths }
}

pub data Word { bits: u16, length: Length }

pub type Encoder { words: [Word; 256] }

pub fn Code.encoder(self) -> Encoder {
  var counts = [0; max_length + 1], next = [0; max_length + 1]
  for length in @lengths { counts[length] += 1 }
  for length in 2..=max_length { next[length] = 2 * (next[length - 1] + counts[length - 1]) }

  var words = [Word { bits: 0, length: 0 }; 256]
  for symbol, length in @lengths {
    if length == 0 { continue }
    words[symbol] = Word { bits: u16(next[length]).reverse_bits() >> (16 - length), length }
    next[length] += 1
  }

  Encoder { words }
}

pub fn Encoder.word(self, symbol: u8) -> Word { @words[symbol] }

pub inline fn Encoder.put(self, symbol: u8, edit out: Writer) {
  word = @words[symbol]
  out.put(word.bits, word.length)
}

pub inline fn Encoder.put_pair(self, first: u8, second: u8, edit out: Writer) {
  (low, high) = (@words[first], @words[second])
  out.put(Int(low.bits) | (Int(high.bits) << low.length), low.length + high.length)
}

// Bits that start no word have a length of 0.
pub data Entry { symbol: u8, length: Length }

// There's an entry for each value of the next `max_length` bits.
pub type Decoder { entries: Box<[Entry; 1 << max_length]> }

pub fn Code.decoder(self) -> Decoder {
  var entries = Box.of([Entry { symbol: 0, length: 0 }; 1 << max_length])
  for symbol, word in @encoder().words {
    if word.length == 0 { continue }
    for rest in 0..1 << (max_length - word.length) {
      entries[(rest << word.length) | word.bits] = Entry { symbol: u8(symbol), length: word.length }
    }
  }

  Decoder { entries }
}

pub inline fn Decoder.entry_for(self, bits: u64) -> Entry { @entries[table_index(bits)] }

inline fn table_index(bits: u64) -> Int { Int(bits & ((1 << max_length) - 1)) }

// One load has enough bits for this many words.
const words_per_load = 5

// Past the end of the bytes it reads zeros, so the caller has to check where `position` ends up.
pub inline fn Decoder.read_into(self, bytes: [u8], edit position: Size, edit symbols: [u8]) {
  var at = position
  for first in 0..symbols.size by words_per_load {
    var bits = low_bits.peek_at(bytes, at)
    for edit symbol in symbols[first..min(first + words_per_load, symbols.size)] {
      entry = @entry_for(bits)
      if entry.length == 0 { fail BadCode {} }
      symbol = entry.symbol
      bits >>= entry.length
      at += entry.length
    }
  }

  position = at
}

// The words that fit in `max_length` bits together, up to four of them. There's a byte of `symbols`
// for each, and four bits of `ends` to say where it ends.
data Run { length: Length, count: RunCount, ends: u16, symbols: u32 }
type RunCount = u8 where it <= 4

// Where words are short, this reads several with each lookup.
pub type RunDecoder { runs: Box<[Run; 1 << max_length]> }

pub fn Decoder.for_runs(self) -> RunDecoder {
  var runs = Box.of([Run { length: 0, count: 0, ends: 0, symbols: 0 }; 1 << max_length])
  for bits in 0..1 << max_length {
    edit run = runs[bits]
    for index in 0..4 {
      entry = @entries[bits >> run.length]
      if entry.length == 0 or run.length + entry.length > max_length { break }
      run.length += entry.length
      run.count = u8(index + 1)
      run.ends |= u16(run.length) << (4 * index)
      run.symbols |= u32(entry.symbol) << (8 * index)
    }
  }

  RunDecoder { runs }
}

pub const group_size = 16

// Reads groups of 16 symbols for as long as each follows the word `lead`, and there's room for it
// and three bytes more. It returns how many it read, and treats the end as `read_into` does.
pub simd fn RunDecoder.read_groups(
  self,
  lead: Word,
  bytes: [u8],
  edit position: Size,
  edit symbols: [u8],
) -> Size {
  lead_mask = (u64(1) << lead.length) - 1
  var next = position / 8, bits = u64(0), count = 0, filled = 0
  low_bits.refill_padded(bytes, edit next, edit bits, edit count)
  bits >>= position % 8
  count -= position % 8
  while filled + group_size + 3 <= symbols.size and bits & lead_mask == lead.bits {
    bits >>= lead.length
    count -= lead.length
    @read_group(bytes, edit next, edit bits, edit count, edit symbols[filled..][..group_size + 3])
    filled += group_size
  }

  position = 8 * next - count
  filled / group_size
}

// Four lookups take at most 44 of the 56 bits that a refill gives, which leaves enough for a lead.
inline fn RunDecoder.read_group(
  self,
  bytes: [u8],
  edit next: Int,
  edit bits: u64,
  edit count: Int,
  edit symbols: [u8],
) {
  require symbols.size == group_size + 3

  var done = 0
  loop {
    low_bits.refill_padded(bytes, edit next, edit bits, edit count)
    for _ in 0..4 {
      run = @runs[table_index(bits)]
      symbols.store_le32(done, run.symbols)
      if done + run.count >= group_size {
        length = (run.ends >> (4 * (group_size - 1 - done))) & 15
        bits >>= length
        count -= length
        return
      }

      done += run.count
      bits >>= run.length
      count -= run.length
    }

    if @runs[table_index(bits)].count == 0 { fail BadCode {} }
  }
}
