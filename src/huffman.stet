// Canonical Huffman codes for up to 256 symbols, written lowest bit first.
import cursor/low_bits { Reader, Writer }

pub const max_length = 11
type Length = u8 where it <= max_length

// A symbol that's never used has a length of 0.
pub type Code { lengths: List<Length> }

pub data BadCode {}

// Flattens the counts until no word is too long.
pub fn Code.for_counts(counts: [Int]) -> Code {
  require counts.size <= 256

  var weights = copy counts
  loop {
    depths = tree_depths(weights)
    if depths.all(depth => depth <= max_length) {
      return Code { lengths: depths.map(depth => Length(u8(depth))) }
    }

    for edit weight in weights { weight = weight.ceil_div(4) }
  }
}

// Joined nodes come out in order of weight, so two queues do the job of a heap.
fn tree_depths(counts: [Int]) -> List<Int> {
  var leaves = List.filled_by(counts.size, symbol => symbol).filter(symbol => counts[symbol] > 0)
  leaves.sort_by(symbol => counts[symbol])
  var weights = leaves.map(symbol => counts[symbol]), parents = List.filled(2 * leaves.size, 0)
  var next_leaf = 0, next_joined = leaves.size
  for joined in leaves.size..2 * leaves.size - 1 {
    var weight = 0
    for _ in 0..2 {
      is_leaf = next_leaf < leaves.size
        and (next_joined == joined or weights[next_leaf] <= weights[next_joined])
      edit next = if is_leaf { next_leaf } else { next_joined }
      weight += weights[next]
      parents[next] = joined
      next += 1
    }

    weights.push(weight)
  }

  var node_depths = List.filled(weights.size, 0), depths = List.filled(counts.size, 0)
  for node in reverse 0..weights.size - 1 { node_depths[node] = node_depths[parents[node]] + 1 }

  // A lone symbol still takes a bit.
  for node, symbol in leaves { depths[symbol] = max(node_depths[node], 1) }
  depths
}

// Each symbol takes a 0 if it's unused, or else a 1 and four bits of length.
pub fn Code.write(self, edit out: Writer) {
  for length in @lengths {
    if length == 0 { out.put(0, 1) } else { out.put(2 * Int(length) + 1, 5) }
  }
}

pub fn Code.parse(edit input: Reader, symbols: Size) -> Code {
  var lengths = List<Length>(), room = 1 << max_length
  for _ in 0..symbols {
    length = Length.of(if input.unsigned(1) == 0 { 0 } else { input.unsigned(4) })
      else fail BadCode {}
    if length > 0 { room -= 1 << (max_length - length) }
    lengths.push(length)
  }

  if room < 0 { fail BadCode {} }
  Code { lengths }
}

data Word { bits: u16, length: Length }

pub type Encoder { words: [Word; 256] }

pub fn Code.encoder(self) -> Encoder {
  var words = [Word { bits: 0, length: 0 }; 256], next = 0
  for length in 1..=max_length {
    for symbol, each_length in @lengths {
      if each_length != length { continue }
      words[symbol] = Word { bits: u16(next).reverse_bits() >> (16 - length), length: each_length }
      next += 1
    }

    next *= 2
  }

  Encoder { words }
}

pub inline fn Encoder.put(self, symbol: u8, edit out: Writer) {
  word = @words[symbol]
  out.put(word.bits, word.length)
}

pub inline fn Encoder.put_pair(self, first: u8, second: u8, edit out: Writer) {
  (low, high) = (@words[first], @words[second])
  out.put(Int(low.bits) | (Int(high.bits) << low.length), low.length + high.length)
}

data Entry { symbol: u8, length: Length }

// There's an entry for each value of the next `max_length` bits.
pub type Decoder { entries: Box<[Entry; 1 << max_length]> }

pub fn Code.decoder(self) -> Decoder {
  var entries = Box.of([Entry { symbol: 0, length: 0 }; 1 << max_length])
  for symbol, word in @encoder().words {
    if word.length == 0 { continue }
    for rest in 0..1 << (max_length - word.length) {
      entries[(rest << word.length) | word.bits] = Entry { symbol: u8(symbol), length: word.length }
    }
  }

  Decoder { entries }
}

// Reads several symbols from one load, which has enough bits for five.
pub inline fn Decoder.read_into(self, edit input: Reader, edit symbols: [u8]) {
  require symbols.size <= 5

  var bits = input.peek(), used = 0
  for edit symbol in symbols {
    entry = @entries[Int(bits & ((1 << max_length) - 1))]
    if entry.length == 0 { fail BadCode {} }
    symbol = entry.symbol
    bits >>= entry.length
    used += entry.length
  }

  input.skip(used)
}
