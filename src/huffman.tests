test "a code and its symbols read back" (symbols: List<u8>) {
  code = Code.for_counts(List.filled_by(256, symbol => symbols.count(other => other == symbol)))
  encoder = code.encoder()
  var out = Writer.new()
  code.write(edit out)
  for symbol in symbols { encoder.put(symbol, edit out) }
  bytes = out.finish()

  var input = low_bits.reader(bytes), decoded = List.filled(symbols.size, u8(0))
  decoder = Code.parse(edit input, 256).decoder()
  for at in 0..symbols.size by 5 {
    decoder.read_into(edit input, edit decoded[at..min(at + 5, symbols.size)])
  }

  expect decoded == symbols and input.remaining() < 8
}

test "commoner symbols get shorter words" {
  expect Code.for_counts([1, 0, 8, 2, 1]).lengths == [3, 0, 1, 2, 3]
}

test "however lopsided the counts, every symbol gets a word that fits" {
  lengths = Code.for_counts(List.filled_by(256, symbol => 1 << (symbol / 6))).lengths
  expect lengths.all(length => length > 0)
  expect lengths.sum(length => 1 << (max_length - length)) == 1 << max_length
}

test "an impossible code is refused, and so is a word that isn't in the code" {
  var three_single_bits = low_bits.reader([0b011_00011, 0b0_00011_00])
  expect Code.parse(edit three_single_bits, 3) fails BadCode {}

  var ones = low_bits.reader([255]), symbols = [u8(0)]
  expect Code.for_counts([5]).decoder().read_into(edit ones, edit symbols) fails BadCode {}
}
