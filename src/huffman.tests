test "a code and its symbols read back" (symbols: List<u8>) {
  code = Code.for_counts(List.filled_by(256, symbol => symbols.count(other => other == symbol)))
  encoder = code.encoder()
  var head = Writer.new()
  code.write(edit head)
  var out = Output.after(head, symbols.sum(symbol => Int(encoder.word(symbol).length)))
  for symbol in symbols { encoder.put(symbol, edit out) }
  bytes = out.finish()

  var input = low_bits.reader(bytes), decoded = List.filled(symbols.size, u8(0))
  decoder = Code.parse(edit input, 256).decoder()
  var position = Size(input.position)
  decoder.read_into(bytes, edit position, edit decoded)
  expect decoded == symbols and position.ceil_div(8) == bytes.size
}

test "commoner symbols get shorter words" {
  expect Code.for_counts([1, 0, 8, 2, 1]).lengths == [3, 0, 1, 2, 3]
}

test "however lopsided the counts, every symbol gets a word that fits" {
  lengths = Code.for_counts(List.filled_by(256, symbol => 1 << (symbol / 6))).lengths
  expect lengths.all(length => length > 0)
  expect lengths.sum(length => 1 << (max_length - length)) == 1 << max_length
}

test "an impossible code is refused, and so is a word that isn't in the code" {
  var three_single_bits = low_bits.reader([0b011_00011, 0b0_00011_00])
  expect Code.parse(edit three_single_bits, 3) fails BadCode {}

  decoder = Code.for_counts([5]).decoder()
  var position: Size = 0, symbols = [u8(0); 19]
  expect decoder.read_into([255], edit position, edit symbols[..1]) fails BadCode {}
  expect decoder.for_runs().read_groups(
    Word { bits: 0, length: 1 },
    [0, 128],
    edit position,
    edit symbols,
  ) fails BadCode {}
}

test "groups read as single words do" (weights: [u8; 20], bytes: List<u8>, lead_length: Length) {
  decoder = Code.for_counts(weights.map(weight => 1 << (weight % 12))).decoder()
  var position: Size = 3, symbols = [u8(0); 99]
  lead = Word { bits: 0, length: lead_length }
  groups = decoder.for_runs().read_groups(lead, bytes, edit position, edit symbols)

  var expected_position: Size = 3, expected = List<u8>(), group = [u8(0); 16]
  while expected.size < 96
      and low_bits.peek_at(bytes, expected_position) % (1 << lead_length) == 0 {
    expected_position += lead_length
    decoder.read_into(bytes, edit expected_position, edit group)
    expected.extend(group)
  }

  expect symbols[..16 * groups] == expected[..] and position == expected_position
}

test "counts match a plain count" (some_symbols: List<u8>, repeats: u8) {
  palette = some_symbols + [0, 0, 1, 128]
  symbols = List.filled_by(70 * Int(repeats), at => palette[at * at % palette.size])
  var counts = [0; 256], expected = [0; 256]
  count(symbols, edit counts)
  for symbol in symbols { expected[symbol] += 1 }
  expect counts == expected
}
