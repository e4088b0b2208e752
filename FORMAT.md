# The packed plate

## Corrections
A strip is cut into areas of 8 by 8 pixels, taken in reading order. Those that hang over the plate's edge are filled out with zeros. An area's 64 corrections, in reading order, become zigzag codes. In a *predicted* area, `(left + above) >> 1` is subtracted from each correction first, where a neighbor outside the strip counts as 0.

The bytes are a LEB128 size, that many bytes of raw bits, and then the coded bits. Both streams run from the lowest bit of each byte, and are padded to a whole byte.

The coded bits start with 38 alphabets. Each is a 0 bit if it's unused. Otherwise it's a 1 bit, and then for each of its symbols a 0 bit, or a 1 bit and a 4-bit length of at most 11. The lengths give a canonical Huffman code, as in DEFLATE.

Each area then has its kind, which is `4 * bits + 2 * fine + predicted`, where `bits` is the size of its largest code. The kind is in alphabet 1 if the area before it was fine, and otherwise in alphabet 0. Those two have 76 symbols. The area's own symbols follow, in alphabet `2 * bits + fine`:

| Bits | Symbols | Symbol `i` holds | Size of the alphabet |
|-|-|-|-|
| 0 | none | | |
| 1 or 2 | 16 | codes `i`, `i + 16`, `i + 32` and `i + 48`, in two bits each, from the lowest | 256 |
| 3 or 4 | 32 | codes `i` and `i + 32`, in four bits each | 256 |
| 5 to 18 | 64 | code `i`. Past 6 bits, its lowest `bits - 6` go in the raw stream | 64 |
