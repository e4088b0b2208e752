# The packed plate
A plate is the eight bytes `STARPLT1` and then its sections: the header, and for each strip from the top, its stars and its corrections.

A section is its size in 8 bytes, its contents, and a CRC-32 in 4 bytes, with low bytes first. The CRC covers the sizes and contents of all sections so far.

A pixel is restored as `model + correction * (2 * limit + 1)`, clamped to black and white, where the limit is its area's. The model is the fog with the stars drawn on it. src/bands.tests defines that drawing exactly, in plain loops over integers, from the stamps that src/stars.stet makes. A change to their arithmetic needs a new signature.

## Header
These are all LEB128 numbers:
1. The width, the height and the white level.
2. The coarse limit and the fine one.
3. 0 if stars are bright, or 1 if they're dark.
4. The rows in a strip, which is a multiple of 8.
5. The radius of the typical star, from 4 to 48, and then its `(2 * radius + 1)²` samples in reading order. The peak is 32768.
6. The fog's level for each whole cell of 64 by 64 pixels, in reading order, with at least one cell each way. A level is in sixteenths of a gray level, and is stored as its zigzag difference from the one before.

## Stars
A star whose center is in row `y` is listed by strip `max(y - radius - 16, 0) / strip rows`, counting from 0, so a reader never has to look ahead. Positions are in sixteenths of a pixel. The stars run from left to right, and each is three LEB128 numbers:
1. How far it's right of the star before, or of the plate's left edge.
2. How far it's below the top edge of the rows that this strip lists.
3. Its brightness.

## Corrections
A strip is cut into areas of 8 by 8 pixels, taken in reading order. Those that hang over the plate's edge are filled out with zeros. An area's 64 corrections, in reading order, become zigzag codes. In a *predicted* area, `(left + above) >> 1` is subtracted from each correction first, where a neighbor outside the strip counts as 0.

The bytes are a LEB128 size, that many bytes of raw bits, and then the coded bits. Both streams run from the lowest bit of each byte, and are padded to a whole byte.

The coded bits start with 38 alphabets. Each is a 0 bit if it's unused. Otherwise it's a 1 bit, and then for each of its symbols a 0 bit, or a 1 bit and a 4-bit length of at most 11. The lengths give a canonical Huffman code, as in DEFLATE.

Each area then has its kind, which is `4 * bits + 2 * fine + predicted`, where `bits` is the size of its largest code. The kind is in alphabet 1 if the area before it was fine, and otherwise in alphabet 0. Those two have 76 symbols. The area's own symbols follow, in alphabet `2 * bits + fine`:

| Bits | Symbols | Symbol `i` holds | Size of the alphabet |
|-|-|-|-|
| 0 | none | | |
| 1 or 2 | 16 | codes `i`, `i + 16`, `i + 32` and `i + 48`, in two bits each, from the lowest | 256 |
| 3 or 4 | 32 | codes `i` and `i + 32`, in four bits each | 256 |
| 5 to 18 | 64 | code `i`. Past 6 bits, its lowest `bits - 6` go in the raw stream | 64 |
