// Reads a packed plate from start to end, with only a few rows of pixels in memory.
import io
import parallel
import ./pgm
import ./pipeline { PackedStrip, Piece, Pipeline, block_size }
import ./plate { Header }
import ./raster { Span }
import ./sections { SectionReader }
import ./stars { Star }

pub type PlateReader { pub readonly header: Header, input: SectionReader }

pub fn PlateReader.new(take source: io.Reader) -> PlateReader {
  var input = SectionReader.new(source)
  header = Header.decode(input.next())
  PlateReader { header, input }
}

fn PlateReader.next_strip(edit self, index: Size) -> PackedStrip {
  layout = @header.strips()
  listed = plate.decode_stars(@input.next(), layout.star_rows(index), @header.frame().width)
  PackedStrip { rows: layout.rows(index), listed, coded: @input.next() }
}

// Whether every section that was read had the right checksum, and nothing came after the last.
spec fn is_read_cleanly() -> Bool {
  SectionReader.next never failed and SectionReader.finish returned _
}

// Visits the stars from top to bottom.
pub fn PlateReader.each_star<E>(edit self, visit: fn(Star) fails E) {
  claim if succeeds { is_read_cleanly() }

  for index in 0..@header.strips().count() {
    for star in @next_strip(index).listed.sorted_by(star => (star.y, star.x)) { visit(star) }
  }

  _ = @input.finish()
}

pub data Totals { star_count: Size, plate_size: Int }

// Visits the pieces from top to bottom, each with its pixels as a PGM file has them.
pub fn PlateReader.each_piece<E>(edit self, visit: fn(Piece, [u8]) fails E) -> Totals {
  claim if succeeds { is_read_cleanly() }

  @each_piece_near([@header.frame().rows()], visit)
}

// Visits just the pieces of the strips that have some of these rows. The others are read and their
// checksums are tested, but they aren't decoded, which is most of the work.
pub fn PlateReader.each_piece_near<E>(
  edit self,
  wanted: [Span],
  visit: fn(Piece, [u8]) fails E,
) -> Totals {
  claim if succeeds { is_read_cleanly() }

  are_wanted = @header.strips().touched_by(wanted)
  var line = Pipeline.new(@header), pixels = List<u8>()
  while @feed(edit line, are_wanted) {
    piece = line.step(@header, edit pixels)
    if piece.size > 0 { visit(piece, pixels[..piece.size]) }
  }

  Totals { star_count: line.star_count, plate_size: @input.finish() }
}

// Writes a PGM file. Writing is the slowest part, so each piece is written while the next is made.
pub fn PlateReader.write_scan(edit self, write: nonblocking fn([u8]) fails io.Error) {
  claim if succeeds { is_read_cleanly() }

  var line = Pipeline.new(@header), made = pgm.header_text(@header.frame()).into_bytes()
  var making = List<u8>(), made_size = made.size, written = 0
  are_wanted = List.filled(@header.strips().count(), true)
  while @feed(edit line, are_wanted) {
    header = @header
    (_, piece) = parallel.both_complete(
      () => write_in_blocks(made[..made_size], written, write),
      () => line.step(header, edit making),
    )

    swap(edit made, edit making)
    written += made_size
    made_size = piece.size
  }

  write(made[..made_size])
  _ = @input.finish()
}

// A writer passes its bytes on once it has a block of them. The system stores them faster if those
// blocks start at multiples of their size.
fn write_in_blocks(bytes: [u8], position: Size, write: nonblocking fn([u8]) fails io.Error) {
  to_boundary = min(block_size - position % block_size, bytes.size)
  write(bytes[..to_boundary])
  write(bytes[to_boundary..])
}

// Reads the strips that the pipeline is ready for. Returns false when all are restored or skipped.
fn PlateReader.feed(edit self, edit line: Pipeline, are_wanted: [Bool]) -> Bool {
  proved require line.follows(@header.strips())
  claim if succeeds { line.follows(@header.strips()) }

  layout = @header.strips()
  while line.next_strip < layout.count() and line.wants_strip(layout) {
    if are_wanted[line.next_strip] {
      line.accept(@next_strip(line.next_strip), layout)
    } else if line.next_row == layout.rows(line.next_strip).start {
      line.skip(@next_strip(line.next_strip), layout)
    } else {
      break  // The rows above it have to be made first.
    }
  }

  line.next_row < layout.height
}
