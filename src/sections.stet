// A plate's file is a signature and a series of sections. Each section's checksum covers all of
// them up to it, so one that's moved, or taken from another plate, is caught too.
import crc { crc32 }
import io

pub const signature = "STARPLT1"

pub table BadPlate | message: LogLine {
  not_a_plate      | "it isn't a packed plate"
  cut_short        | "it's cut short"
  bad_checksum     | "it's damaged: a checksum is wrong"
  malformed        | "it holds something impossible"
  extra_bytes      | "it has more bytes after its last strip"
}

pub data SectionWriter { checksum: u32 = 0 }

pub fn SectionWriter.write<E>(edit self, contents: [u8], add: fn([u8]) fails E) {
  size = u64(contents.size).le_bytes()
  @checksum = crc32(crc32(@checksum, size), contents)
  add(size)
  add(contents)
  add(@checksum.le_bytes())
}

pub type SectionReader { input: io.Reader, checksum: u32 = 0 }

pub fn SectionReader.new(take input: io.Reader) -> SectionReader {
  _ = input.fill(signature.size)
  if not input.buffered().starts_with(signature) { fail BadPlate.not_a_plate }
  input.skip(signature.size)
  SectionReader { input }
}

pub fn SectionReader.next(edit self) -> List<u8> {
  size = @bytes(8)
  contents = @bytes(Size.of(size.load_le64(0)) else fail BadPlate.cut_short)
  @checksum = crc32(crc32(@checksum, size), contents)
  if @bytes(4).load_le32(0) != @checksum { fail BadPlate.bad_checksum }
  contents
}

// Returns the size of the whole file.
pub fn SectionReader.finish(edit self) -> Int {
  if @input.fill(1) > 0 { fail BadPlate.extra_bytes }
  @input.position()
}

// The size hasn't been checked yet, so memory is taken only for bytes that really arrive.
fn SectionReader.bytes(edit self, size: Size) -> List<u8> {
  var bytes = List<u8>()
  while bytes.size < size {
    if @input.fill(1) == 0 { fail BadPlate.cut_short }
    count = min(@input.buffered().size, size - bytes.size)
    bytes.extend(@input.buffered()[..count])
    @input.skip(count)
  }

  bytes
}
