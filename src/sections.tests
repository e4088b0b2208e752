import system { FakeDisk }

with Fs, Disk, FileInfo, FileControl = FakeDisk.new()

fn file_of(sections: [Str]) -> List<u8> {
  var bytes = copy signature.bytes, writer = SectionWriter {}
  for contents in sections { writer.write(contents, piece => bytes.extend(piece)) }
  bytes
}

fn read_two(file: [u8]) -> List<List<u8>> {
  io.save("plate", file)
  var reader = SectionReader.new(io.reader("plate"))
  both: List<List<u8>> = [reader.next(), reader.next()]
  _ = reader.finish()
  both
}

test "sections read back" {
  long = "x".repeat(each(0, 100_000))
  expect read_two(file_of(["ab", long])).map(bytes => bytes.utf8_lossy()) == ["ab", long]
}

test "a file with any byte changed, missing or added is refused" {
  whole = file_of(["ab", "cd"])
  for at in 0..whole.size {
    var changed = copy whole
    changed[at] ^= 0x40
    expect read_two(changed) fails BadPlate(_)
    expect read_two(whole[..at]) fails BadPlate(_)
  }

  expect read_two(whole + [0]) fails BadPlate.extra_bytes
}

test "a section from another file is refused" {
  first = file_of(["ab"])
  expect read_two(concat([first, file_of(["xy", "cd"])[first.size..]])) fails BadPlate.bad_checksum
}
