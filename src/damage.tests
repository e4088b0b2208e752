// A damaged plate is refused, and never restored as a wrong picture.
import io
import system { FakeDisk }
import ./packing { Options }
import ./pgm
import ./restoring { PlateReader }
import ./round_trips { round_trip, written_scan }
import ./sections { SectionWriter }
import ./skies { Sky, Spot }

with Fs, Disk, FileInfo, FileControl = FakeDisk.new()

test "a forged plate with good checksums is read or refused, alike by both readers" (
  section: u8,
  edits: List<(u16, u8)>,
) {
  spots = [
    Spot { x: 9.0, y: 30.0, height: 5000.0 },
    Spot { x: 4.0, y: 4.0, height: 50000.0, width: 12.0 },
  ]
  _ = round_trip(Sky { width: 20, height: 40, spots }.scan(), Options { strip_rows: 24 })
  var input = sections.SectionReader.new(io.reader("plate")), writer = SectionWriter {}
  var forged = copy sections.signature.bytes
  for index in 0..5 {
    var contents = input.next()
    if index == section % 5 {
      for (position, byte) in edits {
        at = Int(position) % (contents.size + 1)
        if at < contents.size { contents[at] = byte } else { contents.push(byte) }
      }
    }

    writer.write(contents, piece => forged.extend(piece))
  }

  io.save("plate", forged)
  by_pieces: List<u8>? = {
    var reader = PlateReader.new(io.reader("plate"))
    var scan = pgm.header_text(reader.header.frame()).into_bytes()
    totals = reader.each_piece((_, pixels) => scan.extend(pixels))
    expect totals.plate_size == forged.size
    some(scan)
  } catch sections.BadPlate(_) {
    expect not edits.is_empty()
    none
  }

  written: List<u8>? = some(written_scan()) catch sections.BadPlate(_) { none }
  expect written == by_pieces
}
