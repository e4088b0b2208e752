// A damaged plate is refused, and never restored as a wrong picture.
import io
import system { FakeDisk }
import server/scenarios { read_file_bytes, run_command, write_file }
import ./machines { list_heading, names_left, with_list, with_tool }
import ./packing { Options }
import ./pgm
import ./restoring { PlateReader }
import ./round_trips { round_trip_on_disk, written_scan }
import ./sections { SectionWriter }
import ./skies { Sky, Spot }

// At every eleventh byte: the plate with a bit changed there, cut short there, and with the rest of
// the changed one added to its end.
fn damaged_copies(whole: List<u8>) -> List<List<u8>> {
  var copies = List<List<u8>>()
  for at in 0..whole.size by 11 {
    var changed = copy whole
    changed[at] ^= u8(1 << (at % 8))
    copies.append([changed, copy whole[..at], whole + changed[at..]])
  }

  copies
}

test "every command refuses a plate that's changed or cut anywhere, and leaves the old output"
    with scenarios {
  command = each(
    "restore bad out",
    "map bad out",
    "stars bad",
    "info bad",
    "verify scan bad",
    "restore bad out --region 0,0,1,1",
    "map bad out --region 0,31,1,1",
    "stars bad --region 0,0,1,1",
    "stars bad --region 99,0,1,1",
  )

  with_tool(() => {
    whole = read_file_bytes("plate") else []
    write_file("out", "old")
    for bad in damaged_copies(whole) {
      write_file("bad", bad)
      outcome = run_command(command)
      expect outcome.exit_code == 1 and outcome.stderr.starts_with("starplate: can't use the plate")
      expect read_file_bytes("out") == "old".bytes
    }
  })
}

test "cut leaves nothing if the plate is changed or cut anywhere, even far from every region"
    with scenarios {
  with_list(() => {
    whole = read_file_bytes("plate") else []
    names = names_left()
    write_file("list", list_heading + each("", "a,0,0,1,1", "away,50,0,1,1"))
    for bad in damaged_copies(whole) {
      outcome = run_command("cut - list cuts", input: bad)
      expect outcome.exit_code == 1 and outcome.stdout == ""
      expect outcome.stderr.starts_with("starplate: can't use the plate")
      expect names_left() == names
    }
  })
}

test "a forged plate with good checksums is read or refused, alike by both readers" (
  section: u8,
  edits: List<(u16, u8)>,
) with Fs, Disk, FileInfo, FileControl = FakeDisk.new() {
  spots = [
    Spot { x: 9.0, y: 30.0, height: 5000.0 },
    Spot { x: 4.0, y: 4.0, height: 50000.0, width: 12.0 },
  ]
  _ = round_trip_on_disk(Sky { width: 20, height: 40, spots }.scan(), Options { strip_rows: 24 })
  var input = sections.SectionReader.new(io.reader("plate")), writer = SectionWriter {}
  var forged = copy sections.signature.bytes
  for index in 0..5 {
    var contents = input.next()
    if index == section % 5 {
      for (position, byte) in edits {
        at = Int(position) % (contents.size + 1)
        if at < contents.size { contents[at] = byte } else { contents.push(byte) }
      }
    }

    writer.write(contents, piece => forged.extend(piece))
  }

  io.save("plate", forged)
  by_pieces: List<u8>? = {
    var reader = PlateReader.new(io.reader("plate"))
    var scan = pgm.header_text(reader.header.frame()).into_bytes()
    totals = reader.each_piece((_, pixels) => scan.extend(pixels))
    expect totals.plate_size == forged.size
    some(scan)
  } catch sections.BadPlate(_) {
    expect not edits.is_empty()
    none
  }

  written: List<u8>? = some(written_scan()) catch sections.BadPlate(_) { none }
  expect written == by_pieces
}
