import random
import system { FakeDisk }
import ./packing { Options }
import ./scan_file { ScanFile }
import ./skies { Sky, Spot, grid_of }

with Fs, Disk, FileInfo, FileControl = FakeDisk.new()

// Its stars are wide enough to reach across several thin strips.
fn save_plate(strip_rows: Int) {
  spots = grid_of(Spot { x: 14.0, y: 9.0, height: 9000.0, width: 6.0 }, 4, 43.0)
  io.save("scan", skies.pgm_of(Sky { width: 160, height: 157, spots }.scan()))
  io.save_with(
    "plate",
    fill: add => packing.pack(ScanFile.open("scan"), Options { strip_rows }, add),
  )
}

// The pixels of each row that's visited.
fn rows_near(wanted: [Span]) -> List<(Int, List<u8>)> {
  var reader = PlateReader.new(io.reader("plate")), rows = List<(Int, List<u8>)>()
  _ = reader.each_piece_near(wanted, (piece, pixels) => {
    for at, row in pixels.chunks(2 * 160).list() { rows.push((piece.rows.start + at, row)) }
  })

  rows
}

test "just the strips with wanted rows are restored, and as they are in the whole plate" {
  strip_rows = each(8, 24, 160)
  save_plate(strip_rows)
  whole = rows_near([Span { start: 0, end: 157 }])
  expect whole.map(row => row.0) == List.filled_by(157, y => y)

  var rng = random.new(strip_rows)
  for _ in 0..30 {
    wanted = List.filled_by(rng.below(4), _ => {
      start = rng.below(157)
      Span { start, end: min(start + 1 + rng.below(30), 157) }
    })

    expect rows_near(wanted) == whole.filter(((y, _)) => {
      top = y / strip_rows * strip_rows
      wanted.any(span => span.start < top + strip_rows and top < span.end)
    })
  }
}
