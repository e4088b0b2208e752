import random

fn encoded(rows: [List<i32>], limits: Areas) -> List<u8> {
  encode(
    rows[0].size,
    Span { start: 16, end: 16 + rows.size },
    limits,
    (y, edit row) => row.copy_from(rows[y - 16]),
  )
}

// Passes `use_row` each row's number and its corrections.
fn decode(bytes: [u8], width: Side, rows: Span, use_row: fn(Int, [i32])) -> Areas {
  var decoder = Decoder.new(bytes, width, rows), limits = Areas { top: rows.start, shelves: [] }
  var shelf = Shelf.new(width)
  for shelf_rows in rows.pieces(8) {
    decoder.read(edit shelf, copy shelf)
    limits.shelves.push(shelf.are_fine)
    for y in 0..shelf_rows.size() {
      row = List.filled_by(width, x => shelf.correction(x / 8, 8 * y + x % 8))
      use_row(shelf_rows.start + y, row)
    }
  }

  if not decoder.is_used_up() { fail BadCode {} }
  limits
}

fn all_coarse(width: Side, height: Side) -> Areas {
  Areas.all_coarse(width, Span { start: 16, end: 16 + height })
}

test "corrections of every size read back, with their areas" (seed: Int) {
  var rng = random.new(seed)
  (width, height) = (rng.between(1, 30), rng.between(1, 20))
  var limits = all_coarse(width, height)
  for edit shelf in limits.shelves {
    for edit is_fine in shelf { is_fine = rng.chance(0.3) }
  }

  for bits in 0..=19 {
    slope = rng.below(2) * rng.between(-900, 900)
    rows = List.filled_by(height, y => List.filled_by(width, x => {
      i32((slope * (x + y) + rng.below(1 << bits) - (1 << bits) / 2).clamp(-65535, 65535))
    }))

    var decoded = List<List<i32>>()
    span = Span { start: 16, end: 16 + height }
    expect decode(encoded(rows, limits), width, span, (_, row) => decoded.push(row)) == limits
    expect decoded == rows
  }
}

test "the greatest jump inside a predicted area reads back" {
  rows = List.filled_by(
    8,
    y => List.filled_by(8, x => i32(if x == 4 and y == 4 { -65535 } else { 65535 })),
  )
  _ = decode(encoded(rows, all_coarse(8, 8)), 8, Span { start: 0, end: 8 }, (y, row) => {
    expect row == rows[y]
  })
}

test "empty sky takes less than a bit for each pixel, and a smooth slope less than two" {
  var rng = random.new(1)
  sky = List.filled_by(
    128,
    _ => List.filled_by(256, _ => i32((rng.normal() / 3.0).round().to_int_clamped(-9, 9))),
  )
  slope = List.filled_by(128, y => List.filled_by(256, x => i32(5000 + x + y)))
  expect 8 * encoded(sky, all_coarse(256, 128)).size < 128 * 256 * 8 / 10
  expect 8 * encoded(slope, all_coarse(256, 128)).size < 128 * 256 * 2
}

test "bytes that are cut short or left over are refused" {
  bytes =
    encoded(List.filled_by(9, y => List.filled_by(9, x => i32(x * x * y * y))), all_coarse(9, 9))
  for size in 0..bytes.size + 2 {
    is_refused = {
      _ = decode((bytes + [0])[..size], 9, Span { start: 0, end: 9 }, (_, _) => {})
      false
    } catch _ {
      true
    }

    expect is_refused == (size != bytes.size)
  }
}
