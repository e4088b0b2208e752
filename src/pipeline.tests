import ./corrections { Encoder }
import ./fog { Fog, Level, cell_count }
import ./raster { Frame }
import ./rounding { Limits }
import ./stars { Shape }
import ./strips { StripRows }

data Held { shelves: Int = 0, stars: Int = 0, pixel_bytes: Int = 0 }

// The most that's held at once, for a plate of flat sky with a star in every eighth row.
fn most_held(height: Side, strip_rows: StripRows, lanes: Size, shelves_per_step: Size) -> Held {
  frame = Frame { width: 8, height, white: 255 }
  header = Header {
    limits: Limits { coarse: 1, fine: 0 },
    polarity: :positive,
    strip_rows,
    shape: Shape.round(1.5),
    fog: Fog { frame, levels: List.filled(cell_count(height), List.filled(1, Level(0))) },
  }

  layout = header.strips()
  var line = Pipeline {
    stamps: Stamps.of(header.shape),
    lanes: List.filled(lanes, Lane {}),
    shelves_per_step,
  }

  var most = Held {}, pixels = List<u8>()
  while line.next_row < height {
    while line.next_strip < layout.count() and line.wants_strip(layout) {
      line.accept(flat_strip(layout, line.next_strip), layout)
    }

    _ = line.step(header, edit pixels)
    most = Held {
      shelves: max(most.shelves, line.lanes.sum(lane => lane.decoded.size + lane.spares.size)),
      stars: max(most.stars, line.known.size),
      pixel_bytes: max(most.pixel_bytes, pixels.size),
    }
  }

  most
}

fn flat_strip(layout: Strips, index: Size) -> PackedStrip {
  rows = layout.rows(index)
  var encoder = Encoder.new()
  for _ in rows.pieces(area_side) { encoder.add(Shelf.new(8), none) }
  listed =
    layout.star_rows(index).pieces(8).map(own => Star { x: 64, y: 16 * own.start, brightness: 9 })
  PackedStrip { rows, listed, coded: encoder.finish() }
}

test "restoring a tall plate holds no more shelves, stars or pixels than a short one" {
  (strip_rows, lanes, shelves_per_step) = (each(8, 40), each(1, 2, 5), each(1, 3, 8))
  expect most_held(160 * strip_rows, strip_rows, lanes, shelves_per_step)
    == most_held(40 * strip_rows, strip_rows, lanes, shelves_per_step)
}
