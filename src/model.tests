import random
import ./bands { Band, draw_fog, draw_star }
import ./fog { Level, cell_count, max_level }
import ./raster { Frame, Span, White }
import ./stars { Shape }

// The rows start at the top of a shelf.
fn Model.draw(self, rows: Span, stars: [Star]) -> Band {
  var band = Band.blank(@fog.frame, rows), tile = tiles.blank()
  for shelf in rows.pieces(area_side) {
    var sketch = @sketch(shelf.start, stars)
    for left in 0..band.frame.width by tile_width {
      @draw_tile(edit sketch, left, edit tile)
      columns = min(tile_width, band.frame.width - left)
      for y in 0..shelf.size() {
        band.row(shelf.start + y)[left..left + columns].copy_from(tile[y][..columns])
      }
    }
  }

  band
}

test "tiles match the plain drawing of any fog and any stars" (
  seed: Int,
  white: White,
  polarity: Polarity,
) {
  var rng = random.new(seed)
  frame = Frame { width: rng.between(1, 260), height: rng.between(1, 200), white }
  roughness = 1 << rng.below(22)
  levels = List.filled_by(cell_count(frame.height), _ => {
    List.filled_by(cell_count(frame.width), _ => {
      Level(i32((8 * Int(white) + rng.between(-roughness, roughness)).clamp(0, max_level)))
    })
  })

  fog = Fog { frame, levels }
  stamps = Stamps.of(Shape { radius: 4, samples: List.filled_by(81, _ => u16(rng.below(65536))) })
  listed = List.filled_by(rng.below(30), _ => Star {
    x: rng.below(16 * frame.width) - 8,
    y: rng.below(16 * frame.height) - 8,
    brightness: rng.between(1, (2 << rng.below(32)) - 1),
  })

  var expected = draw_fog(fog, frame.rows())
  for star in listed { draw_star(stamps, star, polarity, edit expected) }
  expect Model { fog, stamps, polarity }.draw(frame.rows(), listed.sorted_by(star => star.y))
    == expected
}

test "a star may be wider than several tiles" {
  frame = Frame { width: 130, height: 20, white: 65535 }
  fog = Fog { frame, levels: [[900, 1000]] }
  stamps = Stamps.of(Shape.round(15.0))
  star = Star { x: 1001, y: 77, brightness: 60000 }
  var expected = draw_fog(fog, frame.rows())
  draw_star(stamps, star, :positive, edit expected)
  expect Model { fog, stamps, polarity: :positive }.draw(frame.rows(), [star]) == expected
}
