// The model is the fog with the stars drawn on it. It's drawn a tile at a time, just where it's
// needed, so it never leaves the processor's nearest cache.
import ./areas { area_side }
import ./fog { Fog, Ramps, segment_at }
import ./stars { Imprint, Polarity, Stamps, Star }
import ./tiles { Tile, tile_width }

pub data Model { fog: read Fog, stamps: read Stamps, polarity: Polarity }

// What it takes to draw one shelf. Tiles are drawn from left to right, and `passed` counts the
// imprints that have been left behind.
pub type Sketch { ramps: List<Ramps<area_side>>, imprints: List<Imprint>, passed: Size = 0 }

// The stars run from top to bottom, and include all that reach the shelf.
pub simd fn Model.sketch(self, top: Int, stars: [Star]) -> Sketch {
  first = stars.partition_point(star => star.row() < top - @stamps.radius)
  end = stars.partition_point(star => star.row() < top + area_side + @stamps.radius)
  var imprints = stars[first..end].map(star => @stamps.imprint(star, top))
  imprints.sort_by_int(imprint => imprint.left)
  ramps =
    List.filled_by(segment_at(@fog.frame.width) + 1, segment => @fog.ramps<area_side>(segment, top))
  Sketch { ramps, imprints }
}

pub fn Sketch.rewind(edit self) { @passed = 0 }

// The stamps don't stay in the cache, so each is fetched this many imprints before it's needed.
const look_ahead = 4

// Draws the tile that starts at column `left`, which is right of the last one that was drawn.
pub inline fn Model.draw_tile(self, edit sketch: Sketch, left: Int, edit tile: Tile) {
  white = @fog.frame.white
  fog.draw_tile(sketch.ramps[segment_at(left)], left, white, edit tile)
  for imprint in sketch.imprints[sketch.passed..] {
    if imprint.left >= left + tile_width { break }
    if imprint.left + 2 * @stamps.radius < left {
      sketch.passed += 1
      if sketch.imprints.get(sketch.passed + look_ahead) is some(coming) {
        @stamps.prefetch(coming)
      }
    } else {
      @stamps.stamp(imprint, left, @polarity, white, edit tile)
    }
  }
}
