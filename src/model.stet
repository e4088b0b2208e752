// The model is the fog with the stars drawn on it. It's drawn a tile at a time, just where it's
// needed, so it never leaves the processor's nearest cache.
import cpu/simd512
import ./areas { area_side }
import ./fog { Fog, Ramps, segment_at }
import ./raster { Band, Span }
import ./stars { Imprint, Polarity, Stamps, Star }
import ./tiles { Tile, tile_width }

pub data Model { fog: read Fog, stamps: read Stamps, polarity: Polarity }

// What it takes to draw one shelf. Tiles are drawn from left to right, and `passed` counts the
// imprints that have been left behind.
pub type Sketch { ramps: List<Ramps> = [], imprints: List<Imprint> = [], passed: Size = 0 }

pub fn Sketch.new() -> Sketch { Sketch {} }

// The stars run from left to right, and include all that reach the shelf.
pub simd fn Model.sketch(self, top: Int, stars: [Star], edit sketch: Sketch) {
  simd512.enable()
  sketch.ramps.clear()
  for segment in 0..=segment_at(@fog.frame.width) { sketch.ramps.push(@fog.ramps(segment, top)) }

  sketch.imprints.clear()
  for star in stars {
    if @stamps.imprint(star, top) is some(imprint) { sketch.imprints.push(imprint) }
  }

  sketch.rewind()
}

pub fn Sketch.rewind(edit self) { @passed = 0 }

// Draws the tile that starts at column `left`, which is right of the last one that was drawn.
pub inline fn Model.draw_tile(self, edit sketch: Sketch, left: Int, edit tile: Tile) {
  white = @fog.frame.white
  sketch.ramps[segment_at(left)].draw(left, white, edit tile)
  for imprint in sketch.imprints[sketch.passed..] {
    if imprint.left >= left + tile_width { break }
    if imprint.left + 2 * @stamps.radius < left {
      sketch.passed += 1
    } else {
      @stamps.stamp(imprint, left, @polarity, white, edit tile)
    }
  }
}

// The rows start at the top of a shelf.
pub simd fn Model.draw(self, rows: Span, stars: [Star]) -> Band {
  simd512.enable()
  var band = Band.blank(@fog.frame, rows), sketch = Sketch.new(), tile = tiles.blank()
  for shelf in rows.pieces(area_side) {
    @sketch(shelf.start, stars, edit sketch)
    for left in 0..band.frame.width by tile_width {
      @draw_tile(edit sketch, left, edit tile)
      columns = min(tile_width, band.frame.width - left)
      for y in 0..shelf.size() {
        band.row(shelf.start + y)[left..left + columns].copy_from(tile[y][..columns])
      }
    }
  }

  band
}
