// The hot loops work on tiles. A tile is four areas of a shelf, so each of its rows fills a vector.
import ./areas { area_side }
import ./raster { Side }

pub const tile_width = 32
pub const areas_per_tile = tile_width / area_side

pub type Tile = [[u16; tile_width]; area_side]

pub fn blank() -> Tile { [[u16(0); tile_width]; area_side] }

// The last tile may hang over the plate's edge.
pub fn count(width: Side) -> Side { width.ceil_div(tile_width) }

// One area's pixels, in reading order.
pub inline fn area_of(tile: Tile, area: Int) -> [u16; area_side * area_side] {
  require 0 <= area < areas_per_tile
  claim every at in 0..64 { result[at] == tile[at / 8][8 * area + at % 8] }

  var pixels = [u16(0); area_side * area_side]
  for y in 0..area_side {
    for x in 0..area_side { pixels[y * area_side + x] = tile[y][area * area_side + x] }
  }

  pixels
}
