// The corrections of one shelf, which is a row of areas.
//
// A code counts the corrections 0, -1, 1, -2… as 0, 1, 2, 3… Most areas are empty sky, where every
// code fits in two bits. Such a coarse area is *small*, and is kept just as it's stored: 16 bytes,
// of which byte `i` has the codes of pixels `i`, `i + 16`, `i + 32` and `i + 48`.
import ./areas { area_side }
import ./raster { Side }
import ./tiles { areas_per_tile }

pub const area_pixels = area_side * area_side
pub const small_size = area_pixels / 4
pub const tile_size = areas_per_tile * small_size

// An area's corrections, in reading order.
pub type Block = [i32; area_pixels]

// An area's slot is 0 if it's small, and otherwise counts its place in `large` from 1. Both `small`
// and `slots` run on for a tile past the plate's edge.
pub data Shelf { are_fine: List<Bool>, small: List<u8>, slots: List<u32>, large: List<Block> }

// All of its corrections are 0.
pub fn Shelf.new(width: Side) -> Shelf {
  tile_count = tiles.count(width) + 1
  Shelf {
    are_fine: List.filled(width.ceil_div(area_side), false),
    small: List.filled(tile_count * tile_size, u8(0)),
    slots: List.filled(tile_count * areas_per_tile, u32(0)),
    large: [],
  }
}

pub fn Shelf.forget_large(edit self) {
  @slots.fill(0)
  @large.clear()
}

// Leaves zeros in the area's small bytes, so that whole tiles can be treated as small.
pub inline fn Shelf.set_large(edit self, area: Int, block: Block) {
  @large.push(block)
  @slots[area] = u32(@large.size)
  @small[area * small_size..][..small_size].fill(0)
}

pub inline fn to_code(value: i32) -> u32 {
  claim from_code(result) == value by bits

  (u32.wrap(value) <<% 1) ^ u32.wrap(value >> 31)
}

pub inline fn from_code(code: u32) -> i32 { i32(code >> 1) ^ -i32(code & 1) }

// The correction of one pixel of an area, in reading order.
pub inline fn Shelf.correction(self, area: Int, at: Int) -> i32 {
  require 0 <= at < area_pixels

  slot = @slots[area]
  if slot > 0 { return @large[slot - 1][at] }
  from_code((u32(@small[area * small_size + at % 16]) >> (2 * (at / 16))) & 3)
}

pub type Line = [i32; area_side]

// The corrections just above an area and just left of it. They're 0 outside the strip.
pub data Border { above: Line, left: Line }

pub inline fn Border.of(area: Int, shelf: Shelf, shelf_above: read Shelf?) -> Border {
  var above = [i32(0); area_side], left = [i32(0); area_side]
  if shelf_above is some(upper) {
    for x in 0..area_side {
      above[x] = upper.correction(area, area_pixels - area_side + x)
    }
  }

  if area > 0 {
    for y in 0..area_side {
      left[y] = shelf.correction(area - 1, y * area_side + area_side - 1)
    }
  }

  Border { above, left }
}
