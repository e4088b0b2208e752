// The corrections of one shelf, which is a row of areas.
//
// A code counts the corrections 0, -1, 1, -2… as 0, 1, 2, 3… Most areas are empty sky, where every
// code fits in two bits. Such a coarse area is *small*, and is kept just as it's stored: 16 bytes,
// of which byte `i` has the codes of pixels `i`, `i + 16`, `i + 32` and `i + 48`.
import ./areas { area_side }
import ./raster { Side }
import ./rounding { Limits, small_correction }
import ./tiles { areas_per_tile }

pub const area_pixels = area_side * area_side
pub const small_size = area_pixels / 4
pub const tile_size = areas_per_tile * small_size

// An area's corrections, in reading order.
pub type Block = [i32; area_pixels]

// An area's slot is 0 if it's small, and otherwise counts its place in `large` from 1. Both `small`
// and `slots` run on for a tile past the plate's edge.
pub data Shelf { are_fine: List<Bool>, small: List<u8>, slots: List<u32>, large: List<Block> }

// The code of a small area's pixel, which is counted in reading order.
pub spec fn small_code(small: [u8], area: Int, at: Int) -> Int {
  byte = Int(small.get(16 * area + at % 16) else 0)
  (if at < 16 {
    byte
  } else if at < 32 {
    byte / 4
  } else if at < 48 {
    byte / 16
  } else {
    byte / 64
  }) % 4
}

// The correction that a shelf holds for column `x`, in one of its rows.
pub spec fn Shelf.steps(self, x: Int, row: Int) -> Int {
  (area, at) = (x / 8, 8 * row + x % 8)
  block = @large.get((@slots.get(area) else 0) - 1)
    else return small_correction(small_code(@small, area, at))
  block[..].get(at) else 0
}

// The limit of the area that column `x` is in.
pub spec fn Shelf.limit(self, x: Int, limits: Limits) -> u16 {
  if @are_fine.get(x / 8) == true { limits.fine } else { limits.coarse }
}

// Whether this area can be restored. A fine one isn't small, and a large one has no small codes.
pub spec fn Shelf.is_sound_at(self, area: Int) -> Bool {
  slot = @slots.get(area) else 0
  if slot == 0 { return @are_fine.get(area) != true }
  slot <= @large.size and every at in 16 * area..16 * area + 16 { @small.get(at) == 0 }
}

pub spec fn Shelf.is_sound(self) -> Bool {
  every area in 0..@are_fine.size { @is_sound_at(area) }
}

// All of its corrections are 0.
pub fn Shelf.new(width: Side) -> Shelf {
  tile_count = tiles.count(width) + 1
  Shelf {
    are_fine: List.filled(width.ceil_div(area_side), false),
    small: List.filled(tile_count * tile_size, u8(0)),
    slots: List.filled(tile_count * areas_per_tile, u32(0)),
    large: [],
  }
}

pub fn Shelf.forget_large(edit self) {
  @slots.fill(0)
  @large.clear()
}

pub spec fn Shelf.is_with_large(self, earlier: Shelf, area: Int, block: Block) -> Bool {
  @are_fine == earlier.are_fine
    and @large == earlier.large + [block]
    and @slots.size == earlier.slots.size
    and @small.size == earlier.small.size
    and 0 <= area < @slots.size
    and 16 * area + 16 <= @small.size
    and (every at, slot in @slots {
      slot == if at == area { @large.size } else { Int(earlier.slots[at]) }
    })
    and every at, byte in @small {
      byte == if at / 16 == area { 0 } else { earlier.small[at] }
    }
}

// Leaves zeros in the area's small bytes, so that whole tiles can be treated as small.
pub inline fn Shelf.set_large(edit self, area: Int, block: Block) {
  claim @is_with_large(old self, area, block)

  @large.push(block)
  @slots[area] = u32(@large.size)
  @small[area * small_size..][..small_size].fill(0)
}

pub inline fn to_code(value: i32) -> u32 {
  claim from_code(result) == value by bits

  (u32.wrap(value) <<% 1) ^ u32.wrap(value >> 31)
}

pub inline fn from_code(code: u32) -> i32 { i32(code >> 1) ^ -i32(code & 1) }

// The correction of one pixel of an area, in reading order.
pub inline fn Shelf.correction(self, area: Int, at: Int) -> i32 {
  require 0 <= at < area_pixels

  slot = @slots[area]
  if slot > 0 { return @large[slot - 1][at] }
  from_code((u32(@small[area * small_size + at % 16]) >> (2 * (at / 16))) & 3)
}

pub type Line = [i32; area_side]

// The corrections just above an area and just left of it. They're 0 outside the strip.
pub data Border { above: Line, left: Line }

pub inline fn Border.of(area: Int, shelf: Shelf, shelf_above: read Shelf?) -> Border {
  var above = [i32(0); area_side], left = [i32(0); area_side]
  if shelf_above is some(upper) {
    for x in 0..area_side {
      above[x] = upper.correction(area, area_pixels - area_side + x)
    }
  }

  if area > 0 {
    for y in 0..area_side {
      left[y] = shelf.correction(area - 1, y * area_side + area_side - 1)
    }
  }

  Border { above, left }
}
