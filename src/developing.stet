// Turns a shelf's model and corrections back into pixels.
import cpu/simd512
import ./areas { area_side }
import ./model { Model, Sketch }
import ./pgm
import ./rounding { Limits }
import ./shelves { Block, Shelf, area_pixels, small_size, tile_size }
import ./tiles { Tile, areas_per_tile, tile_width }

// Fills whole rows of a PGM file. There are fewer than eight at the bottom of a plate.
pub simd fn develop(
  shelf: Shelf,
  model: Model,
  limits: Limits,
  edit sketch: Sketch,
  edit bytes: [u8],
) {
  proved require model.can_draw(sketch, 0)

  simd512.enable()
  frame = model.fog.frame
  row_size = pgm.row_size(frame)
  is_whole = pgm.pixel_size(frame.white) == 2 and bytes.size == area_side * row_size
  var tile = tiles.blank()
  for index in 0..tiles.count(frame.width) {
    invariant model.can_draw(sketch, index * tile_width)

    left = index * tile_width
    model.draw_tile(edit sketch, left, edit tile)
    slots = shelf.slots[index * areas_per_tile..][..areas_per_tile]
    if slots[0] | slots[1] | slots[2] | slots[3] != 0 {
      for area, slot in slots {
        if slot == 0 { continue }
        limit = limits.of_area(shelf.are_fine[index * areas_per_tile + area])
        correct_large(shelf.large[slot - 1], area, limit, frame.white, edit tile)
      }
    }

    correct_small(
      shelf.small[index * tile_size..][..tile_size],
      limits.coarse,
      frame.white,
      edit tile,
    )
    if is_whole and left + tile_width <= frame.width {
      for y in 0..area_side {
        edit row = bytes[y * row_size + 2 * left..][..2 * tile_width]
        for x in 0..tile_width { row.store_be16(2 * x, tile[y][x]) }
      }
    } else {
      columns = min(tile_width, frame.width - left)
      for y in 0..bytes.size / row_size {
        edit row = bytes[y * row_size + left * pgm.pixel_size(frame.white)..]
        pgm.encode(tile[y][..columns], frame.white, edit row)
      }
    }
  }
}

inline fn correct_large(block: Block, area: Int, limit: u16, white: u16, edit tile: Tile) {
  drawn = tiles.area_of(tile, area)
  var pixels = [u16(0); area_pixels]
  rounding.restore(drawn, block, limit, white, edit pixels)
  for y in 0..area_side {
    for x in 0..area_side { tile[y][area * area_side + x] = pixels[y * area_side + x] }
  }
}

// A small byte has the codes of four even rows, or of four odd ones.
inline fn correct_small(small: [u8], limit: u16, white: u16, edit tile: Tile) {
  require small.size == tile_size

  var bytes = [u8(0); tile_size]
  for at in 0..tile_size { bytes[at] = small[at] }
  for parity in 0..2 {
    var codes = [u16(0); tile_width]
    for x in 0..tile_width {
      codes[x] = bytes[x / area_side * small_size + parity * area_side + x % area_side]
    }

    for pair in 0..area_side / 2 {
      edit pixels = tile[2 * pair + parity]
      for x in 0..tile_width {
        pixels[x] = rounding.restore_small(pixels[x], (codes[x] >> (2 * pair)) & 3, limit, white)
      }
    }
  }
}
