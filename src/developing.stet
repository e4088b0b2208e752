// Turns a shelf's model and corrections back into pixels.
part proofs/developing

import cpu/simd512
import ./areas { area_side }
import ./model { Model, Sketch }
import ./pgm
import ./raster { Frame }
import ./rounding { Limits, corrected, small_correction }
import ./shelves { Block, Shelf, area_pixels, small_code, small_size, tile_size }
import ./tiles { Tile, areas_per_tile, tile_width }

// What a pixel of a shelf is restored as.
pub spec fn developed(
  shelf: Shelf,
  model: Model,
  sketch: Sketch,
  limits: Limits,
  x: Int,
  row: Int,
) -> Int {
  corrected(
    model.gray(sketch, x, row),
    shelf.steps(x, row),
    shelf.limit(x, limits),
    model.fog.frame.white,
  )
}

// A pixel in some whole rows of a PGM file.
pub spec fn stored(bytes: [u8], frame: Frame, x: Int, row: Int) -> Int {
  at = row * frame.width + x
  pgm.pixel_at(bytes, if frame.white < 256 { at } else { 2 * at }, frame.white)
}

pub spec fn row_count(bytes: [u8], frame: Frame) -> Int {
  bytes.size / if frame.white < 256 { frame.width } else { 2 * frame.width }
}

// Fills whole rows of a PGM file. There are fewer than eight at the bottom of a plate.
pub simd fn develop(
  shelf: Shelf,
  model: Model,
  limits: Limits,
  edit sketch: Sketch,
  edit bytes: [u8],
) {
  require shelf.are_fine.size == model.fog.frame.width.ceil_div(area_side)
  proved require shelf.is_sound(), model.can_draw(sketch, 0)
  claim every row in 0..min(row_count(bytes, model.fog.frame), area_side) {
    every x in 0..model.fog.frame.width {
      stored(bytes, model.fog.frame, x, row) == developed(shelf, model, old sketch, limits, x, row)
    }
  }

  simd512.enable()
  frame = model.fog.frame
  var tile = tiles.blank()
  for index in 0..tiles.count(frame.width) {
    invariant every row in 0..min(row_count(bytes, frame), area_side) {
      every x in 0..min(index * tile_width, frame.width) {
        stored(bytes, frame, x, row) == developed(shelf, model, old sketch, limits, x, row)
      }
    }

    model.draw_tile(edit sketch, index * tile_width, edit tile)
    correct(shelf, index, limits, frame.white, edit tile)
    store(tile, index * tile_width, frame, edit bytes)
  }
}

// Corrects each area of a tile by the steps of its own limit.
inline fn correct(shelf: Shelf, index: Size, limits: Limits, white: u16, edit tile: Tile) {
  proved require shelf.is_sound()
  claim every row in 0..area_side {
    every x in 0..min(tile_width, 8 * shelf.are_fine.size - 32 * index) {
      tile[row][x] == corrected(
        (old tile)[row][x],
        shelf.steps(32 * index + x, row),
        shelf.limit(32 * index + x, limits),
        white,
      )
    }
  }

  slots = shelf.slots[index * areas_per_tile..][..areas_per_tile]
  if slots[0] | slots[1] | slots[2] | slots[3] != 0 {
    for area, slot in slots {
      invariant every row in 0..area_side {
        every x in 0..tile_width {
          tile[row][x]
            == if x / 8 < area and slots[x / 8] != 0 {
              corrected(
                (old tile)[row][x],
                shelf.steps(32 * index + x, row),
                shelf.limit(32 * index + x, limits),
                white,
              )
            } else {
              Int((old tile)[row][x])
            }
        }
      }

      if slot == 0 { continue }
      limit = limits.of_area(shelf.are_fine[index * areas_per_tile + area])
      correct_large(shelf.large[slot - 1], area, limit, white, edit tile)
    }
  }

  correct_small(shelf.small[index * tile_size..][..tile_size], limits.coarse, white, edit tile)
}

inline fn store(tile: Tile, left: Size, frame: Frame, edit bytes: [u8]) {
  proved require left < frame.width
  claim every row in 0..min(row_count(bytes, frame), area_side) {
    every x in 0..min(left + tile_width, frame.width) {
      stored(bytes, frame, x, row)
        == if x < left { stored(old bytes, frame, x, row) } else { Int(tile[row][x - left]) }
    }
  }

  row_size = pgm.row_size(frame)
  is_whole = pgm.pixel_size(frame.white) == 2 and bytes.size == area_side * row_size
  if is_whole and left + tile_width <= frame.width {
    for y in 0..area_side {
      spec before = bytes
      edit row = bytes[y * row_size + 2 * left..][..2 * tile_width]
      for x in 0..tile_width { row.store_be16(2 * x, tile[y][x]) }
      proof one_more_row(y, bytes, before, old bytes, tile, left, frame)
    }
  } else {
    columns = min(tile_width, frame.width - left)
    for y in 0..bytes.size / row_size {
      invariant is_stored_to(y, bytes, old bytes, tile, left, frame)

      edit row = bytes[y * row_size + left * pgm.pixel_size(frame.white)..]
      pgm.encode(tile[y][..columns], frame.white, edit row)
    }
  }
}

inline fn correct_large(block: Block, area: Int, limit: u16, white: u16, edit tile: Tile) {
  claim every y in 0..area_side {
    every x in 0..tile_width {
      tile[y][x]
        == if x / 8 == area {
          corrected((old tile)[y][x], block[8 * y + x % 8], limit, white)
        } else {
          Int((old tile)[y][x])
        }
    }
  }

  drawn = tiles.area_of(tile, area)
  var pixels = [u16(0); area_pixels]
  rounding.restore(drawn, block, limit, white, edit pixels)
  for y in 0..area_side {
    for x in 0..area_side { tile[y][area * area_side + x] = pixels[y * area_side + x] }
  }
}

// A small byte has the codes of four even rows, or of four odd ones.
inline fn correct_small(small: [u8], limit: u16, white: u16, edit tile: Tile) {
  require small.size == tile_size
  claim every y in 0..area_side {
    every x in 0..tile_width {
      tile[y][x] == corrected(
        (old tile)[y][x],
        small_correction(small_code(small, x / 8, 8 * y + x % 8)),
        limit,
        white,
      )
    }
  }

  var bytes = [u8(0); tile_size]
  for at in 0..tile_size { bytes[at] = small[at] }
  for parity in 0..2 {
    var codes = [u16(0); tile_width]
    for x in 0..tile_width {
      codes[x] = bytes[x / area_side * small_size + parity * area_side + x % area_side]
    }

    for pair in 0..area_side / 2 {
      edit pixels = tile[2 * pair + parity]
      for x in 0..tile_width {
        pixels[x] = rounding.restore_small(pixels[x], (codes[x] >> (2 * pair)) & 3, limit, white)
      }
    }
  }
}
