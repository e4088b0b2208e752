part of developing

spec fn is_stored_to(
  end: Int,
  bytes: [u8],
  first: [u8],
  tile: Tile,
  left: Size,
  frame: Frame,
) -> Bool {
  every row in 0..area_side {
    every x in 0..min(left + tile_width, frame.width) {
      if x < left {
        stored(bytes, frame, x, row) == stored(first, frame, x, row)
      } else {
        row >= end or stored(bytes, frame, x, row) == tile[row][x - left]
      }
    }
  }
}

proof fn one_more_row(
  y: Int,
  bytes: [u8],
  before: [u8],
  first: [u8],
  tile: Tile,
  left: Size,
  frame: Frame,
) {
  spec size = if frame.white < 256 { 1 } else { 2 }
  spec (start, columns) = (y * frame.width + left, min(tile_width, frame.width - left))

  require 0 <= y < area_side,
    bytes.size == before.size,
    is_stored_to(y, before, first, tile, left, frame)
  require every at in 0..bytes.size {
    size * start <= at < size * (start + columns) or bytes[at] == before[at]
  }

  require every x in 0..columns { stored(bytes, frame, left + x, y) == tile[y][x] }

  claim is_stored_to(y + 1, bytes, first, tile, left, frame)
}
