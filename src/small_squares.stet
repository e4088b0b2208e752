// The search in squares of 1 and 2 pixels, which goes along a shelf a tile at a time. Nearly every
// tile is shown to be quiet in 16 bits, and the rest are judged exactly. Either way, the tile's
// sums of 2 by 2 are kept as the quarters of the squares of 4.
part of smudges

// Judges the squares of 1 and 2 pixels that end in a tile. `before` is the model's tile on its
// left.
pub inline fn Search.judge_tile(
  edit self,
  edit sweep: Sweep,
  left: Size,
  light: TileLight,
  scan: Window,
  before: Tile,
  model: Tile,
  edit found: Areas,
  view: ProofOnly<View>,
) {
  proved require view.top == sweep.top, left % tile_width == 0, left <= scan.frame.width
  proved require light.shows(view, left),
    agrees(view, scan, left, model),
    left == 0 or agrees(view, scan, left - tile_width, before)
  proved require @has_swept(view, scan, left, left + tile_width), sweep.is_at(view, left)
  proved require are_small_ones_protected(view, left, found)
  claim sweep.top == old sweep.top and if (old sweep).is_over(scan) { sweep.is_over(scan) }
  claim @has_swept(view, scan, left + tile_width, left + tile_width)
    and sweep.is_at(view, left + tile_width)
  claim found.keeps(old found) and are_small_ones_protected(view, left + tile_width, found)

  if @is_quiet(edit sweep, left, light, view) {
    put_blocks(light.leftover, left, @fours.stride, edit @fours.quarters, view)
  } else {
    @judge_exactly(left, sweep.top, scan, before, model, edit found, view)
  }
}

// Looks at a tile in 16 bits. While each pixel is within its threshold, no leftover or sum of two
// has saturated.
inline fn Search.is_quiet(
  self,
  edit sweep: Sweep,
  left: Size,
  light: TileLight,
  view: ProofOnly<View>,
) -> Bool {
  proved require @can_judge_tile(view, left), light.shows(view, left), sweep.is_at(view, left)
  claim sweep.is_at(view, left + tile_width)
  claim if result {
    every row in 0..area_side {
      every x in 0..tile_width {
        light.leftover[row][x] == view.here.at(left + x, row)
          and light.leftover[row][x].abs() <= 16383
          and not view.stands_out(left + x, row, 1)
          and not view.stands_out(left + x - 1, row - 1, 2)
      }
    }
  }

  (cell, left_cell) = (left / cell_side, max(left - 1, 0) / cell_side)
  pixel_limit = u16(min(@pixels.here[cell], 16383))
  pair_limit = u16(
    min(
      min(
        min(@pairs.here[cell], @pairs.here[left_cell]),
        min(@pairs.above[cell], @pairs.above[left_cell]),
      ),
      32766,
    )
  )
  loud = louder_than(pixel_limit, light.above, light.lowest, light.highest)
  loud_pairs = pairs_louder_than(pair_limit, light.above, light.leftover, edit sweep.carried)
  is_quiet = (loud | loud_pairs) == 0 and not sweep.was_loud
  sweep.was_loud = loud >> (tile_width - 1) != 0
  prove every row in 0..area_side {
    every x in 0..tile_width {
      if not has_bit(u64(loud), x) {
        light.leftover[row][x] == view.at(left + x, row)
          and light.leftover[row][x].abs() <= pixel_limit
          and if row > 0 or view.above is not none {
            sweep.carried[row][x] == view.at(left + x, row - 1) + view.at(left + x, row)
          }
      }
    }
  }

  prove every row in 0..area_side {
    every x in 0..tile_width {
      if is_quiet {
        not view.stands_out(left + x, row, 1) and not view.stands_out(left + x - 1, row - 1, 2)
      }
    }
  } by {
    prove not has_bit(u64(loud), x) and not has_bit(u64(loud), max(x - 1, 0))
    squares.the_sum_of_a_pair(view, left + x - 1, row - 1)
    spec limits = if row == 0 { @pairs.above[..] } else { @pairs.here[..] }
    squares.within_a_threshold(
      view,
      left + x - 1,
      row - 1,
      2,
      limits[if x == 0 { left_cell } else { cell }],
    )
    prove if view.has_square(left + x - 1, row - 1, 2) {
      view.sum(left + x - 1, row - 1, 2).abs() <= pair_limit
    }
  }

  is_quiet
}

// Sums a quiet tile in blocks of 2 by 2.
inline fn put_blocks(
  leftover: Leftover,
  left: Size,
  stride: Size,
  edit quarters: [Quarter],
  view: ProofOnly<View>,
) {
  proved require left % tile_width == 0, left / 2 <= stride
  proved require every row in 0..area_side {
    every x in 0..tile_width {
      leftover[row][x] == view.here.at(left + x, row) and leftover[row][x].abs() <= 16383
    }
  }

  claim has_blocks(quarters, old quarters, stride, view, left, 4)

  for y in 0..area_side / 2 {
    (upper, lower) = (leftover[2 * y], leftover[2 * y + 1])
    var sums = [i16(0); tile_width], blocks = [i32(0); half_group]
    for x in 0..tile_width { sums[x] = upper[x].saturating_add(lower[x]) }
    for x in 0..half_group { blocks[x] = i32(sums[2 * x]) + i32(sums[2 * x + 1]) }
    put(blocks, y, left / 2, stride, edit quarters)
  }
}

// Has a bit for each column with a pixel beyond the limit.
inline fn louder_than(limit: u16, above: Row, lowest: Row, highest: Row) -> u32 {
  claim every x in 0..tile_width {
    has_bit(u64(result), x)
      or (above[x].abs() <= limit and -Int(limit) <= lowest[x] and highest[x] <= limit)
  }

  masks.bitmask_x32(x => max(above[x].abs(), max(lowest[x].abs(), highest[x].abs())) > limit)
}

// The same for the squares of 2 pixels that end in each column. `carried` has the sums of each two
// rows in the tile before, and is left with this one's.
inline fn pairs_louder_than(
  limit: u16,
  above: Row,
  leftover: Leftover,
  edit carried: Leftover,
) -> u32 {
  claim every y in 0..area_side {
    every x in 0..tile_width {
      carried[y][x]
          == saturated(Int(if y == 0 { above[x] } else { leftover[y - 1][x] }) + leftover[y][x])
        and (result != 0 or pair_sum(carried, old carried, x, y).abs() <= limit)
    }
  }

  var lowest = [i16(0); tile_width], highest = [i16(0); tile_width]
  for y in 0..area_side {
    invariant every row in y..area_side { carried[row] == (old carried)[row] }
    invariant every row in 0..y {
      every x in 0..tile_width {
        carried[row][x] == saturated(
          Int(if row == 0 { above[x] } else { leftover[row - 1][x] }) + leftover[row][x]
        ) and lowest[x] <= pair_sum(carried, old carried, x, row) <= highest[x]
      }
    }

    upper = if y == 0 { above } else { leftover[y - 1] }
    var sums = [i16(0); tile_width]
    var joined = [i16(0); 2 * tile_width]
    var pair_sums = [i16(0); tile_width]
    for x in 0..tile_width { sums[x] = upper[x].saturating_add(leftover[y][x]) }
    for x in 0..2 * tile_width {
      joined[x] = if x < tile_width { carried[y][x] } else { sums[x - tile_width] }
    }

    for x in 0..tile_width {
      pair_sums[x] = sums[x].saturating_add(joined[tile_width - 1 + x])
    }

    for x in 0..tile_width { lowest[x] = min(lowest[x], pair_sums[x]) }
    for x in 0..tile_width { highest[x] = max(highest[x], pair_sums[x]) }
    carried[y] = sums
  }

  masks.bitmask_x32(x => max(lowest[x].abs(), highest[x].abs()) > limit)
}

type Exact = i32 where -65535 <= it <= 65535

// A row of leftover light, and the same moved one column to the right.
data ExactRow { own: [Exact; tile_width], moved: [Exact; tile_width] }

// Judges a tile's squares of 1 and 2 pixels in 32 bits, and sums its blocks.
simd fn Search.judge_exactly(
  edit self,
  left: Int,
  top: Int,
  scan: Window,
  before: Tile,
  model: Tile,
  edit found: Areas,
  view: ProofOnly<View>,
) {
  proved require @can_judge_tile(view, left), top == view.top, left <= scan.frame.width
  proved require agrees(view, scan, left, model),
    left == 0 or agrees(view, scan, left - tile_width, before)
  proved require if view.above is some(above) {
    ends_with(above, scan, top - 1, @model_above, scan.frame.width)
  }

  claim found.keeps(old found) and is_tile_protected(view, left, found)
  claim has_blocks(@fours.quarters, old @fours.quarters, @fours.stride, view, left, 4)

  simd512.enable()
  (cell, left_cell) = (left / cell_side, max(left - 1, 0) / cell_side)
  above = @model_above[left + tile_width - 1..][..tile_width + 1]
  var upper = exact_row(scan, left, top - 1, above[0], above[1..])
  var loud_pixels = u32(0), loud_pairs = [u32(0); 2]
  for y in 0..area_side {
    invariant (y == 0 and view.above is none) or upper.shows(view, left, y - 1)
    invariant has_blocks(@fours.quarters, old @fours.quarters, @fours.stride, view, left, y / 2)

    lower = exact_row(scan, left, top + y, before[y][tile_width - 1], model[y])
    prove lower.shows(view, left, y)
    pixel_limit = @pixels.here[cell]
    pixels = masks.bitmask_x32(x => lower.own[x].abs() > pixel_limit)
    prove every x in 0..tile_width {
      if view.stands_out(left + x, y, 1) { has_bit(u64(pixels), x) }
    }

    limits = if y == 0 { @pairs.above[..] } else { @pairs.here[..] }
    var sums = [i32(0); tile_width]
    for x in 0..tile_width {
      sums[x] = upper.own[x] + upper.moved[x] + lower.own[x] + lower.moved[x]
    }

    prove every x in 0..tile_width {
      if left + x > 0 and (y > 0 or view.above is not none) {
        sums[x] == view.sum(left + x - 1, y - 1, 2)
      }
    }

    pairs = beyond(sums, limits[cell], left > 0 and sums[0].abs() > limits[left_cell])
    prove every x in 0..tile_width {
      if view.stands_out(left + x - 1, y - 1, 2) { has_bit(u64(pairs), x) }
    } by {
      squares.within_a_threshold(
        view,
        left + x - 1,
        y - 1,
        2,
        limits.get(if x == 0 { left_cell } else { cell }) else 0,
      )
    }

    loud_pixels |= pixels
    loud_pairs[min(y, 1)] |= pairs
    if y % 2 == 1 {
      var blocks = [i32(0); half_group]
      for x in 0..half_group { blocks[x] = sums[2 * x + 1] }
      put(blocks, y / 2, left / 2, @fours.stride, edit @fours.quarters)
    }

    upper = lower
  }

  protect_loud(loud_pixels, loud_pairs, left, top, edit found, view)
}

// Has a bit for each sum that's beyond the limit. The first has a limit of its own.
inline fn beyond(sums: [i32; tile_width], limit: u32, is_first_loud: Bool) -> u32 {
  claim every x in 0..tile_width {
    has_bit(u64(result), x) == if x == 0 { is_first_loud } else { sums[x].abs() > limit }
  }

  (masks.bitmask_x32(x => sums[x].abs() > limit) & ~1) | u32(is_first_loud)
}

// The first of `pairs` is for those that start in the shelf above.
inline fn protect_loud(
  pixels: u32,
  pairs: [u32; 2],
  left: Int,
  top: Int,
  edit found: Areas,
  view: ProofOnly<View>,
) {
  proved require are_noted(view, left, area_side, pixels, pairs), top == view.top
  proved require left >= 0,
    left % tile_width == 0,
    top >= 0,
    top % 8 == 0,
    view.above is none or top > 0
  claim found.keeps(old found) and is_tile_protected(view, left, found)

  straddling = pair_columns(pairs[0])
  inside = pair_columns(pairs[1]) | (u64(pixels) << area_side)
  if top > 0 {
    protect_columns(straddling, left, Span { start: top - 1, end: top + 1 }, edit found)
  }

  protect_columns(inside, left, Span { start: top, end: top + 1 }, edit found)
  prove every row in 0..area_side {
    every x in 0..tile_width {
      if view.stands_out(left + x, row, 1) { found.protects(left + x, top + row, 1) }
    }
  } by {
    prove has_bit(inside, x + 8)
    prove found.surrounds((left + x) / 8, top / 8)
  }

  prove every row in 0..area_side {
    every x in 0..tile_width {
      if view.stands_out(left + x - 1, row - 1, 2) {
        found.protects(left + x - 1, top + row - 1, 2)
      }
    }
  } by {
    prove view.has_square(left + x - 1, row - 1, 2)
    spec columns = if row == 0 { straddling } else { inside }
    prove has_bit(columns, x + 7) and has_bit(columns, x + 8)
    prove found.surrounds((left + x - 1) / 8, top / 8) and found.surrounds((left + x) / 8, top / 8)
    prove if row == 0 {
      found.surrounds((left + x - 1) / 8, top / 8 - 1)
        and found.surrounds((left + x) / 8, top / 8 - 1)
    }
  }
}

// The columns of the squares that end in these, counted from the area before the tile.
inline fn pair_columns(ends: u32) -> u64 {
  claim every x in 0..tile_width {
    if has_bit(u64(ends), x) { has_bit(result, x + 7) and has_bit(result, x + 8) }
  }

  (u64(ends) << area_side) | (u64(ends) << (area_side - 1))
}

inline fn exact_row(scan: Window, left: Int, y: Int, model_before: u16, model: [u16]) -> ExactRow {
  require model.size == tile_width
  proved require 0 <= left <= scan.frame.width
  claim every x in 0..tile_width {
    result.own[x] == scan.excess(left + x, y, model[x])
      and if x > 0 { result.moved[x] == result.own[x - 1] }
  }

  claim if left > 0 { result.moved[0] == scan.excess(left - 1, y, model_before) }

  var own: [Exact; tile_width] = [0; tile_width], moved: [Exact; tile_width] = [0; tile_width]
  if not scan.rows.has(y) { return ExactRow { own, moved } }
  bytes = scan.from(left - 1, y)
  pixels = window.load<tile_width>(bytes[2..])
  end = i32(min(scan.frame.width - left, tile_width))
  for x in 0..tile_width {
    own[x] = if i32(x) < end { i32(pixels[x]) - i32(model[x]) } else { 0 }
  }

  first: Exact = i32(bytes.load_be16(0)) - i32(model_before)
  for x in 0..tile_width {
    moved[x] = if x == 0 { first } else { own[x - 1] }
  }

  ExactRow { own, moved }
}

inline fn protect_columns(columns: u64, left: Int, rows: Span, edit found: Areas) {
  claim found.keeps(old found)
  claim if left % 8 == 0 {
    every bit in 0..64 {
      if has_bit(columns, bit) { surrounds_rows(found, left / 8 - 1 + bit / 8, rows) }
    }
  }

  var rest = columns
  while rest != 0 {
    invariant if left % 8 == 0 {
      every bit in 0..64 {
        if has_bit(columns, bit) {
          has_bit(rest, bit) or surrounds_rows(found, left / 8 - 1 + bit / 8, rows)
        }
      }
    }

    area = masks.first_set_bit(rest) / area_side
    start = left + (area - 1) * area_side
    found.protect(Span { start, end: start + area_side }, rows)
    rest &= ~(u64(0xff) << (area * area_side))
  }
}
