import random
import ./cells { Cell }
import ./raster { Frame }

fn terrain_of(columns: Size, rows: Size, level: fn(Int, Int) -> Int) -> Terrain {
  measures = List.filled_by(rows, y => {
    List.filled_by(columns, x => Cell { level: i32(level(x, y)), pixel_grain: 0, summed_grain: 0 })
  })

  rises = background.rises(Frame { width: 64 * columns, height: 64 * rows, white: 65535 }, measures)
  sites = List.filled_by(columns * rows, at => {
    (x, y) = (at % columns, at / columns)
    Site { level: measures[y][x].level, rise: rises[y][x], slack: 40, height: 130 }
  })

  Terrain { columns, sites }
}

const usual_reach = Reach { across: 5, down: 5 }

fn patch_count(ground: Terrain) -> Size {
  reliefs = ground.reliefs(usual_reach)
  List.filled_by(reliefs.size, at => at).count(at => reliefs[at].is_patch(ground.sites[at]))
}

test "the sky's level is followed under four patches that touch, on any slope" (seed: Int) {
  var rng = random.new(seed)
  (columns, rows) = (rng.between(16, 30), rng.between(16, 30))
  (left, top) = (rng.between(0, columns - 8), rng.between(0, rows - 8))
  (across, down) = (rng.between(-900, 900), rng.between(-900, 900))
  heights = List.filled_by(4, _ => [300, -300, 2000][rng.below(3)])
  added = List.filled_by(columns * rows, at => {
    (x, y) = (at % columns - left, at / columns - top)
    if 0 <= x < 8 and 0 <= y < 8 { heights[y / 4 * 2 + x / 4] } else { 0 }
  })

  ground =
    terrain_of(columns, rows, (x, y) => 500_000 + across * x + down * y + added[y * columns + x])
  expect ground.reliefs(usual_reach).map(relief => relief.above_sky) == added
  expect patch_count(ground) == 64
}

test "the sky on both sides of a band is sky" {
  expect patch_count(terrain_of(7, 60, (_, y) => if 20 <= y < 28 { 9000 } else { 5000 })) == 7 * 8
}

test "a margin is too large to be patches, and so is the sky inside it" {
  (side, margin) = each((7, 1), (16, 1), (16, 2), (40, 5))
  ground = terrain_of(side, side, (x, y) => {
    if min(min(x, y), side - 1 - max(x, y)) < margin { 2000 } else { 12000 }
  })

  expect patch_count(ground) == 0
}

test "fog that curves too sharply to be followed isn't patches" {
  expect patch_count(terrain_of(9, 9, (x, y) => 50_000 - 60 * (x * (x - 8) + y * (y - 8)))) == 0
}

test "a terrain may be a single site, or a single line of them" {
  expect patch_count(terrain_of(each(1, 30), each(1, 30), (x, y) => 70 * (x + y))) == 0
}

test "patches are found where they leave only one line of sky along an edge" {
  (left, top) = each((1, 5), (5, 1), (11, 5), (5, 11))
  ground = terrain_of(20, 20, (x, y) => {
    if 0 <= x - left < 8 and 0 <= y - top < 8 { 9000 } else { 5000 }
  })

  expect patch_count(ground) == 64
}
