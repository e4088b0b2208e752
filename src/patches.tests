// A patch gets the fine limit, since it's either kept out of the fog or puts the fog in doubt.
import random
import server/scenarios
import ./background { worst_fog_error }
import ./bands { Band }
import ./fog { cell_count }
import ./machines { table_heading, table_of }
import ./packing { Options }
import ./raster { Frame }
import ./round_trips { round_trip }
import ./skies { Blot, Margin, Sky, any_side, clumpy_starry_sky, eight_bit_sky }

// The largest patches, and those at the edges, do the most harm.
fn any_run(side: Side, edit rng: random.Rng) -> (Int, Int) {
  size = if rng.chance(0.5) { side / 2 } else { rng.between(side.ceil_div(4), side / 2) }
  (rng.between(-side / 4, side).clamp(0, side - size), size)
}

// Two to four patches in a row, a column or a square, as large as the bounds allow or not much
// less, and often touching each other or an edge.
fn any_cluster(sky: Sky, widest_patch: Side, edit rng: random.Rng) -> List<Blot> {
  (count, per_row) = (min(rng.between(2, 6), 4), [1, 2, 2, 4][rng.below(4)])
  (across, down) = (min(per_row, count), count.ceil_div(per_row))
  gap = if rng.chance(0.4) { 0 } else { rng.below(min(sky.width, sky.height) / 16) }
  var columns = min(widest_patch, min(sky.width / 2, sky.width / across - gap))
  var rows = min(widest_patch, min(sky.height / 2, sky.height / down - gap))
  while 4 * count * columns * rows > sky.width * sky.height {
    if rng.chance(0.5) { columns = columns * 9 / 10 } else { rows = rows * 9 / 10 }
  }

  left = any_start(sky.width - across * (columns + gap) + gap, edit rng)
  top = any_start(sky.height - down * (rows + gap) + gap, edit rng)
  (usual, are_alike) = (any_height(sky, edit rng), rng.chance(0.6))
  List.filled_by(count, at => Blot {
    left: left + at % per_row * (columns + gap),
    top: top + at / per_row * (rows + gap),
    columns,
    rows,
    height: if are_alike { usual } else { any_height(sky, edit rng) },
  })
}

fn any_start(room: Int, edit rng: random.Rng) -> Int {
  rng.between(-room / 2, room + room / 2).clamp(0, room)
}

fn any_height(sky: Sky, edit rng: random.Rng) -> F64 {
  sky.grain * [3.0, -3.0, 4.0, -4.0, 10.0, -10.0][rng.below(6)]
}

// A patch sways the cells whose centers it covers. It starts this far into the room that it has.
fn swayed_cells(side: Side, patch: Int, share: F64) -> Set<Int> {
  start = skies.whole(share * F64(side - patch))
  Set.of(
    List
      .filled_by(cell_count(side), cell => cell)
      .filter(cell => start <= cell * cell_side + cell_side / 2 < start + patch)
  )
}

test "a wide patch isn't taken for fog, even in a corner" {
  corner = each(0, 100, 256)
  blot = Blot { left: corner, top: corner, columns: 256, rows: 256, height: each(-900.0, 900.0) }
  expect worst_fog_error(Sky { width: 512, height: 512, blots: [blot] }) < 50.0
}

test "a patch on a quarter of a small plate isn't taken for fog" {
  blot = Blot {
    left: each(0, 64),
    top: each(0, 64),
    columns: 64,
    rows: 64,
    height: each(-900.0, 900.0),
  }

  expect worst_fog_error(Sky { tilt: 0.0, blots: [blot] }) < 20.0
}

test "a wider patch can be kept out of the fog too" {
  sky = Sky {
    width: 900,
    height: 900,
    blots: [Blot { left: 190, top: 190, columns: 500, rows: 500, height: 900.0 }],
  }

  expect worst_fog_error(sky) > 800.0
  expect worst_fog_error(sky, 500) < 150.0
}

test "a patch of half the plate's side can be kept out of the fog" {
  blot = Blot { left: 0, top: 0, columns: 400, rows: 400, height: 500.0 }
  expect worst_fog_error(Sky { width: 800, height: 800, tilt: 0.0, blots: [blot] }, 400) < 20.0
}

test "no patch of the promised size moves a sloping fog, wherever it is" {
  var rng = random.new(each(0..200))
  frame = Frame { width: rng.between(448, 2400), height: rng.between(448, 2400), white: 65535 }
  widest_patch = rng.between(1, 1300)
  columns = swayed_cells(frame.width, min(widest_patch, frame.width / 2), rng.float())
  rows = swayed_cells(frame.height, min(widest_patch, frame.height / 2), rng.float())
  (across, down) = (rng.between(-900, 900), rng.between(-900, 900))
  height = rng.between(-90_000, 90_000)
  measures = List.filled_by(cell_count(frame.height), y => {
    List.filled_by(cell_count(frame.width), x => {
      level = 500_000 + across * x + down * y + height * Int(columns.has(x) and rows.has(y))
      Cell { level: i32(level), pixel_grain: 0, summed_grain: 0 }
    })
  })

  for y, row in Background.of(frame, measures, widest_patch).fog.levels {
    for x, level in row { expect level == 500_000 + across * x + down * y }
  }
}

test "among the widest clumps, the widest faint patch doesn't lift a large plate's fog" {
  set_time_limit(120s)
  blot = Blot { left: 281, top: 398, columns: 256, rows: 256, height: 300.0 }
  lifts = List.filled_by(12, seed => {
    sky = Sky { width: 589, height: 654, tilt: 0.0, blur: :square(8), blots: [blot], seed }
    skies.background_of(sky.scan()).fog.gray_at(536, 653) - 9000
  })

  expect lifts.filter(lift => lift > 50) == []
}

test "a patch in the corner of a scan of one cell is fine" {
  frame = Frame { width: 127, height: 127, white: 255 }
  pixels = List.filled_by(127 * 127, at => {
    u16(if at % 127 < 55 and at / 127 < 55 { 100 + (at % 127 + at / 127) % 2 } else { 65 })
  })

  restored = round_trip(Band { frame, rows: frame.rows(), pixels }, Options { coarse: 20, fine: 0 })
  expect restored.is_fine_all_over(
    Blot { left: 0, top: 0, columns: 55, rows: 55, height: 35.5 },
    127,
  )
  expect restored.pixels == pixels
}

test "a patch along the edge of a narrow scan is fine" {
  blot = Blot { left: 0, top: 208, columns: 58, rows: 201, height: -1000.0 }
  sky = Sky { width: 120, height: 416, tilt: 0.0, blots: [blot] }
  expect round_trip(sky.scan()).is_fine_all_over(blot, 120)
}

test "a patch within half the side of a scan of any size is wholly fine, on any slope and grain" {
  set_time_limit(120s)
  seed = each(0..400)
  var rng = random.new(seed)
  (width, height) = (any_side(2, edit rng), any_side(2, edit rng))
  ((left, columns), (top, rows)) = (any_run(width, edit rng), any_run(height, edit rng))
  blur = skies.any_blur(edit rng)

  // A wide patch stands out with less light, and may then cancel a slope.
  least = if min(columns, rows) < 40 { 1200.0 } else if blur == :square(1) { 100.0 } else { 400.0 }
  sign = if rng.chance(0.5) { 1.0 } else { -1.0 }
  blot = Blot { left, top, columns, rows, height: sign * least * (2.0 * rng.float()).exp2() }
  tilt = if rng.chance(0.5) { 0.0 } else { 12.0 * rng.float() }
  restored = round_trip(Sky { width, height, fog: 30000.0, tilt, blur, blots: [blot], seed }.scan())
  expect restored.is_fine_all_over(blot, width)
}

test "a patch isn't lost where it cancels a slope that one cell can't hold" {
  (width, height) = each((127, 127), (100, 300), (120, 600))
  blot = Blot {
    left: width - 50,
    top: 0,
    columns: 50,
    rows: 60,
    height: -each(150.0, 250.0, 350.0),
  }

  sky = Sky { width, height, tilt: 4.0, blots: [blot] }
  expect round_trip(sky.scan()).is_fine_all_over(blot, width)
}

test "a rough patch on a small scan isn't taken for grain" {
  side = each(40, 127, 200)
  var scan = Sky { width: side, height: side, tilt: 0.0 }.scan(), rng = random.new(2)
  blot = Blot { left: 0, top: 0, columns: side / 2, rows: side / 2, height: 0.0 }
  for y in 0..blot.rows {
    for x in 0..blot.columns {
      scan.row(y)[x] = u16(9000 + skies.whole(400.0 * rng.normal()))
    }
  }

  expect round_trip(scan).is_fine_all_over(blot, side)
}

test "a bright, rough patch on a tiny scan isn't taken for clumped grain" {
  (width, height) = each((6, 3), (3, 10), (21, 14), (41, 12))
  var scan = Sky { width, height, tilt: 0.0, blur: :square(8), seed: each(0..20) }.scan()
  var rng = random.new(2)
  blot = Blot {
    left: width / 3,
    top: height / 3,
    columns: width / 2,
    rows: height / 2,
    height: 0.0,
  }

  for y in blot.top..blot.top + blot.rows {
    for x in blot.left..blot.left + blot.columns { scan.row(y)[x] += u16(rng.between(1000, 3000)) }
  }

  expect round_trip(scan).is_fine_all_over(blot, width)
}

test "among the widest clumps, a patch at three times the grain is fine out to its corners" {
  set_time_limit(120s)
  blots = List.filled_by(64, at => Blot {
    left: 40 + 129 * (at % 8),
    top: 40 + 129 * (at / 8),
    columns: 40,
    rows: 40,
    height: if (at + at / 8) % 2 == 0 { 300.0 } else { -300.0 },
  })

  blur = each(skies.Blur.square(8), :gaussian(5.0))
  restored = round_trip(Sky { width: 1024, height: 1024, tilt: 0.0, blur, blots }.scan())
  expect blots.all(blot => restored.is_fine_all_over(blot, 1024))
}

test "among clumps, a patch in a margin's corner doesn't side with the margin" {
  set_time_limit(120s)
  (side, width) = each((768, 48), (1024, 102))
  blots = [Blot { left: width, top: width, columns: 256, rows: 256, height: -800.0 }]
  sky = Sky {
    ..clumpy_starry_sky(side),
    spots: [],
    blots,
    margin: Margin.all_around(width, 2000.0, 20.0),
  }

  expect round_trip(sky.scan()).is_fine_all_over(blots[0], side)
}

test "two patches that lie close together in a corner are both fine" {
  set_time_limit(120s)
  blots = [0, 264].map(left => Blot { left, top: 0, columns: 240, rows: 240, height: 2000.0 })
  sky = Sky { width: 1536, height: 1536, fog: 12000.0, tilt: 0.0, grain: 200.0, blots }
  restored = round_trip(sky.scan())
  expect blots.all(blot => restored.is_fine_all_over(blot, sky.width))
}

test "up to four patches on a quarter of a scan are wholly fine, on any slope and grain" {
  set_time_limit(120s)
  var rng = random.new(each(0..150))
  (width, height) = (rng.between(200, 1100), rng.between(200, 1100))
  var sky = Sky {
    width,
    height,
    fog: 30000.0,
    tilt: if rng.chance(0.5) { 0.0 } else { rng.float() },
    blur: skies.any_blur(edit rng),
    seed: width,
  }

  widest_patch = [128, 256, 256, 256, 400][rng.below(5)]
  sky.blots = any_cluster(sky, widest_patch, edit rng)
  restored = round_trip(sky.scan(), Options { widest_patch })
  expect sky.blots.filter(blot => not restored.is_fine_all_over(blot, width)) == []
}

test "a small patch leaves the rest of a small scan coarse, even on a slope" {
  blot = Blot { left: 20, top: 20, columns: 16, rows: 16, height: 1000.0 }
  (width, height, tilt) = each((127, 127, 0.0), (120, 416, 0.0), (128, 200, 8.0), (600, 140, 2.0))
  restored = round_trip(Sky { width, height, tilt, blots: [blot] }.scan())
  expect restored.is_fine.count(is_fine => is_fine) <= 64 * 64
}

test "one patch leaves the sky around it coarse, and several leave the far sky so" {
  blots = List.filled_by(each(1, 4), at => {
    Blot { left: 256 * (at % 2), top: 256 * (at / 2), columns: 256, rows: 256, height: 1000.0 }
  })

  restored = round_trip(Sky { width: 1024, height: 1024, tilt: 0.0, blots }.scan())
  reach = if blots.size == 1 { 256 + 32 } else { 512 + 3 * 64 }
  expect restored.is_fine.count(is_fine => is_fine) <= reach * reach
}

test "four patches that nearly touch each have the fine limit" with scenarios {
  blots = [(0, 0), (160, 0), (0, 160), (160, 160)].map(((left, top)) => {
    Blot { left, top, columns: 144, rows: 144, height: 30.0 }
  })

  lines = blots.map(blot => "at{blot.left}_{blot.top},{blot.left},{blot.top},144,144")
  sky = Sky { ..eight_bit_sky, width: 576, height: 576, blots }
  expect table_of(sky, "--coarse 6 --fine 1", lines.join("\n"))
    == table_heading + lines.map(line => "{line},0,1\n").join("")
}
