import random
import ./bands { draw_fog }
import ./fog { cell_side }
import ./skies { Crowd, Sky, background_of }

pub fn worst_fog_error(sky: Sky, widest_patch: Side = usual_widest_patch, rim: Int = 0) -> F64 {
  scan = sky.scan()
  var worst = 0.0
  for at, level in draw_fog(background_of(scan, widest_patch).fog, scan.rows).pixels {
    (x, y) = (at % sky.width, at / sky.width)
    if rim <= x < sky.width - rim and rim <= y < sky.height - rim {
      worst = max(worst, (F64(level) - sky.fog_at(x, y)).abs())
    }
  }

  worst
}

// In the rim, where juries have moved inward, the estimate runs straight and misses the curve.
test "uneven fog is followed to a tenth of the grain, and less closely in the rim" {
  sky = Sky { width: 600, height: 500 }
  expect worst_fog_error(sky, rim: 3 * cell_side) < 10.0
  expect worst_fog_error(sky) < 55.0
}

test "grain is measured, and so is its clumping" {
  clump = each(1, 2)
  background = background_of(Sky { width: 256, height: 256, clump }.scan())
  grain = background.grain_at(255, 255)
  expect grain.pixel.is_near(100.0, 8.0)
  expect (grain.summed * background.clumps.square_gain(16) / F32(clump)).is_near(100.0, 8.0)
}

test "crowded stars aren't taken for grain, which would hide faint smudges" {
  crowd = Crowd { count: 220, faintest: 900.0, seed: 1 }
  sky = Sky { width: 256, height: 256, tilt: 0.5, is_negative: each(false, true) }.with_crowd(crowd)
  grain = background_of(sky.scan()).grain_at(0, 0)
  expect grain.pixel.is_near(100.0, 10.0)
  expect grain.summed.is_near(100.0, 20.0)
}

test "a scan may be smaller than a cell" {
  sky = Sky { width: each(1, 5, 130), height: each(1, 63, 130), grain: 0.0, tilt: 0.0 }
  expect worst_fog_error(sky) == 0.0
}

// The plain version judges one cell at a time.
data Jury { column: Int, row: Int, columns: Seats, rows: Seats }

fn for_each_jury<T>(frame: Frame, widest_patch: Side, verdict: fn(Jury) -> T) -> List<List<T>> {
  List.filled_by(cell_count(frame.height), row => {
    rows = Seats.around(row, cell_count(frame.height), widest_patch)
    List.filled_by(cell_count(frame.width), column => {
      verdict(Jury {
        column,
        row,
        columns: Seats.around(column, cell_count(frame.width), widest_patch),
        rows,
      })
    })
  })
}

// The median of a value over these cells. An even split goes to the side that's nearer 0, or one
// smudged cell in four would set the slope.
fn plain_vote(columns: Seats, rows: Seats, value: fn(Int, Int) -> i32) -> i32 {
  var votes = [i32(0); jury_side * jury_side], count = 0
  for row in 0..rows.count {
    for column in 0..columns.count {
      votes[count] = value(columns.at(column), rows.at(row))
      count += 1
    }
  }

  robust.median(votes[..count | 1])  // An even count takes in one unused vote, which is 0.
}

fn Seats.after(self, cell: Int) -> Int {
  var seat = 0
  while @at(seat) <= cell { seat += 1 }
  @at(seat)
}

// Votes on the slope first, and then on the level that each juror's implies at the judged cell.
fn Jury.level(self, levels: [List<i32>]) -> i32 {
  (across, down) = (@columns.spacing(), @rows.spacing())
  rise_across = plain_vote(Seats { ..@columns, count: @columns.count - 1 }, @rows, (x, y) => {
    next = @columns.after(x)
    i32((levels[y][next] - levels[y][x]) * across / (next - x))
  })

  rise_down = plain_vote(@columns, Seats { ..@rows, count: @rows.count - 1 }, (x, y) => {
    next = @rows.after(y)
    i32((levels[next][x] - levels[y][x]) * down / (next - y))
  })

  plain_vote(@columns, @rows, (x, y) => {
    levels[y][x] + i32(rise_across * (@column - x) / across) + i32(rise_down * (@row - y) / down)
  })
}

fn plain_background(frame: Frame, measures: [List<Cell>], widest_patch: Side) -> Background {
  measured = measures.map(row => row.map(cell => cell.level))

  // A vote flattens the fog's curves, so a second vote on what the first left out puts them back.
  left_out = for_each_jury(
    frame,
    widest_patch,
    jury => measured[jury.row][jury.column] - jury.level(measured),
  )
  levels = for_each_jury(frame, widest_patch, jury => {
    flattened = measured[jury.row][jury.column] - left_out[jury.row][jury.column]
    Level((flattened + jury.level(left_out)).clamp(0, max_level))
  })

  grain = for_each_jury(frame, widest_patch, jury => Grain {
    pixel: to_grain(plain_vote(jury.columns, jury.rows, (x, y) => measures[y][x].pixel_grain)),
    summed: to_grain(plain_vote(jury.columns, jury.rows, (x, y) => measures[y][x].summed_grain)),
  })

  Background { fog: Fog { frame, levels }, grain, doubts: grain.map(row => row.map(_ => false)) }
}

test "juries side by side match the plain ones" (seed: Int) {
  var rng = random.new(seed)
  frame = Frame { width: rng.between(1, 64 * 45), height: rng.between(1, 64 * 15), white: 65535 }
  spread = 1 << rng.below(20)
  measures = List.filled_by(cell_count(frame.height), _ => {
    List.filled_by(cell_count(frame.width), _ => Cell {
      level: i32(max_level / 2 + rng.between(-spread, spread) / 2),
      pixel_grain: i32(rng.below(spread)),
      summed_grain: i32(rng.below(spread)),
    })
  })

  widest_patch = rng.between(1, 900)
  found = Background.of(frame, measures, widest_patch)
  expected = plain_background(frame, measures, widest_patch)
  expect found.fog == expected.fog and found.grain == expected.grain

  middles = expected.grain.map(row => row.sorted_by(grain => grain.pixel)[row.size / 2].pixel)
  expect found.typical_grain() == middles.sorted_by(pixel => pixel)[middles.size / 2]
}

test "a steep fog on a very long plate can be judged from far apart" {
  frame = Frame { width: 64 * 36_001, height: 1, white: 65535 }
  row = List.filled_by(36_001, x => {
    Cell { level: i32(x / 6000 % 3 * max_level / 2), pixel_grain: 0, summed_grain: 0 }
  })

  expect Background.of(frame, [row], 2_000_000).fog.levels[0].size == 36_001
}

test "fog from black to white is judged as whole numbers would, however long the plate is" {
  (cells, widest_patch) = (each(8, 900, 15_001), each(300, raster.max_side))
  (is_tall, is_falling) = (each(false, true), each(false, true))
  var rng = random.new(cells)
  line = List.filled_by(cells, at => {
    level = if rng.chance(0.05) { rng.below(2) * max_level } else { at * max_level / cells }
    Cell {
      level: i32(if is_falling { max_level - level } else { level }),
      pixel_grain: 0,
      summed_grain: 0,
    }
  })

  (width, height) = if is_tall { (1, 64 * cells) } else { (64 * cells, 1) }
  measures: List<List<Cell>> = if is_tall { line.map(cell => [cell]) } else { [line] }
  frame = Frame { width, height, white: 65535 }
  expect Background.of(frame, measures, widest_patch).fog
    == plain_background(frame, measures, widest_patch).fog
}
