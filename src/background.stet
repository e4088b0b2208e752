// Estimates the fog behind the stars, and the emulsion's grain. Each cell is measured alone, and
// then outvoted by the cells around it, so that a smudge is taken for neither fog nor grain.
import masks
import parallel
import cpu/simd512
import ./cells { Cell }
import ./clumps { Clumps, no_clumps }
import ./fog { Fog, Level, cell_at, cell_count, cell_span, max_level }
import ./raster { Frame, Side, Span }
import ./robust

// Standard deviations, in gray levels. A sum of n pixels varies by `summed` * sqrt(n), times the
// clumps' gain. Where no clumps were learned, `summed` takes in any that are too slight for that.
pub data Grain { pixel: F32, summed: F32 }

// Even a flawless scan has been rounded to whole gray levels.
pub const least_grain: F32 = 0.3

// `grain` and `doubts` have an entry for each cell. A cell is in doubt if a patch could pass for
// its fog.
pub data Background {
  fog: Fog,
  grain: List<List<Grain>>,
  clumps: Clumps = no_clumps,
  doubts: List<List<Bool>>,
}
  where grain.size == cell_count(fog.frame.height)
    and every row in grain { row.size == cell_count(fog.frame.width) }

pub fn Background.grain_at(self, x: Int, y: Int) -> Grain {
  @grain[cell_at(y, @fog.frame.height)][cell_at(x, @fog.frame.width)]
}

pub fn Background.typical_grain(self) -> F32 {
  middle(parallel.map(@grain, row => middle(row.map(grain => grain.pixel))))
}

// The columns and rows of the cells in doubt that these rows cross.
pub fn Background.doubted_in(self, rows: Span) -> List<(Span, Span)> {
  Frame { width, height, .. } = @fog.frame
  var doubted = List<(Span, Span)>()
  for down in cell_at(rows.start, height)..=cell_at(rows.end - 1, height) {
    for across, is_doubted in @doubts[down] {
      if is_doubted {
        doubted.push((cell_span(across, width), cell_span(down, height)))
      }
    }
  }

  doubted
}

// Puts in doubt the cells that a rectangle touches. It may hang over the plate's edges.
pub fn Background.doubt(edit self, columns: Span, rows: Span) {
  Frame { width, height, .. } = @fog.frame
  (first, last) = (cell_at(max(columns.start, 0), width), cell_at(columns.end - 1, width))
  for down in cell_at(max(rows.start, 0), height)..=cell_at(rows.end - 1, height) {
    @doubts[down][first..last + 1].fill(true)
  }
}

// Clumps make blocks vary more than their pixels account for, and so do crowded stars. No formula
// gives 1.08, so treat it as found by trial. On the tests' skies the ratio is about 1.02 or less
// without clumps, and 1.12 with the slightest ones under noise of twice the grain.
pub fn Background.may_clump(self) -> Bool {
  middle(parallel.map(@grain, row => middle(row.map(grain => grain.summed / grain.pixel)))) > 1.08
}

// Positive floats are in the same order as their bits.
fn middle(values: [F32]) -> F32 {
  F32.from_bits(u32(robust.nth(values.map(value => i32(value.bits())), values.size / 2)))
}

fn to_grain(units: i32) -> F32 { max(F32(units) / F32(fog.level_units), least_grain) }

// A cell is judged by a jury of 7 by 7 cells. A patch of 256 pixels sways fewer than half of them,
// and for wider patches they're spread further apart.
pub const jury_side = 7
pub const usual_widest_patch = 256

// The rows or the columns of a jury's cells. `reach` is from the first of seven seats to the last,
// and is shared out as evenly as whole cells allow.
pub data Seats { first: Int, count: Int, reach: Int }

const gaps = jury_side - 1

fn Seats.offset(self, seat: Int) -> Int { (seat * @reach + gaps / 2) / gaps }
pub fn Seats.at(self, seat: Int) -> Int { @first + @offset(seat) }
fn Seats.gap_after(self, seat: Int) -> Int { @offset(seat + 1) - @offset(seat) }

// The widest gap. A slope is held as its rise over this many cells.
fn Seats.spacing(self) -> Int { @reach.ceil_div(gaps) }

// Near an edge the jury moves inward and doesn't shrink, so a patch in a corner is outvoted too.
pub fn Seats.around(cell: Int, cell_total: Int, widest_patch: Side) -> Seats {
  require cell_total >= 1

  // No patch of that size, up to half the plate's side, reaches five of seven seats. So it sways at
  // most 16 of the 49 jurors.
  claim if cell_total >= 7 {
    result.count == 7 and every seat in 0..3 {
      64 * (result.at(seat + 4) - result.at(seat)) >= min(widest_patch, 32 * (cell_total + 1))
    }
  }

  count = min(jury_side, cell_total)
  reach = min(gaps * widest_patch.ceil_div(usual_widest_patch), max(cell_total - 1, gaps))
  spaced = Seats { first: 0, count, reach }
  Seats { ..spaced, first: spaced.first_for(cell, cell_total) }
}

fn Seats.first_for(self, cell: Int, cell_total: Int) -> Int {
  (cell - @offset(@count / 2)).clamp(0, cell_total - 1 - @offset(@count - 1))
}

// Cells are judged this many at a time, one in each lane of a vector.
const lanes = 16
type Lanes = [i32; lanes]

// The juries of some neighboring cells in a row. They differ only in their first columns, and away
// from the edges those follow one another.
data Juries {
  column: Int,
  row: Int,
  firsts: [Int; lanes],
  are_in_step: Bool,
  columns: Seats,
  rows: Seats,
}

fn Juries.of(column: Int, row: Int, frame: Frame, widest_patch: Side) -> Juries {
  (across, down) = (cell_count(frame.width), cell_count(frame.height))
  columns = Seats.around(column, across, widest_patch)
  var firsts = [0; lanes]
  for lane in 0..lanes { firsts[lane] = columns.first_for(column + lane, across) }
  Juries {
    column,
    row,
    firsts,
    are_in_step: firsts[lanes - 1] == firsts[0] + lanes - 1,
    columns,
    rows: Seats.around(row, down, widest_patch),
  }
}

// Gives each cell a result, from the verdicts on the group that it's in.
inline fn for_each_cell<V, T: Plain>(
  frame: Frame,
  widest_patch: Side,
  verdicts: pure fn(Juries) -> V,
  result: pure fn(V, Juries, Int) -> T,
) -> List<List<T>> {
  across = cell_count(frame.width)
  parallel.filled_by(cell_count(frame.height), row => {
    var results = List<T>()
    results.reserve(across)
    for column in 0..across by lanes {
      juries = Juries.of(column, row, frame, widest_patch)
      found = verdicts(juries)
      for lane in 0..min(lanes, across - column) { results.push(result(found, juries, lane)) }
    }

    results
  })
}

type Jurors = [[Lanes; jury_side]; jury_side]

inline fn Juries.seat<T>(self, grid: [List<T>], value: fn(T) -> i32) -> Jurors {
  var jurors = [[[i32(0); lanes]; jury_side]; jury_side]
  for y in 0..@rows.count {
    row = grid[@rows.at(y)][..]
    for x in 0..@columns.count {
      edit juror = jurors[y][x]
      if @are_in_step {
        seated = row[@columns.at(x)..][..lanes]
        for lane in 0..lanes { juror[lane] = value(seated[lane]) }
      } else {
        for lane in 0..lanes { juror[lane] = value(row[@firsts[lane] + @columns.offset(x)]) }
      }
    }
  }

  jurors
}

// The median of a value over some seats. An even split goes to the side that's nearer 0, or one
// smudged cell in four would set the slope.
inline fn vote(columns: Int, rows: Int, value: fn(Int, Int, Int) -> i32) -> Lanes {
  var votes = [[i32(0); lanes]; jury_side * jury_side]
  for y in 0..rows {
    for x in 0..columns {
      edit cast = votes[y * columns + x]
      for lane in 0..lanes { cast[lane] = value(x, y, lane) }
    }
  }

  medians(votes[..(columns * rows) | 1])  // An even count takes in one unused vote, which is 0.
}

// Halves each lane's range of values until one is left.
simd fn medians(votes: [Lanes]) -> Lanes {
  require 0 < votes.size <= jury_side * jury_side

  simd512.enable()
  var low = votes[0], high = votes[0]
  for cast in votes {
    for lane in 0..lanes { low[lane] = min(low[lane], cast[lane]) }
    for lane in 0..lanes { high[lane] = max(high[lane], cast[lane]) }
  }

  half = u32(votes.size / 2)
  while masks.bitmask_x16(lane => low[lane] < high[lane]) != 0 {
    var middle = [i32(0); lanes], counts = [u32(0); lanes]
    for lane in 0..lanes { middle[lane] = (low[lane] + high[lane]) >> 1 }
    for cast in votes {
      for lane in 0..lanes { counts[lane] += u32(cast[lane] <= middle[lane]) }
    }

    for lane in 0..lanes {
      high[lane] = if counts[lane] > half { middle[lane] } else { high[lane] }
    }

    for lane in 0..lanes {
      low[lane] = if counts[lane] > half { low[lane] } else { middle[lane] + 1 }
    }
  }

  low
}

simd fn Juries.levels(self, levels: [List<i32>]) -> Lanes {
  // The usual seats are side by side, and then no slope has to be divided.
  if @columns.reach == gaps and @rows.reach == gaps {
    (columns, rows) = (Seats { ..@columns, reach: gaps }, Seats { ..@rows, reach: gaps })
    return Juries { ..self, columns, rows }.vote_on_levels(levels)
  }

  @vote_on_levels(levels)
}

// How much the jurors' levels rise over the widest gap between them, across and down.
inline fn Juries.vote_on_rises(self, jurors: Jurors) -> (Lanes, Lanes) {
  (columns, rows) = (@columns.count, @rows.count)
  across = vote(columns - 1, rows, (x, y, lane) => {
    rescaled(jurors[y][x + 1][lane] - jurors[y][x][lane], @columns.gap_after(x), @columns.spacing())
  })

  down = vote(columns, rows - 1, (x, y, lane) => {
    rescaled(jurors[y + 1][x][lane] - jurors[y][x][lane], @rows.gap_after(y), @rows.spacing())
  })

  (across, down)
}

// Votes on the slope first, and then on the level that each juror's implies at the judged cell.
inline fn Juries.vote_on_levels(self, levels: [List<i32>]) -> Lanes {
  jurors = @seat(levels, level => level)
  (columns, rows) = (@columns.count, @rows.count)
  (rise_across, rise_down) = @vote_on_rises(jurors)

  var across = [[i32(0); lanes]; jury_side], down = [[i32(0); lanes]; jury_side]
  var from_first = [i32(0); lanes]
  for lane in 0..lanes { from_first[lane] = i32(@column + lane - @firsts[lane]) }
  for seat in 0..columns {
    for lane in 0..lanes {
      // A lane that's past the last cell has no use, and might overflow.
      distance = if @column + lane < levels[0].size {
        from_first[lane] - i32(@columns.offset(seat))
      } else {
        0
      }

      across[seat][lane] = rescaled(rise_across[lane], @columns.spacing(), distance)
    }
  }

  for seat in 0..rows {
    distance = i32(@row - @rows.at(seat))
    for lane in 0..lanes {
      down[seat][lane] = rescaled(rise_down[lane], @rows.spacing(), distance)
    }
  }

  vote(columns, rows, (x, y, lane) => jurors[y][x][lane] + across[x][lane] + down[y][lane])
}

// What a slope that rises this much over `cells` rises over `wanted`.
inline fn rescaled(rise: i32, cells: Int, wanted: Int) -> i32 {
  if cells == 1 { rise * i32(wanted) } else { i32(rise * wanted / cells) }
}

simd fn Juries.grains(self, measures: [List<Cell>]) -> (Lanes, Lanes) {
  simd512.enable()
  pixel = @seat(measures, cell => cell.pixel_grain)
  summed = @seat(measures, cell => cell.summed_grain)
  (
    vote(@columns.count, @rows.count, (x, y, lane) => pixel[y][x][lane]),
    vote(@columns.count, @rows.count, (x, y, lane) => summed[y][x][lane]),
  )
}

pub fn Background.of(frame: Frame, measures: [List<Cell>], widest_patch: Side) -> Background {
  measured = parallel.map(measures, row => row.map(cell => cell.level))

  // A vote flattens the fog's curves, so a second vote on what the first left out puts them back.
  left_out = for_each_cell(
    frame,
    widest_patch,
    juries => juries.levels(measured),
    (voted, juries, lane) => measured[juries.row][juries.column + lane] - voted[lane],
  )
  levels = for_each_cell(
    frame,
    widest_patch,
    juries => juries.levels(left_out),
    (voted, juries, lane) => {
      (x, y) = (juries.column + lane, juries.row)
      Level((measured[y][x] - left_out[y][x] + voted[lane]).clamp(0, max_level))
    },
  )

  grain = for_each_cell(
    frame,
    widest_patch,
    juries => juries.grains(measures),
    ((pixel, summed), _, lane) => Grain {
      pixel: to_grain(pixel[lane]),
      summed: to_grain(summed[lane]),
    },
  )

  doubts = grain.map(row => List.filled(row.size, false))
  Background { fog: Fog { frame, levels }, grain, doubts }
}

// How much the fog rises from one cell to the next.
pub data Rise { across: i32, down: i32 }

pub fn Rise.over(self, right: i32, down: i32) -> i32 { right * @across + down * @down }

// The jurors sit side by side. Few pairs of them have a patch's edge between them, even where most
// are under patches.
pub fn rises(frame: Frame, measures: [List<Cell>]) -> List<List<Rise>> {
  for_each_cell(
    frame,
    usual_widest_patch,
    juries => juries.rises(measures),
    ((across, down), _, lane) => Rise { across: across[lane], down: down[lane] },
  )
}

simd fn Juries.rises(self, measures: [List<Cell>]) -> (Lanes, Lanes) {
  (columns, rows) = (Seats { ..@columns, reach: gaps }, Seats { ..@rows, reach: gaps })
  side_by_side = Juries { ..self, columns, rows }
  side_by_side.vote_on_rises(side_by_side.seat(measures, cell => cell.level))
}
