// Estimates the fog behind the stars, and the emulsion's grain. Each cell is measured alone, and
// then outvoted by the cells around it, so that a smudge is taken for neither fog nor grain.
import parallel
import ./cells { Cell }
import ./fog { Fog, Level, cell_at, cell_count, max_level }
import ./raster { Frame, Side }
import ./robust { median }

// Standard deviations, in gray levels. Grain often clumps, so that a sum of n pixels varies by more
// than `pixel` * sqrt(n). It varies by `clumped` * sqrt(n).
pub data Grain { pixel: F32, clumped: F32 }

// Even a flawless scan has been rounded to whole gray levels.
const least_grain: F32 = 0.3

pub type Background { pub readonly fog: Fog, grain: List<List<Grain>> }

pub fn Background.grain_at(self, x: Int, y: Int) -> Grain {
  @grain[cell_at(y, @fog.frame.height)][cell_at(x, @fog.frame.width)]
}

pub fn Background.typical_grain(self) -> F32 {
  middle(@grain.map(row => middle(row.map(grain => grain.pixel))))
}

fn middle(values: [F32]) -> F32 { values.sorted_by(value => value)[values.size / 2] }

fn to_grain(units: i32) -> F32 { max(F32(units) / F32(fog.level_units), least_grain) }

// A cell is judged by a jury of 7 by 7 cells. A patch of 256 pixels sways fewer than half of them,
// and for wider patches they're spread further apart.
const jury_side = 7
pub const usual_widest_patch = 256

// The rows or the columns of a jury's cells.
data Seats { first: Int, count: Int, spacing: Int }

fn Seats.at(self, seat: Int) -> Int { @first + seat * @spacing }

// Near an edge the jury moves inward and doesn't shrink, so a patch in a corner is outvoted too.
fn Seats.around(cell: Int, cell_total: Int, widest_patch: Side) -> Seats {
  count = min(jury_side, cell_total)
  spacing =
    min(widest_patch.ceil_div(usual_widest_patch), max((cell_total - 1) / (jury_side - 1), 1))
  first = (cell - count / 2 * spacing).clamp(0, cell_total - 1 - (count - 1) * spacing)
  Seats { first, count, spacing }
}

data Jury { column: Int, row: Int, columns: Seats, rows: Seats }

fn for_each_jury<T>(
  frame: Frame,
  widest_patch: Side,
  verdict: pure fn(Jury) -> T,
) -> List<List<T>> {
  parallel.filled_by(cell_count(frame.height), row => {
    rows = Seats.around(row, cell_count(frame.height), widest_patch)
    List.filled_by(cell_count(frame.width), column => {
      verdict(Jury {
        column,
        row,
        columns: Seats.around(column, cell_count(frame.width), widest_patch),
        rows,
      })
    })
  })
}

// The median of a value over these cells. An even split goes to the side that's nearer 0, or one
// smudged cell in four would set the slope.
inline fn vote(columns: Seats, rows: Seats, value: fn(Int, Int) -> i32) -> i32 {
  var votes = [i32(0); jury_side * jury_side], count = 0
  for row in 0..rows.count {
    for column in 0..columns.count {
      votes[count] = value(columns.at(column), rows.at(row))
      count += 1
    }
  }

  median(votes[..count | 1])  // An even count takes in one unused vote, which is 0.
}

// Votes on the slope first, and then on the level that each juror's implies at the judged cell.
fn Jury.level(self, levels: [List<i32>]) -> i32 {
  (across, down) = (@columns.spacing, @rows.spacing)
  rise_across = vote(
    Seats { ..@columns, count: @columns.count - 1 },
    @rows,
    (x, y) => levels[y][x + across] - levels[y][x],
  )
  rise_down = vote(
    @columns,
    Seats { ..@rows, count: @rows.count - 1 },
    (x, y) => levels[y + down][x] - levels[y][x],
  )
  vote(@columns, @rows, (x, y) => {
    levels[y][x]
      + rise_across * i32(@column - x) / i32(across)
      + rise_down * i32(@row - y) / i32(down)
  })
}

pub fn Background.of(frame: Frame, measures: [List<Cell>], widest_patch: Side) -> Background {
  measured = measures.map(row => row.map(cell => cell.level))

  // A vote flattens the fog's curves, so a second vote on what the first left out puts them back.
  left_out = for_each_jury(
    frame,
    widest_patch,
    jury => measured[jury.row][jury.column] - jury.level(measured),
  )
  levels = for_each_jury(frame, widest_patch, jury => {
    flattened = measured[jury.row][jury.column] - left_out[jury.row][jury.column]
    Level((flattened + jury.level(left_out)).clamp(0, max_level))
  })

  grain = for_each_jury(frame, widest_patch, jury => Grain {
    pixel: to_grain(vote(jury.columns, jury.rows, (x, y) => measures[y][x].pixel_grain)),
    clumped: to_grain(vote(jury.columns, jury.rows, (x, y) => measures[y][x].clumped_grain)),
  })

  Background { fog: Fog { frame, levels }, grain }
}
