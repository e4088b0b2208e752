// Refines a jury's vote on the fog, which is noisy and leans toward a patch.
import ./background { Seats, jury_side }
import ./cells { Cell }
import ./fog { Level }

// A level, and its rises from one plot to the next.
pub data Plane { level: F64, across: F64, down: F64 }

pub fn Plane.at(self, x: F64, y: F64) -> F64 { @level + @across * x + @down * y }

fn Plane.plus(self, other: Plane) -> Plane {
  Plane { level: @level + other.level, across: @across + other.across, down: @down + other.down }
}

// The plots that judge the one at `x` and `y`.
pub data Jury { x: Int, y: Int, columns: Seats, rows: Seats }

// A value for each juror's column and row, in reading order.
pub inline fn Jury.map<T>(self, value: fn(Int, Int) -> T) -> List<T> {
  List.filled_by(
    @columns.count * @rows.count,
    at => value(@columns.at(at % @columns.count), @rows.at(at / @columns.count)),
  )
}

// The fog around the judged plot, and how far each juror is above it.
pub data Fit { plane: Plane, excesses: List<F64> }

// Where the voted fog curves, it may be following the real one or a patch. So it's refined both
// with its curve and without, and the curve is kept only if it clearly suits the jurors better. A
// juror agrees if it's within `tolerance`.
pub fn Jury.fit(self, measures: [List<Cell>], voted: [List<Level>], tolerance: F64) -> Fit {
  tangent = Plane {
    level: F64(voted[@y][@x]),
    across: rise(@columns, at => voted[@y][at]),
    down: rise(@rows, at => voted[at][@x]),
  }

  fits = [true, false].map(is_curved => {
    jurors = @map((column, row) => {
      (x, y) = (F64(column - @x), F64(row - @y))
      expected = if is_curved { F64(voted[row][column]) } else { tangent.at(x, y) }
      Juror { x, y, excess: F64(measures[row][column].level) - expected }
    })

    missed = refine(jurors, @columns.count, tolerance)
    Fit { plane: tangent.plus(missed), excesses: missed.excesses_of(jurors) }
  })

  (curved, straight) = (fits[0], fits[1])
  if curved.misfit(tolerance) + 4.0 < straight.misfit(tolerance) { curved } else { straight }
}

// A juror that doesn't agree counts as 1, and the others as less.
fn Fit.misfit(self, tolerance: F64) -> F64 {
  @excesses.sum(excess => min((excess / tolerance).powi(2), 1.0))
}

fn rise(seats: Seats, level_at: fn(Int) -> Level) -> F64 {
  (first, last) = (seats.at(0), seats.at(seats.count - 1))
  if first == last { 0.0 } else { F64(level_at(last) - level_at(first)) / F64(last - first) }
}

// A plot's place from the judged one, and how far it's above the voted fog.
data Juror { x: F64, y: F64, excess: F64 }

fn Plane.excesses_of(self, jurors: [Juror]) -> List<F64> {
  jurors.map(juror => juror.excess - @at(juror.x, juror.y))
}

// Fits the jurors that agree by least squares. As the plane moves, others may join them or drop
// out. They're in reading order.
fn refine(jurors: [Juror], columns: Size, tolerance: F64) -> Plane {
  var plane = Plane { level: 0.0, across: 0.0, down: 0.0 }
  for _ in 0..8 {
    excesses = plane.excesses_of(jurors)
    is_barred = beside_outliers(excesses, columns, tolerance)
    var agreeing = List<Juror>()
    for at, juror in jurors {
      if not is_barred[at] { agreeing.push(Juror { ..juror, excess: excesses[at] }) }
    }

    if agreeing.is_empty() { break }
    step = least_squares(agreeing)
    plane = plane.plus(step)
    if step.level.abs() + step.across.abs() + step.down.abs() < tolerance / 100.0 { break }
  }

  plane
}

fn least_squares(jurors: [Juror]) -> Plane {
  count = F64(jurors.size)
  (mean_x, mean_y) = (jurors.sum(juror => juror.x) / count, jurors.sum(juror => juror.y) / count)

  // Starting above 0 leaves a slope alone if the jurors are in a line that says nothing about it.
  var xx = 0.01, yy = 0.01, xy = 0.0, along_x = 0.0, along_y = 0.0
  for juror in jurors {
    (x, y) = (juror.x - mean_x, juror.y - mean_y)
    (xx, yy, xy) = (xx + x * x, yy + y * y, xy + x * y)
    (along_x, along_y) = (along_x + x * juror.excess, along_y + y * juror.excess)
  }

  determinant = xx * yy - xy * xy
  across = (along_x * yy - along_y * xy) / determinant
  down = (along_y * xx - along_x * xy) / determinant
  Plane {
    level: jurors.sum(juror => juror.excess) / count - across * mean_x - down * mean_y,
    across,
    down,
  }
}

// A plot beside an outlier may be partly under the same patch, by too little to show.
fn beside_outliers(
  excesses: [F64],
  columns: Size,
  tolerance: F64,
) -> [Bool; jury_side * jury_side] {
  var is_barred = [false; jury_side * jury_side]
  for at, excess in excesses {
    if excess.abs() <= tolerance { continue }
    is_barred[at] = true
    if at % columns > 0 { is_barred[at - 1] = true }
    if at % columns < columns - 1 { is_barred[at + 1] = true }
    if at >= columns { is_barred[at - columns] = true }
    if at + columns < excesses.size { is_barred[at + columns] = true }
  }

  is_barred
}
