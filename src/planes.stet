// Fits a plane to what a jury's vote on the fog has missed.
import ./background { jury_side }

// A level, and its rises from one plot to the next.
pub data Plane { level: F64, across: F64, down: F64 }

pub fn Plane.at(self, x: F64, y: F64) -> F64 { @level + @across * x + @down * y }

// A plot's place from the judged one, and how far it's above the voted fog.
pub data Juror { x: F64, y: F64, excess: F64 }

// A vote is noisy, and leans toward a patch. So the plots that agree with it are fitted by least
// squares, and as the plane moves, others may join them or drop out. The jurors are in reading
// order.
pub fn refine(jurors: [Juror], columns: Size, tolerance: F64) -> Plane {
  count = F64(jurors.size)
  (mean_x, mean_y) = (jurors.sum(juror => juror.x) / count, jurors.sum(juror => juror.y) / count)
  spread_x = jurors.sum(juror => (juror.x - mean_x).powi(2))
  spread_y = jurors.sum(juror => (juror.y - mean_y).powi(2))
  var plane = Plane { level: 0.0, across: 0.0, down: 0.0 }
  for _ in 0..20 {
    excesses = jurors.map(juror => juror.excess - plane.at(juror.x, juror.y))
    is_barred = beside_outliers(excesses, columns, tolerance)
    var level = 0.0, across = 0.0, down = 0.0
    for at, juror in jurors {
      if is_barred[at] { continue }
      level += excesses[at] / count
      if spread_x > 0.0 { across += excesses[at] * (juror.x - mean_x) / spread_x }
      if spread_y > 0.0 { down += excesses[at] * (juror.y - mean_y) / spread_y }
    }

    plane.level += level - across * mean_x - down * mean_y
    plane.across += across
    plane.down += down
    if level.abs() + across.abs() + down.abs() < tolerance / 500.0 { break }
  }

  plane
}

// A plot beside an outlier may be partly under the same patch, by too little to show.
fn beside_outliers(
  excesses: [F64],
  columns: Size,
  tolerance: F64,
) -> [Bool; jury_side * jury_side] {
  var is_barred = [false; jury_side * jury_side]
  for at, excess in excesses {
    if excess.abs() <= tolerance { continue }
    is_barred[at] = true
    if at % columns > 0 { is_barred[at - 1] = true }
    if at % columns < columns - 1 { is_barred[at + 1] = true }
    if at >= columns { is_barred[at - columns] = true }
    if at + columns < excesses.size { is_barred[at + columns] = true }
  }

  is_barred
}
