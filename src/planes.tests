fn jury(columns: Size, rows: Size, excess: fn(F64, F64) -> F64) -> List<Juror> {
  List.filled_by(columns * rows, at => {
    (x, y) = (F64(at % columns - 1), F64(at / columns - 2))
    Juror { x, y, excess: excess(x, y) }
  })
}

test "a plane is found from a jury of any shape" {
  (columns, rows) = (each(1, 2, 7), each(1, 3, 7))
  jurors = jury(columns, rows, (x, y) => 1.0 + 0.5 * x - 0.25 * y)
  plane = refine(jurors, columns, 10.0)
  expect jurors.all(juror => plane.at(juror.x, juror.y).is_near(juror.excess, 0.01))
}

test "neither a patch nor the plots that it partly covers move the plane" {
  jurors = jury(7, 7, (x, y) => {
    if x > 2.0 and y > 1.0 { 30.0 } else if x == 2.0 and y > 1.0 { 8.0 } else { 1.0 }
  })

  plane = refine(jurors, 7, 10.0)
  expect plane.at(5.0, 4.0).is_near(1.0, 0.3)
}
