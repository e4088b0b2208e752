import ./skies { Blot, Margin, Sky }

fn edges_of(sky: Sky) -> List<Edge> {
  scan = sky.scan()
  (window, across) = (skies.window_of(scan), swatches.places(scan.frame.columns()))
  grid = swatches.places(scan.frame.rows())
    .map(rows => across.map(columns => Swatch.cut(window, columns, rows)))
  blank_edges(grid)
}

const clumpy_sky = Sky { width: 400, height: 300, blur: :square(6) }

test "an edge is blank if it's quiet, or far from the fog's level" {
  (level, grain) = each((9000.0, 5.0), (2000.0, 100.0), (40000.0, 100.0))
  margin = Margin { left: 30, top: 0, right: 0, bottom: 30, level, grain }
  expect edges_of(Sky { ..clumpy_sky, margin }) == [:bottom, :left]
}

test "steep fog isn't a margin, and nor is a patch along half of an edge" {
  blot = Blot { left: each(0, 100, 200), top: 0, columns: 200, rows: 30, height: 5000.0 }
  expect edges_of(Sky { ..clumpy_sky, tilt: each(0.0, 12.0), blots: [blot] }) == []
}
