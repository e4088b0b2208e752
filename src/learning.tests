import ./skies { Blot, Sky, Spot, background_of, grid_of }
import ./stars { Polarity }

fn lesson_from(sky: Sky, polarity: Polarity = :positive) -> Lesson {
  scan = sky.scan()
  background = background_of(scan)
  window = skies.window_of(scan)
  var collector = Collector.new(background)
  collector.search(scan.rows, Exposure { scan: window, fog: background.fog, polarity }, background)
  learn(collector.chosen())
}

// As a share of the peak.
fn worst_difference(shape: Shape, spot: Spot) -> F64 {
  side = 2 * shape.radius + 1
  centered = Spot { ..spot, x: F64(shape.radius), y: F64(shape.radius), height: F64(shape_peak) }
  truth = Sky { width: side, height: side, fog: 0.0, tilt: 0.0, grain: 0.0, spots: [centered] }
  var worst = 0.0
  for at, pixel in truth.scan().pixels {
    worst = max(worst, (F64(pixel) - F64(shape.samples[at])).abs())
  }

  worst / F64(shape_peak)
}

test "the shape is learned, whether stars are sharp, soft or trailed" {
  star = Spot {
    x: 50.0,
    y: 50.0,
    height: 8000.0,
    width: each(2.5, 4.0, 8.0),
    stretch: each(1.0, 1.6),
  }

  galaxy = Spot { x: 260.0, y: 60.0, height: 20000.0, width: 18.0 }
  speck = Blot { left: 270, top: 200, columns: 1, rows: 1, height: 30000.0 }
  lesson = lesson_from(Sky {
    width: 320,
    height: 256,
    spots: grid_of(star, 4, 50.0) + [galaxy],
    blots: [speck],
  })

  expect lesson.votes == 16
  expect worst_difference(lesson.shape, star) < 0.025
}

test "a negative's stars get votes only as dark ones" {
  sky = Sky {
    spots: grid_of(Spot { x: 24.0, y: 24.0, height: 3000.0 }, 4, 25.0),
    is_negative: true,
  }

  expect lesson_from(sky, :negative).votes == 16
  expect lesson_from(sky, :positive).votes == 0
}

test "every star votes, so that many pinholes can't tie with far more stars" {
  spots = grid_of(Spot { x: 24.0, y: 24.0, height: 6000.0 }, 10, 22.0)
  expect lesson_from(Sky { width: 256, height: 256, spots }).votes == 100
}

test "a few smudges on an empty plate don't become the typical star" {
  smudges = grid_of(Spot { x: 80.0, y: 80.0, height: 1500.0, width: 12.0 }, 2, 90.0)
  expect lesson_from(Sky { width: 256, height: 256, spots: smudges })
    == Lesson { shape: Shape.round(3.5), votes: 0 }
}

test "a lone star gives its width to a round shape" {
  star = Spot { x: 60.3, y: 63.5, height: 9000.0, width: 5.0 }
  expect worst_difference(lesson_from(Sky { spots: [star] }).shape, star) < 0.03
}
