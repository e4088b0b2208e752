import random
import ./skies { Blur }

fn Blur.clumps(self) -> Clumps {
  spread: Spread = match self {
    :square(side) => :even(F32(side))
    :gaussian(width) => :round(F32(width))
  }

  Clumps { share: 1.0, across: spread, down: spread }
}

// The standard deviation of something, over the squares that some grain is cut into.
fn deviation_over(noise: [F64], side: Size, measure: fn([F32]) -> F32) -> F32 {
  count = 600 / side
  values = List.filled_by(count * count, square => {
    first = square / count * side * 600 + square % count * side
    measure(List.filled_by(side * side, at => F32(noise[first + at / side * 600 + at % side])))
  })

  mean = values.sum() / F32(values.size)
  (values.sum(value => (value - mean).powi(2)) / F32(values.size)).sqrt()
}

test "the gains are those that such grain has" {
  (blur, share) = (each(Blur.square(3), :square(8), :gaussian(5.0)), each(1.0, 0.6))
  (spread, sharp) = (blur.noise(600, 600, 1), Blur.square(1).noise(600, 600, 2))
  noise =
    List.filled_by(600 * 600, at => share.sqrt() * spread[at] + (1.0 - share).sqrt() * sharp[at])
  clumps = Clumps { ..blur.clumps(), share: F32(share) }
  for side in [1, 2, 5, 16] {
    real = deviation_over(noise, side, square => square.sum()) / F32(side)
    expect (clumps.square_gain(side) / real).is_near(1.0, 0.05)
  }

  twisted = deviation_over(noise, 5, square => square[0] - square[4] - square[10] + square[14])
  expect (2.0 * clumps.twist_gain(4, 2) / twisted).is_near(1.0, 0.05)

  var rng = random.new(1)
  weights = List.filled_by(81, _ => F32(rng.between(-1, 2).sign()) / 9.0)
  length = math.dot(weights, weights).sqrt()
  unit = weights.map(weight => weight / length)
  weighted = deviation_over(noise, 9, square => math.dot(unit, square))
  expect (clumps.weighted_gain(unit, 9) / weighted).is_near(1.0, 0.05)

  power = deviation_over(noise, 30, square => math.dot(square, square)) / F32(2 * 900).sqrt()
  expect (clumps.power_gain() / power).is_near(1.0, 0.15)
}

test "grain that's spread across gains along a row, and not down a column" {
  clumps = Clumps { share: 1.0, across: :even(2.0), down: :even(1.0) }
  half = F32(0.5).sqrt()
  expect clumps.weighted_gain([half, half, 0.0, 0.0], 2).is_near(F32(1.5).sqrt(), 0.001)
  expect clumps.weighted_gain([half, 0.0, half, 0.0], 2).is_near(1.0, 0.001)
}

expect no_clumps.square_gain(each(1..26)) == 1.0
expect no_clumps.twist_gain(4, 4) == 1.0 and no_clumps.power_gain() == 1.0
