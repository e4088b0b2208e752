// How a plate's grain clumps. A fine scan spreads each grain over several pixels, so that neighbors
// vary together, and a sum of them varies by more than it would if they were independent. A gain is
// the ratio of those two deviations.
import math

// How a grain is spread along one axis: evenly over a width, or as a Gaussian that's that wide at
// half its height.
pub type Spread = even(F32) | round(F32)

pub const widest_clump = 8

// Every spread that's looked for.
pub const spreads: List<Spread> = List.filled_by(29, step => Spread.even(1.0 + F32(step) / 4.0))
  + List.filled_by(33, step => Spread.round(1.0 + F32(step) / 8.0))

// How closely two pixels that are this far apart vary together, from 0 to 1.
pub fn Spread.correlation(self, distance: Int) -> F32 {
  match self {
    :even(width) => max(1.0 - F32(distance.abs()) / width, 0.0)
    :round(width) => (-2.0 * (F32(distance) / width).powi(2)).exp2()
  }
}

// Pixels that are further apart than this have next to no correlation.
const reach = 11

// `share` is how much of a pixel's variance is spread. The rest, such as the scanner's own noise,
// is independent.
pub data Clumps { share: F32, across: Spread, down: Spread }

// Each of its gains is exactly 1.
pub const no_clumps = Clumps { share: 0.0, across: :even(1.0), down: :even(1.0) }

// From the ratio of the variances that there would be if all of the grain were spread.
fn Clumps.gain(self, ratio: F32) -> F32 { (1.0 + @share * (ratio - 1.0)).sqrt() }

// For the sum of a rectangle.
pub fn Clumps.rectangle_gain(self, columns: Size, rows: Size) -> F32 {
  @gain(@across.ratio_for_run(columns) * @down.ratio_for_run(rows))
}

pub fn Clumps.square_gain(self, side: Size) -> F32 { @rectangle_gain(side, side) }

fn Spread.ratio_for_run(self, size: Size) -> F32 {
  var pairs: F32 = 0.0
  for distance in 1..min(size, reach + 1) { pairs += F32(size - distance) * @correlation(distance) }
  1.0 + 2.0 * pairs / F32(size)
}

// For a twist, which is two opposite corners of a rectangle less the other two.
pub fn Clumps.twist_gain(self, right: Int, down: Int) -> F32 {
  @gain((1.0 - @across.correlation(right)) * (1.0 - @down.correlation(down)))
}

// For a weighted sum of a square. The weights are in reading order, and are a unit vector.
pub fn Clumps.weighted_gain(self, weights: [F32], side: Size) -> F32 {
  if self == no_clumps { return 1.0 }
  @gain(math.dot(weights, @down.smear(@across.smear(weights, side), side)))
}

// Spreads each row by the correlation, and transposes the result.
fn Spread.smear(self, square: [F32], side: Size) -> List<F32> {
  correlations = List.filled_by(2 * side, at => @correlation(at - side))
  List.filled_by(side * side, at => {
    (x, y) = (at / side, at % side)
    math.dot(square[y * side..][..side], correlations[side - x..][..side])
  })
}

// For a sum of many pixels' squares.
pub fn Clumps.power_gain(self) -> F32 {
  (
    1.0 + @share.powi(2) * (@across.squared_correlation() * @down.squared_correlation() - 1.0)
  ).sqrt()
}

fn Spread.squared_correlation(self) -> F32 {
  List.filled_by(2 * reach + 1, at => @correlation(at - reach).powi(2)).sum()
}
