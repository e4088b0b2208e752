// Small plots and clumped grain both make the vote on the fog noisy, so there each cell's level is
// refined by fitting a plane to its jury. This also allows for the texture in the grain, and doubts
// any fog that a patch could pass for.
import parallel
import ./background { Background, Grain, Seats, jury_side, least_grain }
import ./cells { Cell }
import ./clumps { Clumps }
import ./fog { Fog, Level, cell_count, cell_side, level_units, max_level }
import ./planes { Jury }
import ./plots { Axis, Plots }
import ./raster { Frame, Side, Span }
import ./texture { Texture }

pub fn refined_vote(
  frame: Frame,
  texture: Texture,
  measures: [List<Cell>],
  widest_patch: Side,
) -> Background {
  layout = Plots.of(frame)
  (across, down) = seated_plots(layout, texture)
  jurors = measures[down.start..down.end].map(row => copy row[across.start..across.end])
  voted = Background.of(plots.as_cells(frame, jurors), jurors, widest_patch)
  vote = Vote { layout, texture, seated: (across, down), jurors, voted, widest_patch }
  verdicts = parallel.filled_by(cell_count(frame.height), row => {
    List.filled_by(cell_count(frame.width), column => vote.judge(column, row))
  })

  Background {
    fog: Fog { frame, levels: verdicts.map(row => row.map(verdict => verdict.level)) },
    grain: verdicts.map(row => row.map(verdict => verdict.grain)),
    clumps: texture.clumps(),
    doubts: verdicts.map(row => row.map(verdict => verdict.is_doubted)),
  }
}

const half_gray = F64(level_units) / 2.0

// A cell's fog and grain, and whether a patch could pass for that fog.
data Verdict { level: Level, grain: Grain, is_doubted: Bool }

// A vote among the seated plots alone, which are in these columns and rows.
data Vote {
  layout: Plots,
  texture: Texture,
  seated: (Span, Span),
  jurors: List<List<Cell>>,
  voted: Background,
  widest_patch: Side,
}

// `x` and `y` count among the seated plots.
fn Vote.judge(self, column: Int, row: Int) -> Verdict {
  (across, down) = @seated
  (x, y) =
    (nearest(across, @layout.across.plot_for(column)), nearest(down, @layout.down.plot_for(row)))
  columns = Seats.around(x, across.size(), @widest_patch)
  rows = Seats.around(y, down.size(), @widest_patch)

  clumps = @texture.clumps()
  grain = whole_grain(@layout, @texture, @voted.grain_at(x * cell_side, y * cell_side).pixel)
  of_plot = level_deviation(@layout, clumps, grain.summed, across.start + x, down.start + y)
  jury = Jury { x, y, columns, rows }
  fit = jury.fit(@jurors, @voted.fog.levels, 3.5 * of_plot + half_gray)

  // Fog that most of the sky stands out from may be a patch's, or be curved where one could fill
  // it.
  of_square = deviation(clumps, grain.summed, 16, 16)
  outliers = fit.excesses.count(excess => excess.abs() > 5.0 * max(of_plot, of_square) + half_gray)

  // A patch could also cancel a slope that isn't stored. Grain alone tilts the jury by less.
  most = jury_side * cell_side
  of_jury =
    deviation(clumps, grain.summed, min(@layout.across.side, most), min(@layout.down.side, most))
  lost =
    max(lost_at_edge(@layout.across, fit.plane.across), lost_at_edge(@layout.down, fit.plane.down))
  is_tilted = lost > max(2.0 * of_square, 9.0 * of_jury) + half_gray

  right = @layout.across.center_of(column) - F64(across.start + x)
  level = fit.plane.at(right, @layout.down.center_of(row) - F64(down.start + y))
  Verdict {
    level: Level(level.round().to_int_clamped(0, max_level)),
    grain,
    is_doubted: is_tilted or 2 * outliers > fit.excesses.size,
  }
}

// The columns and rows of the plots that may sit on a jury. A margin could fill half of one, so the
// plots along a blank edge may not.
fn seated_plots(layout: Plots, texture: Texture) -> (Span, Span) {
  (left, right) = (texture.is_blank_along(:left), texture.is_blank_along(:right))
  (top, bottom) = (texture.is_blank_along(:top), texture.is_blank_along(:bottom))
  (without_rims(layout.across, left, right), without_rims(layout.down, top, bottom))
}

// A rim is two plots wide if that leaves a whole jury.
fn without_rims(axis: Axis, at_start: Bool, at_end: Bool) -> Span {
  rim = if axis.count >= jury_side + 4 { 2 } else { 1 }
  Span { start: rim * Int(at_start), end: axis.count - rim * Int(at_end) }
}

// Which of the seated plots is nearest to this one.
fn nearest(among: Span, plot: Int) -> Int { (plot - among.start).clamp(0, among.size() - 1) }

// Twists miss the share of the grain that their corners have in common, and they exaggerate
// sharpened grain.
fn whole_grain(layout: Plots, texture: Texture, seen: F32) -> Grain {
  (pixel, summed) = match texture {
    :plain => (seen, seen)
    :clumped(clumps, _) => {
      whole =
        seen / clumps.twist_gain(texture.lag(layout.across.side), texture.lag(layout.down.side))
      (whole, whole)
    }
    :sharpened(shares) => (seen * shares.pixel, seen * shares.summed)
  }

  Grain { pixel: max(pixel, least_grain), summed: max(summed, least_grain) }
}

// A lone cell's fog is level.
fn lost_at_edge(axis: Axis, rise: F64) -> F64 {
  if cell_count(axis.side) == 1 { rise.abs() * F64(axis.count) / 2.0 } else { 0.0 }
}

// How much grain moves the mean of a rectangle, in the fog's units.
fn deviation(clumps: Clumps, grain: F32, columns: Size, rows: Size) -> F64 {
  F64(grain * clumps.rectangle_gain(columns, rows)) * F64(level_units) / F64(columns * rows).sqrt()
}

// A plot's level is a median, which varies a quarter more than a mean.
pub fn level_deviation(layout: Plots, clumps: Clumps, grain: F32, x: Int, y: Int) -> F64 {
  1.25 * deviation(clumps, grain, layout.across.plot(x).size(), layout.down.plot(y).size())
}
