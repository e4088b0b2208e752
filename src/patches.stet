// A jury outvotes one patch, but several that lie close together can win. So where more of a jury
// is covered than one patch could account for, its verdict is checked against the sky around them.
import parallel
import ./background { Background, Seats }
import ./cells { Cell }
import ./fog { cell_side, level_units }
import ./planes { Jury }
import ./plots { Axis, Plots }
import ./raster { Side }
import ./refining
import ./terrain { Reach, Site, Terrain }

// So few covered jurors are outvoted wherever they sit.
const most_harmless = 8

// Puts the fog in doubt where patches have swayed it, and for a cell around, which it's drawn from.
pub fn with_doubts(
  take estimate: Background,
  measures: [List<Cell>],
  widest_patch: Side,
) -> Background {
  layout = Plots.of(estimate.fog.frame)
  for (x, y) in swayed_plots(estimate, layout, measures, widest_patch) {
    (columns, rows) = (layout.across.plot(x), layout.down.plot(y))
    estimate.doubt(columns.widened(cell_side), rows.widened(cell_side))
  }

  estimate
}

fn swayed_plots(
  estimate: Background,
  layout: Plots,
  measures: [List<Cell>],
  widest_patch: Side,
) -> List<(Int, Int)> {
  (across, down, typical) = (layout.across, layout.down, estimate.typical_grain())
  ground = terrain_of(estimate, typical, layout, measures)

  // A patch may reach into one plot more than it covers the centers of.
  one_patch = Reach { across: centers(across, widest_patch), down: centers(down, widest_patch) }
  reliefs = ground.reliefs(Reach { across: one_patch.across + 1, down: one_patch.down + 1 })
  is_covered = List.filled_by(reliefs.size, at => reliefs[at].is_patch(ground.sites[at]))
  if not is_covered.has(true) { return [] }

  leeway = leeway_for(estimate)
  swayed = parallel.filled_by(down.count, y => {
    var in_row = List<(Int, Int)>()
    (top, rows) = (down.middle_of(y), Seats.around(y, down.count, widest_patch))
    for x in 0..across.count {
      (at, left) = (y * across.count + x, across.middle_of(x))
      sky = F32(ground.sites[at].level - reliefs[at].above_sky) / F32(level_units)
      error = (F32(estimate.fog.gray_at(left, top)) - sky).abs()

      // Rough patches can sway the vote on the grain too.
      grain = estimate.grain_at(left, top).pixel
      if error <= leeway * min(grain, typical) + 1.0 and grain <= 1.25 * typical { continue }

      jury = Jury { x, y, columns: Seats.around(x, across.count, widest_patch), rows }
      covered = jury
        .map((column, row) => (column, row))
        .filter(((column, row)) => is_covered[row * across.count + column])
      is_one_patch = covered.all(first => covered.all(second => one_patch.spans(first, second)))
      if covered.size > most_harmless and not is_one_patch { in_row.push((x, y)) }
    }

    in_row
  })

  swayed.flatten()
}

// How many plots' centers one patch can cover along a side.
fn centers(axis: Axis, widest_patch: Side) -> Size {
  (min(widest_patch, axis.side / 2) * axis.count).ceil_div(axis.covered)
}

// How many deviations of the grain the fog may be out by, so that a patch of three still stands out
// in a square of 16. The mean of such a square varies by its gain over 16, and 7.5 of those are the
// 5 of its threshold and 2.5 to spare, so that grain seldom hides the patch. No formula gives the
// 2.5 or the bounds, so treat them as found by trial. Grain alone moves the fog by nearly the lower
// bound.
fn leeway_for(estimate: Background) -> F32 {
  (3.0 - 7.5 * estimate.clumps.square_gain(16) / 16.0).clamp(0.4, 1.0)
}

fn terrain_of(
  estimate: Background,
  typical: F32,
  layout: Plots,
  measures: [List<Cell>],
) -> Terrain {
  rises = background.rises(plots.as_cells(estimate.fog.frame, measures), measures)
  noise_per_grain =
    F32(refining.level_deviation(layout, estimate.clumps, 1.0, 0, 0)) / F32(level_units)
  lefts = List.filled_by(layout.across.count, x => layout.across.middle_of(x))
  sites = parallel.filled_by(layout.down.count, y => {
    top = layout.down.middle_of(y)
    List.filled_by(layout.across.count, x => {
      local = estimate.grain_at(lefts[x], top)
      (grain, noise) = (min(local.pixel, typical), local.summed * noise_per_grain)

      // A patch of three times the grain moves a plot that it half covers by half of that. The
      // slack is tight, since sky that's parted by chance joins up some other way.
      Site {
        level: measures[y][x].level,
        rise: rises[y][x],
        slack: cells.to_units(max(0.4 * grain, 2.2 * noise) + 0.5),
        height: cells.to_units(max(1.3 * grain, 4.0 * noise) + 0.5),
      }
    })
  })

  Terrain { columns: layout.across.count, sites: sites.flatten() }
}
