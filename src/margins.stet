// Tells from its swatches whether a scan has a blank margin, such as clear glass or the scanner's
// holder. A margin says nothing about the sky's grain.
import ./cells { block_side }
import ./raster { Side, Span }
import ./robust
import ./swatches { Swatch }

// What the widest margins leave of a side.
pub fn inside(side: Side) -> Span { Span { start: side / 8, end: side - side / 8 } }

pub type Edge = top | bottom | left | right

// There's a list for each row of swatches.
pub fn blank_edges(grid: [List<Swatch>]) -> List<Edge> {
  if min(grid.size, grid[0].size) < 3 { [] } else { Edge.all.filter(edge => edge.is_blank(grid)) }
}

// A value for each column and row of a grid's line that's `depth` in from the edge.
fn Edge.line<T>(self, columns: Size, rows: Size, depth: Int, value: fn(Int, Int) -> T) -> List<T> {
  match self {
    :top => List.filled_by(columns, x => value(x, depth))
    :bottom => List.filled_by(columns, x => value(x, rows - 1 - depth))
    :left => List.filled_by(rows, y => value(depth, y))
    :right => List.filled_by(rows, y => value(columns - 1 - depth, y))
  }
}

fn Edge.swatches_of(self, grid: [List<Swatch>], depth: Int) -> List<Swatch> {
  @line(grid[0].size, grid.size, depth, (x, y) => grid[y][x])
}

fn Edge.pixels_of(self, swatch: Swatch, depth: Int) -> List<i32> {
  @line(swatch.width, swatch.height, depth, (x, y) => swatch.pixels[y * swatch.width + x])
}

// How much a line of pixels varies.
fn grain_of(pixels: [i32]) -> F64 {
  sizes = List.filled_by(
    pixels.size - block_side,
    at => i32((pixels[at + block_side] - pixels[at]).abs()),
  )
  (robust.mean_square(sizes, robust.cutoff_for(sizes)) / 2.0).sqrt()
}

// Fewer lines of swatches than this can't show how the fog runs toward an edge.
const least_lines_for_fog = 7

// A margin has far less grain than the middle of the scan, or a level that no fog leads to.
fn Edge.is_blank(self, grid: [List<Swatch>]) -> Bool {
  lines = if self is :top | :bottom { grid.size } else { grid[0].size }
  (outer, next) = (@swatches_of(grid, 0), @swatches_of(grid, 1))
  middle = @swatches_of(grid, lines / 2)

  // Stars raise the grain of many lines, and the margins at the sides lower a quarter at most.
  grains =
    middle.flat_map(swatch => [0, 10, 20, 30].map(depth => grain_of(@pixels_of(swatch, depth))))
  grain = grains.sorted_by(grain => grain)[grains.size * 3 / 8]

  // Toward the edge, the fog may change by twice what it does further in.
  changes = List.filled_by(next.size, at => i32((next[at].level() - middle[at].level()).abs()))
  usual_change = robust.nth(changes, changes.size / 2)
  are_blank = List.filled_by(outer.size, at => {
    pixels = @pixels_of(outer[at], 0)

    // A star can raise half of the pixels, but a margin moves them all.
    (low, high) = (robust.nth(pixels, pixels.size / 4), robust.nth(pixels, pixels.size * 3 / 4))
    leap = max(low - next[at].level(), next[at].level() - high) - 2 * max(changes[at], usual_change)
    4.0 * grain_of(pixels) < grain
      or (lines >= least_lines_for_fog and F64(leap) > 2.0 * grain + 1.0)
  })

  // A patch could explain any run along half of the edge, and a star one more.
  (run, total) = (outer.size.ceil_div(2), are_blank.count(is_blank => is_blank))
  every start in 0..=outer.size - run {
    4 * (total - are_blank[start..][..run].count(is_blank => is_blank)) >= outer.size
  }
}
