// What a scan's grain is like, apart from its strength, as swatches of the sky show it.
import cores
import ./cells { block_side }
import ./clumps { Clumps, no_clumps }
import ./margins { Edge }
import ./raster { Side, Span }
import ./scan_file { ScanFile }
import ./swatches { Blocks, Sharpening, Swatch }

// Blank edges matter only among clumps. Other grain is measured well enough beside a margin.
pub type Texture = plain | clumped(Clumps, blank_edges: List<Edge>) | sharpened(Sharpening)

pub fn Texture.clumps(self) -> Clumps {
  if self is :clumped(learned, _) { learned } else { no_clumps }
}

pub fn Texture.is_blank_along(self, edge: Edge) -> Bool {
  self is :clumped(_, blank_edges) and blank_edges.has(edge)
}

// How far apart a twist's corners are along a side. Independent grain shows best between neighbors,
// where a patch's corners spoil the fewest twists. Clumps show better further apart, as far as
// there's room.
pub fn Texture.lag(self, side: Side) -> Size {
  if self is :clumped(_, _) { min(block_side, side / 8) } else { 1 }
}

// Looks for clumps in the pixels, then for clumps under a scanner's noise, and then for sharpening,
// and stops at the first that it finds.
pub fn Texture.of(scan: ScanFile, seeks_sharpening: Bool) -> Texture {
  sample = Sample.of(scan)
  if swatches.learn(sample.swatches) is some(learned) {
    return :clumped(learned, sample.blank_edges)
  }

  blocks = Blocks.of(sample.swatches) else return :plain
  if blocks.may_hide_clumps() {
    denser = sample.field.cut_swatches(scan, 2).flatten()
    if swatches.learn_under_noise(denser) is some(learned) {
      return :clumped(learned, sample.blank_edges)
    }
  }

  if seeks_sharpening and blocks.sharpening(sample.swatches) is some(found) {
    return :sharpened(found)
  }

  :plain
}

data Sample { field: Field, swatches: List<Swatch>, blank_edges: List<Edge> }

// If any edge is blank, the swatches are cut again from further in.
fn Sample.of(scan: ScanFile) -> Sample {
  var field = Field { columns: scan.frame.columns(), rows: scan.frame.rows() }
  var grid = field.cut_swatches(scan, 1)
  blank_edges = margins.blank_edges(grid)
  if not blank_edges.is_empty() {
    field = Field {
      columns: margins.inside(scan.frame.width),
      rows: margins.inside(scan.frame.height),
    }

    grid = field.cut_swatches(scan, 1)
  }

  Sample { field, swatches: grid.flatten(), blank_edges }
}

// The part of a scan that swatches are cut from.
data Field { columns: Span, rows: Span }

// There's a list for each row of swatches, with `density` times the usual number.
fn Field.cut_swatches(self, scan: ScanFile, density: Size) -> List<List<Swatch>> {
  cores.map(swatches.places(@rows), rows => {
    window = scan.window(rows)
    swatches.places(@columns, density).map(columns => Swatch.cut(window, columns, rows))
  })
}
