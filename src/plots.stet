// Cuts a scan into the plots that are measured to find its fog. Along a long side, the plots are
// the cells. A short side has too few of those to outvote a patch, so it's cut into seven.
import ./background { jury_side }
import ./cells { Cell }
import ./fog { cell_count, cell_side }
import ./raster { Frame, Side, Span }

pub fn is_small(frame: Frame) -> Bool { is_short(frame.width) or is_short(frame.height) }

fn is_short(side: Side) -> Bool { cell_count(side) < jury_side }

// One side of a scan, whose first `covered` pixels are cut into `count` plots.
pub data Axis { side: Side, covered: Side, count: Side }

pub fn Axis.of(side: Side) -> Axis {
  // No patch within half a short side reaches the centers of five of its seven plots.
  claim if 7 <= side < 448 {
    result.count == 7 and every index in 0..3 {
      result.plot(index + 4).start
          + result.plot(index + 4).end
          - result.plot(index).start
          - result.plot(index).end
        >= side
    }
  }

  if not is_short(side) {
    return Axis { side, covered: side.round_down(cell_side), count: cell_count(side) }
  }

  // Uneven plots would bend a slope, which matters once there are two cells to hold it.
  covered = if cell_count(side) > 1 { side.round_down(jury_side) } else { side }
  Axis { side, covered, count: min(jury_side, side) }
}

pub fn Axis.plot(self, index: Int) -> Span {
  share_of(Span { start: 0, end: @covered }, index, @count)
}

pub fn Axis.middle_of(self, index: Int) -> Int { (@plot(index).start + @plot(index).end) / 2 }

pub fn share_of(whole: Span, index: Int, count: Int) -> Span {
  Span {
    start: whole.start + (index * whole.size() + count / 2) / count,
    end: whole.start + ((index + 1) * whole.size() + count / 2) / count,
  }
}

// The plot whose jury judges a cell.
pub fn Axis.plot_for(self, cell: Int) -> Int {
  if is_short(@side) { @count / 2 } else { cell }
}

// Where a cell's level is taken, in plots from the first one's center. A lone cell stands for the
// whole side.
pub fn Axis.center_of(self, cell: Int) -> F64 {
  if not is_short(@side) { return F64(cell) }
  center = if cell_count(@side) == 1 {
    F64(@side) / 2.0
  } else {
    F64(cell * cell_side + cell_side / 2)
  }

  center * F64(@count) / F64(@covered) - 0.5
}

pub data Plots { across: Axis, down: Axis }

pub fn Plots.of(frame: Frame) -> Plots {
  Plots { across: Axis.of(frame.width), down: Axis.of(frame.height) }
}

// A frame that has a cell for each of these measures.
pub fn as_cells(frame: Frame, measures: [List<Cell>]) -> Frame {
  Frame { ..frame, width: measures[0].size * cell_side, height: measures.size * cell_side }
}
