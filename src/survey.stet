// What has to be known about a whole scan before its first strip can be packed. This file has the
// steps in order, and other modules carry them out.
import ./background { Background }
import ./measuring
import ./patches
import ./plots
import ./raster { Side }
import ./refining
import ./scan_file { ScanFile }
import ./scouting
import ./stars { Polarity, Shape }
import ./texture { Texture }

pub data Survey { background: Background, polarity: Polarity, shape: Shape }

// Without a polarity, it takes the one that shows more stars.
pub fn Survey.of(scan: ScanFile, given_polarity: Polarity?, widest_patch: Side) -> Survey {
  measured = measure_background(scan, widest_patch)
  (polarity, shape) = scouting.typical_star(scan, measured, given_polarity)
  Survey { background: measured, polarity, shape }
}

// A scan is small if either side is under 448 pixels, which is too few cells to outvote a patch.
pub fn measure_background(scan: ScanFile, widest_patch: Side) -> Background {
  if plots.is_small(scan.frame) {
    small_scan_background(scan, widest_patch)
  } else {
    large_scan_background(scan, widest_patch)
  }
}

fn large_scan_background(scan: ScanFile, widest_patch: Side) -> Background {
  measures = measuring.measure_cells(scan)
  var estimate = Background.of(scan.frame, measures, widest_patch)

  // That vote stands unless the cells hint at clumps, and swatches confirm them. Sharpening needs
  // no allowance here, since cells measure sharpened grain as it is.
  if estimate.may_clump() {
    texture = Texture.of(scan, seeks_sharpening: false)
    if texture is :clumped(_, _) {
      estimate = refining.refined_vote(scan.frame, texture, measures, widest_patch)
    }
  }

  patches.with_doubts(estimate, measures, widest_patch)
}

// It's measured in plots instead of cells. The texture comes first, since it decides how they're
// measured. Plots may be tiny, so their vote is always refined.
fn small_scan_background(scan: ScanFile, widest_patch: Side) -> Background {
  texture = Texture.of(scan, seeks_sharpening: true)
  measures = measuring.measure_plots(scan, texture)
  estimate = refining.refined_vote(scan.frame, texture, measures, widest_patch)
  patches.with_doubts(estimate, measures, widest_patch)
}
