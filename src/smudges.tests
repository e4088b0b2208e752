import random
import ./skies { Blot, Sky, background_of }

// The areas of the whole plate that should be fine, from summing each window by itself.
fn plain_find(scan: Band, model: Band, background: Background) -> Set<(Int, Int)> {
  (width, height) = (scan.frame.width, scan.frame.height)
  var fine = Set<(Int, Int)>()
  for side in [1, 2, 4, 8, 16] {
    for top in 0..height by max(side / 2, 1) {
      for left in 0..width by max(side / 2, 1) {
        var sum = 0
        for y in top..min(top + side, height) {
          for x in left..min(left + side, width) { sum += Int(scan.row(y)[x]) - model.row(y)[x] }
        }

        grain = background.grain_at(left, top)
        noise = F32(side) * if side == 1 { grain.pixel } else { grain.clumped }
        if F32(sum.abs()) <= 5.0 * noise + 0.5 * F32(side * side) { continue }
        for down in top / 8 - 1..=(top + side - 1) / 8 + 1 {
          for across in left / 8 - 1..=(left + side - 1) / 8 + 1 { fine.add((across, down)) }
        }
      }
    }
  }

  fine
}

test "strips of any size match a plain search of the whole plate" (seed: Int) {
  var rng = random.new(seed)
  (width, height) = (rng.between(1, 150), rng.between(1, 150))
  blots = List.filled_by(4, _ => {
    (left, top) = (rng.below(width), rng.below(height))
    size = 1 << rng.below(6)
    (columns, rows) = (min(size, width - left), min(size, height - top))

    // Each is near the threshold for its size.
    Blot { left, top, columns, rows, height: 700.0 * rng.normal() / F64(size) }
  })

  scan = Sky { width, height, blots, seed }.scan()
  background = background_of(scan)
  model = Sky { width, height, grain: 0.0 }.scan()
  expected = plain_find(scan, model, background)
  for strip in scan.rows.pieces(8 * rng.between(1, 6)) {
    found = find(strip, scan, model, background)
    for y in strip.start..strip.end by 8 {
      for x in 0..width by 8 { expect found.is_fine(x, y) == expected.has((x / 8, y / 8)) }
    }
  }
}

test "grain alone is coarse, even if it clumps" {
  scan = Sky { clump: each(1, 2) }.scan()
  background = background_of(scan)
  expect find(scan.rows, scan, background.fog.draw(scan.rows), background).fine_count() == 0
}
