import random
import ./bands { Band, draw_fog }
import ./packing { Options }
import ./round_trips { round_trip }
import ./skies { Blot, Sky, Spot, background_of, blot_in, grid_of, window_of }

// Searches a strip, with only the rows that it's meant to need.
fn find_in(rows: Span, scan: Band, model: Band, background: Background) -> Areas {
  (width, height) = (scan.frame.width, scan.frame.height)
  window = window_of(scan, rows.widened(context_rows).inside(scan.rows))
  var found = Areas.all_coarse(width, rows), search = Search.new(width, background.clumps)
  for top in max(rows.start - context_rows, 0)..rows.end + context_rows by area_side {
    // Only proofs look at a view, so this one is left empty.
    spec view = View { top, here: Excess { width, rows: [] }, above: none, background }
    var sweep = search.start_shelf(top, window, background, proof_only(view), proof_only(none))
    var tile = tiles.blank()
    for left in 0..=width by tile_width {
      before = copy tile
      for y in 0..min(height - top, area_side) {
        for x in 0..min(width - left, tile_width) { tile[y][x] = model.row(top + y)[left + x] }
      }

      light = search.subtract_tile(sweep, left, window, tile, proof_only(view))
      search.judge_tile(edit sweep, left, light, window, before, tile, edit found, proof_only(view))
    }

    search.finish_shelf(top, edit found, proof_only(view), proof_only(window))
  }

  found
}

// The areas of the whole plate that should be fine, from summing each square by itself.
pub fn plain_find(scan: Band, model: Band, background: Background) -> Set<(Int, Int)> {
  (width, height) = (scan.frame.width, scan.frame.height)
  var fine = Set<(Int, Int)>()
  for side in [1, 2, 4, 8, 16] {
    beside = 1 + if side == 16 { extra_columns_for(background.clumps) / 8 } else { 0 }
    for top in 0..height by max(side / 2, 1) {
      for left in 0..width by max(side / 2, 1) {
        var sum = 0
        for y in top..min(top + side, height) {
          for x in left..min(left + side, width) { sum += Int(scan.row(y)[x]) - model.row(y)[x] }
        }

        grain = background.grain_at(left, top)
        var noise = F32(side) * if side == 1 { grain.pixel } else { grain.summed }
        noise *= background.clumps.square_gain(side)
        if F32(sum.abs()) <= 5.0 * noise + 0.5 * F32(side * side) { continue }
        for down in top / 8 - 1..=(top + side - 1) / 8 + 1 {
          for across in left / 8 - beside..=(left + side - 1) / 8 + beside {
            fine.add((across, down))
          }
        }
      }
    }
  }

  fine
}

fn expect_plain_areas(scan: Band, model: Band, background: Background, strip_rows: Size) {
  expected = plain_find(scan, model, background)
  for strip in scan.rows.pieces(strip_rows) {
    found = find_in(strip, scan, model, background)
    for y in strip.start..strip.end by 8 {
      for x in 0..scan.frame.width by 8 {
        expect areas.is_fine_at(found, x, y) == expected.has((x / 8, y / 8))
      }
    }
  }
}

type Smudge = speck | scratch | haze | galaxy | streak

fn with_smudge(take sky: Sky, smudge: Smudge, edit rng: random.Rng) -> Sky {
  sign = if rng.chance(0.5) { 1.0 } else { -1.0 }
  (x, y) = (F64(sky.width) * rng.float(), F64(sky.height) * rng.float())
  height = 300.0 * (6.0 * rng.float()).exp2()
  match smudge {
    :speck => sky.blots.push(blot_in(sky, 1, 1, sign * 1200.0, edit rng))
    :scratch => sky.blots.push(blot_in(sky, 2, 90, sign * 500.0, edit rng))
    :haze =>
      sky.blots.push(blot_in(sky, rng.between(24, 70), rng.between(24, 70), sign * 100.0, edit rng))
    :galaxy => sky.spots.push(Spot { x, y, height, width: 9.0 + 20.0 * rng.float() })
    :streak => sky.spots.push(Spot { x, y, height: 2.0 * height, stretch: 5.0 })
  }

  sky
}

test "strips of any size match a plain search of the whole plate" (seed: Int) {
  var rng = random.new(seed)
  (width, height) = (rng.between(1, 150), rng.between(1, 150))
  blots = List.filled_by(4, _ => {
    (left, top) = (rng.below(width), rng.below(height))
    size = 1 << rng.below(6)
    (columns, rows) = (min(size, width - left), min(size, height - top))

    // Each is near the threshold for its size.
    Blot { left, top, columns, rows, height: 700.0 * rng.normal() / F64(size) }
  })

  blur = skies.any_blur(edit rng)
  scan = Sky { width, height, blur, blots, seed }.scan()
  background = background_of(scan)
  model = Sky { width, height, grain: 0.0 }.scan()
  expect_plain_areas(scan, model, background, 8 * rng.between(1, 6))
}

// Opposite errors that saturate would cancel in 16 bits, and so might grain that's loud enough.
test "errors too large for 16 bits are found as the plain search finds them" (seed: Int) {
  var rng = random.new(seed)
  (width, height) = (rng.between(1, 140), rng.between(1, 140))
  scan = Sky { width, height, fog: 32000.0, grain: (15.0 * rng.float()).exp2(), seed }.scan()
  background = background_of(scan)
  var spoiled = copy scan, model = draw_fog(background.fog, scan.rows)
  for _ in 0..6 {
    (left, top) = (32 * rng.below(5) - rng.below(2), 8 * rng.below(18) - rng.below(2))
    for _ in 0..3 {
      (x, y) =
        ((left + rng.below(2)).clamp(0, width - 1), (top + rng.below(2)).clamp(0, height - 1))
      spoiled.row(y)[x] = u16(65535 * rng.below(2))
      model.row(y)[x] = u16(rng.below(65536))
    }
  }

  expect_plain_areas(spoiled, model, background, 64)
}

test "grain alone is coarse, even if it clumps" {
  scan = Sky { clump: each(1, 2) }.scan()
  background = background_of(scan)
  expect find_in(scan.rows, scan, draw_fog(background.fog, scan.rows), background).fine_count() == 0
}

test "however the grain clumps, a square may have five of the deviations that it really has" {
  set_time_limit(120s)
  scan = Sky { width: 512, height: 512, tilt: 0.0, blur: each(skies.blurs) }.scan()
  background = background_of(scan)
  for side in [1, 2, 4, 8, 16] {
    var sums = List.filled(512 / side * 512 / side, 0.0)
    for at, pixel in scan.pixels {
      sums[at / 512 / side * 512 / side + at % 512 / side] += F64(pixel) - 9000.0
    }

    deviation = (sums.sum(sum => sum * sum) / F64(sums.size)).sqrt()
    allowed = F64(threshold(background, side, 3, 3) else panic("grain is finite"))
    expect ((allowed - F64(side * side) / 2.0) / deviation).is_near(5.0, 0.4)
  }
}

test "wherever a smudge is as strong as the grain, it comes back within the fine limit" (
  smudge: Smudge,
  is_negative: Bool,
  seed: Int,
) {
  var rng = random.new(seed)
  spots = grid_of(Spot { x: 25.0, y: 25.0, height: 3000.0 }, 4, 55.0)
  clean = Sky { width: 256, height: 200, tilt: 1.0, spots, is_negative, seed }
  scan = with_smudge(clean, smudge, edit rng).scan()
  restored = round_trip(scan, Options { coarse: 2000, fine: 3, strip_rows: 24 })
  for at, pixel in clean.scan().pixels {
    if (Int(pixel) - scan.pixels[at]).abs() >= 100 {
      expect restored.is_fine[at] and (Int(restored.pixels[at]) - scan.pixels[at]).abs() <= 3
    }
  }
}
