// The model is the fog with the stars drawn on it. It's drawn a tile at a time, just where it's
// needed, so it never leaves the processor's nearest cache.
part proofs/model

import ./areas { area_side }
import ./fog { Fog, Ramps, segment_at }
import ./stars { Imprint, Polarity, Stamps, Star, run_down }
import ./tiles { Tile, tile_width }

pub data Model { fog: read Fog, stamps: read Stamps, polarity: Polarity }

// What it takes to draw one shelf. Tiles are drawn from left to right, and `passed` counts the
// imprints that have been left behind.
pub type Sketch { ramps: List<Ramps<area_side>>, imprints: List<Imprint>, passed: Size = 0 }
  claim every later in 0..@imprints.size {
    every earlier in 0..later { @imprints[earlier].left <= @imprints[later].left }
  }

// The model's gray level in a row of the sketched shelf.
pub spec fn Model.gray(self, sketch: Sketch, x: Int, row: Int) -> Int {
  ramps = sketch.ramps.get((x + 32).floor_div(64)) else return 0
  if row < 0 or row >= area_side { return 0 }
  light = sketch.imprints.sum(imprint => @stamps.imprint_light(imprint, x, row))
  @polarity.lit(fog.gray_of(ramps, x, row, @fog.frame.white), light, @fog.frame.white)
}

// Whether two sketches differ only in how far they've been drawn.
pub spec fn Sketch.is_like(self, other: Sketch) -> Bool {
  @ramps == other.ramps and @imprints == other.imprints
}

// Whether no star that reaches column `left`, or any after it, has been left behind.
pub spec fn Model.can_draw(self, sketch: Sketch, left: Int) -> Bool {
  sketch.passed <= sketch.imprints.size
    and every at in 0..sketch.passed { sketch.imprints[at].left + 2 * @stamps.radius < left }
}

// Whether it's a sketch of the shelf at `top`, with this fog and all the light of these stars.
pub spec fn Model.has_sketched(self, sketch: Sketch, top: Int, stars: [Star]) -> Bool {
  sketch.ramps.size == (@fog.frame.width + 32) / 64 + 1
    and (every segment, ramps in sketch.ramps { shelf_ramps(@fog, segment, top) == ramps })
    and @has_light(sketch.imprints, top, stars)
}

spec fn Model.has_light(self, imprints: [Imprint], top: Int, stars: [Star]) -> Bool {
  every x: Int {
    every row in 0..area_side {
      imprints.sum(imprint => @stamps.imprint_light(imprint, x, row))
        == stars.sum(star => @stamps.star_light(star, x, top + row))
    }
  }
}

fn shelf_ramps(fog: Fog, segment: Int, top: Int) -> Ramps<area_side>? {
  fog.ramps<area_side>(segment, top)
}

// The stars include all that reach the shelf.
pub simd fn Model.sketch(self, top: Int, stars: [Star]) -> Sketch {
  proved require run_down(stars)
  claim @has_sketched(result, top, stars)
  claim every left: Int { @can_draw(result, left) }

  first = stars.partition_point(star => star.row() < top - @stamps.radius)
  end = stars.partition_point(star => star.row() < top + area_side + @stamps.radius)
  var imprints = stars[first..end].map(star => @stamps.imprint(star, top))
  spec unsorted = imprints
  imprints.sort_by_int(imprint => imprint.left)
  prove @has_light(imprints, top, stars) by {
    far_stars_add_nothing(self, top, stars, first, end, unsorted, imprints)
  }

  ramps =
    List.filled_by(segment_at(@fog.frame.width) + 1, segment => @fog.ramps<area_side>(segment, top))
  Sketch { ramps, imprints }
}

pub fn Sketch.rewind(edit self) { @passed = 0 }

// The stamps don't stay in the cache, so each is fetched this many imprints before it's needed.
const look_ahead = 4

// Draws the tile that starts at column `left`, which is right of the last one that was drawn.
pub inline fn Model.draw_tile(self, edit sketch: Sketch, left: Int, edit tile: Tile) {
  proved require left >= 0, left % tile_width == 0, @can_draw(sketch, left)
  claim sketch.is_like(old sketch) and @can_draw(sketch, left)
  claim every y in 0..area_side {
    every x in 0..tile_width { tile[y][x] == @gray(old sketch, left + x, y) }
  }

  white = @fog.frame.white
  fog.draw_tile(sketch.ramps[segment_at(left)], left, white, edit tile)
  spec (first, ramps) = (sketch.passed, sketch.ramps[segment_at(left)])
  for at, imprint in sketch.imprints[sketch.passed..] {
    invariant sketch.passed <= first + at and @can_draw(sketch, left)
    invariant every y in 0..area_side {
      every x in 0..tile_width {
        tile[y][x] == @polarity.lit(
          fog.gray_of(ramps, left + x, y, white),
          sketch.imprints[..first + at].sum(done => @stamps.imprint_light(done, left + x, y)),
          white,
        )
      }
    }

    if imprint.left >= left + tile_width { break }
    if imprint.left + 2 * @stamps.radius < left {
      sketch.passed += 1
      if sketch.imprints.get(sketch.passed + look_ahead) is some(coming) {
        @stamps.prefetch(coming)
      }
    } else {
      @stamps.stamp(imprint, left, @polarity, white, edit tile)
    }
  }
}

// Packing and restoring know different stars beyond a shelf's reach, and in different orders.
pub proof fn the_same_stars_give_the_same_model(
  model: Model,
  top: Int,
  packed: Sketch,
  packed_stars: [Star],
  restored: Sketch,
  restored_stars: [Star],
) {
  require model.has_sketched(packed, top, packed_stars)
  require model.has_sketched(restored, top, restored_stars)
  require is_permutation(reaching(model, top, packed_stars), reaching(model, top, restored_stars))
  claim every x: Int {
    every row in 0..area_side { model.gray(packed, x, row) == model.gray(restored, x, row) }
  }

  prove every x: Int {
    every row in 0..area_side { model.gray(packed, x, row) == model.gray(restored, x, row) }
  } by {
    only_reaching_stars_count(model, top, packed_stars, x, row)
  }
}

spec fn reaching(model: Model, top: Int, stars: [Star]) -> [Star] {
  radius = model.stamps.radius
  stars.filter(star => top - radius <= (star.y + 8).floor_div(16) < top + area_side + radius)
}
