// A scanner's own noise can swamp the clumps in the smallest twists. Blocks average it out, so
// clumps that the pixels don't show are looked for there.
part of swatches

// For the blocks themselves, in the typical swatch. Quartiles are 1.35 deviations apart.
fn Blocks.level_excess(self) -> F64 {
  spread = robust.median(@swatches.map(swatch => swatch.quartiles[2] - swatch.quartiles[0]))
  @excess((F64(spread) / 1.35).powi(2))
}

// The shade that has less of the stars, and its excess.
fn Blocks.sky(self) -> (Shade, F64) {
  (dark, bright) = (@twist_excess(:dark, widest_clump), @twist_excess(:bright, widest_clump))
  if dark <= bright { (:dark, dark) } else { (:bright, bright) }
}

// The slightest clumps have an excess of 0.65 under noise of twice the grain.
fn Blocks.is_notable(self, excess: F64) -> Bool { excess > 0.35 + 25.0 * @chance }

// Crowded stars give an excess too.
pub fn Blocks.may_hide_clumps(self) -> Bool { @is_notable(@sky().1) }

// Faint clumps are easily confused with stars, so this keeps only the calmer half of the swatches.
pub fn learn_under_noise(take swatches: List<Swatch>) -> Clumps? {
  swatches.sort_by(swatch => swatch.range())
  swatches.truncate(swatches.size.ceil_div(2))
  blocks = try Blocks.of(swatches)
  (sky, in_sky) = blocks.sky()

  // Clumps have the same excess in all four. Stars and nebulae have least in the gaps between them,
  // and most in larger twists and in the levels.
  least = min(in_sky, blocks.twist_excess(sky.deepest(), widest_clump))
  most = max(in_sky, max(blocks.twist_excess(sky, 2 * widest_clump), blocks.level_excess()))

  // The widest clumps have a fifth of it in twists of half the size, and smooth light has less.
  is_smooth = blocks.twist_excess(sky, widest_clump / 2) < 0.14 * in_sky
  if is_smooth or not blocks.is_notable(least) or most >= 1.8 * least { return none }
  best_fit(Twists.of(swatches, sky))
}

fn Swatch.range(self) -> i32 {
  (some(low), some(high)) = (@pixels.min(), @pixels.max()) else panic("a swatch has pixels")
  high - low
}
