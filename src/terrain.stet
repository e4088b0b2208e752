// Follows the sky's level under patches, however many lie together. Fog changes smoothly, and a
// patch has steps all around it. So the plots are split into terraces at the steps, a terrace
// that's too large to be patches is sky, and the sky's level is carried on from there along the
// fog's slope.
import ./background { Rise }

const most_patches = 4

// A plot's level and the fog's slope there, in the fog's units. Grain and the fog's curve can move
// it by `slack` from a neighbor's, and a patch that covers it moves it by more than `height`.
pub data Site { level: i32, rise: Rise, slack: i32, height: i32 }

// The sites are in reading order.
pub data Terrain { columns: Size, sites: List<Site> }

// How many sites a patch can reach, across and down.
pub data Reach { across: Size, down: Size }

pub fn Reach.spans(self, first: (Int, Int), second: (Int, Int)) -> Bool {
  (first.0 - second.0).abs() < @across and (first.1 - second.1).abs() < @down
}

// Passes on each neighbor of a site, and how far right and down it is.
inline fn Terrain.each_neighbor(self, at: Int, visit: fn(Int, i32, i32)) {
  x = at % @columns
  if x > 0 { visit(at - 1, -1, 0) }
  if x < @columns - 1 { visit(at + 1, 1, 0) }
  if at >= @columns { visit(at - @columns, 0, -1) }
  if at + @columns < @sites.size { visit(at + @columns, 0, 1) }
}

// Passes on each set of sites that can be reached from one another without a step.
fn Terrain.each_terrace(self, visit: fn([Int])) {
  var is_reached = List.filled(@sites.size, false), terrace = List<Int>()
  for first in 0..@sites.size {
    if is_reached[first] { continue }
    is_reached[first] = true
    terrace.clear()
    terrace.push(first)
    var done = 0
    while done < terrace.size {
      here = @sites[terrace[done]]
      @each_neighbor(terrace[done], (next, right, down) => {
        if is_reached[next] { return }
        there = @sites[next]
        rise = (here.rise.over(right, down) + there.rise.over(right, down)) / 2
        if (there.level - here.level - rise).abs() > min(here.slack, there.slack) { return }
        is_reached[next] = true
        terrace.push(next)
      })

      done += 1
    }

    visit(terrace)
  }
}

fn Terrain.is_too_large_for_patches(self, terrace: [Int], reach: Reach) -> Bool {
  // Patches on a quarter of the scan can sway somewhat more than a quarter of its plots.
  if 5 * terrace.size > 2 * @sites.size { return true }

  // Each of these would need a patch of its own.
  var far_apart = List<(Int, Int)>()
  for at in terrace {
    place = (at % @columns, at / @columns)
    if not far_apart.any(other => reach.spans(place, other)) { far_apart.push(place) }
    if far_apart.size > most_patches { return true }
  }

  false
}

// If patches have cut the sky into small pieces, the largest terrace is taken for one of them.
fn Terrain.open_sky(self, reach: Reach) -> List<Bool> {
  var is_open = List.filled(@sites.size, false), largest = List<Int>()
  @each_terrace(terrace => {
    if @is_too_large_for_patches(terrace, reach) {
      for at in terrace { is_open[at] = true }
    } else if terrace.size > largest.size {
      largest = copy terrace
    }
  })

  if not is_open.has(true) {
    for at in largest { is_open[at] = true }
  }

  is_open
}

// Whether the levels leap at a site, as they do at a patch's edge and in no smooth fog. That takes
// two sites on each side to tell, so near an edge it's told from further in.
fn Terrain.is_cliff(self, at: Int) -> Bool {
  (x, y, rows) = (at % @columns, at / @columns, @sites.size / @columns)
  (@columns >= 5 and @leaps(y * @columns + x.clamp(2, @columns - 3), 1))
    or (rows >= 5 and @leaps(y.clamp(2, rows - 3) * @columns + x, @columns))
}

// A slope and an even curve cancel here. A leap doesn't, however it's split between the two sides.
fn Terrain.leaps(self, at: Int, stride: Int) -> Bool {
  inner = @sites[at + stride].level - @sites[at - stride].level
  outer = @sites[at + 2 * stride].level - @sites[at - 2 * stride].level
  2 * (2 * inner - outer).abs() > 3 * @sites[at].height
}

// How far a site is above the sky's level, and whether a cliff lies between it and the open sky.
// Without one, the fog may just curve too sharply to be followed. `rise` is that of the open sky
// that it was reached from, since patches can tilt a site's own.
pub data Relief { above_sky: Int = 0, is_past_cliff: Bool = false, rise: Rise }

// Goes inward from the open sky, a ring of sites at a time.
pub fn Terrain.reliefs(self, reach: Reach) -> List<Relief> {
  var is_known = @open_sky(reach), reliefs = @sites.map(site => Relief { rise: site.rise })
  var ring = List<Int>()
  for at in 0..@sites.size {
    if not is_known[at] { ring.push(at) }
  }

  while not ring.is_empty() {
    found = ring.filter_map(at => (at, try @relief_from_neighbors(at, reliefs, is_known)))
    for (at, relief) in found {
      reliefs[at] = relief
      is_known[at] = true
    }

    var beyond = Set<Int>()
    for (at, _) in found {
      @each_neighbor(at, (next, _, _) => {
        if not is_known[next] { _ = beyond.add(next) }
      })
    }

    ring = beyond.keys()
  }

  reliefs
}

// It goes by the neighbor that makes the site most like sky, so that a site beside a margin is
// counted from whichever of the two it belongs to.
fn Terrain.relief_from_neighbors(self, at: Int, reliefs: [Relief], is_known: [Bool]) -> Relief? {
  var offered = List<Relief>(), is_past_cliff = @is_cliff(at)
  @each_neighbor(at, (next, right, down) => {
    if not is_known[next] { return }
    relief = reliefs[next]
    step = @sites[at].level - @sites[next].level + relief.rise.over(right, down)
    offered.push(Relief { ..relief, above_sky: relief.above_sky + step })
    is_past_cliff = is_past_cliff or relief.is_past_cliff or @is_cliff(next)
  })

  nearest = try offered.min_by(relief => relief.above_sky.abs())
  if nearest.above_sky.abs() <= @sites[at].slack { return Relief { rise: nearest.rise } }
  Relief { ..nearest, is_past_cliff }
}

pub fn Relief.is_patch(self, site: Site) -> Bool {
  @is_past_cliff and @above_sky.abs() > site.height
}
