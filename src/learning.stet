// Learns the typical star from bright specimens: it's their median, once they're centered and
// scaled alike. Galaxies, specks and close pairs are outvoted.
import ./background { Background }
import ./exposure { Exposure }
import ./peaks { Peak, PeakFinder }
import ./raster { Span }
import ./robust { median }
import ./stars { Radius, Shape, max_radius, radius_for, shape_peak, subpixels }

// A specimen's width is taken at half its height, along the axis on which that's greater.
const least_width = 1.4
const greatest_width = 21

// Specimens are alike if their widths are within this share of the median's.
const width_spread = 0.25

// A specimen's tip is this many deviations above the grain. Among wide clumps few stars would be,
// so it's enough that its light is `specimen_height` times the grain.
const specimen_deviations: F32 = 15.0
const specimen_height: F32 = 8.0

const most_from_a_band = 64
const most_combined = 128

// Fewer specimens than this can't show what's typical, since they may all be smudges. Stars are
// then taken to be round, and no wider than stars usually are.
const least_combined = 9
const greatest_assumed_width = 7.0
const assumed_width = 3.5

// `light` is a square of this radius, around the brightest pixel. `votes` counts the specimen, and
// its share of the fainter ones that weren't kept.
pub type Specimen { width: F64, height: F32, radius: Size, light: List<F32>, votes: Size = 1 }

// Leaves room for the shape of any star that's alike, and for centering it.
fn specimen_radius(width: F64) -> Size { radius_for(width / (1.0 - width_spread)) + centering_room }

const centering_room = 4

// How many rows a search reads on each side.
pub const extra_rows = max_radius + centering_room + 1

// Gathers the specimens in a band, which is searched from the top down.
pub type Collector { finder: PeakFinder, tips: Set<Peak> = Set(), found: List<Specimen> = [] }

pub fn Collector.new(background: Background) -> Collector {
  deviations = min(specimen_deviations, 3.0 * specimen_height / background.clumps.square_gain(3))
  Collector { finder: PeakFinder.new(background, 1, deviations) }
}

pub fn Collector.search(edit self, rows: Span, exposure: Exposure, background: Background) {
  for peak in @finder.find(exposure, background, rows).sorted_by(peak => (peak.y, peak.x)) {
    tip = brightest_around(exposure, peak, 1)
    if @tips.add(tip) and specimen_at(exposure, tip) is some(specimen) { @found.push(specimen) }
  }
}

pub fn Collector.chosen(self) -> List<Specimen> {
  var alike = brightest_alike(@found)
  for at in most_from_a_band..alike.size { alike[at % most_from_a_band].votes += 1 }
  alike.truncate(most_from_a_band)
  alike
}

fn brightest_around(exposure: Exposure, peak: Peak, radius: Size) -> Peak {
  side = 2 * radius + 1
  at = exposure.cutout(peak.x, peak.y, radius).light().find_max_by(light => light)
    else panic("a cutout has a center")
  Peak { x: peak.x + at % side - radius, y: peak.y + at / side - radius }
}

fn specimen_at(exposure: Exposure, tip: Peak) -> Specimen? {
  across = (try half_width(exposure, tip, -1, 0)) + (try half_width(exposure, tip, 1, 0))
  down = (try half_width(exposure, tip, 0, -1)) + (try half_width(exposure, tip, 0, 1))
  (narrowest, width) = (min(across, down), max(across, down))
  if narrowest < least_width or width > min(3.0 * narrowest, F64(greatest_width)) { return none }

  // Grain gives a wide star several tips, and it should get only one vote.
  if brightest_around(exposure, tip, radius_for(width) / 2) != tip { return none }

  radius = specimen_radius(width)
  cutout = exposure.cutout(tip.x, tip.y, radius)
  if not cutout.unknown.is_empty() { return none }
  light = cutout.light()
  Specimen { width, height: light[light.size / 2], radius, light }
}

// How far the light goes in one direction before it has fallen by half.
fn half_width(exposure: Exposure, tip: Peak, right: Int, down: Int) -> F64? {
  var previous = F64(try exposure.light_at(tip.x, tip.y))
  half = previous / 2.0
  if half <= 0.0 { return none }
  for distance in 1..greatest_width {
    light = F64(try exposure.light_at(tip.x + distance * right, tip.y + distance * down))
    if light <= half { return F64(distance) - (half - light) / (previous - light) }
    previous = light
  }

  none
}

fn median_width(specimens: [Specimen]) -> F64? {
  specimens.map(specimen => specimen.width).sorted_by(width => width).get((specimens.size - 1) / 2)
}

// Those of about the median width, from the brightest down.
fn brightest_alike(take specimens: List<Specimen>) -> List<Specimen> {
  typical = median_width(specimens) else return []
  specimens.retain(specimen => specimen.width.is_near(typical, width_spread * typical))
  specimens.sort_by(specimen => -specimen.height)
  specimens
}

// `votes` is how many specimens stand behind the shape.
pub data Lesson { shape: Shape, votes: Size }

pub fn learn(specimens: [Specimen]) -> Lesson {
  alike = brightest_alike(specimens)
  if combine(alike.first_items(most_combined)) is some(shape) {
    return Lesson { shape, votes: votes_of(alike) }
  }

  narrow = specimens.filter(specimen => specimen.width <= greatest_assumed_width)
  Lesson { shape: Shape.round(median_width(narrow) else assumed_width), votes: votes_of(narrow) }
}

fn votes_of(specimens: [Specimen]) -> Size { specimens.sum(specimen => specimen.votes) }

fn combine(specimens: [Specimen]) -> Shape? {
  radius = radius_for(try median_width(specimens))
  pictures = specimens.filter_map(specimen => specimen.standardized(radius))
  if pictures.size < least_combined { return none }

  medians =
    List.filled_by(pictures[0].size, at => Int(median(pictures.map(picture => picture[at]))))
  peak = try medians.max()
  if peak <= 0 { return none }
  Shape { radius, samples: medians.map(light => u16(max(light, 0) * shape_peak / peak)) }
}

// Centers a specimen, cuts it to a radius, and scales it so that its core holds a fixed amount.
fn Specimen.standardized(self, radius: Radius) -> List<i32>? {
  if @radius < radius { return none }
  (right, down) = try @center()
  precise = @light.map(light => (256.0 * light).to_int() else panic("light is a whole number"))
  centered = stars.slide(precise, 2 * @radius + 1, -right, -down)
  total = middle_square(centered, @radius, radius / 2).sum()
  if total <= 0 { return none }

  var scaled = List<i32>()
  for light in middle_square(centered, @radius, radius) {
    scaled.push(try i32.of(light * (1 << 24) / total))
  }

  scaled
}

fn middle_square(square: [Int], radius: Size, inner_radius: Size) -> List<Int> {
  (side, inner_side, rim) = (2 * radius + 1, 2 * inner_radius + 1, radius - inner_radius)
  List.filled_by(
    inner_side * inner_side,
    at => square[(rim + at / inner_side) * side + rim + at % inner_side],
  )
}

// The center of mass of the specimen's upper part, in subpixels from its brightest pixel.
fn Specimen.center(self) -> (Int, Int)? {
  core = radius_for(@width) / 2
  var total: F32 = 0.0, right: F32 = 0.0, down: F32 = 0.0
  for y in -core..=core {
    for x in -core..=core {
      mass = max(@light[(@radius + y) * (2 * @radius + 1) + @radius + x] - 0.2 * @height, 0.0)
      total += mass
      right += mass * F32(x * subpixels)
      down += mass * F32(y * subpixels)
    }
  }

  (try (right / total).round().to_int(), try (down / total).round().to_int())
}
