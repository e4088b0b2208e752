test "a star is known to every strip that it reaches, and is listed by just one" (
  height: u8,
  row: u8,
  shelves: u8,
  star_radius: Radius,
) {
  strips = Strips { height: Int(height) + 1, strip_rows: 8 * (Int(shelves) % 9 + 1), star_radius }
  star = Star { x: 0, y: 16 * (Int(row) % strips.height), brightness: 1 }
  var known = List<Star>(), listings = 0
  for index in 0..strips.count() {
    strips.forget_passed(index, edit known)
    if strips.star_rows(index).has(star.row()) {
      known.push(star)
      listings += 1
    }

    overlap = Span.around(star.row(), star_radius).inside(strips.rows(index).widened(16))
    if overlap.size() > 0 { expect known == [star] }
  }

  expect listings == 1
}

test "parts take each strip once, in order" (height: u8, longest: u8, cores: u8) {
  strips = Strips { height: 8 * Int(height) + 1, strip_rows: 8, star_radius: 4 }
  parts = strips.parts(Int(longest) + 1, Int(cores) + 1)
  expect parts.all(part => 0 < part.size() <= Int(longest) + 1)
  expect parts.flat_map(part => List.filled_by(part.size(), at => part.start + at))
    == List.filled_by(strips.count(), index => index)
}
