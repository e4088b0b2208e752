pub fn is_fine_at(areas: Areas, x: Int, y: Int) -> Bool {
  areas.shelves[(y - areas.top) / area_side][x / area_side]
}

test "runs give each column its area's limit" (first: Bool, others: List<Bool>, missing: u8) {
  shelf = others + [first]
  width = 8 * shelf.size - missing % 8
  by_column = runs(shelf, width).flat_map(
    run => List.filled_by(run.columns.size(), at => (run.columns.start + at, run.is_fine))
  )
  expect by_column == List.filled_by(width, x => (x, shelf[x / 8]))
}
