test "the median matches a sort" (first: i32, others: List<i32>) {
  values = others + [first]
  expect median(values) == values.sorted()[others.size / 2]
}
