test "the median matches a sort" (first: i32, others: List<i32>) {
  values = others + [first]
  expect median(values) == values.sorted()[others.size / 2]
}

test "the deviation ignores a star, and sees noise that mostly rounds to nothing" {
  expect deviation([0, 0, 0]) == 0.0
  expect deviation([3, 3, 3, 9000]) == 3.0
  expect deviation([0, 0, 0, 2]) == 1.0
}
