import ./helpers { hours }

test "windows that only meet don't overlap" {
  expect not hours(2, 4).overlaps(hours(4, 6))
  expect not hours(4, 6).overlaps(hours(2, 4))
}

test "windows that share any time overlap" {
  expect hours(2, 5).overlaps(hours(4, 6))
  expect hours(2, 9).overlaps(hours(4, 6))
  expect hours(4, 6).overlaps(hours(4, 6))
}
