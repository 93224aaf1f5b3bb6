test "nearness is a ratio, and not a difference" {
  expect nearest([4.0, 16.0], 9.0) == 1
  expect nearest([0.0, 0.5, 3.0], 0.1) == 0
  expect nearest([], 9.0) is none
}

test "a tie goes to the first, even where floats would round it away" {
  (low, wanted, high): (Frequency, Frequency, Frequency) =
    each((4.0, 9.0, 19.0), (0.0, 0.1, 0.21), (0.1, 2.3, 8.9), (7.0, 7.0, 7.0), (-0.0, 0.0, 0.0))
  expect nearest([low, high, low, high], wanted) == 0
  expect nearest([high, low, high, low], wanted) == 0
}

test "the largest and the smallest frequencies are compared exactly" {
  expect nearest([0.0, F64.max_value()], 1e200) == 1
  expect nearest([F64.max_value(), 5e-324], 1e100) == 1
  expect nearest([3e-300, 0.0], 1e-300) == 1
  expect nearest([-0.0, 2e-300], 1e-300) == 1
}

type Tenths = Int where 0 <= it <= 40

test "no frequency has a smaller ratio, and no earlier one has the same" (
  tenths: List<Tenths>,
  wanted: Tenths,
) {
  found = nearest(tenths.map(n => Frequency(F64(n) / 10.0)), F64(wanted) / 10.0)
  expect (found is none) == tenths.is_empty()
  best = found else return

  ratios = tenths.map(n => (max(n, wanted) + 10, min(n, wanted) + 10))
  for at, (larger, smaller) in ratios {
    margin = larger * ratios[best].1 - ratios[best].0 * smaller
    expect margin > 0 or (margin == 0 and at >= best)
  }
}
