test "pictures at rest share the looks evenly" {
  expect shares_of([0, 0, 0, 0], 7) == [0.25, 0.25, 0.25, 0.25]
}

// e / (e + 3) is 0.47537, and the others have 0.17488 each. Rounding all four up would be too much.
test "shares follow Luce's choice rule" {
  expect shares_of([0, 0.5, 0, 0], 2) == [0.1749, 0.4753, 0.1749, 0.1749]
  expect shares_of([0, 1, 0, 0], 100) == [0, 1, 0, 0]
}

test "that holds for any activations, to the last place" (activations: [Level; 4], focus: Focus) {
  strengths = activations.map(activation => (F64(focus) * F64(activation)).exp())
  for at, share in shares_of(activations, focus) {
    expect (F64(share) - strengths[at] / strengths.sum()).abs() < 0.0001
  }
}

test "of pictures that weigh the same, the more active and then the earlier is rounded up" {
  expect apportion([1, 1, 1], [0, 0.1, 0]) == [0.3333, 0.3334, 0.3333]
  expect apportion([1, 1, 1], [0, 0, 0]) == [0.3334, 0.3333, 0.3333]
}

test "parts go to the largest remainders, and a tie to the heavier picture" {
  expect divide(100, [644, 263, 52, 41], [0, 0, 0, 0]) == [65, 26, 5, 4]
  expect divide(100, [646, 257, 58, 39], [0, 0, 0, 0]) == [64, 26, 6, 4]
  expect divide(100, [125, 625, 250], [1, 0, 0]) == [12, 63, 25]
}

test "a more active picture never gets fewer looks" (activations: [Level; 4], focus: Focus) {
  shares = shares_of(activations, focus)
  expect shares.sum(share => share) == 1
  for a in 0..4 {
    for b in 0..4 {
      if activations[a] > activations[b] { expect shares[a] >= shares[b] }
    }
  }
}

test "that holds for the smallest difference too" (other: Level, focus: Focus) {
  shares = shares_of([0, 0, 0.000001, other], focus)
  expect shares[2] >= shares[0]
}

test "the eyes lag behind the network" {
  looks = looks_over_time([[0, 1, 0], [0, 0, 1]], Gaze { focus: 100, delay_steps: 2 })
  expect looks == [[0.5, 0.5], [0.5, 0.5], [0.5, 0.5], [1, 0], [0, 1]]
}
