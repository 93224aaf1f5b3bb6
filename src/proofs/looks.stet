part of looks

// What the pictures are still owed adds up to the looks that haven't been given out.
proof fn owed_adds_up(owed: [i128], weights: [Size], shares: [Share], whole: Int) {
  require owed.size == weights.size, shares.size == weights.size
  require every at in 0..owed.size {
    owed[at] == all_looks * weights[at] - shares[at].units * whole
  }

  claim owed.sum() == all_looks * weights.sum() - shares.sum(share => share.units) * whole

  if owed.size > 0 { owed_adds_up(owed[1..], weights[1..], shares[1..], whole) }
}
