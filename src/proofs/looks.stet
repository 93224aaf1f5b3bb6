part of looks

// What the pictures are still owed adds up to the parts that haven't been given out.
proof fn owed_adds_up(owed: [i128], weights: [Size], parts: [Int], count: Int, whole: Int) {
  require owed.size == weights.size, parts.size == weights.size
  require every at in 0..owed.size { owed[at] == count * weights[at] - parts[at] * whole }

  claim owed.sum() == count * weights.sum() - parts.sum() * whole

  if owed.size > 0 {
    owed_adds_up(owed[1..], weights[1..], parts[1..], count, whole)
  }
}
