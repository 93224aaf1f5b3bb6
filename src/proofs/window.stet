part of window

// The pictures' totals add up to all the looks of each step.
proof fn totals_add_up(looks: [List<Share>], totals: [Int]) {
  require all_add_up(looks, totals.size)
  require every at, total in totals { total == looks.sum(shares => shares[at].units) }

  claim totals.sum() == 10_000 * looks.size

  if totals.size > 0 and looks.size > 0 {
    rest = range_list(0, totals.size).map(at => totals[at] - looks[0][at].units)
    totals_add_up(looks[1..], rest)
    sums_differ(totals, rest, looks[0])
  }
}

proof fn sums_differ(totals: [Int], rest: [Int], shares: [Share]) {
  require rest.size == totals.size, shares.size == totals.size
  require every at, total in totals { total == rest[at] + shares[at].units }

  claim totals.sum() == rest.sum() + shares.sum(share => share.units)

  if totals.size > 0 { sums_differ(totals[1..], rest[1..], shares[1..]) }
}
