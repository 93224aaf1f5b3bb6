part of window

spec fn are_standings_for(
  standings: Standings,
  looks: [List<Share>],
  curves: [List<Level>],
  window: Window,
  gaze: Gaze,
) -> Bool {
  standings.totals.size == curves.size
    and standings.activity.size == curves.size
    and standings.outranks.size == curves.size
    and every a in 0..curves.size {
      (if all_add_up(looks, curves.size) { standings.totals[a] == total_in(window, looks, a) })
        and standings.activity[a] == activity_in(window, curves[a], gaze)
        and standings.outranks[a].size == curves.size
        and every b in 0..curves.size {
          standings.outranks[a][b] == outranks(curves, a, b, window, gaze)
        }
    }
}

spec fn need_no_trade(percents: [Int], outranking: [List<Bool>]) -> Bool {
  every a in 0..percents.size {
    every b in 0..percents.size {
      if outranking[a][b] { percents[a] >= percents[b] }
    }
  }
}

// Rounding and then trading leaves the figures near their means, and fairly rounded.
proof fn figures_are_fair(
  percents: [Int],
  rounded: [Int],
  standings: Standings,
  looks: [List<Share>],
  curves: [List<Level>],
  window: Window,
  gaze: Gaze,
) {
  require end_of(window) <= looks.size, are_standings_for(standings, looks, curves, window, gaze)
  require divide(100, standings.totals, standings.activity) == rounded
  require is_ordering(standings.outranks, curves.size)
  require are_from_trades(percents, rounded, standings.outranks)

  claim if are_four_in_step(looks, curves, gaze) { are_near_means(percents, looks, window) }
  claim if all_add_up(looks, curves.size) {
    are_fairly_rounded(percents, looks, curves, window, gaze)
  }

  Standings { totals, activity, outranks: outranking } = standings
  shown = looks[start_of(window)..end_of(window)]
  if all_add_up(looks, curves.size) { totals_add_up(shown, totals.map(total => Int(total))) }

  prove if are_four_in_step(looks, curves, gaze) { are_near_means(percents, looks, window) } by {
    prove every a in 0..4 {
      every b in 0..4 {
        if outranking[a][b] { totals[b] - totals[a] <= shown.size }
      }
    } by {
      totals_are_close(shown, a, b)
    }

    trades_stay_near(percents, rounded, totals, outranking, shown.size)
  }

  prove every a in 0..curves.size {
    every b in 0..curves.size {
      if outranking[a][b] { (activity[a], -a) >= (activity[b], -b) }
    }
  } by {
    activity_follows(curves[a], curves[b], window, gaze)
  }

  prove every at in 0..curves.size {
    if all_add_up(looks, curves.size) and is_undisputed(at, looks, curves, window, gaze) {
      percents[at] == rounded[at]
    }
  } by {
    prove every other in 0..curves.size {
      if outranking[other][at] { rounded[other] >= rounded[at] }
    }
  }
}

// The pictures' totals add up to all the looks of each step.
proof fn totals_add_up(looks: [List<Share>], totals: [Int]) {
  require all_add_up(looks, totals.size)
  require every at, total in totals { total == looks.sum(shares => shares[at].units) }

  claim totals.sum() == 10_000 * looks.size

  if totals.size > 0 and looks.size > 0 {
    rest = range_list(0, totals.size).map(at => totals[at] - looks[0][at].units)
    totals_add_up(looks[1..], rest)
    sums_differ(totals, rest, looks[0])
  }
}

proof fn sums_differ(totals: [Int], rest: [Int], shares: [Share]) {
  require rest.size == totals.size, shares.size == totals.size
  require every at, total in totals { total == rest[at] + shares[at].units }

  claim totals.sum() == rest.sum() + shares.sum(share => share.units)

  if totals.size > 0 { sums_differ(totals[1..], rest[1..], shares[1..]) }
}

spec fn is_ordering(outranking: [List<Bool>], count: Int) -> Bool {
  outranking.size == count
    and (every a, row in outranking { row.size == count and row[a] })
    and every a in 0..count {
      every b in 0..count {
        every c in 0..count {
          if outranking[a][b] and outranking[b][c] { outranking[a][c] }
        }
      }
    }
}

// A figure only falls to that of a picture that outranks it, and only rises the other way.
spec fn are_from_trades(percents: [Int], rounded: [Int], outranking: [List<Bool>]) -> Bool {
  percents.size == rounded.size and every at, percent in percents {
    (any above in 0..rounded.size { outranking[above][at] and rounded[above] <= percent })
      and any below in 0..rounded.size { outranking[at][below] and percent <= rounded[below] }
  }
}

// A share that's never more than 0.0001 behind another has a mean that isn't either.
proof fn totals_are_close(looks: [List<Share>], a: Int, b: Int) {
  require every shares in looks { 0 <= a < shares.size and 0 <= b < shares.size }

  claim if every shares in looks { shares[a].units + 1 >= shares[b].units } {
    looks.sum(shares => shares[b].units) - looks.sum(shares => shares[a].units) <= looks.size
  }

  if looks.size > 0 { totals_are_close(looks[1..], a, b) }
}

// Of four pictures, none is rounded by more than 0.75%. A trade is with a picture whose mean is
// at most 0.01% further off, so it still leaves the figure less than 1% from its own.
proof fn trades_stay_near(
  percents: [Int],
  rounded: [Int],
  totals: [Size],
  outranking: [List<Bool>],
  times: Int,
) {
  require rounded.size == 4, totals.size == 4, times > 0, is_ordering(outranking, 4)
  require rounded.sum() == 100, totals.sum() == 10_000 * times
  require are_from_trades(percents, rounded, outranking)
  require every a in 0..4 {
    every b in 0..4 {
      100 * (totals[a] - totals[b]) - (rounded[a] - rounded[b]) * totals.sum() <= totals.sum()
        and if outranking[a][b] { totals[b] - totals[a] <= times }
    }
  }

  claim every at in 0..4 {
    (totals[at] - percents[at] * 100 * times).abs() < 100 * times
  }

  claim every a in 0..4 {
    every b in 0..4 {
      if totals[a] - totals[b] > times { percents[a] >= percents[b] }
    }
  }

  prove rounded[0] + rounded[1] + rounded[2] + rounded[3] == 100
  prove totals[0] + totals[1] + totals[2] + totals[3] == 10_000 * times
  prove every at in 0..4 { (totals[at] - rounded[at] * 100 * times).abs() <= 75 * times }
  prove every a in 0..4 {
    every b in 0..4 {
      if rounded[a] < rounded[b] { totals[a] <= totals[b] }
    }
  }

  // Two separate trades can't undo the order, since four means that close are all rounded to 25%.
  prove every at in 0..4 {
    if every other in 0..4 { (totals[at] - totals[other]).abs() <= 3 * times } { rounded[at] == 25 }
  }
}

// A curve that's never below another has as much activity in all, and more unless they're equal.
proof fn activity_follows(a: [Level], b: [Level], window: Window, gaze: Gaze) {
  claim if is_never_less_active(a, b, window, gaze) {
    activity_in(window, a, gaze) >= activity_in(window, b, gaze)
      and (is_never_less_active(b, a, window, gaze)
        or activity_in(window, a, gaze) > activity_in(window, b, gaze))
  }

  gaps_add_up(a, b, start_of(window), end_of(window), gaze)
}

proof fn gaps_add_up(a: [Level], b: [Level], from: Int, to: Int, gaze: Gaze) {
  decreases to - from

  claim if every step in from..to { followed(a, step, gaze) >= followed(b, step, gaze) } {
    gap = range_list(from, to).sum(step => followed(a, step, gaze))
      - range_list(from, to).sum(step => followed(b, step, gaze))
    gap >= 0 and every step in from..to { followed(a, step, gaze) - followed(b, step, gaze) <= gap }
  }

  if from < to { gaps_add_up(a, b, from, to - 1, gaze) }
}
