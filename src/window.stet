// The researcher's analysis window, and each picture's mean share of looks in it.
part proofs/window

import ./fit { Level }
import ./looks { Gaze, Share, are_looks_for, divide }
import ./network { Ms, step_ms }

// Both ends are part of the window.
pub data Window { from_ms: Ms, to_ms: Ms } where from_ms <= to_ms

pub Window is Shown {
  fn text(self) -> Text { "{@from_ms}-{@to_ms}" }
}

pub Window is FromText {
  misfit = "has to be FROM-TO, in multiples of 10 from 0 to 10000, with FROM at most TO"

  fn read(text: Str) -> Window? {
    (from, to) = text.cut('-')
    from_ms = try Ms.of(try from.parse_digits(10))
    to_ms = try Ms.of(try (try to).parse_digits(10))
    if from_ms <= to_ms { Window { from_ms, to_ms } } else { none }
  }
}

// Adds up a picture's shares, in units of 0.01%, over every time in the window.
spec fn total_in(window: Window, looks: [List<Share>], picture: Int) -> Int {
  looks[window.from_ms / 10..window.to_ms / 10 + 1].sum(shares => shares[picture].units)
}

// Returns the activation that the looks follow at this step, in millionths.
spec fn followed(curve: [Level], step: Int, delay: Int) -> Int {
  (curve.get(max(step - delay, 0)) else 0).units
}

spec fn activity_in(window: Window, curve: [Level], delay: Int) -> Int {
  range_list(window.from_ms / 10, window.to_ms / 10 + 1).sum(step => followed(curve, step, delay))
}

spec fn is_never_less_active(a: [Level], b: [Level], window: Window, delay: Int) -> Bool {
  every step in window.from_ms / 10..window.to_ms / 10 + 1 {
    followed(a, step, delay) >= followed(b, step, delay)
  }
}

// Picture `a` is the more active of the two, or else they're equally active and it's no later.
spec fn outranks(curves: [List<Level>], a: Int, b: Int, window: Window, delay: Int) -> Bool {
  is_never_less_active(curves[a], curves[b], window, delay)
    and (a <= b or not is_never_less_active(curves[b], curves[a], window, delay))
}

// How far a figure is below its picture's mean, in the units of `total_in`.
spec fn shortfall(percents: [Int], picture: Int, looks: [List<Share>], window: Window) -> Int {
  total_in(window, looks, picture) - percents[picture] * one_percent(window)
}

spec fn one_percent(window: Window) -> Int { 100 * ((window.to_ms - window.from_ms) / 10 + 1) }

// Each figure is less than 1% from its picture's mean over the whole window, and a mean that's over
// 0.0001 larger than another never has the smaller figure.
spec fn are_near_means(percents: [Int], looks: [List<Share>], window: Window) -> Bool {
  every a in 0..percents.size {
    shortfall(percents, a, looks, window).abs() < one_percent(window)
      and every b in 0..percents.size {
        if 100 * (total_in(window, looks, a) - total_in(window, looks, b)) > one_percent(window) {
          percents[a] >= percents[b]
        }
      }
  }
}

spec fn all_add_up(looks: [List<Share>], picture_count: Int) -> Bool {
  every shares in looks {
    shares.size == picture_count and shares.sum(share => share.units) == 10_000
  }
}

// A picture that's at least as active as another never has a share that's over 0.0001 smaller.
spec fn are_four_in_step(looks: [List<Share>], curves: [List<Level>], delay: Int) -> Bool {
  curves.size == 4 and all_add_up(looks, 4) and every step, shares in looks {
    every a in 0..4 {
      every b in 0..4 {
        if followed(curves[a], step, delay) >= followed(curves[b], step, delay) {
          shares[a].units + 1 >= shares[b].units
        }
      }
    }
  }
}

// No picture that outranks this one has a smaller mean, and none that it outranks has a larger one.
spec fn is_undisputed(
  at: Int,
  looks: [List<Share>],
  curves: [List<Level>],
  window: Window,
  delay: Int,
) -> Bool {
  every other in 0..curves.size {
    gap = total_in(window, looks, at) - total_in(window, looks, other)
    (if outranks(curves, at, other, window, delay) { gap >= 0 })
      and if outranks(curves, other, at, window, delay) { gap <= 0 }
  }
}

// Returns, for each two pictures, whether the first has to get at least the second's figure.
fn priorities(curves: [List<Level>], window: Window, delay: Int) -> List<List<Bool>> {
  claim result.size == curves.size and every a, row in result {
    row.size == curves.size
      and every b, has_priority in row { has_priority == outranks(curves, a, b, window, delay) }
  }

  List.filled_by(curves.size, a => List.filled_by(curves.size, b => {
    keeps_up(curves[a], curves[b], window, delay)
      and (a <= b or not keeps_up(curves[b], curves[a], window, delay))
  }))
}

fn keeps_up(a: [Level], b: [Level], window: Window, delay: Int) -> Bool {
  claim result == is_never_less_active(a, b, window, delay)

  for step in window.from_ms / step_ms..window.to_ms / step_ms + 1 {
    seen = max(step - delay, 0)
    if a[seen] < b[seen] { return false }
  }

  true
}

// While two pictures are equally active, the odd 0.0001s go to the earlier. That can give it the
// larger mean, and so 1% more, though the other is more active for the rest of the window. The two
// then trade figures.
fn traded(rounded: [Int], totals: [Size], activity: [Int], priority: [List<Bool>]) -> List<Int> {
  spec count = rounded.size
  proved require is_ordering(priority, count)

  claim result.size == count and result.sum() == rounded.sum()
  claim every a in 0..count {
    every b in 0..count {
      if priority[a][b] { result[a] >= result[b] }
    }
  }

  claim are_from_trades(result, rounded, priority)

  var percents = copy rounded
  loop {
    // Priority is transitive, so however often a figure is traded, it's as if that had been once.
    invariant percents.sum() == rounded.sum() and are_from_trades(percents, rounded, priority)

    (more, less) = next_trade(percents, totals, activity, priority) else return percents
    percents.swap(more, less)
  }
}

// Of the pairs whose figures are the wrong way round, returns the one with the nearest means. A tie
// goes to the pair that's nearest in activity, and then favors the earlier pictures.
fn next_trade(
  percents: [Int],
  totals: [Size],
  activity: [Int],
  priority: [List<Bool>],
) -> (Size, Size)? {
  proved require is_ordering(priority, percents.size)

  claim match result {
    some((a, b)) =>
      a < percents.size and b < percents.size and priority[a][b] and percents[a] < percents[b]
    none => every a in 0..percents.size {
      every b in 0..percents.size {
        if priority[a][b] { percents[a] >= percents[b] }
      }
    }
  }

  var trades = List<(Size, Size)>()
  for a in 0..percents.size {
    for b in 0..percents.size {
      if priority[a][b] and percents[a] < percents[b] { trades.push((a, b)) }
    }
  }

  trades.min_by(((a, b)) => (totals[b] - totals[a], activity[b] - activity[a], a - b))
}

// Returns each picture's mean share as a whole percent, or none if the looks end before the window
// does. `curves` are the activations that the looks follow.
pub fn mean_looks(looks: [List<Share>], curves: [List<Level>], window: Window) -> List<Int>? {
  claim (result is none) == (window.to_ms > 10 * (looks.size - 1))
  claim if result is some(percents) {
    percents.size == curves.size
      and percents.sum() == 100
      and every percent in percents { percent >= 0 }
  }

  spec lag = looks.size - curves[0].size
  claim if result is some(percents) {
    every a in 0..curves.size {
      every b in 0..curves.size {
        if outranks(curves, a, b, window, lag) { percents[a] >= percents[b] }
      }
    }
  }

  claim if result is some(percents) and are_four_in_step(looks, curves, lag) {
    are_near_means(percents, looks, window)
  }

  // Of two pictures that have no reason to trade, moving 1% from one to the other wouldn't bring
  // them any nearer. Nor does rounding favor the smaller mean, or the less active with the same.
  claim if result is some(percents) and all_add_up(looks, curves.size) {
    every a in 0..curves.size {
      every b in 0..curves.size {
        if is_undisputed(a, looks, curves, window, lag)
            and is_undisputed(b, looks, curves, window, lag) {
          shortfall(percents, a, looks, window) - shortfall(percents, b, looks, window)
              <= one_percent(window)
            and if (total_in(window, looks, a), activity_in(window, curves[a], lag))
                > (total_in(window, looks, b), activity_in(window, curves[b], lag)) {
                  percents[a] >= percents[b]
                }
        }
      }
    }
  }

  (first, last) = (window.from_ms / step_ms, window.to_ms / step_ms)
  if last >= looks.size { return none }

  totals: List<Size> =
    List.filled_by(curves.size, at => looks[first..=last].sum(shares => shares[at].units))

  proof if all_add_up(looks, curves.size) {
    totals_add_up(looks[first..=last], totals.map(total => Int(total)))
  }

  // The looks go on past the curves' end by just the time that the eyes take to follow.
  delay = looks.size - curves[0].size
  seen = List.filled_by(last + 1 - first, offset => max(first + offset - delay, 0))
  activity = curves.map(curve => seen.sum(step => curve[step].units))
  prove every at, curve in curves { activity[at] == activity_in(window, curve, delay) }

  rounded = divide(100, totals, activity)
  priority = priorities(curves, window, delay)
  percents = traded(rounded, totals, activity, priority)

  prove if are_four_in_step(looks, curves, delay) { are_near_means(percents, looks, window) } by {
    prove every a in 0..4 {
      every b in 0..4 {
        if priority[a][b] { totals[b] - totals[a] <= last + 1 - first }
      }
    } by {
      totals_are_close(looks[first..=last], a, b)
    }

    trades_stay_near(percents, rounded, totals, priority, last + 1 - first)
  }

  prove every a in 0..curves.size {
    every b in 0..curves.size {
      if priority[a][b] { (activity[a], -a) >= (activity[b], -b) }
    }
  } by {
    activity_follows(curves[a], curves[b], window, delay)
  }

  prove every at in 0..curves.size {
    if all_add_up(looks, curves.size) and is_undisputed(at, looks, curves, window, delay) {
      percents[at] == rounded[at]
    }
  } by {
    prove every other in 0..curves.size { totals[other] == total_in(window, looks, other) }

    prove every other in 0..curves.size {
      if priority[other][at] { rounded[other] >= rounded[at] }
    }

    prove every other in 0..curves.size {
      if priority[at][other] { rounded[other] <= rounded[at] }
    }
  }

  percents
}

// A picture that's never the less active of two in the window, and is at some time the more active,
// never gets a smaller figure. Nor does the earlier of two that are equally active throughout.
pub proof fn more_active_never_gets_less(
  looks: [List<Share>],
  curves: [List<Level>],
  gaze: Gaze,
  window: Window,
  more: Size,
  less: Size,
) {
  require are_looks_for(looks, curves, gaze), more < curves.size, less < curves.size
  require every step in window.from_ms / 10..window.to_ms / 10 + 1 {
    followed(curves[more], step, gaze.delay_steps) >= followed(curves[less], step, gaze.delay_steps)
  }

  require more < less or any step in window.from_ms / 10..window.to_ms / 10 + 1 {
    followed(curves[more], step, gaze.delay_steps) > followed(curves[less], step, gaze.delay_steps)
  }

  claim if mean_looks(looks, curves, window) is some(percents) { percents[more] >= percents[less] }
}

// Trading never takes a trial's figures far from the means in looks.csv.
pub proof fn figures_are_near_means(
  looks: [List<Share>],
  curves: [List<Level>],
  gaze: Gaze,
  window: Window,
) {
  require are_looks_for(looks, curves, gaze), curves.size == 4

  claim if mean_looks(looks, curves, window) is some(percents) {
    are_near_means(percents, looks, window)
  }

  prove every step, shares in looks {
    shares.size == 4 and every a in 0..4 {
      every b in 0..4 {
        if followed(curves[a], step, gaze.delay_steps)
            >= followed(curves[b], step, gaze.delay_steps) {
          shares[a].units + 1 >= shares[b].units
        }
      }
    }
  }
}
