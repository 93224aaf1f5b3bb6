// What's promised of a window's figures. These terms never run, and are kept apart from the code.
part of window

// A window has the steps from `start_of` up to, but not including, `end_of`.
spec fn start_of(window: Window) -> Int { window.from_ms / 10 }

spec fn end_of(window: Window) -> Int { window.to_ms / 10 + 1 }

spec fn are_whole_percents(percents: [Int], picture_count: Int) -> Bool {
  percents.size == picture_count
    and percents.sum() == 100
    and every percent in percents { percent >= 0 }
}

// Adds up a picture's shares, in units of 0.01%, over every time in the window.
spec fn total_in(window: Window, looks: [List<Share>], picture: Int) -> Int {
  looks[start_of(window)..end_of(window)].sum(shares => shares[picture].units)
}

// Returns the activation that the looks follow at this step, in millionths.
spec fn followed(curve: [Level], step: Int, gaze: Gaze) -> Int {
  (curve.get(max(step - gaze.delay_steps, 0)) else 0).units
}

spec fn activity_in(window: Window, curve: [Level], gaze: Gaze) -> Int {
  range_list(start_of(window), end_of(window)).sum(step => followed(curve, step, gaze))
}

spec fn is_never_less_active(a: [Level], b: [Level], window: Window, gaze: Gaze) -> Bool {
  every step in start_of(window)..end_of(window) {
    followed(a, step, gaze) >= followed(b, step, gaze)
  }
}

// Picture `a` is the more active of the two, or else they're equally active and it's no later.
spec fn outranks(curves: [List<Level>], a: Int, b: Int, window: Window, gaze: Gaze) -> Bool {
  is_never_less_active(curves[a], curves[b], window, gaze)
    and (a <= b or not is_never_less_active(curves[b], curves[a], window, gaze))
}

spec fn are_in_rank_order(
  percents: [Int],
  curves: [List<Level>],
  window: Window,
  gaze: Gaze,
) -> Bool {
  every a in 0..curves.size {
    every b in 0..curves.size {
      if outranks(curves, a, b, window, gaze) { percents[a] >= percents[b] }
    }
  }
}

// How far a figure is below its picture's mean, in the units of `total_in`.
spec fn shortfall(percents: [Int], picture: Int, looks: [List<Share>], window: Window) -> Int {
  total_in(window, looks, picture) - percents[picture] * one_percent(window)
}

spec fn one_percent(window: Window) -> Int { 100 * (end_of(window) - start_of(window)) }

// Each figure is less than 1% from its picture's mean over the whole window, and a mean that's over
// 0.0001 larger than another never has the smaller figure.
spec fn are_near_means(percents: [Int], looks: [List<Share>], window: Window) -> Bool {
  every a in 0..percents.size {
    shortfall(percents, a, looks, window).abs() < one_percent(window)
      and every b in 0..percents.size {
        if 100 * (total_in(window, looks, a) - total_in(window, looks, b)) > one_percent(window) {
          percents[a] >= percents[b]
        }
      }
  }
}

spec fn all_add_up(looks: [List<Share>], picture_count: Int) -> Bool {
  every shares in looks {
    shares.size == picture_count and shares.sum(share => share.units) == 10_000
  }
}

// A picture that's at least as active as another never has a share that's over 0.0001 smaller.
spec fn are_four_in_step(looks: [List<Share>], curves: [List<Level>], gaze: Gaze) -> Bool {
  curves.size == 4 and all_add_up(looks, 4) and every step, shares in looks {
    every a in 0..4 {
      every b in 0..4 {
        if followed(curves[a], step, gaze) >= followed(curves[b], step, gaze) {
          shares[a].units + 1 >= shares[b].units
        }
      }
    }
  }
}

// No picture that outranks this one has a smaller mean, and none that it outranks has a larger one.
spec fn is_undisputed(
  at: Int,
  looks: [List<Share>],
  curves: [List<Level>],
  window: Window,
  gaze: Gaze,
) -> Bool {
  every other in 0..curves.size {
    gap = total_in(window, looks, at) - total_in(window, looks, other)
    (if outranks(curves, at, other, window, gaze) { gap >= 0 })
      and if outranks(curves, other, at, window, gaze) { gap <= 0 }
  }
}

// Of two pictures that have no reason to trade, moving 1% from one to the other wouldn't bring
// them any nearer. Nor does rounding favor the smaller mean, or the less active with the same.
spec fn are_fairly_rounded(
  percents: [Int],
  looks: [List<Share>],
  curves: [List<Level>],
  window: Window,
  gaze: Gaze,
) -> Bool {
  every a in 0..curves.size {
    every b in 0..curves.size {
      if is_undisputed(a, looks, curves, window, gaze)
          and is_undisputed(b, looks, curves, window, gaze) {
        shortfall(percents, a, looks, window) - shortfall(percents, b, looks, window)
            <= one_percent(window)
          and if (total_in(window, looks, a), activity_in(window, curves[a], gaze))
              > (total_in(window, looks, b), activity_in(window, curves[b], gaze)) {
                percents[a] >= percents[b]
              }
      }
    }
  }
}

// A picture that's never the less active of two in the window, and is at some time the more active,
// never gets a smaller figure. Nor does the earlier of two that are equally active throughout.
pub proof fn more_active_never_gets_less(
  looks: [List<Share>],
  curves: [List<Level>],
  gaze: Gaze,
  window: Window,
  more: Size,
  less: Size,
) {
  require are_looks_for(looks, curves, gaze), more < curves.size, less < curves.size
  require every step in start_of(window)..end_of(window) {
    followed(curves[more], step, gaze) >= followed(curves[less], step, gaze)
  }

  require more < less or any step in start_of(window)..end_of(window) {
    followed(curves[more], step, gaze) > followed(curves[less], step, gaze)
  }

  claim if mean_looks(looks, curves, gaze, window) is some(percents) {
    percents[more] >= percents[less]
  }
}

// Trading never takes a trial's figures far from the means in looks.csv.
pub proof fn figures_are_near_means(
  looks: [List<Share>],
  curves: [List<Level>],
  gaze: Gaze,
  window: Window,
) {
  require are_looks_for(looks, curves, gaze), curves.size == 4

  claim if mean_looks(looks, curves, gaze, window) is some(percents) {
    are_near_means(percents, looks, window)
  }

  prove every step, shares in looks {
    shares.size == 4 and every a in 0..4 {
      every b in 0..4 {
        if followed(curves[a], step, gaze) >= followed(curves[b], step, gaze) {
          shares[a].units + 1 >= shares[b].units
        }
      }
    }
  }
}
