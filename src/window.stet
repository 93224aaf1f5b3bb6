// The researcher's analysis window, and each picture's mean share of looks in it.
part proofs/window

import ./fit { Level }
import ./looks { Gaze, Share, are_looks_for, divide }
import ./network { Ms, step_ms }

// Both ends are part of the window.
pub data Window { from_ms: Ms, to_ms: Ms } where from_ms <= to_ms

pub Window is Shown {
  fn text(self) -> Text { "{@from_ms}-{@to_ms}" }
}

pub Window is FromText {
  misfit = "has to be FROM-TO, in multiples of 10 from 0 to 10000, with FROM at most TO"

  fn read(text: Str) -> Window? {
    (from, to) = text.cut('-')
    from_ms = try Ms.of(try from.parse_digits(10))
    to_ms = try Ms.of(try (try to).parse_digits(10))
    if from_ms <= to_ms { Window { from_ms, to_ms } } else { none }
  }
}

// Adds up a picture's shares, in units of 0.01%, over every time in the window.
spec fn total_in(window: Window, looks: [List<Share>], picture: Int) -> Int {
  looks[window.from_ms / 10..window.to_ms / 10 + 1].sum(shares => shares[picture].units)
}

// Returns the activation that the looks follow at this step, in millionths.
spec fn followed(curve: [Level], step: Int, delay: Int) -> Int {
  (curve.get(max(step - delay, 0)) else 0).units
}

spec fn activity_in(window: Window, curve: [Level], delay: Int) -> Int {
  range_list(window.from_ms / 10, window.to_ms / 10 + 1).sum(step => followed(curve, step, delay))
}

// Each figure is less than 1% from its picture's mean over the whole window, and moving 1% from one
// picture to another wouldn't bring the two any nearer.
spec fn are_near_means(percents: [Int], looks: [List<Share>], window: Window) -> Bool {
  times = (window.to_ms - window.from_ms) / 10 + 1
  every a in 0..percents.size {
    error = total_in(window, looks, a) - percents[a] * 100 * times
    -100 * times < error < 100 * times and every b in 0..percents.size {
      error - (total_in(window, looks, b) - percents[b] * 100 * times) <= 100 * times
    }
  }
}

spec fn all_add_up(looks: [List<Share>], picture_count: Int) -> Bool {
  every shares in looks {
    shares.size == picture_count and shares.sum(share => share.units) == 10_000
  }
}

// Returns each picture's mean share as a whole percent, or none if the looks end before the window
// does. `curves` are the activations that the looks follow, and only settle ties.
pub fn mean_looks(looks: [List<Share>], curves: [List<Level>], window: Window) -> List<Int>? {
  claim (result is none) == (window.to_ms > 10 * (looks.size - 1))
  claim if result is some(percents) {
    percents.size == curves.size
      and percents.sum() == 100
      and every percent in percents { percent >= 0 }
  }

  claim if result is some(percents) and all_add_up(looks, curves.size) {
    are_near_means(percents, looks, window)
  }

  // Rounding never favors the smaller mean, or the less active of two pictures with the same mean.
  spec lag = looks.size - curves[0].size
  claim if result is some(percents) {
    every a in 0..curves.size {
      every b in 0..curves.size {
        if (total_in(window, looks, a), activity_in(window, curves[a], lag))
            > (total_in(window, looks, b), activity_in(window, curves[b], lag)) {
          percents[a] >= percents[b]
        }
      }
    }
  }

  (first, last) = (window.from_ms / step_ms, window.to_ms / step_ms)
  if last >= looks.size { return none }

  totals: List<Size> =
    List.filled_by(curves.size, at => looks[first..=last].sum(shares => shares[at].units))

  proof if all_add_up(looks, curves.size) {
    totals_add_up(looks[first..=last], totals.map(total => Int(total)))
  }

  // The looks go on past the curves' end by just the time that the eyes take to follow.
  delay = looks.size - curves[0].size
  seen = List.filled_by(last + 1 - first, offset => max(first + offset - delay, 0))
  activity = curves.map(curve => seen.sum(step => curve[step].units))
  prove every at, curve in curves { activity[at] == activity_in(window, curve, delay) }

  divide(100, totals, activity)
}

// A picture that's never the less active of two in the window, and is at some time the more active,
// never gets a smaller figure. Nor does the earlier of two that are equally active throughout.
pub proof fn more_active_never_gets_less(
  looks: [List<Share>],
  curves: [List<Level>],
  gaze: Gaze,
  window: Window,
  more: Size,
  less: Size,
) {
  require are_looks_for(looks, curves, gaze), more < curves.size, less < curves.size
  require every step in window.from_ms / 10..window.to_ms / 10 + 1 {
    followed(curves[more], step, gaze.delay_steps) >= followed(curves[less], step, gaze.delay_steps)
  }

  require more < less or any step in window.from_ms / 10..window.to_ms / 10 + 1 {
    followed(curves[more], step, gaze.delay_steps) > followed(curves[less], step, gaze.delay_steps)
  }

  claim if mean_looks(looks, curves, window) is some(percents) { percents[more] >= percents[less] }
}
