// The researcher's analysis window, and each picture's mean share of looks in it.
import ./fit { Level }
import ./looks { Share, divide }
import ./network { Ms, step_ms }

// Both ends are part of the window.
pub data Window { from_ms: Ms, to_ms: Ms } where from_ms <= to_ms

pub Window is Shown {
  fn text(self) -> Text { "{@from_ms}-{@to_ms}" }
}

pub Window is FromText {
  misfit = "has to be FROM-TO, in multiples of 10 from 0 to 10000, with FROM at most TO"

  fn read(text: Str) -> Window? {
    (from, to) = text.cut('-')
    from_ms = try Ms.of(try from.parse_digits(10))
    to_ms = try Ms.of(try (try to).parse_digits(10))
    if from_ms <= to_ms { Window { from_ms, to_ms } } else { none }
  }
}

// Returns each picture's mean share as a whole percent, or none if the looks end before the window
// does. `curves` are the activations that the looks follow, and only settle ties.
pub fn mean_looks(looks: [List<Share>], curves: [List<Level>], window: Window) -> List<Int>? {
  (first, last) = (window.from_ms / step_ms, window.to_ms / step_ms)
  if last >= looks.size { return none }

  totals: List<Size> =
    List.filled_by(curves.size, at => looks[first..=last].sum(shares => shares[at].units))

  // The looks go on past the curves' end by just the time that the eyes take to follow.
  delay = looks.size - curves[0].size
  seen = List.filled_by(last + 1 - first, offset => max(first + offset - delay, 0))
  divide(100, totals, curves.map(curve => seen.sum(step => curve[step].units)))
}
