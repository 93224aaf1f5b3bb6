// The researcher's analysis window, and each picture's mean share of looks in it. The terms that
// the claims use are in rules/window.stet.
part rules/window, proofs/window

import ./fit { Level }
import ./looks { Gaze, Share, are_looks_for, divide }
import ./network { Ms, step_ms }

// Both ends are part of the window.
pub data Window { from_ms: Ms, to_ms: Ms } where from_ms <= to_ms

pub Window is Shown {
  fn text(self) -> Text { "{@from_ms}-{@to_ms}" }
}

pub Window is FromText {
  misfit = "has to be FROM-TO, in multiples of 10 from 0 to 10000, with FROM at most TO"

  fn read(text: Str) -> Window? {
    (from, to) = text.cut('-')
    from_ms = try Ms.of(try from.parse_digits(10))
    to_ms = try Ms.of(try (try to).parse_digits(10))
    if from_ms <= to_ms { Window { from_ms, to_ms } } else { none }
  }
}

fn Window.first_step(self) -> Size { @from_ms / step_ms }

fn Window.last_step(self) -> Size { @to_ms / step_ms }

// Returns each picture's mean share as a whole percent, or none if the looks end before the window
// does. `curves` are the activations that the looks follow.
pub fn mean_looks(
  looks: [List<Share>],
  curves: [List<Level>],
  gaze: Gaze,
  window: Window,
) -> List<Int>? {
  claim (result is none) == (end_of(window) > looks.size)
  claim if result is some(percents) {
    are_whole_percents(percents, curves.size)
      and are_in_rank_order(percents, curves, window, gaze)
      and (if are_four_in_step(looks, curves, gaze) { are_near_means(percents, looks, window) })
      and if all_add_up(looks, curves.size) {
        are_fairly_rounded(percents, looks, curves, window, gaze)
      }
  }

  if window.last_step() >= looks.size { return none }
  standings = window.standings(looks, curves, gaze)
  rounded = divide(100, standings.totals, standings.activity)
  percents = traded(rounded, standings)

  proof figures_are_fair(percents, rounded, standings, looks, curves, window, gaze)
  percents
}

// How the pictures did in a window.
data Standings {
  totals: List<Size>,          // each picture's shares, added up
  activity: List<Int>,         // the activations that those shares follow, added up
  outranks: List<List<Bool>>,  // for each two, whether the first has to get at least as much
}

fn Window.standings(self, looks: [List<Share>], curves: [List<Level>], gaze: Gaze) -> Standings {
  proved require end_of(self) <= looks.size

  claim are_standings_for(result, looks, curves, self, gaze)

  shown = looks[@first_step()..=@last_step()]
  seen = List.filled_by(shown.size, offset => gaze.followed_step(@first_step() + offset))
  Standings {
    totals: List.filled_by(curves.size, at => shown.sum(shares => shares[at].units)),
    activity: curves.map(curve => seen.sum(step => curve[step].units)),
    outranks: List.filled_by(curves.size, a => List.filled_by(curves.size, b => {
      @is_never_less_active(curves[a], curves[b], gaze)
        and (a <= b or not @is_never_less_active(curves[b], curves[a], gaze))
    })),
  }
}

fn Window.is_never_less_active(self, a: [Level], b: [Level], gaze: Gaze) -> Bool {
  claim result == is_never_less_active(a, b, self, gaze)

  for step in @first_step()..@last_step() + 1 {
    seen = gaze.followed_step(step)
    if a[seen] < b[seen] { return false }
  }

  true
}

// While two pictures are equally active, the odd 0.0001s go to the earlier. That can give it the
// larger mean, and so 1% more, though the other is more active for the rest of the window. The two
// then trade figures.
fn traded(rounded: [Int], standings: Standings) -> List<Int> {
  proved require is_ordering(standings.outranks, rounded.size)

  claim result.size == rounded.size and result.sum() == rounded.sum()
  claim need_no_trade(result, standings.outranks)
  claim are_from_trades(result, rounded, standings.outranks)

  var percents = copy rounded
  loop {
    // Outranking is transitive, so however often a figure is traded, it's as if that had been once.
    invariant percents.sum() == rounded.sum()
      and are_from_trades(percents, rounded, standings.outranks)

    (more, less) = next_trade(percents, standings) else return percents
    percents.swap(more, less)
  }
}

// Of the pairs whose figures are the wrong way round, returns the one with the nearest means. A tie
// goes to the pair that's nearest in activity, and then favors the earlier pictures.
fn next_trade(percents: [Int], standings: Standings) -> (Size, Size)? {
  proved require is_ordering(standings.outranks, percents.size)

  claim match result {
    some((a, b)) => a < percents.size
      and b < percents.size
      and standings.outranks[a][b]
      and percents[a] < percents[b]
    none => need_no_trade(percents, standings.outranks)
  }

  var trades = List<(Size, Size)>()
  for a in 0..percents.size {
    for b in 0..percents.size {
      if standings.outranks[a][b] and percents[a] < percents[b] { trades.push((a, b)) }
    }
  }

  Standings { totals, activity, .. } = standings
  trades.min_by(((a, b)) => (totals[b] - totals[a], activity[b] - activity[a], a - b))
}
