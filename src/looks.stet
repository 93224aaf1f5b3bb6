// Turns the pictured words' activations into predicted shares of looks.
part proofs/looks

import ./fit { Level }

pub type Share = Decimal(4)
pub type Focus = Decimal(2) where 0 <= it <= 100

// The eyes follow the activations `delay_steps` later, since an eye movement takes time to plan.
pub data Gaze { focus: Focus, delay_steps: Size }

// Returns the step whose activations the eyes follow. Until the delay has passed, they still
// reflect the network at rest.
pub fn Gaze.followed_step(self, step: Size) -> Size { max(step - @delay_steps, 0) }

const all_looks = 10_000  // The share 1, in units.

// This is the weight of the most active picture. It's so large that rounding the others' weights
// makes no difference that a share could show.
const top_weight = 1e15

// Luce's choice rule weighs a picture by exp(focus * activation). Here that's scaled so that the
// most active picture weighs 10^15, and rounded.
pub spec fn luce_weights(activations: [Level], focus: Focus) -> [Int] {
  top = activations.max() else return []
  activations.map(activation => {
    (1e15 * (F64(focus) * F64(activation - top)).exp()).round().to_int() else 0
  })
}

// Each share is less than 0.0001 from its weight's part of the whole.
pub spec fn are_in_proportion(shares: [Share], weights: [Int]) -> Bool {
  shares.size == weights.size and every at in 0..shares.size {
    -weights.sum() < 10_000 * weights[at] - shares[at].units * weights.sum() < weights.sum()
  }
}

// A more active picture never has a smaller share.
pub spec fn are_in_order(shares: [Share], activations: [Level]) -> Bool {
  shares.size == activations.size and every a in 0..shares.size {
    every b in 0..shares.size {
      if activations[a] > activations[b] { shares[a] >= shares[b] }
    }
  }
}

pub spec fn are_shares_for(shares: [Share], activations: [Level], focus: Focus) -> Bool {
  shares.sum(share => share.units) == 10_000
    and (every share in shares { share.units >= 0 })
    and are_in_proportion(shares, luce_weights(activations, focus))
    and are_in_order(shares, activations)
}

// Returns the picture that rounding has cost the most. A tie goes to the heavier one, then to the
// more active, and then to the earlier.
fn most_owed(owed: [i128], weights: [Size], activity: [Int]) -> Size {
  require owed.size == weights.size, owed.size == activity.size, owed.size > 0

  claim result < owed.size
  claim every at in 0..owed.size {
    (owed[at], weights[at], activity[at], -at)
      <= (owed[result], weights[result], activity[result], -result)
  }

  var best = 0
  for at in 1..owed.size {
    if (owed[at], weights[at], activity[at]) > (owed[best], weights[best], activity[best]) {
      best = at
    }
  }

  best
}

// A heavier picture never has fewer parts. Of two that weigh the same, nor has the more active, or
// else the earlier.
pub spec fn are_ranked(parts: [Int], weights: [Size], activity: [Int]) -> Bool {
  parts.size == weights.size and parts.size == activity.size and every a in 0..parts.size {
    every b in 0..parts.size {
      if (weights[a], activity[a], -a) > (weights[b], activity[b], -b) { parts[a] >= parts[b] }
    }
  }
}

// Divides `count` whole parts among the pictures, by the largest remainder method.
// `Decimal.split_by_weights` won't do, since it gives a tie to the earlier picture, which may be
// the less active one.
pub fn divide(count: Size, weights: [Size], activity: [Int]) -> List<Int> {
  require weights.size == activity.size, weights.sum() > 0

  claim result.size == weights.size and result.sum() == count
  claim every at, part in result {
    part >= 0 and -weights.sum() < count * weights[at] - part * weights.sum() < weights.sum()
  }

  // Moving a part from one picture to another would be no fairer.
  claim every a in 0..result.size {
    every b in 0..result.size {
      count * (weights[a] - weights[b]) - (result[a] - result[b]) * weights.sum() <= weights.sum()
    }
  }

  claim are_ranked(result, weights, activity)

  whole = i128(weights.sum())
  var parts = weights.map(weight => Int(i128(weight) * count / whole))
  var owed = weights.map(weight => i128(weight) * count % whole)
  proof owed_adds_up(owed, weights, parts, count, whole)
  while parts.sum() < count {
    invariant parts.size == weights.size and owed.size == weights.size
    invariant parts.sum() <= count
    invariant every at in 0..weights.size {
      owed[at] == count * weights[at] - parts[at] * whole
        and -whole < owed[at] < whole
        and parts[at] >= 0
    }

    invariant every a in 0..owed.size {
      every b in 0..owed.size { owed[a] - owed[b] <= whole }
    }

    invariant are_ranked(parts, weights, activity)

    proof owed_adds_up(owed, weights, parts, count, whole)
    next = most_owed(owed, weights, activity)
    prove owed.sum() > 0
    prove owed[next] > 0
    parts[next] += 1
    owed[next] -= whole
  }

  parts
}

fn apportion(weights: [Size], activations: [Level]) -> List<Share> {
  require weights.size == activations.size, weights.sum() > 0

  // The prover can't show that exp is increasing, so the weights' order is checked at run time.
  require every a in 0..weights.size {
    every b in 0..weights.size {
      if activations[a] > activations[b] { weights[a] >= weights[b] }
    }
  }

  claim result.sum(share => share.units) == 10_000
  claim every share in result { share.units >= 0 }
  claim are_in_proportion(result, weights)
  claim are_in_order(result, activations)

  divide(all_looks, weights, activations.map(level => level.units)).map(units => Share.units(units))
}

pub fn shares_of(activations: [Level], focus: Focus) -> List<Share> {
  claim are_shares_for(result, activations, focus)

  top = activations.max() else panic("a trial has pictures")
  weights: List<Size> = activations.map(activation => {
    relative = (F64(focus) * F64(activation - top)).exp()
    (top_weight * relative).round().to_int() else panic("no weight is above the top one")
  })

  apportion(weights, activations)
}

// At each step, the shares are those for the activations of `delay_steps` earlier.
pub spec fn are_looks_for(looks: [List<Share>], curves: [List<Level>], gaze: Gaze) -> Bool {
  curves.size > 0
    and looks.size == curves[0].size + gaze.delay_steps
    and every step, shares in looks {
      are_shares_for(
        shares,
        curves.map(curve => curve.get(max(step - gaze.delay_steps, 0)) else 0),
        gaze.focus,
      )
    }
}

// Takes each picture's curve, and returns the pictures' shares at each step. That goes on past the
// curves' end by the delay, so that the looks show all of them.
pub fn looks_over_time(curves: [List<Level>], gaze: Gaze) -> List<List<Share>> {
  claim are_looks_for(result, curves, gaze)

  List.filled_by(curves[0].size + gaze.delay_steps, step => {
    shares_of(curves.map(curve => curve[gaze.followed_step(step)]), gaze.focus)
  })
}
