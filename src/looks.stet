// Turns the pictured words' activations into predicted shares of looks.
import ./fit { Level }

pub type Share = Decimal(4)
pub type Focus = Decimal(2) where 0 <= it <= 100

// The eyes follow the activations `delay_steps` later, since an eye movement takes time to plan.
pub data Gaze { focus: Focus, delay_steps: Size }

// This is the weight of the most active picture. It's large enough that rounding never makes two
// different activations weigh the same while their shares are above 0.
const top_weight = 1e15

// Luce's choice rule: a picture's share is in proportion to exp(focus * activation).
pub fn shares_of(activations: [Level], focus: Focus) -> List<Share> {
  claim result.size == activations.size
  claim result.sum(share => share.units) == 10_000
  claim every share in result { share.units >= 0 }

  top = activations.max() else panic("a trial has pictures")
  weights = activations.map(activation => {
    relative = (F64(focus) * F64(activation - top)).exp()
    (top_weight * relative).round().to_int() else panic("no weight is above the top one")
  })

  Share(1).split_by_weights(weights) else panic("the most active picture has a weight")
}

// Takes each picture's curve, and returns the pictures' shares at each step. That goes on past the
// curves' end by the delay, so that the looks show all of them.
pub fn looks_over_time(curves: [List<Level>], gaze: Gaze) -> List<List<Share>> {
  List.filled_by(curves[0].size + gaze.delay_steps, step => {
    // Until the delay has passed, the eyes still reflect the network at rest.
    shares_of(curves.map(curve => curve[max(step - gaze.delay_steps, 0)]), gaze.focus)
  })
}
