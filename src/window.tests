import random
import ./fit { Millionths }
import ./looks { Focus, Gaze, looks_over_time }

fn between(from_ms: Ms, to_ms: Ms) -> Window { Window { from_ms, to_ms } }

// The looks are given, so only the delay matters.
const at_once = Gaze { focus: 7, delay_steps: 0 }

test "a window is two times, in order" {
  expect Window.read("300-700") == between(300, 700)
  expect Window.read("500-500") == between(500, 500)
  expect Window.read("0-10000") == between(0, 10_000)
  expect Window.read("0300-0700") == between(300, 700)
}

test "a window is read back from what it prints" (window: Window) {
  expect Window.read("{window}") == window
}

const rising: List<List<Share>> = [[0.5, 0.5], [0.6, 0.4], [0.7, 0.3], [1, 0]]
const rising_curves: List<List<Level>> = [[0, 0.1, 0.2, 0.9], [0, 0, 0, 0]]

test "both ends of the window count" {
  expect mean_looks(rising, rising_curves, at_once, between(0, 30)) == [70, 30]
  expect mean_looks(rising, rising_curves, at_once, between(10, 20)) == [65, 35]
  expect mean_looks(rising, rising_curves, at_once, between(30, 30)) == [100, 0]
}

test "a window that outlasts the looks has no figures" {
  expect mean_looks(rising, rising_curves, at_once, between(each(0, 30, 40), 40)) is none
}

// Rounded one by one, these would add up to 99% and 101%.
test "the figures add up to 100%" {
  curves: List<List<Level>> = [[0.4], [0.3], [0.2], [0.1]]
  expect mean_looks([[0.6430, 0.2640, 0.0520, 0.0410]], curves, at_once, between(0, 0))
    == [64, 27, 5, 4]
  expect mean_looks([[0.6470, 0.2560, 0.0580, 0.0390]], curves, at_once, between(0, 0))
    == [65, 25, 6, 4]
}

test "of equal means, the picture that was more active and then the earlier is rounded up" {
  looks: List<List<Share>> = List.filled(3, [0.91, 0.045, 0.045])
  curves: List<List<Level>> = [[0.5, 0.5], [0, 0], [0, 0.000001]]

  // The eyes are a step behind, so only the last step shows the difference.
  gaze = Gaze { ..at_once, delay_steps: 1 }
  expect mean_looks(looks, curves, gaze, between(10, 10)) == [91, 5, 4]
  expect mean_looks(looks, curves, gaze, between(each(0, 20), 20)) == [91, 4, 5]
}

// These looks have means of 89.14% and about 3.62%, so two of the last three are rounded up.
test "a more active picture trades figures with the nearest less active one, and no other" {
  looks: List<List<Share>> = [[0.8914, 0.0362, 0.0362, 0.0362], [0.8915, 0.0362, 0.0362, 0.0361]]
  target: List<Level> = [0.5, 0.5]

  // The last is more active than both of the two before it, and then than just the first of them.
  expect mean_looks(looks, [target, [0, 0], [0, 0], [0.000002, 0]], at_once, between(0, 10))
    == [89, 4, 3, 4]
  expect mean_looks(looks, [target, [0, 0], [0, 0.000001], [0.000002, 0]], at_once, between(0, 10))
    == [89, 3, 4, 4]
}

// The last picture is only just more active than the one before, so their shares are often equal.
test "a picture that's more active throughout never gets less" (
  others: [[Level; 3]; 2],
  focus: Focus,
) {
  curves: List<List<Level>> = others.map(curve => copy curve[..])
    + [List.filled(3, Level(0)), List.filled(3, Level(0.000001))]
  gaze = Gaze { focus, delay_steps: 2 }
  looks = looks_over_time(curves, gaze)
  percents =
    mean_looks(looks, curves, gaze, between(each(0, 20, 30), 40)) else panic("the window fits")
  expect percents.sum() == 100 and percents[3] >= percents[2]
}

// Three pictures are often equally active, and otherwise differ by a trace.
fn curves_with_traces(edit rng: random.Rng, steps: Size) -> List<List<Level>> {
  target = rng.below(4)
  List.filled_by(4, at => List.filled_by(steps, _ => {
    if at == target { return Millionths.units(rng.below(1_000_000)) }
    Millionths.units(if rng.below(4) == 0 { rng.below(300) } else { 0 })
  }))
}

test "the figures keep all their rules, however little the pictures differ" (seed: u32) {
  var rng = random.new(seed)
  for _ in 0..100 {
    curves = curves_with_traces(edit rng, 5)
    gaze = Gaze { focus: 7, delay_steps: 2 }
    looks = looks_over_time(curves, gaze)
    percents = mean_looks(looks, curves, gaze, between(30, 60)) else panic("the window fits")
    means = List.filled_by(4, at => F64(looks[3..=6].sum(shares => shares[at].units)) / 400.0)
    expect percents.sum() == 100
    for a in 0..4 {
      expect F64(percents[a]) == means[a].floor() or F64(percents[a]) == means[a].ceil()
      for b in 0..4 {
        is_never_less = [1, 2, 3, 4].all(step => curves[a][step] >= curves[b][step])
        if is_never_less and (a < b or curves[a][1..] != curves[b][1..]) {
          expect percents[a] >= percents[b]
        }

        // The means are percents, in steps of 0.0025, so this is a difference of 0.0001 or more.
        if means[a] - means[b] > 0.009 { expect percents[a] >= percents[b] }
      }
    }
  }
}
