import ./helpers { frames_of }

fn decide(frames: Str, hold_steps: Size) -> Recognition? {
  recognize(frames_of(frames), Criterion { lead: 0.2, hold_steps })
}

test "a lead that's exactly enough counts, once it has lasted exactly long enough" {
  expect decide("00 12 13 24 35 09", 2) == Recognition { column: 1, step: 4 }
  expect decide("00 12 13", 0) == Recognition { column: 1, step: 2 }
}

test "a trial that ends during the hold is undecided" { expect decide("00 12 13 24", 2) is none }

test "losing the lead starts the hold again" {
  expect decide("90 90 98 90 90", 2) is none
  expect decide("90 90 98 90 90 90", 2) == Recognition { column: 0, step: 5 }
}

test "a new leader doesn't inherit the old one's time" { expect decide("90 90 09 09", 2) is none }

test "the lead is over every other word, and over rest" {
  expect decide(each("909 909", "918 918", "1 1", ""), 1) is none
  expect decide("2 2", 1) == Recognition { column: 0, step: 1 }
}

test "the first recognition stands" {
  expect decide("50 50 09 09 09", 1) == Recognition { column: 0, step: 1 }
}

test "the outcome names the word, and not its column" {
  criterion = Criterion { lead: 0.2, hold_steps: 1 }
  expect outcome_of(Race([1, 7, 0], frames_of("000 152 163")), criterion) == :recognized(7, 2)
  expect outcome_of(Race([1, 7, 0], frames_of("000 152 165")), criterion) == :undecided
}

test "a race that no word entered is undecided" {
  expect outcome_of(Race([], [[], []]), Criterion { lead: 0.2, hold_steps: 0 }) == :undecided
}
