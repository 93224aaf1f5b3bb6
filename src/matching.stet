// Matches a replacement to a picture by frequency.
import big { Nat }
import ./lexicon { Frequency }

// No float is written with more decimal places than this.
const max_places = 400

// Returns the frequency plus 1, as a whole number of 10^-max_places. Ratios that should tie often
// don't in floating point.
fn exactly_one_more(frequency: Frequency) -> Nat {
  (digits, exponent) = frequency.decimal_digits() else panic("a frequency is finite")
  ten = Nat.from_u64(10)
  Nat.from_u64(u64(digits)).mul(ten.pow(max_places + exponent)).add(ten.pow(max_places))
}

// Returns the position of the frequency whose ratio to `wanted` is least, once 1 is added to both
// and the larger is divided by the smaller. A tie goes to the first.
pub fn nearest(frequencies: [Frequency], wanted: Frequency) -> Size? {
  claim (result is none) == frequencies.is_empty()
  claim if result is some(at) { at < frequencies.size }

  // Only the closest on each side can win.
  positions: List<Size> = List.filled_by(frequencies.size, at => at)
  above = positions.filter(at => frequencies[at] >= wanted).min_by(at => F64(frequencies[at]))
  below = positions.filter(at => frequencies[at] < wanted).max_by(at => F64(frequencies[at]))
  high = above else return below
  low = below else return high

  // This compares high / wanted with wanted / low, without dividing.
  order = exactly_one_more(frequencies[high])
    .mul(exactly_one_more(frequencies[low]))
    .compare(exactly_one_more(wanted).pow(2))
  if order < 0 { high } else if order > 0 { low } else { min(high, low) }
}
