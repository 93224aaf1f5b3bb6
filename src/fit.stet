// How well a word fits the speech so far, which is what excites it.
import ./sounds { Contrast, Inventory, SoundId }

// Activations, and the rates that change them, are exact decimals. So words that should tie do tie,
// and sums don't depend on their order.
pub type Millionths = Decimal(6)
pub type Level = Millionths where 0 <= it <= 1
pub const one = 1_000_000  // The level 1, in units.

pub type MismatchWeight = Decimal(2) where 0 <= it <= 100

// Costs are in millionths of a sound that's missing or extra. Rounding them more coarsely would
// show in the activations.
const whole_sound = 1_000_000

// Another sound costs at least half as much as a missing one, and more as more features differ.
fn substitution_cost(contrast: Contrast) -> Int {
  if contrast.differing == 0 { return 0 }
  whole_sound * (contrast.compared + contrast.differing) / (2 * contrast.compared)
}

// A spoken word. `costs[at][id]` is the cost of hearing its sound `at` where `id` was expected.
pub type Speech { costs: List<List<Int>> }

pub fn Speech.new(heard: [SoundId], inventory: Inventory) -> Speech {
  costs = heard.map(id => {
    inventory.sounds.map(expected => substitution_cost(inventory.sounds[id].contrast(expected)))
  })

  Speech { costs }
}

// The fit is 1 with no mismatch, and 0 once the cost reaches half of what has arrived.
fn fit_for(cost: Int, arrived: Int, weight: MismatchWeight) -> Level {
  whole = arrived * whole_sound
  if 2 * cost >= whole { return 0 }
  matched = one * (whole - 2 * cost) / whole
  Millionths.units(matched * 100 * whole_sound / (100 * whole_sound + weight.units * cost))
}

// Returns a word's fit before the speech, after each of its sounds, and after the silence that
// ends it. Until that silence the speech is compared with the word's best-fitting beginning, and
// then with all of it.
pub fn Speech.fits(self, word: [SoundId], weight: MismatchWeight) -> List<Level> {
  var fits: List<Level> = [0]

  // This is one row of an edit distance: the cost of the speech so far as each beginning of `word`.
  var distances = List.filled_by(word.size + 1, size => size * whole_sound)
  for heard, costs in @costs {
    var diagonal = distances[0]
    distances[0] += whole_sound
    var best = distances[0]
    for at, expected in word {
      above = distances[at + 1]
      distances[at + 1] = min(diagonal + costs[expected], min(above, distances[at]) + whole_sound)
      best = min(best, distances[at + 1])
      diagonal = above
    }

    fits.push(fit_for(best, heard + 1, weight))
  }

  fits.push(fit_for(distances[word.size], @costs.size + 1, weight))
  fits
}
