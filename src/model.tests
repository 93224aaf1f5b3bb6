// Made-up words, and a plain version of README.md's rules that shares no logic with the program.
import ./network { Parameters }
import ./prediction { Settings }
import ./pronunciation { Relation }
import ./recognition { Criterion }

// Generated words use few sounds, so that they often overlap. Two pairs of them have the same
// features, and w differs from ɔ only in not being a vowel.
pub table Phone | symbol: Str | features: Str {
  p             | "p"         | "no,labial,stop,no,,,,"
  p_twin        | "pʰ"        | "no,labial,stop,no,,,,"
  b             | "b"         | "no,labial,stop,yes,,,,"
  s             | "s"         | "no,alveolar,fricative,no,,,,"
  a             | "ɑ"         | "yes,,,,low,back,no,short"
  a_twin        | "A"         | "yes,,,,low,back,no,short"
  o             | "ɔ"         | "yes,,,,mid,back,yes,short"
  w             | "w"         | "no,,,,mid,back,yes,short"
}

pub fn phone_features() -> Text {
  "sound,vowel,place,manner,voiced,height,backness,rounded,length\n"
    + Phone.all.map(phone => "{phone.symbol},{phone.features}").join("\n")
}

pub type Phones = List<Phone> where 1 <= it.size <= 5

// `mark` chooses which of the word's vowels, if any, is written with a stress mark.
pub data Entry { phones: Phones, frequency: u8, mark: u8? = none }

pub type Entries = List<Entry> where it.size <= 6

pub fn spelled(phones: [Phone]) -> List<Text> { phones.map(phone => Text(phone.symbol)) }

fn Entry.vowel_positions(self) -> List<Int> {
  List.filled_by(@phones.size, at => at).filter(at => @phones[at].features.starts_with("yes"))
}

fn Entry.marked_position(self) -> Int? {
  vowels = @vowel_positions()
  if vowels.is_empty() { none } else { vowels[Int(try @mark) % vowels.size] }
}

pub fn Entry.lacks_mark(self) -> Bool { @mark is none and @vowel_positions().size >= 2 }

// Entry n is the word wn.
pub fn entry_rows(entries: [Entry]) -> List<Text> {
  List.filled_by(entries.size, at => {
    var symbols = spelled(entries[at].phones)
    if entries[at].marked_position() is some(vowel) { symbols.insert(vowel, "ˈ") }
    "w{at},{symbols.join(" ")},{entries[at].frequency}"
  })
}

// What follows is README.md's account of the network, in floats, and over every pair of words.
fn model_cost(a: Phone, b: Phone) -> F64 {
  (left, right) = (a.features.split(',').list(), b.features.split(',').list())
  columns = List.filled_by(left.size, at => at).filter(at => left[at] != "" or right[at] != "")
  share = F64(columns.count(at => left[at] != right[at])) / F64(columns.size)
  if left == right { 0.0 } else { 0.5 + 0.5 * share }
}

fn model_distance(a: [Phone], b: [Phone]) -> F64 {
  if a.is_empty() or b.is_empty() { return F64(a.size + b.size) }
  skipped = 1.0 + min(model_distance(a[1..], b), model_distance(a, b[1..]))
  min(skipped, model_cost(a[0], b[0]) + model_distance(a[1..], b[1..]))
}

fn model_fit(heard: [Phone], word: [Phone], arrived: Int, mismatch: F64) -> F64 {
  if arrived == 0 { return 0.0 }
  var cost = model_distance(heard[..min(arrived, heard.size)], word)
  if arrived <= heard.size {
    for size in 0..word.size {
      cost = min(cost, model_distance(heard[..arrived], word[..size]))
    }
  }

  max(0.0, 1.0 - 2.0 * cost / F64(arrived)) / (1.0 + mismatch * cost)
}

fn model_overlap(word: [Phone], rival: [Phone]) -> F64 {
  own = Phone.all.filter(phone => word.has(phone))
  F64(own.count(phone => rival.has(phone))) / F64(own.size)
}

// Returns each entry's excitation at each step.
pub fn model_inputs(heard: [Phone], entries: [Entry], given: Parameters) -> List<List<F64>> {
  top = F64(entries.map(entry => entry.frequency).max() else 0)
  entries.map(entry => {
    fits =
      List.filled_by(heard.size + 2, n => model_fit(heard, entry.phones, n, F64(given.mismatch)))
    familiarity = if top == 0.0 {
      0.0
    } else {
      (1.0 + F64(entry.frequency)).ln() / (1.0 + top).ln()
    }

    List.filled_by(1 + heard.size * given.sound_steps + given.silent_steps, step => {
      done = min(step / given.sound_steps, heard.size)
      part = min(F64(step) / F64(given.sound_steps) - F64(done), 1.0)
      fit = fits[done] * (1.0 - part) + fits[done + 1] * part
      F64(given.excitation) * fit * (1.0 + F64(given.frequency_weight) * familiarity)
    })
  })
}

// Returns the activations that follow `before`. Entry n stands for `counts[n]` words just like it.
pub fn model_step(
  before: [F64],
  inputs: [F64],
  entries: [Entry],
  counts: [Int],
  given: Parameters,
) -> List<F64> {
  List.filled_by(entries.size, at => {
    var i = 0.0
    for other, rival in entries {
      rivals = if other == at { counts[other] - 1 } else { counts[other] }
      i += F64(rivals) * model_overlap(entries[at].phones, rival.phones) * before[other].powi(2)
    }

    (before[at] + inputs[at]) / (1.0 + inputs[at] + F64(given.decay) + F64(given.inhibition) * i)
  })
}

pub fn model_frames(heard: [Phone], entries: [Entry], given: Parameters) -> List<List<F64>> {
  inputs = model_inputs(heard, entries, given)
  counts = List.filled(entries.size, 1)
  var frames: List<List<F64>> = [List.filled(entries.size, 0.0)]
  for step in 1..=heard.size * given.sound_steps + given.silent_steps {
    frames.push(model_step(frames[step - 1], inputs.map(own => own[step]), entries, counts, given))
  }

  frames
}

// A rhyme starts at the marked vowel. A word that's accepted with no mark has it start at its
// first.
fn model_rhyme(word: Entry) -> [Phone] {
  start = word.marked_position() else word.vowel_positions().first() else word.phones.size
  word.phones[start..]
}

pub fn model_relation(first: Entry, second: Entry, onset_size: Int) -> Relation {
  (a, b) = (first.phones, second.phones)
  if a == b { return :homophone }
  size = min(onset_size, min(a.size, b.size))
  rhymes = not model_rhyme(first).is_empty() and model_rhyme(first) == model_rhyme(second)
  if a[..size] == b[..size] {
    return if rhymes { :onset_and_rhyme } else { :onset }
  }

  if rhymes { :rhyme } else { :unrelated }
}

// Takes every word's curve, in millionths, and returns the word that's recognized and the step.
pub fn model_winner(curves: [List<Int>], criterion: Criterion) -> (Int, Int)? {
  for step in criterion.hold_steps..curves[0].size {
    for word, curve in curves {
      has_held = every at in step - criterion.hold_steps..step + 1 {
        every other, rival in curves {
          other == word or curve[at] - rival[at] >= criterion.lead.units
        }
      }

      if has_held { return (word, step) }
    }
  }

  none
}

// Returns the reasons why a word other than the target spoils the trial. It has a role if it has a
// picture.
pub fn model_reasons(
  word: Int,
  target: Int,
  role: Relation?,
  relation: Relation,
  curves: [List<Int>],
  given: Settings,
) -> List<Text> {
  active_steps = List
    .filled_by(curves[word].size, step => step)
    .filter(step => curves[word][step] > given.tolerance.units)
  is_close_at_end = active_steps.any(step => {
    step + given.criterion.hold_steps >= curves[word].size - 1
      and curves[target][step] - curves[word][step] < given.criterion.lead.units
  })

  winner = model_winner(curves, given.criterion).map(((found, _)) => found)
  var reasons = List<Text>()
  if role is some(planned) and planned != relation { reasons.push("wrong_relation") }
  if role == :unrelated and relation == :unrelated and not active_steps.is_empty() {
    reasons.push("active_distractor")
  }

  if winner == word and (role else :unrelated) == :unrelated { reasons.push("recognized_instead") }
  if winner is none and role is none and is_close_at_end { reasons.push("blocks_recognition") }
  reasons
}

// Takes each picture's shares in a window, in units, and the activations that those follow.
pub fn model_percents(shares: [List<Int>], activations: [List<Int>]) -> List<Int> {
  one_percent = 100 * shares[0].size
  totals = shares.map(own => own.sum())
  var percents = totals.map(total => total / one_percent)
  queue = List
    .filled_by(4, at => at)
    .sorted_by(at => (-(totals[at] % one_percent), -totals[at], -activations[at].sum(), at))
  for at in queue.first_items(100 - percents.sum()) { percents[at] += 1 }

  // The best placed of the pictures that are wronged trades with the worst placed that wrongs it.
  loop {
    var trades = List<(Int, Int)>()
    for more in queue {
      for less in reverse queue {
        gaps = List.filled_by(
          activations[more].size,
          step => activations[more][step] - activations[less][step],
        )
        if gaps.all(gap => gap >= 0)
            and gaps.any(gap => gap > 0)
            and percents[more] < percents[less] {
          trades.push((more, less))
        }
      }
    }

    (more, less) = trades.first() else return percents
    percents.swap(more, less)
  }
}
