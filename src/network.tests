import ./helpers { demo_lexicon, frames_of, id_of, lexicon_of }

const usual = Parameters {
  sound_steps: 8,
  silent_steps: 60,
  excitation: 0.05,
  inhibition: 0.15,
  decay: 0.04,
  mismatch: 3,
  frequency_weight: 0.3,
}

fn curve_of(word: Str, heard: Str, lexicon: Lexicon) -> List<Level> {
  sounds = lexicon.words[id_of(lexicon, heard)].pronunciation.sounds
  listen(sounds, lexicon, usual).curve(id_of(lexicon, word))
}

test "a word's curve is its own column, or rest if it has none" {
  race = Race([7, 0], frames_of("00 12 34"))
  expect race.curve(7) == [0, 0.1, 0.3] and race.curve(0) == [0, 0.2, 0.4]
  expect race.curve(1) == [0, 0, 0]
}

test "an onset competitor rises early and falls, and a rhyme rises late" {
  lexicon = demo_lexicon()
  target = curve_of("kabel", "kabel", lexicon)
  onset = curve_of("kamer", "kabel", lexicon)
  rhyme = curve_of("sabel", "kabel", lexicon)
  unrelated = curve_of("vis", "kabel", lexicon)
  expect onset[16] > 0.2 and rhyme[16] < 0.03
  expect target[100] > 0.4 and target[100] > rhyme[100] > onset[100]
  expect unrelated.all(activation => activation == 0)
}

test "a frequent word rises sooner" {
  lexicon = lexicon_of(["kat,k ɑ t,1", "kam,k ɑ m,100"])
  expect curve_of("kam", "kat", lexicon)[16] > curve_of("kat", "kat", lexicon)[16]
}

test "a rival suppresses a word only if they share a sound" {
  alone = curve_of("pet", "pet", lexicon_of(["pet,p ɛ t,1"]))
  expect curve_of("pet", "pet", lexicon_of(["pet,p ɛ t,1", "pen,p ɛ n,1"]))[20] < alone[20]

  apart = lexicon_of(["pet,p ɛ t,1", "bid,b ɪ d,1"])
  expect curve_of("bid", "pet", apart)[50] > 0
  expect curve_of("pet", "pet", apart) == alone
}

test "homophones that are equally frequent tie exactly" {
  frequency = each("0", "1e-320", "7", "1e308")
  lexicon = lexicon_of(["hart,h ɑ r t,{frequency}", "hard,h ɑ r t,{frequency}"])
  expect curve_of("hart", "hart", lexicon) == curve_of("hard", "hart", lexicon)
}

// Generated words use few sounds, so that they often overlap. Two pairs of them have the same
// features, and w differs from ɔ only in not being a vowel.
table Phone | symbol: Str | features: Str {
  p         | "p"         | "no,labial,stop,no,,,,"
  p_twin    | "pʰ"        | "no,labial,stop,no,,,,"
  b         | "b"         | "no,labial,stop,yes,,,,"
  s         | "s"         | "no,alveolar,fricative,no,,,,"
  a         | "ɑ"         | "yes,,,,low,back,no,short"
  a_twin    | "A"         | "yes,,,,low,back,no,short"
  o         | "ɔ"         | "yes,,,,mid,back,yes,short"
  w         | "w"         | "no,,,,mid,back,yes,short"
}

fn phone_features() -> Text {
  "sound,vowel,place,manner,voiced,height,backness,rounded,length\n"
    + Phone.all.map(phone => "{phone.symbol},{phone.features}").join("\n")
}

type Phones = List<Phone> where 1 <= it.size <= 5
data Entry { phones: Phones, frequency: u8 }
type Entries = List<Entry> where it.size <= 6

fn spelled(phones: [Phone]) -> List<Text> { phones.map(phone => Text(phone.symbol)) }

// Returns each entry's curve.
fn curves_for(heard: [Phone], entries: [Entry], parameters: Parameters) -> List<List<Level>> {
  rows = List.filled_by(entries.size, at => {
    "w{at},{spelled(entries[at].phones).join(" ")},{entries[at].frequency}"
  })

  lexicon = lexicon_of(rows, phone_features())
  race = listen(lexicon.inventory.look_up(spelled(heard)), lexicon, parameters)
  List.filled_by(entries.size, word => race.curve(word))
}

test "symbols with the same features excite words alike" (heard: Phones, entries: Entries) {
  twins = heard.map(phone => match phone {
    :p => Phone.p_twin
    :p_twin => :p
    :a => :a_twin
    :a_twin => :a
    else => phone
  })

  expect curves_for(twins, entries, usual) == curves_for(heard, entries, usual)
}

test "symbols with the same features don't make words overlap" {
  word = Entry { phones: [:p, :a], frequency: 1 }
  twin = Entry { phones: [:p_twin, :a_twin], frequency: 1 }
  alone = curves_for([:p, :a], [word], usual)[0]
  expect curves_for([:p, :a], [word, twin], usual) == [alone, alone]
  expect curves_for([:p, :a], [word, word], usual)[0][20] < alone[20]
}

test "the order of the word list changes no activation" (heard: Phones, a: Entries, b: Entries) {
  swapped = curves_for(heard, b + a, usual)
  expect curves_for(heard, a + b, usual) == swapped[b.size..] + swapped[..b.size]
}

test "nothing depends on what hasn't arrived" (start: Phones, rest: Phones, entries: Entries) {
  steps = start.size * usual.sound_steps
  expect curves_for(start + rest, entries, usual).map(curve => copy curve[..=steps])
    == curves_for(start, entries, usual).map(curve => copy curve[..=steps])
}

// What follows is README.md's account of the network, in floats, and over every pair of words.
fn model_cost(a: Phone, b: Phone) -> F64 {
  (left, right) = (a.features.split(',').list(), b.features.split(',').list())
  columns = List.filled_by(left.size, at => at).filter(at => left[at] != "" or right[at] != "")
  share = F64(columns.count(at => left[at] != right[at])) / F64(columns.size)
  if left == right { 0.0 } else { 0.5 + 0.5 * share }
}

fn model_distance(a: [Phone], b: [Phone]) -> F64 {
  if a.is_empty() or b.is_empty() { return F64(a.size + b.size) }
  skipped = 1.0 + min(model_distance(a[1..], b), model_distance(a, b[1..]))
  min(skipped, model_cost(a[0], b[0]) + model_distance(a[1..], b[1..]))
}

fn model_fit(heard: [Phone], word: [Phone], arrived: Int, mismatch: F64) -> F64 {
  if arrived == 0 { return 0.0 }
  var cost = model_distance(heard[..min(arrived, heard.size)], word)
  if arrived <= heard.size {
    for size in 0..word.size {
      cost = min(cost, model_distance(heard[..arrived], word[..size]))
    }
  }

  max(0.0, 1.0 - 2.0 * cost / F64(arrived)) / (1.0 + mismatch * cost)
}

fn model_overlap(word: [Phone], rival: [Phone]) -> F64 {
  own = Phone.all.filter(phone => word.has(phone))
  F64(own.count(phone => rival.has(phone))) / F64(own.size)
}

fn model_frames(heard: [Phone], entries: [Entry], given: Parameters) -> List<List<F64>> {
  top = F64(entries.map(entry => entry.frequency).max() else 0)
  fits = entries.map(entry => {
    List.filled_by(heard.size + 2, n => model_fit(heard, entry.phones, n, F64(given.mismatch)))
  })

  var frames: List<List<F64>> = [List.filled(entries.size, 0.0)]
  for step in 1..=heard.size * given.sound_steps + given.silent_steps {
    done = min(step / given.sound_steps, heard.size)
    part = min(F64(step) / F64(given.sound_steps) - F64(done), 1.0)
    before = copy frames[step - 1]
    frames.push(List.filled_by(entries.size, at => {
      familiarity = if top == 0.0 {
        0.0
      } else {
        (1.0 + F64(entries[at].frequency)).ln() / (1.0 + top).ln()
      }

      fit = fits[at][done] * (1.0 - part) + fits[at][done + 1] * part
      e = F64(given.excitation) * fit * (1.0 + F64(given.frequency_weight) * familiarity)
      var i = 0.0
      for other, rival in entries {
        if other != at {
          i += model_overlap(entries[at].phones, rival.phones) * before[other].powi(2)
        }
      }

      (before[at] + e) / (1.0 + e + F64(given.decay) + F64(given.inhibition) * i)
    }))
  }

  frames
}

test "the network follows its equations" (heard: Phones, entries: Entries, is_usual: Bool) {
  unusual = Parameters {
    sound_steps: 3,
    silent_steps: 10,
    excitation: 0.2,
    inhibition: 0.5,
    decay: 0.1,
    mismatch: 0.5,
    frequency_weight: 1,
  }

  parameters = if is_usual { usual } else { unusual }
  expected = model_frames(heard, entries, parameters)
  for word, curve in curves_for(heard, entries, parameters) {
    expect curve.size == expected.size

    // The network rounds each step to millionths, and the model doesn't.
    for step, activation in curve {
      expect (F64(activation) - expected[step][word]).abs() < 0.0002
    }
  }
}
