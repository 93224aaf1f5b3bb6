import ./helpers { demo_lexicon, frames_of, id_of, lexicon_of }
import ./model {
  Entries, Entry, Phone, Phones, entry_rows, model_frames, model_inputs, model_step, phone_features,
  spelled,
}

const usual = Parameters {
  sound_steps: 8,
  silent_steps: 60,
  excitation: 0.05,
  inhibition: 0.15,
  decay: 0.04,
  mismatch: 3,
  frequency_weight: 0.3,
}

fn curve_of(word: Str, heard: Str, lexicon: Lexicon) -> List<Level> {
  sounds = lexicon.words[id_of(lexicon, heard)].pronunciation.sounds
  listen(sounds, lexicon, usual).curve(id_of(lexicon, word))
}

test "a word's curve is its own column, or rest if it has none" {
  race = Race([7, 0], frames_of("00 12 34"))
  expect race.curve(7) == [0, 0.1, 0.3] and race.curve(0) == [0, 0.2, 0.4]
  expect race.curve(1) == [0, 0, 0]
}

test "an onset competitor rises early and falls, and a rhyme rises late" {
  lexicon = demo_lexicon()
  target = curve_of("kabel", "kabel", lexicon)
  onset = curve_of("kamer", "kabel", lexicon)
  rhyme = curve_of("sabel", "kabel", lexicon)
  unrelated = curve_of("vis", "kabel", lexicon)
  expect onset[16] > 0.2 and rhyme[16] < 0.03
  expect target[100] > 0.4 and target[100] > rhyme[100] > onset[100]
  expect unrelated.all(activation => activation == 0)
}

test "a frequent word rises sooner" {
  lexicon = lexicon_of(["kat,k ɑ t,1", "kam,k ɑ m,100"])
  expect curve_of("kam", "kat", lexicon)[16] > curve_of("kat", "kat", lexicon)[16]
}

test "a rival suppresses a word only if they share a sound" {
  alone = curve_of("pet", "pet", lexicon_of(["pet,p ɛ t,1"]))
  expect curve_of("pet", "pet", lexicon_of(["pet,p ɛ t,1", "pen,p ɛ n,1"]))[20] < alone[20]

  apart = lexicon_of(["pet,p ɛ t,1", "bid,b ɪ d,1"])
  expect curve_of("bid", "pet", apart)[50] > 0
  expect curve_of("pet", "pet", apart) == alone
}

// Each of these rivals stays below 0.001, so its square is less than a millionth.
test "a crowd of faint rivals still suppresses a word" {
  target: List<Text> = ["kat,k ɑ t,1"]
  crowd = lexicon_of(target + List.filled_by(1000, at => "mat{at},m ɑ t,1"))
  strict = Parameters { ..usual, excitation: 0.002, mismatch: 100 }
  race = listen(crowd.words[0].pronunciation.sounds, crowd, strict)
  expect 0 < race.peaks()[1] < 0.001

  alone = listen(crowd.words[0].pronunciation.sounds, lexicon_of(target), strict)
  expect race.peaks()[0] < alone.peaks()[0]
}

test "homophones that are equally frequent tie exactly" {
  frequency = each("0", "1e-320", "7", "1e308")
  lexicon = lexicon_of(["hart,h ɑ r t,{frequency}", "hard,h ɑ r t,{frequency}"])
  expect curve_of("hart", "hart", lexicon) == curve_of("hard", "hart", lexicon)
}

// Returns each entry's curve.
fn curves_for(heard: [Phone], entries: [Entry], parameters: Parameters) -> List<List<Level>> {
  lexicon = lexicon_of(entry_rows(entries), phone_features())
  race = listen(lexicon.inventory.look_up(spelled(heard)), lexicon, parameters)
  List.filled_by(entries.size, word => race.curve(word))
}

test "symbols with the same features excite words alike" (heard: Phones, entries: Entries) {
  twins = heard.map(phone => match phone {
    :p => Phone.p_twin
    :p_twin => :p
    :a => :a_twin
    :a_twin => :a
    else => phone
  })

  expect curves_for(twins, entries, usual) == curves_for(heard, entries, usual)
}

test "symbols with the same features don't make words overlap" {
  word = Entry { phones: [:p, :a], frequency: 1 }
  twin = Entry { phones: [:p_twin, :a_twin], frequency: 1 }
  alone = curves_for([:p, :a], [word], usual)[0]
  expect curves_for([:p, :a], [word, twin], usual) == [alone, alone]
  expect curves_for([:p, :a], [word, word], usual)[0][20] < alone[20]
}

test "the order of the word list changes no activation" (heard: Phones, a: Entries, b: Entries) {
  swapped = curves_for(heard, b + a, usual)
  expect curves_for(heard, a + b, usual) == swapped[b.size..] + swapped[..b.size]
}

test "a word that's alone rises as it does when nothing inhibits it" (
  spoken: Entry,
  others: Entries,
) {
  entries = others + [spoken]
  alone = listen_alone(others.size, lexicon_of(entry_rows(entries), phone_features()), usual)
  expect alone.contenders == [others.size]
  expect alone.curve(others.size)
    == curves_for(spoken.phones, entries, Parameters { ..usual, inhibition: 0 })[others.size]
}

test "nothing depends on what hasn't arrived" (start: Phones, rest: Phones, entries: Entries) {
  steps = start.size * usual.sound_steps
  expect curves_for(start + rest, entries, usual).map(curve => copy curve[..=steps])
    == curves_for(start, entries, usual).map(curve => copy curve[..=steps])
}

test "the network follows its equations" (heard: Phones, entries: Entries, is_usual: Bool) {
  unusual = Parameters {
    sound_steps: 3,
    silent_steps: 10,
    excitation: 0.2,
    inhibition: 0.5,
    decay: 0.1,
    mismatch: 0.5,
    frequency_weight: 1,
  }

  parameters = if is_usual { usual } else { unusual }
  expected = model_frames(heard, entries, parameters)
  for word, curve in curves_for(heard, entries, parameters) {
    expect curve.size == expected.size

    // The network rounds each step to millionths, and the model doesn't.
    for step, activation in curve {
      expect (F64(activation) - expected[step][word]).abs() < 0.0002
    }
  }
}

// Each step is compared by itself, so that rounding can't build up and the bound can be tight.
test "a step is as exact in a long word list as in a short one" (spoken: Entry, others: Entries) {
  given = Parameters { ..usual, silent_steps: 10, inhibition: 1, mismatch: 30 }
  copies = 300
  entries = [spoken] + others
  counts = [1] + List.filled(others.size, copies)
  lexicon = lexicon_of(
    entry_rows(entries + others.flat_map(entry => List.filled(copies - 1, entry))),
    phone_features(),
  )

  race = listen(lexicon.words[0].pronunciation.sounds, lexicon, given)
  curves = List.filled_by(entries.size, word => race.curve(word).map(level => F64(level)))
  inputs = model_inputs(spoken.phones, entries, given)
  for step in 1..race.frames.size {
    before = curves.map(curve => curve[step - 1])
    for word, expected in model_step(before, inputs.map(own => own[step]), entries, counts, given) {
      expect (curves[word][step] - expected).abs() < 0.000005
    }
  }
}
