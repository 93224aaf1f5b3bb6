import ./helpers { id_of, lexicon_of }
import ./model { Entries, Entry, Phone, entry_rows, model_frames, phone_features }
import ./trials { Picture }

type Tenths = Int where 1 <= it <= 7
type Steps = Int where 0 <= it <= 30

// The last four entries are pictured, and the first of those is the target.
fn prediction_for(entries: [Entry], settings: Settings) -> Prediction {
  target = entries.size - 4
  others = List.filled_by(3, at => Picture { word: target + 1 + at, planned: :unrelated })
  lexicon = lexicon_of(entry_rows(entries), phone_features())
  predict(Trial { name: "t", target, others }, lexicon, settings)
}

fn settings_with(criterion: Criterion, silent_steps: Size) -> Settings {
  Settings {
    onset_size: 2,
    network: Parameters {
      sound_steps: 3,
      silent_steps,
      excitation: 0.1,
      inhibition: 0.5,
      decay: 0.1,
      mismatch: 1,
      frequency_weight: 0,
    },
    criterion,
    gaze: Gaze { focus: 7, delay_steps: 0 },
    tolerance: 0.05,
    rival_count: 3,
  }
}

// One of the unpictured words is the target's homophone, so the target is never recognized.
test "rivals are blamed just when the target would be recognized without any" (
  unpictured: Entries,
  pictured: [Entry; 4],
  lead: Tenths,
  hold_steps: Steps,
  silent_steps: Steps,
) {
  target = pictured[0]
  criterion = Criterion { lead: Level.units(lead * 100_000), hold_steps }
  settings = Settings { ..settings_with(criterion, silent_steps), tolerance: 0 }
  prediction = prediction_for([target] + unpictured + pictured, settings)
  is_undecided = prediction.outcome is :undecided
  expect not (prediction.outcome is :recognized(word, _)
    and (word == prediction.trial.target or prediction.relation_of(word) is :homophone))

  // A word that's alone only ever rises, so its last hold is its best.
  alone = model_frames(target.phones, [target], settings.network)
  margin = (alone.get(alone.size - 1 - hold_steps)?.first() else 0.0) - F64(criterion.lead)
  blamed = prediction.spoilers.filter(spoiler => spoiler.reason is :blocks_recognition)

  // The model doesn't round, so it can't settle a margin that's smaller than this.
  if margin < -0.0002 or not is_undecided { expect blamed.is_empty() }
  if margin > 0.0002 and is_undecided { expect blamed.any(spoiler => spoiler.word == 0) }
}

// The last word is excited as much as the first two, and only they suppress each other.
test "a word can win while the target and its homophone hold each other down" {
  entries =
    [Phone.p_twin, :p_twin, :o, :w, :p].map(phone => Entry { phones: [phone], frequency: 0 })
  prediction = prediction_for(entries, settings_with(Criterion { lead: 0.1, hold_steps: 0 }, 14))
  expect prediction.outcome == :recognized(4, 17)
  expect prediction.spoilers.has(Spoiler { word: 4, reason: :recognized_instead })
}

type RivalCount = Int where 0 <= it <= 7

test "the unpictured words that peak highest get a curve, and a tie goes by spelling" (
  unpictured: Entries,
  pictured: [Entry; 4],
  rival_count: RivalCount,
) {
  entries = unpictured + pictured
  settings = Settings { ..settings_with(Criterion { lead: 0.2, hold_steps: 2 }, 10), rival_count }
  lexicon = lexicon_of(entry_rows(entries), phone_features())
  race = listen(lexicon.words[unpictured.size].pronunciation.sounds, lexicon, settings.network)
  peaks = List.filled_by(unpictured.size, word => race.curve(word).max() else panic("it has steps"))

  // Each word's place is the number of words that beat it. These are spelled in the list's order.
  chosen = prediction_for(entries, settings).rivals.map(curve => curve.word)
  expect chosen.size == min(rival_count, peaks.count(peak => peak > 0))
  for place, word in chosen {
    expect place
      == peaks.count(peak => peak > peaks[word]) + peaks[..word].count(peak => peak == peaks[word])
  }
}

test "which of two tied rivals gets a curve doesn't depend on the order of the word list" {
  pictures: List<Text> = ["kat,k ɑ t,1", "vis,v ɪ s,1", "ei,ɛi,1", "zon,z ɔ n,1"]
  tied: List<Text> = ["kam,k ɑ m,1", "cam,k ɑ m,1"]
  lexicon = lexicon_of(pictures + each(tied, tied.reversed()))
  others = List.filled_by(3, at => Picture { word: at + 1, planned: :unrelated })
  settings = Settings {
    ..settings_with(Criterion { lead: 0.2, hold_steps: 2 }, 10),
    rival_count: 1,
  }

  prediction = predict(Trial { name: "t", target: 0, others }, lexicon, settings)
  expect prediction.rivals.map(curve => curve.word) == [id_of(lexicon, "cam")]
}
