import ./helpers { lexicon_of }
import ./model { Entries, Entry, entry_rows, model_frames, phone_features }
import ./trials { Picture }

type Tenths = Int where 1 <= it <= 7
type Steps = Int where 0 <= it <= 30

// The last four entries are pictured, and the first of those is the target.
fn prediction_for(entries: [Entry], settings: Settings) -> Prediction {
  target = entries.size - 4
  others = List.filled_by(3, at => Picture { word: target + 1 + at, planned: :unrelated })
  lexicon = lexicon_of(entry_rows(entries), phone_features())
  predict(Trial { name: "t", target, others }, lexicon, settings)
}

fn settings_with(criterion: Criterion, silent_steps: Size) -> Settings {
  Settings {
    onset_size: 2,
    network: Parameters {
      sound_steps: 3,
      silent_steps,
      excitation: 0.1,
      inhibition: 0.5,
      decay: 0.1,
      mismatch: 1,
      frequency_weight: 0,
    },
    criterion,
    gaze: Gaze { focus: 7, delay_steps: 0 },
    tolerance: 0.05,
    rival_count: 3,
  }
}

// One of the unpictured words is the target's homophone, so the trial is always undecided.
test "rivals are blamed just when the target would be recognized without any" (
  unpictured: Entries,
  pictured: [Entry; 4],
  lead: Tenths,
  hold_steps: Steps,
  silent_steps: Steps,
) {
  target = pictured[0]
  criterion = Criterion { lead: Level.units(lead * 100_000), hold_steps }
  settings = Settings { ..settings_with(criterion, silent_steps), tolerance: 0 }
  prediction = prediction_for([target] + unpictured + pictured, settings)
  expect prediction.outcome is :undecided

  // A word that's alone only ever rises, so its last hold is its best.
  alone = model_frames(target.phones, [target], settings.network)
  margin = (alone.get(alone.size - 1 - hold_steps)?.first() else 0.0) - F64(criterion.lead)
  blamed = prediction.spoilers.filter(spoiler => spoiler.reason is :blocks_recognition)

  // The model doesn't round, so it can't settle a margin that's smaller than this.
  if margin < -0.0002 { expect blamed.is_empty() }
  if margin > 0.0002 { expect blamed.any(spoiler => spoiler.word == 0) }
}
