// Replaces the pictures that spoil a trial with spares.
import ./lexicon { Lexicon, WordId }
import ./matching { nearest }
import ./prediction { Prediction, Settings, hear, predict }
import ./spoilers { spoils_unpictured }
import ./trials { Picture, Trial }

// What became of a planned trial.
pub type Mending =
  | not_needed
  | mended(Trial)       // This is the trial with its replacements put in.
  | obstructed(WordId)  // The word spoils the trial even with no picture.
  | no_spare(WordId)    // No spare that suits this picture's role is free.

// `mended` is the predicted trial with a stand-in for each spoiling picture, and no other change.
pub spec fn mends(mended: Trial, prediction: Prediction) -> Bool {
  planned = prediction.trial
  prediction.obstacle is none
    and mended.name == planned.name
    and mended.target == planned.target
    and every at, picture in planned.others {
      if any spoiler in prediction.spoilers { spoiler.word == picture.word } {
        prediction.stand_ins.has(mended.others[at]) and mended.others[at].planned == picture.planned
      } else {
        mended.others[at] == picture
      }
    }
}

fn nearest_to(picture: Picture, candidates: [Picture], lexicon: Lexicon) -> Picture? {
  frequencies = candidates.map(candidate => lexicon.words[candidate.word].frequency)
  candidates[try nearest(frequencies, lexicon.words[picture.word].frequency)]
}

// `taken` has the words that aren't free, which include the trial's own.
fn mend_trial(prediction: Prediction, taken: Set<WordId>, lexicon: Lexicon) -> Mending {
  claim (result is :not_needed) == prediction.spoilers.is_empty()
  claim if result is :mended(trial) {
    mends(trial, prediction) and every at, picture in trial.others {
      picture == prediction.trial.others[at] or not taken.has(picture.word)
    }
  }

  if prediction.spoilers.is_empty() { return :not_needed }
  if prediction.obstacle is some(word) { return :obstructed(word) }

  var others = prediction.trial.others
  for at, picture in prediction.trial.others {
    if not prediction.spoilers.any(spoiler => spoiler.word == picture.word) { continue }
    candidates = prediction.stand_ins.filter(spare => {
      spare.planned == picture.planned and not taken.has(spare.word) and not others.has(spare)
    })

    others[at] = nearest_to(picture, candidates, lexicon) else return :no_spare(picture.word)
  }

  :mended(Trial { ..prediction.trial, others })
}

spec fn has_all_of(words: Set<WordId>, trial: Trial) -> Bool {
  words.has(trial.target) and every picture in trial.others { words.has(picture.word) }
}

// A word that's new to a trial isn't in any planned trial, or in any other mended one.
spec fn shares_no_spare(mendings: [Mending], predictions: [Prediction]) -> Bool {
  mendings.size <= predictions.size and every at, mending in mendings {
    if mending is :mended(trial) {
      every place, picture in trial.others {
        if picture != predictions[at].trial.others[place] {
          (every prediction in predictions { not prediction.trial.shows(picture.word) })
            and every other in 0..mendings.size {
              not (other != at and mendings[other] is :mended(rival) and rival.shows(picture.word))
            }
        }
      }
    }
  }
}

// Returns what became of each trial. An earlier one has the first pick of the spares.
pub fn mend(predictions: [Prediction], lexicon: Lexicon) -> List<Mending> {
  claim result.size == predictions.size
  claim every at, mending in result {
    (mending is :not_needed) == predictions[at].spoilers.is_empty()
      and if mending is :mended(trial) { mends(trial, predictions[at]) }
  }

  claim shares_no_spare(result, predictions)

  var taken = Set<WordId>(), mendings = List<Mending>()
  for at, prediction in predictions {
    invariant every done in predictions[..at] { has_all_of(taken, done.trial) }

    taken.extend(prediction.trial.pictured())
  }

  for at, prediction in predictions {
    invariant mendings.size == at
    invariant every planned in predictions { has_all_of(taken, planned.trial) }
    invariant every done in mendings {
      if done is :mended(trial) { has_all_of(taken, trial) }
    }

    invariant shares_no_spare(mendings, predictions)

    mending = mend_trial(prediction, taken, lexicon)
    if mending is :mended(trial) { taken.extend(trial.pictured()) }
    mendings.push(mending)
  }

  mendings
}

// A mended trial is clean when it's run with the same lists and settings, with or without spares.
pub proof fn mended_trial_is_clean(
  planned: Trial,
  mended: Trial,
  lexicon: Lexicon,
  settings: Settings,
  spares: [WordId],
  later_spares: [WordId],
) {
  claim if predict(planned, lexicon, settings, spares) returns before
      and mends(mended, before)
      and predict(mended, lexicon, settings, later_spares) returns after {
    after.spoilers.is_empty()
  }

  if predict(planned, lexicon, settings, spares) returns before
      and mends(mended, before)
      and predict(mended, lexicon, settings, later_spares) returns after
      and hear(planned.target, lexicon, settings) returns hearing {
    if after.spoilers.first() is some(spoiler) {
      // A picture that stayed was blameless, and a new one suits its role.
      prove not spoiler.is_faulty_picture(mended, hearing, lexicon, settings.onset_size) by {
        prove before.spoilers.has(spoiler)
          or not spoiler.is_faulty_picture(planned, hearing, lexicon, settings.onset_size)
      }

      // A word that changes the outcome now was blamed before, and so would have been an obstacle.
      prove spoiler.changed_outcome(mended, hearing)
      prove spoils_unpictured(spoiler.word, planned.target, hearing)
      prove every blamed in before.spoilers { blamed.word != spoiler.word }
      prove not spoiler.changed_outcome(planned, hearing)
      prove every at, picture in planned.others {
        if picture.word == spoiler.word { mended.others[at] == picture }
      }
    }

    prove after.spoilers.is_empty()
  }
}
