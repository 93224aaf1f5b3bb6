// Replaces the pictures that spoil a trial with spares.
import ./lexicon { Lexicon, WordId }
import ./matching { nearest }
import ./prediction { Prediction }
import ./trials { Picture, Trial }

// What became of a planned trial.
pub type Mending =
  | not_needed
  | mended(Trial)       // This is the trial with its replacements put in.
  | obstructed(WordId)  // The word spoils the trial even with no picture.
  | no_spare(WordId)    // No spare that suits this picture's role is free.

// `mended` is the predicted trial with a stand-in for each spoiling picture, and no other change.
pub spec fn mends(mended: Trial, prediction: Prediction) -> Bool {
  planned = prediction.trial
  prediction.obstacle is none
    and mended.name == planned.name
    and mended.target == planned.target
    and every at, picture in planned.others {
      if any spoiler in prediction.spoilers { spoiler.word == picture.word } {
        prediction.stand_ins.has(mended.others[at]) and mended.others[at].planned == picture.planned
      } else {
        mended.others[at] == picture
      }
    }
}

fn nearest_to(picture: Picture, candidates: [Picture], lexicon: Lexicon) -> Picture? {
  frequencies = candidates.map(candidate => lexicon.words[candidate.word].frequency)
  candidates[try nearest(frequencies, lexicon.words[picture.word].frequency)]
}

// `taken` has the words that aren't free, which include the trial's own.
fn mend_trial(prediction: Prediction, taken: Set<WordId>, lexicon: Lexicon) -> Mending {
  claim (result is :not_needed) == prediction.spoilers.is_empty()
  claim if result is :mended(trial) {
    mends(trial, prediction) and every at, picture in trial.others {
      picture == prediction.trial.others[at] or not taken.has(picture.word)
    }
  }

  if prediction.spoilers.is_empty() { return :not_needed }
  if prediction.obstacle is some(word) { return :obstructed(word) }

  var others = prediction.trial.others
  for at, picture in prediction.trial.others {
    if not prediction.spoilers.any(spoiler => spoiler.word == picture.word) { continue }
    candidates = prediction.stand_ins.filter(spare => {
      spare.planned == picture.planned and not taken.has(spare.word) and not others.has(spare)
    })

    others[at] = nearest_to(picture, candidates, lexicon) else return :no_spare(picture.word)
  }

  :mended(Trial { ..prediction.trial, others })
}

// Returns what became of each trial. An earlier one has the first pick of the spares.
pub fn mend(predictions: [Prediction], lexicon: Lexicon) -> List<Mending> {
  claim result.size == predictions.size
  claim every at, mending in result {
    (mending is :not_needed) == predictions[at].spoilers.is_empty()
      and if mending is :mended(trial) { mends(trial, predictions[at]) }
  }

  // A word that's new to a trial isn't in any planned trial, or in any other mended one.
  claim every at, mending in result {
    if mending is :mended(trial) {
      every place, picture in trial.others {
        picture == predictions[at].trial.others[place] or every other, prediction in predictions {
          not prediction.trial.shows(picture.word)
            and not (other != at and result[other] is :mended(rival) and rival.shows(picture.word))
        }
      }
    }
  }

  var taken = Set<WordId>(), mendings = List<Mending>()
  for prediction in predictions { taken.extend(prediction.trial.pictured()) }
  for prediction in predictions {
    mending = mend_trial(prediction, taken, lexicon)
    if mending is :mended(trial) { taken.extend(trial.pictured()) }
    mendings.push(mending)
  }

  mendings
}
