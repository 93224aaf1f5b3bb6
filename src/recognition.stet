// Decides whether a word was recognized, and when.
part proofs/recognition

import ./fit { Level, Millionths }
import ./lexicon { WordId }
import ./network { Race }

pub type Lead = Millionths where 0 < it <= 1
pub data Criterion { lead: Lead, hold_steps: Size }

// `column` is the word's position in each frame, and `step` is when it completed its hold.
pub data Recognition { column: Size, step: Size }

// The word is ahead of every other by the lead, including those that stay at 0 and have no column.
pub spec fn is_ahead(frame: [Level], column: Int, lead: Lead) -> Bool {
  0 <= column < frame.size and frame[column].units >= lead.units and every other in 0..frame.size {
    other == column or frame[column].units - frame[other].units >= lead.units
  }
}

// The word is ahead at `step`, and has been ever since `hold_steps` earlier.
pub spec fn has_held(frames: [List<Level>], column: Int, step: Int, criterion: Criterion) -> Bool {
  criterion.hold_steps <= step < frames.size
    and every earlier in step - criterion.hold_steps..step + 1 {
      is_ahead(frames[earlier], column, criterion.lead)
    }
}

fn leader_of(frame: [Level], lead: Lead) -> Size? {
  claim if result is some(column) { is_ahead(frame, column, lead) }
  claim every column: Size {
    if is_ahead(frame, column, lead) { result == column }
  }

  best = try frame.find_max_by(activation => activation.units)
  bar = frame[best].units - lead.units
  if bar < 0 { return none }
  for other, activation in frame {
    if other != best and activation.units > bar { return none }
  }

  best
}

// Returns the first word to meet the criterion, or none if the trial stays undecided.
pub fn recognize(frames: [List<Level>], criterion: Criterion) -> Recognition? {
  claim if result is some(found) { has_held(frames, found.column, found.step, criterion) }

  // No word that has met the criterion is overlooked, or kept waiting.
  claim every column: Size, step: Size {
    if has_held(frames, column, step, criterion) { result is some(found) and found.step <= step }
  }

  // A word never wins on a tie, or while another is more active.
  claim if result is some(found) {
    every other, activation in frames[found.step] {
      other == found.column or activation < frames[found.step][found.column]
    }
  }

  var leader: Size? = none, since = 0
  for step, frame in frames {
    invariant 0 <= since <= step

    // The leader has been ahead since `since`, and wasn't just before. With no leader, nobody is.
    invariant if leader is some(column) {
      (every earlier in since..step { is_ahead(frames[earlier], column, criterion.lead) })
        and (since == 0 or not is_ahead(frames[since - 1], column, criterion.lead))
    }

    invariant every column: Size {
      if step > 0 and is_ahead(frames[step - 1], column, criterion.lead) { leader == column }
    }

    current = leader_of(frame, criterion.lead)
    if current != leader { (leader, since) = (current, step) }
    if leader is some(column) and step - since >= criterion.hold_steps {
      return Recognition { column, step }
    }
  }

  none
}

pub type Outcome = recognized(word: WordId, step: Size) | undecided

// The word is ahead of every other word by the lead, whether or not that one is in the race.
pub spec fn word_is_ahead(race: Race, word: WordId, step: Int, lead: Lead) -> Bool {
  race.activation(word, step) >= lead.units and every other: WordId {
    other == word or race.activation(word, step) - race.activation(other, step) >= lead.units
  }
}

pub spec fn word_has_held(race: Race, word: WordId, step: Int, criterion: Criterion) -> Bool {
  criterion.hold_steps <= step < race.frames.size
    and every earlier in step - criterion.hold_steps..step + 1 {
      word_is_ahead(race, word, earlier, criterion.lead)
    }
}

// The word that's named has held its lead, and no word did so sooner. If none is named, none did.
pub spec fn is_right_outcome(outcome: Outcome, race: Race, criterion: Criterion) -> Bool {
  match outcome {
    :recognized(word, step) => word_has_held(race, word, step, criterion)
      and every other: WordId, earlier: Size {
        if earlier < step { not word_has_held(race, other, earlier, criterion) }
      }
    :undecided => every word: WordId, step: Size { not word_has_held(race, word, step, criterion) }
  }
}

pub fn outcome_of(race: Race, criterion: Criterion) -> Outcome {
  claim is_right_outcome(result, race, criterion)

  // The word that's named was excited by the speech, and no other is as active at that moment.
  claim if result is :recognized(word, step) {
    race.contenders.has(word) and every other: WordId {
      other == word or race.activation(other, step) < race.activation(word, step)
    }
  }

  found = recognize(race.frames, criterion) else return :undecided
  :recognized(race.contenders[found.column], found.step)
}
