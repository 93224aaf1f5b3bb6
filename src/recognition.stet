// Decides whether a word was recognized, and when.
import ./fit { Level, Millionths }
import ./lexicon { WordId }
import ./network { Race }

pub type Lead = Millionths where 0 < it <= 1
pub data Criterion { lead: Lead, hold_steps: Size }

// `column` is the word's position in each frame, and `step` is when it completed its hold.
pub data Recognition { column: Size, step: Size }

// The word is ahead of every other by the lead, including those that stay at 0 and have no column.
pub spec fn is_ahead(frame: [Level], column: Int, lead: Lead) -> Bool {
  0 <= column < frame.size and frame[column].units >= lead.units and every other in 0..frame.size {
    other == column or frame[column].units - frame[other].units >= lead.units
  }
}

// The word is ahead at `step`, and has been ever since `hold_steps` earlier.
pub spec fn has_held(frames: [List<Level>], column: Int, step: Int, criterion: Criterion) -> Bool {
  criterion.hold_steps <= step < frames.size
    and every earlier in step - criterion.hold_steps..step + 1 {
      is_ahead(frames[earlier], column, criterion.lead)
    }
}

fn leader_of(frame: [Level], lead: Lead) -> Size? {
  claim if result is some(column) { is_ahead(frame, column, lead) }
  claim every column: Size {
    if is_ahead(frame, column, lead) { result == column }
  }

  best = try frame.find_max_by(activation => activation.units)
  bar = frame[best].units - lead.units
  if bar < 0 { return none }
  for other, activation in frame {
    if other != best and activation.units > bar { return none }
  }

  best
}

// Returns the first word to meet the criterion, or none if the trial stays undecided.
pub fn recognize(frames: [List<Level>], criterion: Criterion) -> Recognition? {
  claim if result is some(found) { has_held(frames, found.column, found.step, criterion) }

  // No word that has met the criterion is overlooked, or kept waiting.
  claim every column: Size, step: Size {
    if has_held(frames, column, step, criterion) { result is some(found) and found.step <= step }
  }

  // A word never wins on a tie, or while another is more active.
  claim if result is some(found) {
    every other, activation in frames[found.step] {
      other == found.column or activation < frames[found.step][found.column]
    }
  }

  var leader: Size? = none, since = 0
  for step, frame in frames {
    invariant 0 <= since <= step

    // The leader has been ahead since `since`, and wasn't just before. With no leader, nobody is.
    invariant if leader is some(column) {
      (every earlier in since..step { is_ahead(frames[earlier], column, criterion.lead) })
        and (since == 0 or not is_ahead(frames[since - 1], column, criterion.lead))
    }

    invariant every column: Size {
      if step > 0 and is_ahead(frames[step - 1], column, criterion.lead) { leader == column }
    }

    current = leader_of(frame, criterion.lead)
    if current != leader { (leader, since) = (current, step) }
    if leader is some(column) and step - since >= criterion.hold_steps {
      return Recognition { column, step }
    }
  }

  none
}

pub type Outcome = recognized(word: WordId, step: Size) | undecided

pub fn outcome_of(race: Race, criterion: Criterion) -> Outcome {
  found = recognize(race.frames, criterion) else return :undecided
  :recognized(race.contenders[found.column], found.step)
}
