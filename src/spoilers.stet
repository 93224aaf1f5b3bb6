// Finds the words that spoil a trial's comparison, by competing in a way that wasn't planned.
import ./fit { Level }
import ./lexicon { Lexicon, WordId }
import ./network { Race }
import ./pronunciation { OnsetSize, Relation }
import ./recognition { Criterion, Outcome }
import ./trials { Trial }

pub type Reason =
  | wrong_relation      // The picture isn't related to the target as planned.
  | active_distractor   // The picture is unrelated as planned, but becomes active anyway.
  | recognized_instead  // The word wasn't planned as a competitor, and is taken for the target.
  | blocks_recognition  // The word has no picture, and stays too close for the target to win.

pub data Spoiler { word: WordId, reason: Reason }

// What came of playing a target, and the standards that it's judged by. Pictures have no effect on
// any of it.
pub data Hearing {
  race: Race,
  outcome: Outcome,
  wins_alone: Bool,  // whether the target would be recognized if it had no rivals at all
  criterion: Criterion,
  tolerance: Level,  // a word counts as competing once its activation is above this
}

pub data Verdict {
  spoilers: List<Spoiler>,
  obstacle: WordId?,  // the first of the spoilers that would spoil the trial even with no picture
}

pub fn judge(trial: Trial, hearing: Hearing, lexicon: Lexicon, onset_size: OnsetSize) -> Verdict {
  claim every spoiler: Spoiler {
    result.spoilers.has(spoiler)
      == (spoiler.is_faulty_picture(trial, hearing, lexicon, onset_size)
        or spoiler.changed_outcome(trial, hearing))
  }

  claim result.obstacle
    == result.spoilers.first_where(
      spoiler => spoils_unpictured(spoiler.word, trial.target, hearing)
    )?.word

  // In a clean trial every picture is as planned, and no unrelated one is recognized.
  claim if result.spoilers.is_empty() {
    are_pictures_as_planned(trial, hearing, lexicon, onset_size)
      and if hearing.outcome is :recognized(winner, _) {
        every picture in trial.others {
          picture.word != winner or picture.planned is not :unrelated
        }
      }
  }

  culprits = culprits_of(trial.target, hearing)
  spoilers = spoiling_pictures(trial, hearing, lexicon, onset_size)
    + spoilers_of_outcome(trial, hearing, culprits)
  obstacle = spoilers.first_where(spoiler => culprits.has(spoiler.word))?.word
  Verdict { spoilers, obstacle }
}

fn picture_fault(planned: Relation, actual: Relation, curve: [Level], tolerance: Level) -> Reason? {
  if actual != planned { return :wrong_relation }
  if planned is :unrelated and curve.any(activation => activation > tolerance) {
    return :active_distractor
  }

  none
}

// The spoiler's word is one of the trial's pictures, and its reason is true of that picture.
pub spec fn Spoiler.is_faulty_picture(
  self,
  trial: Trial,
  hearing: Hearing,
  lexicon: Lexicon,
  onset_size: OnsetSize,
) -> Bool {
  Hearing { race, tolerance, .. } = hearing
  any picture in trial.others {
    picture.word == @word and match @reason {
      :wrong_relation => not lexicon.relates(trial.target, @word, picture.planned, onset_size)
      :active_distractor => picture.planned is :unrelated
        and lexicon.relates(trial.target, @word, :unrelated, onset_size)
        and any step in 0..race.frames.size { race.activation(@word, step) > tolerance.units }
      :recognized_instead | :blocks_recognition => false
    }
  }
}

// Each picture is related to the target as planned, and the distractors stay quiet.
pub spec fn are_pictures_as_planned(
  trial: Trial,
  hearing: Hearing,
  lexicon: Lexicon,
  onset_size: OnsetSize,
) -> Bool {
  Hearing { race, tolerance, .. } = hearing
  every picture in trial.others {
    lexicon.relates(trial.target, picture.word, picture.planned, onset_size)
      and if picture.planned is :unrelated {
        every step in 0..race.frames.size { race.activation(picture.word, step) <= tolerance.units }
      }
  }
}

fn spoiling_pictures(
  trial: Trial,
  hearing: Hearing,
  lexicon: Lexicon,
  onset_size: OnsetSize,
) -> List<Spoiler> {
  claim every spoiler: Spoiler {
    result.has(spoiler) == spoiler.is_faulty_picture(trial, hearing, lexicon, onset_size)
  }

  claim result.all_distinct(spoiler => spoiler.word)
  claim result.is_empty() == are_pictures_as_planned(trial, hearing, lexicon, onset_size)

  Hearing { race, tolerance, .. } = hearing
  var spoilers = List<Spoiler>()
  for picture in trial.others {
    actual = lexicon.relation(trial.target, picture.word, onset_size)
    if picture_fault(picture.planned, actual, race.curve(picture.word), tolerance) is some(reason) {
      spoilers.push(Spoiler { word: picture.word, reason })
    }
  }

  spoilers
}

// The word denies the target its lead during its last chance to hold it.
pub spec fn blocks(word: WordId, target: WordId, hearing: Hearing) -> Bool {
  Hearing { race, criterion, tolerance, .. } = hearing
  end = race.frames.size
  word != target and any step in max(end - 1 - criterion.hold_steps, 0)..end {
    race.activation(word, step) > tolerance.units
      and race.activation(target, step) - race.activation(word, step) < criterion.lead.units
  }
}

fn blockers(target: WordId, hearing: Hearing) -> List<WordId> {
  claim every word: WordId { result.has(word) == blocks(word, target, hearing) }

  claim result.all_distinct(word => word)

  Hearing { race, criterion, tolerance, .. } = hearing
  curve = race.curve(target)
  ending = curve.last_items(criterion.hold_steps + 1)
  frames = race.frames.last_items(criterion.hold_steps + 1)

  var words = List<WordId>()
  for column, word in race.contenders {
    invariant every other: WordId {
      words.has(other) == (race.contenders[..column].has(other) and blocks(other, target, hearing))
    }

    if word == target { continue }
    for step, frame in frames {
      if frame[column] > tolerance and ending[step] - frame[column] < criterion.lead {
        words.push(word)
        break
      }
    }
  }

  words
}

// The word is blamed for the outcome of any trial with this target in which it has no picture.
pub spec fn spoils_unpictured(word: WordId, target: WordId, hearing: Hearing) -> Bool {
  match hearing.outcome {
    :recognized(winner, _) => word == winner and word != target
    :undecided => hearing.wins_alone and blocks(word, target, hearing)
  }
}

spec fn are_culprits(words: [WordId], target: WordId, hearing: Hearing) -> Bool {
  words.all_distinct(word => word)
    and every word: WordId { words.has(word) == spoils_unpictured(word, target, hearing) }
}

// Returns the words that keep the target from being recognized. Replacing pictures can't get rid of
// such a word.
fn culprits_of(target: WordId, hearing: Hearing) -> List<WordId> {
  claim are_culprits(result, target, hearing)

  match hearing.outcome {
    :recognized(word, _) if word == target => []
    :recognized(word, _) => [word]
    :undecided if hearing.wins_alone => blockers(target, hearing)
    :undecided => []
  }
}

// The spoiler's word changed the outcome, in the way that its reason says.
pub spec fn Spoiler.changed_outcome(self, trial: Trial, hearing: Hearing) -> Bool {
  match @reason {
    :recognized_instead => hearing.outcome is :recognized(winner, _)
      and winner == @word
      and @word != trial.target
      and every picture in trial.others { picture.word != @word or picture.planned is :unrelated }
    :blocks_recognition => hearing.outcome is :undecided
      and hearing.wins_alone
      and not trial.shows(@word)
      and blocks(@word, trial.target, hearing)
    :wrong_relation | :active_distractor => false
  }
}

// Nearly every word has competitors with no picture, so one only counts if it changes the outcome.
fn spoilers_of_outcome(trial: Trial, hearing: Hearing, culprits: [WordId]) -> List<Spoiler> {
  proved require are_culprits(culprits, trial.target, hearing)

  claim every spoiler: Spoiler {
    result.has(spoiler) == spoiler.changed_outcome(trial, hearing)
  }

  claim result.all_distinct(spoiler => spoiler.word)

  // Neither the target nor a planned competitor is blamed for doing what it's there for.
  claim every spoiler in result { not trial.intends(spoiler.word) }

  if hearing.outcome is :undecided {
    culprits
      .filter(word => not trial.pictured().has(word))
      .map(word => { Spoiler { word, reason: :blocks_recognition } })
  } else {
    culprits
      .filter(word => not trial.intends(word))
      .map(word => { Spoiler { word, reason: :recognized_instead } })
  }
}
