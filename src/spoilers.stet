// Finds the words that spoil a trial's comparison, by competing in a way that wasn't planned.
import ./fit { Level }
import ./lexicon { Lexicon, WordId }
import ./network { Race }
import ./pronunciation { OnsetSize, Relation }
import ./recognition { Criterion, Outcome }
import ./trials { Trial }

pub type Reason =
  | wrong_relation      // The picture isn't related to the target as planned.
  | active_distractor   // The picture is unrelated as planned, but becomes active anyway.
  | recognized_instead  // The word wasn't planned as a competitor, and is taken for the target.
  | blocks_recognition  // The word has no picture, and stays too close for the target to win.

pub data Spoiler { word: WordId, reason: Reason }

// A word counts as competing once its activation is above `tolerance`.
fn picture_fault(planned: Relation, actual: Relation, curve: [Level], tolerance: Level) -> Reason? {
  if actual != planned { return :wrong_relation }
  if planned is :unrelated and curve.any(activation => activation > tolerance) {
    return :active_distractor
  }

  none
}

// The spoiler's word is one of the trial's pictures, and its reason is true of that picture.
pub spec fn Spoiler.is_faulty_picture(
  self,
  trial: Trial,
  race: Race,
  lexicon: Lexicon,
  onset_size: OnsetSize,
  tolerance: Level,
) -> Bool {
  any picture in trial.others {
    picture.word == @word and match @reason {
      :wrong_relation => not lexicon.relates(trial.target, @word, picture.planned, onset_size)
      :active_distractor => picture.planned is :unrelated
        and lexicon.relates(trial.target, @word, :unrelated, onset_size)
        and any step in 0..race.frames.size { race.activation(@word, step) > tolerance.units }
      :recognized_instead | :blocks_recognition => false
    }
  }
}

pub fn spoiling_pictures(
  trial: Trial,
  race: Race,
  lexicon: Lexicon,
  onset_size: OnsetSize,
  tolerance: Level,
) -> List<Spoiler> {
  claim every spoiler: Spoiler {
    result.has(spoiler) == spoiler.is_faulty_picture(trial, race, lexicon, onset_size, tolerance)
  }

  claim result.all_distinct(spoiler => spoiler.word)

  // A trial is passed exactly when its pictures are all as planned, and its distractors stay quiet.
  claim result.is_empty() == every picture in trial.others {
    lexicon.relates(trial.target, picture.word, picture.planned, onset_size)
      and if picture.planned is :unrelated {
        every step in 0..race.frames.size { race.activation(picture.word, step) <= tolerance.units }
      }
  }

  var spoilers = List<Spoiler>()
  for picture in trial.others {
    actual = lexicon.relation(trial.target, picture.word, onset_size)
    if picture_fault(picture.planned, actual, race.curve(picture.word), tolerance) is some(reason) {
      spoilers.push(Spoiler { word: picture.word, reason })
    }
  }

  spoilers
}

// The word denies the target its lead during its last chance to hold it.
pub spec fn blocks(
  word: WordId,
  target: WordId,
  race: Race,
  criterion: Criterion,
  tolerance: Level,
) -> Bool {
  end = race.frames.size
  word != target and any step in max(end - 1 - criterion.hold_steps, 0)..end {
    race.activation(word, step) > tolerance.units
      and race.activation(target, step) - race.activation(word, step) < criterion.lead.units
  }
}

fn blockers(target: WordId, race: Race, criterion: Criterion, tolerance: Level) -> List<WordId> {
  claim every word: WordId {
    result.has(word) == blocks(word, target, race, criterion, tolerance)
  }

  claim result.all_distinct(word => word)

  curve = race.curve(target)
  ending = curve.last_items(criterion.hold_steps + 1)
  frames = race.frames.last_items(criterion.hold_steps + 1)

  var words = List<WordId>()
  for column, word in race.contenders {
    invariant every other: WordId {
      words.has(other)
        == (race.contenders[..column].has(other)
          and blocks(other, target, race, criterion, tolerance))
    }

    if word == target { continue }
    for step, frame in frames {
      if frame[column] > tolerance and ending[step] - frame[column] < criterion.lead {
        words.push(word)
        break
      }
    }
  }

  words
}

// The spoiler's word changed the outcome, in the way that its reason says.
pub spec fn Spoiler.changed_outcome(
  self,
  trial: Trial,
  race: Race,
  outcome: Outcome,
  alone: Outcome,
  criterion: Criterion,
  tolerance: Level,
) -> Bool {
  match @reason {
    :recognized_instead => outcome is :recognized(winner, _)
      and winner == @word
      and @word != trial.target
      and every picture in trial.others { picture.word != @word or picture.planned is :unrelated }
    :blocks_recognition => outcome is :undecided
      and alone is not :undecided
      and not trial.shows(@word)
      and blocks(@word, trial.target, race, criterion, tolerance)
    :wrong_relation | :active_distractor => false
  }
}

// Nearly every word has competitors with no picture, so one only counts if it changes the outcome.
// `alone` is the outcome that the target would have with no rivals at all.
pub fn spoilers_of_outcome(
  trial: Trial,
  race: Race,
  outcome: Outcome,
  alone: Outcome,
  criterion: Criterion,
  tolerance: Level,
) -> List<Spoiler> {
  claim every spoiler: Spoiler {
    result.has(spoiler)
      == spoiler.changed_outcome(trial, race, outcome, alone, criterion, tolerance)
  }

  claim result.all_distinct(spoiler => spoiler.word)

  // Neither the target nor a planned competitor is blamed for doing what it's there for.
  claim every spoiler in result { not trial.intends(spoiler.word) }

  match outcome {
    :recognized(word, _) if trial.intends(word) => []
    :recognized(word, _) => [Spoiler { word, reason: :recognized_instead }]
    :undecided if alone is :undecided => []
    :undecided => blockers(trial.target, race, criterion, tolerance)
      .filter(word => not trial.pictured().has(word))
      .map(word => { Spoiler { word, reason: :blocks_recognition } })
  }
}

// The word is blamed for the outcome of any trial with this target in which it has no picture.
pub spec fn spoils_unpictured(
  word: WordId,
  target: WordId,
  race: Race,
  outcome: Outcome,
  alone: Outcome,
  criterion: Criterion,
  tolerance: Level,
) -> Bool {
  match outcome {
    :recognized(winner, _) => word == winner and word != target
    :undecided => alone is not :undecided and blocks(word, target, race, criterion, tolerance)
  }
}

// Returns the first of a trial's spoilers that spoils it even with no picture. Pictures have no
// effect on the race, so replacing them can't get rid of such a word.
pub fn first_obstacle(
  spoilers: [Spoiler],
  target: WordId,
  race: Race,
  outcome: Outcome,
  alone: Outcome,
  criterion: Criterion,
  tolerance: Level,
) -> WordId? {
  claim result
    == spoilers.first_where(spoiler => {
      spoils_unpictured(spoiler.word, target, race, outcome, alone, criterion, tolerance)
    })?.word

  obstacles: List<WordId> = match outcome {
    :recognized(word, _) if word == target => []
    :recognized(word, _) => [word]
    :undecided if alone is :undecided => []
    :undecided => blockers(target, race, criterion, tolerance)
  }

  spoilers.first_where(spoiler => obstacles.has(spoiler.word))?.word
}
