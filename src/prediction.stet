// Works out all that's reported about one trial.
import ./fit { Level }
import ./lexicon { Lexicon, WordId }
import ./looks { Gaze, Share, are_looks_for, looks_over_time }
import ./network { Parameters, Race, listen, listen_alone }
import ./pronunciation { OnsetSize, Relation }
import ./recognition { Criterion, Outcome, is_right_outcome, outcome_of }
import ./spares { stand_ins_for, suits_role }
import ./spoilers { Hearing, Spoiler, Verdict, judge, spoils_unpictured }
import ./trials { Picture, Trial }

pub data Settings {
  onset_size: OnsetSize,
  network: Parameters,
  criterion: Criterion,
  gaze: Gaze,
  tolerance: Level,
  rival_count: Size,
}

pub data Competitor { word: WordId, relation: Relation }

pub data Curve { word: WordId, activations: List<Level> }

pub data Prediction {
  trial: Trial,
  word_steps: Size,  // how long the spoken word lasts
  outcome: Outcome,
  spoilers: List<Spoiler>,
  obstacle: WordId?,  // the first of the spoilers that would spoil the trial even with no picture
  stand_ins: List<Picture>,  // the spares that suit a role, if replacing pictures could help
  competitors: List<Competitor>,
  pictured: List<Curve>,     // in the trial's order, with the target first
  rivals: List<Curve>,       // words with no picture, strongest first
  looks: List<List<Share>>,  // for each step, the share of each of `pictured`
  gaze: Gaze,                // how `looks` follow `pictured`
}

// Returns how a word sounds like the target, which is unrelated unless it's one of the competitors.
pub fn Prediction.relation_of(self, word: WordId) -> Relation {
  @competitors.first_where(competitor => competitor.word == word)?.relation else :unrelated
}

// Returns every other word that shares a beginning or a rhyme with the target.
fn competitors_of(target: WordId, lexicon: Lexicon, onset_size: OnsetSize) -> List<Competitor> {
  claim every found in result {
    found.word < lexicon.words.size
      and found.word != target
      and found.relation is not :unrelated
      and lexicon.relates(target, found.word, found.relation, onset_size)
  }

  claim result.all_distinct(found => found.word)
  claim every word in 0..lexicon.words.size {
    if word != target and not lexicon.relates(target, word, :unrelated, onset_size) {
      any found in result { found.word == word }
    }
  }

  var competitors = List<Competitor>()
  for word in 0..lexicon.words.size {
    relation = lexicon.relation(target, word, onset_size)
    if word != target and relation is not :unrelated {
      competitors.push(Competitor { word, relation })
    }
  }

  competitors
}

// Returns the words with no picture whose activations peak highest. Ties go by spelling.
fn strongest_rivals(race: Race, trial: Trial, lexicon: Lexicon, count: Size) -> List<WordId> {
  pictured = trial.pictured()
  var rivals = List<(WordId, Level)>()
  for column, peak in race.peaks() {
    word = race.contenders[column]
    if peak > 0 and not pictured.has(word) { rivals.push((word, peak)) }
  }

  rivals.sort_by(((word, peak)) => (-peak.units, lexicon.spelling(word)))
  rivals.first_items(count).map(((word, _)) => word)
}

// Plays the target to the network, both among its rivals and alone.
pub fn hear(target: WordId, lexicon: Lexicon, settings: Settings) -> Hearing {
  spec played = listen(lexicon.words[target].pronunciation.sounds, lexicon, settings.network)
  spec unopposed = listen_alone(target, lexicon, settings.network)

  claim result.race == played and result.outcome == outcome_of(played, settings.criterion)
  claim result.wins_alone == (outcome_of(unopposed, settings.criterion) is not :undecided)
  claim result.criterion == settings.criterion and result.tolerance == settings.tolerance

  Settings { network, criterion, tolerance, .. } = settings
  race = listen(lexicon.words[target].pronunciation.sounds, lexicon, network)
  outcome = outcome_of(race, criterion)
  wins_alone = outcome_of(listen_alone(target, lexicon, network), criterion) is not :undecided
  Hearing { race, outcome, wins_alone, criterion, tolerance }
}

pub fn predict(
  trial: Trial,
  lexicon: Lexicon,
  settings: Settings,
  spares: [WordId] = [],
) -> Prediction {
  spec played = listen(lexicon.words[trial.target].pronunciation.sounds, lexicon, settings.network)
  spec judged = hear(trial.target, lexicon, settings)

  claim result.trial == trial and result.gaze == settings.gaze
  claim result.outcome == outcome_of(played, settings.criterion)
  claim is_right_outcome(result.outcome, played, settings.criterion)
  claim result.pictured.map(curve => curve.word)
    == [trial.target] + trial.others.map(picture => picture.word)
  claim every curve in result.pictured + result.rivals {
    played.is_curve_of(curve.word, curve.activations)
  }

  // The curves never contradict the outcome: the word that's named has the highest at that moment.
  claim if result.outcome is :recognized(word, step) {
    word < lexicon.words.size and every curve in result.pictured + result.rivals {
      curve.word == word or curve.activations[step].units < played.activation(word, step)
    }
  }

  claim every word in 0..lexicon.words.size {
    word == trial.target
      or lexicon.relates(trial.target, word, result.relation_of(word), settings.onset_size)
  }

  claim result.competitors.all_distinct(found => found.word)
  claim every found in result.competitors {
    found.word < lexicon.words.size
      and found.word != trial.target
      and found.relation is not :unrelated
  }

  claim every spoiler: Spoiler {
    result.spoilers.has(spoiler)
      == (spoiler.is_faulty_picture(trial, judged, lexicon, settings.onset_size)
        or spoiler.changed_outcome(trial, judged))
  }

  claim (result.obstacle is none) == every spoiler in result.spoilers {
    not spoils_unpictured(spoiler.word, trial.target, judged)
  }

  claim every picture: Picture {
    result.stand_ins.has(picture)
      == (not result.spoilers.is_empty()
        and result.obstacle is none
        and spares.has(picture.word)
        and suits_role(
          picture, trial.target, played, lexicon, settings.onset_size, settings.tolerance,
        ))
  }

  // A clean trial's results never show a picture competing in a way that wasn't planned.
  claim if result.spoilers.is_empty() {
    every at, picture in trial.others {
      result.relation_of(picture.word) == picture.planned
        and if picture.planned is :unrelated {
          not (result.outcome is :recognized(word, _) and word == picture.word)
            and every activation in result.pictured[at + 1].activations {
              activation <= settings.tolerance
            }
        }
    }
  }

  claim are_looks_for(result.looks, result.pictured.map(curve => curve.activations), settings.gaze)

  hearing = hear(trial.target, lexicon, settings)
  Hearing { race, outcome, .. } = hearing
  Verdict { spoilers, obstacle } = judge(trial, hearing, lexicon, settings.onset_size)

  // The spares are judged here, while the race is at hand, since it's too large to keep.
  stand_ins: List<Picture> = if spoilers.is_empty() or obstacle is not none {
    []
  } else {
    stand_ins_for(spares, trial.target, race, lexicon, settings.onset_size, settings.tolerance)
  }

  pictured = trial.pictured().map(word => Curve { word, activations: race.curve(word) })
  rivals = strongest_rivals(race, trial, lexicon, settings.rival_count)
  sounds = lexicon.words[trial.target].pronunciation.sounds
  Prediction {
    trial,
    word_steps: sounds.size * settings.network.sound_steps,
    outcome,
    spoilers,
    obstacle,
    stand_ins,
    competitors: competitors_of(trial.target, lexicon, settings.onset_size),
    looks: looks_over_time(pictured.map(curve => curve.activations), settings.gaze),
    gaze: settings.gaze,
    pictured,
    rivals: rivals.map(word => Curve { word, activations: race.curve(word) }),
  }
}
