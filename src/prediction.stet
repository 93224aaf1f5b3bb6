// Works out all that's reported about one trial.
import ./fit { Level }
import ./lexicon { Lexicon, WordId }
import ./network { Parameters, Race, listen }
import ./pronunciation { OnsetSize, Relation }
import ./trials { Trial }

pub data Settings { onset_size: OnsetSize, network: Parameters, rival_count: Size }

pub data Competitor { word: WordId, relation: Relation }

pub data Curve { word: WordId, activations: List<Level> }

pub data Prediction {
  trial: Trial,
  competitors: List<Competitor>,
  pictured: List<Curve>,  // in the trial's order, with the target first
  rivals: List<Curve>,    // words with no picture, strongest first
}

// Returns every other word that shares a beginning or a rhyme with the target.
fn competitors_of(target: WordId, lexicon: Lexicon, onset_size: OnsetSize) -> List<Competitor> {
  var competitors = List<Competitor>()
  for word in 0..lexicon.words.size {
    relation = lexicon.relation(target, word, onset_size)
    if word != target and relation is not :unrelated {
      competitors.push(Competitor { word, relation })
    }
  }

  competitors
}

// Returns the words with no picture whose activations peak highest. Ties go by spelling.
fn strongest_rivals(race: Race, trial: Trial, lexicon: Lexicon, count: Size) -> List<WordId> {
  pictured = trial.pictured()
  var rivals = List<(WordId, Level)>()
  for column, peak in race.peaks() {
    word = race.contenders[column]
    if peak > 0 and not pictured.has(word) { rivals.push((word, peak)) }
  }

  rivals.sort_by(((word, peak)) => (-peak.units, lexicon.spelling(word)))
  rivals.first_items(count).map(((word, _)) => word)
}

pub fn predict(trial: Trial, lexicon: Lexicon, settings: Settings) -> Prediction {
  race = listen(lexicon.words[trial.target].pronunciation.sounds, lexicon, settings.network)
  rivals = strongest_rivals(race, trial, lexicon, settings.rival_count)
  Prediction {
    trial,
    competitors: competitors_of(trial.target, lexicon, settings.onset_size),
    pictured: trial.pictured().map(word => Curve { word, activations: race.curve(word) }),
    rivals: rivals.map(word => Curve { word, activations: race.curve(word) }),
  }
}
