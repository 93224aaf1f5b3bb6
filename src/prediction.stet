// Works out all that's reported about one trial.
import ./lexicon { Lexicon, WordId }
import ./pronunciation { OnsetSize, Relation }
import ./trials { Trial }

pub data Settings { onset_size: OnsetSize }

pub data Competitor { word: WordId, relation: Relation }

pub data Prediction { trial: Trial, competitors: List<Competitor> }

// Returns every other word that shares a beginning or a rhyme with the target.
fn competitors_of(target: WordId, lexicon: Lexicon, onset_size: OnsetSize) -> List<Competitor> {
  var competitors = List<Competitor>()
  for word in 0..lexicon.words.size {
    relation = lexicon.relation(target, word, onset_size)
    if word != target and relation is not :unrelated {
      competitors.push(Competitor { word, relation })
    }
  }

  competitors
}

pub fn predict(trial: Trial, lexicon: Lexicon, settings: Settings) -> Prediction {
  Prediction { trial, competitors: competitors_of(trial.target, lexicon, settings.onset_size) }
}
