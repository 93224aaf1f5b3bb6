// A few plain lines about each trial, for the terminal and the report.
import ./lexicon { Lexicon }
import ./network { step_ms }
import ./prediction { Prediction }
import ./spoilers { Spoiler }

fn explain(spoiler: Spoiler, prediction: Prediction) -> Text {
  match spoiler.reason {
    :wrong_relation => {
      planned =
        prediction.trial.planned(spoiler.word) else panic("only a picture has a planned role")
      "planned as {planned.name}, but its sounds make it {prediction.relation_of(spoiler.word).name}"
    }
    :active_distractor => "planned as unrelated, but it sounds close enough to draw looks"
    :recognized_instead => "not a planned competitor, but it's recognized in the target's place"
    :blocks_recognition => "not pictured, but it keeps the target from being recognized"
  }
}

pub fn headline(prediction: Prediction, lexicon: Lexicon) -> Text {
  trial = prediction.trial
  outcome: Text = match prediction.outcome {
    :recognized(word, step) if word == trial.target => "recognized at {step * step_ms} ms"
    :recognized(word, step) => "mistaken for {lexicon.spelling(word)} at {step * step_ms} ms"
    :undecided => "undecided"
  }

  "Trial {trial.name}, {lexicon.spelling(trial.target)}: {outcome}"
}

pub fn warnings(prediction: Prediction, lexicon: Lexicon) -> List<Text> {
  prediction.spoilers.map(
    spoiler => "spoiled by {lexicon.spelling(spoiler.word)}: {explain(spoiler, prediction)}"
  )
}
