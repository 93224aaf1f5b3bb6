// What the command prints: a few plain lines about each trial.
import ./lexicon { Lexicon }
import ./network { step_ms }
import ./prediction { Prediction }

pub fn describe(prediction: Prediction, lexicon: Lexicon) -> List<Text> {
  trial = prediction.trial
  outcome: Text = match prediction.outcome {
    :recognized(word, step) if word == trial.target => "recognized at {step * step_ms} ms"
    :recognized(word, step) => "mistaken for {lexicon.spelling(word)} at {step * step_ms} ms"
    :undecided => "undecided"
  }

  ["Trial {trial.name}, {lexicon.spelling(trial.target)}: {outcome}"]
}
