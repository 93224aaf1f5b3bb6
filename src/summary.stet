// A few plain lines about each trial, for the terminal and the report.
import printf
import ./lexicon { Lexicon }
import ./mending { Mending }
import ./network { step_ms }
import ./prediction { Prediction }
import ./spoilers { Spoiler }
import ./trials { Trial }
import ./window { Window, mean_looks }

// A line below a trial's headline. A warning names a word that spoils the trial.
pub data Detail { text: Text, is_warning: Bool = false }

pub data TrialLines { headline: Text, details: List<Detail> }

// `tally` says how many trials were mended, if spares were given.
pub data Summary { trials: List<TrialLines>, tally: Text? }

// `mendings` is none if no spares were given.
pub fn summarize(
  predictions: [Prediction],
  mendings: List<Mending>?,
  window: Window?,
  lexicon: Lexicon,
) -> Summary {
  var trials = List<TrialLines>()
  for at, prediction in predictions {
    var details = List<Detail>()
    if window is some(times) {
      details.push(Detail { text: looks_in(times, prediction, lexicon) })
    }

    details += warnings(prediction, lexicon).map(text => Detail { text, is_warning: true })
    if mendings is some(all) {
      details += advice(all[at], prediction.trial, lexicon).map(text => Detail { text })
    }

    trials.push(TrialLines { headline: headline(prediction, lexicon), details })
  }

  Summary { trials, tally: mendings.map(all => tally(all)) }
}

pub fn Summary.for_terminal(self) -> Text {
  var text = ""
  for trial in @trials {
    text.add("{printf.replace_control_chars(trial.headline)}\n")
    for detail in trial.details { text.add("  {printf.replace_control_chars(detail.text)}\n") }
  }

  if @tally is some(line) { text.add("{line}\n") }
  text
}

fn explain(spoiler: Spoiler, prediction: Prediction) -> Text {
  match spoiler.reason {
    :wrong_relation => {
      planned =
        prediction.trial.planned(spoiler.word) else panic("only a picture has a planned role")
      "planned as {planned.name}, but its sounds make it {prediction.relation_of(spoiler.word).name}"
    }
    :active_distractor => "planned as unrelated, but it sounds close enough to draw looks"
    :recognized_instead => "not a planned competitor, but it's recognized in the target's place"
    :blocks_recognition => "not pictured, but it keeps the target from being recognized"
  }
}

fn headline(prediction: Prediction, lexicon: Lexicon) -> Text {
  trial = prediction.trial
  outcome: Text = match prediction.outcome {
    :recognized(word, step) if word == trial.target => "recognized at {step * step_ms} ms"
    :recognized(word, step) => "mistaken for {lexicon.spelling(word)} at {step * step_ms} ms"
    :undecided => "undecided"
  }

  "Trial {trial.name}, {lexicon.spelling(trial.target)}: {outcome}"
}

fn looks_in(window: Window, prediction: Prediction, lexicon: Lexicon) -> Text {
  Prediction { looks, pictured, gaze, .. } = prediction
  percents = mean_looks(looks, pictured.map(curve => curve.activations), gaze, window)
    else return "looks {window} ms: the trial ends at {(looks.size - 1) * step_ms} ms"
  figures =
    List.filled_by(pictured.size, at => "{lexicon.spelling(pictured[at].word)} {percents[at]}%")
  "looks {window} ms: {figures.join(", ")}"
}

fn warnings(prediction: Prediction, lexicon: Lexicon) -> List<Text> {
  prediction.spoilers.map(
    spoiler => "spoiled by {lexicon.spelling(spoiler.word)}: {explain(spoiler, prediction)}"
  )
}

// Returns a line for each replacement, or one that says why the trial wasn't mended.
fn advice(mending: Mending, planned: Trial, lexicon: Lexicon) -> List<Text> {
  match mending {
    :not_needed => []
    :obstructed(word) => ["not mended: {lexicon.spelling(word)} spoils it even with no picture"]
    :no_spare(word) => ["not mended: no spare can replace {lexicon.spelling(word)}"]
    :mended(trial) => {
      var lines = List<Text>()
      for at, picture in planned.others {
        spare = trial.others[at].word
        if spare == picture.word { continue }
        lines.push("replace {lexicon.spelling(picture.word)} with {lexicon.spelling(spare)}")
      }

      lines
    }
  }
}

fn tally(mendings: [Mending]) -> Text {
  mended = mendings.count(mending => mending is :mended(_))
  spoiled = mendings.count(mending => mending is not :not_needed)
  "Mended {mended} of {spoiled} spoiled trials"
}
