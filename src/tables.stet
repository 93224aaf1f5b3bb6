// The result tables. Each has one observation to a row, as statistics programs expect.
import csv
import ./lexicon { Lexicon }
import ./mending { Mending }
import ./network { step_ms }
import ./prediction { Prediction }
import ./sheet { Sheet }

pub const competitors_header = "trial,word,relation,pictured"
pub const activations_header = "trial,word,role,time_ms,activation"
pub const recognition_header = "trial,target,word_end_ms,outcome,recognized,time_ms,spoiled"
pub const looks_header = "trial,word,role,time_ms,share"
pub const spoilers_header = "trial,word,role,relation,reason"

fn table_with(header: Str) -> csv.Writer {
  var writer = csv.Writer.for_programs(',', line_ending: :lf)
  writer.write_row(header.split(',').map(name => Text(name)))
  writer
}

fn yes_or_no(is_so: Bool) -> Text {
  if is_so { "yes" } else { "no" }
}

pub fn competitors(predictions: [Prediction], lexicon: Lexicon) -> Text {
  var out = table_with(competitors_header)
  for prediction in predictions {
    pictured = prediction.trial.pictured()
    for competitor in prediction.competitors {
      out.write_row([
        prediction.trial.name,
        lexicon.spelling(competitor.word),
        competitor.relation.name,
        yes_or_no(pictured.has(competitor.word)),
      ])
    }
  }

  out.take_text()
}

pub fn activations(predictions: [Prediction], lexicon: Lexicon) -> Text {
  var out = table_with(activations_header)
  for prediction in predictions {
    roles = prediction.trial.roles() + prediction.rivals.map(_ => Text("unpictured"))
    for at, curve in prediction.pictured + prediction.rivals {
      word = lexicon.spelling(curve.word)
      for step, activation in curve.activations {
        out.write_row([prediction.trial.name, word, roles[at], "{step * step_ms}", "{activation}"])
      }
    }
  }

  out.take_text()
}

pub fn recognition(predictions: [Prediction], lexicon: Lexicon) -> Text {
  var out = table_with(recognition_header)
  for prediction in predictions {
    trial = prediction.trial
    outcome: List<Text> = match prediction.outcome {
      :recognized(word, step) => [
        if word == trial.target { "target" } else { "other_word" },
        lexicon.spelling(word),
        "{step * step_ms}",
      ]
      :undecided => ["undecided", "", ""]
    }

    about: List<Text> = [
      trial.name,
      lexicon.spelling(trial.target),
      "{prediction.word_steps * step_ms}",
    ]
    out.write_row(about + outcome + [yes_or_no(not prediction.spoilers.is_empty())])
  }

  out.take_text()
}

pub fn looks(predictions: [Prediction], lexicon: Lexicon) -> Text {
  var out = table_with(looks_header)
  for prediction in predictions {
    for at, role in prediction.trial.roles() {
      word = lexicon.spelling(prediction.pictured[at].word)
      for step, shares in prediction.looks {
        out.write_row([prediction.trial.name, word, role, "{step * step_ms}", "{shares[at]}"])
      }
    }
  }

  out.take_text()
}

pub fn spoilers(predictions: [Prediction], lexicon: Lexicon) -> Text {
  var out = table_with(spoilers_header)
  for prediction in predictions {
    for spoiler in prediction.spoilers {
      out.write_row([
        prediction.trial.name,
        lexicon.spelling(spoiler.word),
        prediction.trial.planned(spoiler.word)?.name else "unpictured",
        prediction.relation_of(spoiler.word).name,
        spoiler.reason.name,
      ])
    }
  }

  out.take_text()
}

// Returns the researcher's own table of trials, `plan`, with the replacements put in.
pub fn mended(
  plan: Sheet,
  predictions: [Prediction],
  mendings: [Mending],
  lexicon: Lexicon,
) -> Text {
  var sheet = copy plan
  for row, mending in mendings {
    :mended(trial) = mending else continue
    for at, picture in trial.others {
      if picture == predictions[row].trial.others[at] { continue }
      sheet.set(row, "picture{at + 2}", lexicon.spelling(picture.word))
    }
  }

  sheet.comma_separated()
}
