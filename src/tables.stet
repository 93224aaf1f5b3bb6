// The result tables. Each has one observation to a row, as statistics programs expect.
import csv
import ./lexicon { Lexicon }
import ./prediction { Prediction }

fn table_with(columns: [Text]) -> csv.Writer {
  var writer = csv.Writer.for_programs(',', line_ending: :lf)
  writer.write_row(columns)
  writer
}

fn yes_or_no(is_so: Bool) -> Text {
  if is_so { "yes" } else { "no" }
}

pub fn competitors(predictions: [Prediction], lexicon: Lexicon) -> Text {
  var out = table_with(["trial", "word", "relation", "pictured"])
  for prediction in predictions {
    pictured = prediction.trial.pictured()
    for competitor in prediction.competitors {
      out.write_row([
        prediction.trial.name,
        lexicon.spelling(competitor.word),
        competitor.relation.name,
        yes_or_no(pictured.has(competitor.word)),
      ])
    }
  }

  out.take_text()
}
