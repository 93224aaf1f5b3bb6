// The files that a run writes, and what goes in each.
import ./lexicon { Lexicon }
import ./prediction { Prediction }
import ./report
import ./summary { Summary }
import ./tables

// Every run has these results. Each always begins with the same line, by which it's known later.
pub table Output | file_name: Str    | first_line: Str {
  competitors    | "competitors.csv" | tables.competitors_header
  activations    | "activations.csv" | tables.activations_header
  recognition    | "recognition.csv" | tables.recognition_header
  looks          | "looks.csv"       | tables.looks_header
  spoilers       | "spoilers.csv"    | tables.spoilers_header
  report         | "report.html"     | report.first_line
}

// Only a run with spares has this result. It begins with the researcher's own headings.
pub const mended_name = "mended.csv"

pub data Results {
  lexicon: Lexicon,
  predictions: List<Prediction>,
  summary: Summary,
  mended: Text?,  // the contents of mended.csv, if spares were given
}

pub fn Results.file_names(self) -> List<Text> {
  var names = Output.all.map(output => Text(output.file_name))
  if @mended is not none { names.push(mended_name) }
  names
}

// These can be large, so each is only written out when it's about to be saved.
pub fn Results.contents(self, output: Output) -> Text {
  match output {
    :competitors => tables.competitors(@predictions, @lexicon)
    :activations => tables.activations(@predictions, @lexicon)
    :recognition => tables.recognition(@predictions, @lexicon)
    :looks => tables.looks(@predictions, @lexicon)
    :spoilers => tables.spoilers(@predictions, @lexicon)
    :report => report.page(@predictions, @summary, @lexicon)
  }
}
