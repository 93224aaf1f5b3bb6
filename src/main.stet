// The command. It reads the inputs, works out the results, and has them saved and printed.
import cli
import io
import parallel
import system
import ./failure { Failure, cannot_start, input_refused, write_failure }
import ./lexicon { Lexicon, WordId, read_frequencies }
import ./mending { mend }
import ./options { Options }
import ./prediction { predict }
import ./results { Results }
import ./saving { save_results }
import ./sheet { Refusal, Sheet }
import ./sounds { Inventory }
import ./spares { read_spares }
import ./summary { Summary, summarize }
import ./tables
import ./trials { Trial, read_trials, trial_columns }

data Inputs {
  lexicon: Lexicon,
  trials: List<Trial>,
  plan: Sheet,  // the table of trials, as it's written
  spares: List<WordId>?,
}

fn load<T: Owned>(path: Path, name: Str, parse: fn(Str) -> T fails Refusal) -> T {
  text = io.read_text(path) catch e {
    fail Failure { exit_code: cannot_start, message: e.unquoted() }
  }

  parse(text) catch refusal {
    place = if refusal.line is some(line) { "{name}, line {line}" } else { "{name}" }
    fail Failure { exit_code: input_refused, message: "{place}: {refusal.message}" }
  }
}

fn read_inputs(options: Options) -> Inputs {
  inventory = load(options.features.path(), options.features.text(), Inventory.read)
  frequencies = load(options.frequencies.path(), options.frequencies.text(), read_frequencies)
  lexicon = load(options.pronunciations.path(), options.pronunciations.text(), text => {
    Lexicon.read(text, inventory, frequencies, options.assume_first_stress)
  })

  // The text is parsed twice. The trials come from its cleaned cells, while mended.csv has to keep
  // the cells as they're written. The file is only read once, since it may be a pipe.
  (trials, plan) = load(options.trials.path(), options.trials.text(), text => {
    (read_trials(text, lexicon), Sheet.parse(text, trial_columns, verbatim: true))
  })

  spares: List<WordId>? = match options.spares {
    some(file) => load(file.path(), file.text(), text => read_spares(text, lexicon))
    none => none
  }

  Inputs { lexicon, trials, plan, spares }
}

fn results_for(take inputs: Inputs, options: Options) -> Results {
  Inputs { lexicon, trials, plan, spares } = take inputs
  settings = options.settings()
  predictions = parallel.map(trials, trial => predict(trial, lexicon, settings, spares else []))
  mendings = spares.map(_ => mend(predictions, lexicon))
  summary = summarize(predictions, mendings, options.window, lexicon)
  mended = mendings.map(all => tables.mended(plan, predictions, all, lexicon))
  Results { lexicon, predictions, summary, mended }
}

fn print_summary(summary: Summary) {
  io.write_stdout(summary.for_terminal()) catch e {
    if e.reason is :closed { return }  // The reader has seen enough, as with `| head`.
    fail write_failure("the results were saved, but the summary was lost", e)
  }
}

fn run(options: Options) {
  // Only the researcher can ask for stress to be guessed.
  claim before Lexicon.read(_, _, _, assumes) { assumes == options.assume_first_stress }

  results = results_for(read_inputs(options), options)
  save_results(options, results)
  print_summary(results.summary)
}

fn main() -> u8 {
  // Nothing on disk changes until every input that was given has been accepted.
  claim never uses files except [files.read, save_results]
  claim before save_results(_, _) {
    Inventory.read returned _
      and read_frequencies returned _
      and Lexicon.read returned _
      and read_trials returned _
      and any cli.read<Options> returned given { given.spares is none or read_spares returned _ }
  }

  options = cli.read<Options>("heard") catch e { return cli.report(e) }
  run(options) catch failure {
    return io.report(failure.exit_code, "heard: {system.unquoted_line(failure.message)}")
  }

  0
}
