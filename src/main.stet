// The command. It's the only module that reads or writes files.
import cli
import io
import parallel
import system
import ./fit { Level, MismatchWeight }
import ./lexicon { Lexicon, WordId, read_frequencies }
import ./looks { Focus, Gaze }
import ./mending { mend }
import ./network { Ms, Parameters, step_ms }
import ./prediction { Prediction, Settings, predict }
import ./pronunciation { OnsetSize }
import ./recognition { Criterion, Lead }
import ./results { Output, Results, mended_name }
import ./sheet { Refusal, Sheet }
import ./sounds { Inventory }
import ./spares { read_spares }
import ./summary { Summary, summarize }
import ./tables
import ./trials { read_trials, trial_columns }
import ./window { Window }

// Predicts how words compete while one is heard, in trials with four pictures.
data Options {
  features: cli.File,             // table of sound, vowel and any features
  pronunciations: cli.File,       // table of word and sounds
  frequencies: cli.File,          // table of word and frequency
  trials: cli.File,               // table of trial, target, picture2, role2, and so on to role4
  spares: cli.File?,              // table of word, for pictures that can replace spoiling ones
  out: cli.File,                  // folder for the results
  window: Window?,                // times in ms, such as 300-700, to print the mean looks for
  assume_first_stress: Bool,      // stress a word that has no stress mark on its first vowel
  lead: Lead = 0.2,               // how far a word must be ahead of all others to be recognized
  hold_ms: Ms = 100,              // how long it must stay that far ahead
  onset_sounds: OnsetSize = 2,    // sounds that make a shared beginning
  tolerance: Level = 0.05,        // activation above which an unplanned word counts as competing
  rivals: Size = 3,               // unpictured words whose curves are reported
  focus: Focus = 7,               // how strongly looks favor the more active pictures
  look_delay_ms: Ms = 200,        // how long the eyes take to follow
  sound_ms: SoundMs = 80,         // how long each sound lasts
  silence_ms: Ms = 1000,          // how long a trial goes on after its word
  excitation: Level = 0.05,       // how fast a fitting word rises
  inhibition: Level = 0.15,       // how much overlapping words suppress one another
  decay: Level = 0.04,            // how fast activation fades
  mismatch: MismatchWeight = 3,   // how much a wrong sound weakens a word
  frequency_weight: Level = 0.3,  // extra input for the most frequent word
}

type SoundMs = Int
  where 10 <= it <= 1000 and it % step_ms == 0, "has to be a multiple of 10, from 10 to 1000"

Options is cli.Cli { out as "--out FOLDER", window as "--window FROM-TO" }

fn Options.settings(self) -> Settings {
  Settings {
    onset_size: @onset_sounds,
    rival_count: @rivals,
    criterion: Criterion { lead: @lead, hold_steps: @hold_ms / step_ms },
    tolerance: @tolerance,
    gaze: Gaze { focus: @focus, delay_steps: @look_delay_ms / step_ms },
    network: Parameters {
      sound_steps: @sound_ms / step_ms,
      silent_steps: @silence_ms / step_ms,
      excitation: @excitation,
      inhibition: @inhibition,
      decay: @decay,
      mismatch: @mismatch,
      frequency_weight: @frequency_weight,
    },
  }
}

data Failure { exit_code: u8, message: Text }

const input_refused: u8 = 1
const cannot_start: u8 = 2
const output_lost: u8 = 3

fn write_failure(consequence: Str, cause: io.Error) -> Failure {
  Failure { exit_code: output_lost, message: "{consequence}: {cause.unquoted()}" }
}

fn load<T: Owned>(path: Path, name: Str, parse: fn(Str) -> T fails Refusal) -> T {
  text = io.read_text(path) catch e {
    fail Failure { exit_code: cannot_start, message: e.unquoted() }
  }

  parse(text) catch refusal {
    place = if refusal.line is some(line) { "{name}, line {line}" } else { "{name}" }
    fail Failure { exit_code: input_refused, message: "{place}: {refusal.message}" }
  }
}

fn path_in(folder: Path, name: Str) -> Path { "{folder}/{name}" }

fn refuse_to_overwrite(input: Path, names: [Text], folder: Path) {
  claim if succeeds {
    every name in names { io.is_same_file(input, path_in(folder, name)) returned false }
  }

  for name in names {
    if io.is_same_file(input, path_in(folder, name)) {
      message = "the result {name} would overwrite an input, so choose another --out"
      fail Failure { exit_code: cannot_start, message }
    }
  }
}

// Returns false if the path has a file that's neither empty nor begins with this line.
fn may_replace(path: Path, first_line: Str) -> Bool {
  // Reading a pipe would wait for its writer, and `io.save` refuses anything but a file.
  found = io.stat(path) else return true
  if found.kind is not :file { return true }

  var start = List<u8>()
  io.open(path).read_with(max_bytes: first_line.size + "\r\n".size, f: chunk => start.extend(chunk))
  start.is_empty() or start.utf8_lossy().lines()[0] == first_line
}

// mended.csv has the researcher's own headings, so it can't be told from a file of theirs.
fn refuse_to_replace_other_files(folder: Path) {
  claim if succeeds {
    every output: Output {
      may_replace(path_in(folder, output.file_name), output.first_line) returned true
    }
  }

  for output in Output.all {
    path = path_in(folder, output.file_name)
    is_replaceable = may_replace(path, output.first_line) catch e {
      fail Failure { exit_code: cannot_start, message: e.unquoted() }
    }

    if not is_replaceable {
      message = "{path.display()} isn't an earlier result, so move it or choose another --out"
      fail Failure { exit_code: cannot_start, message }
    }
  }
}

fn save_results(options: Options, results: Results) {
  // A file is only saved where none of the inputs was found.
  claim before io.save(path, _, _) {
    io.is_same_file(options.features.path(), path) returned false
      and io.is_same_file(options.pronunciations.path(), path) returned false
      and io.is_same_file(options.frequencies.path(), path) returned false
      and io.is_same_file(options.trials.path(), path) returned false
      and if options.spares is some(file) { io.is_same_file(file.path(), path) returned false }
  }

  // Apart from mended.csv, it's also only saved where `may_replace` allowed that result.
  claim before io.save(path, _, _) {
    path == path_in(options.out.path(), mended_name) or any output: Output {
      path == path_in(options.out.path(), output.file_name)
        and may_replace(path, output.first_line) returned true
    }
  }

  claim never uses files except [files.read, io.make_folders, io.lock, io.save]

  folder = options.out.path()
  names = results.file_names()
  _lock = {
    io.make_folders(folder)

    // Two runs that share a folder take turns, so that it doesn't end up with some files from each.
    lock = io.lock("{folder}/")
    refuse_to_overwrite(options.features.path(), names, folder)
    refuse_to_overwrite(options.pronunciations.path(), names, folder)
    refuse_to_overwrite(options.frequencies.path(), names, folder)
    refuse_to_overwrite(options.trials.path(), names, folder)
    if options.spares is some(file) { refuse_to_overwrite(file.path(), names, folder) }
    refuse_to_replace_other_files(folder)
    lock
  } catch io.Error(e) {
    fail write_failure("no results were written", e)
  }

  {
    for output in Output.all {
      io.save(path_in(folder, output.file_name), results.contents(output))
    }

    if results.mended is some(contents) { io.save(path_in(folder, mended_name), contents) }
  } catch e {
    fail write_failure("the results may be incomplete", e)
  }
}

fn print_summary(summary: Summary) {
  io.write_stdout(summary.for_terminal()) catch e {
    if e.reason is :closed { return }  // The reader has seen enough, as with `| head`.
    fail write_failure("the results were saved, but the summary was lost", e)
  }
}

fn run(options: Options) {
  // Only the researcher can ask for stress to be guessed.
  claim before Lexicon.read(_, _, _, assumes) { assumes == options.assume_first_stress }

  // Spares that are refused change no earlier results.
  claim before save_results(_, _) { options.spares is none or read_spares returned _ }

  inventory = load(options.features.path(), options.features.text(), Inventory.read)
  frequencies = load(options.frequencies.path(), options.frequencies.text(), read_frequencies)
  lexicon = load(options.pronunciations.path(), options.pronunciations.text(), text => {
    Lexicon.read(text, inventory, frequencies, options.assume_first_stress)
  })

  (trials, plan) = load(options.trials.path(), options.trials.text(), text => {
    (read_trials(text, lexicon), Sheet.parse(text, trial_columns, verbatim: true))
  })

  spares: List<WordId> = match options.spares {
    some(file) => load(file.path(), file.text(), text => read_spares(text, lexicon))
    none => []
  }

  settings = options.settings()
  predictions = parallel.map(trials, trial => predict(trial, lexicon, settings, spares))
  mendings = options.spares.map(_ => mend(predictions, lexicon))
  summary = summarize(predictions, mendings, options.window, lexicon)
  mended = mendings.map(all => tables.mended(plan, predictions, all, lexicon))
  results = Results { lexicon, predictions, summary, mended }
  save_results(options, results)
  print_summary(results.summary)
}

fn main() -> u8 {
  // Nothing on disk changes until the four required inputs have been accepted. `run` has the
  // claim for the spares.
  claim never uses files except [files.read, save_results]
  claim before save_results(_, _) {
    Inventory.read returned _
      and read_frequencies returned _
      and Lexicon.read returned _
      and read_trials returned _
  }

  options = cli.read<Options>("heard") catch e { return cli.report(e) }
  run(options) catch failure {
    return io.report(failure.exit_code, "heard: {system.unquoted_line(failure.message)}")
  }

  0
}
