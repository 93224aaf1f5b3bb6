// The tests in end_to_end/ run the real main on a simulated machine, with the demo's files. This
// file has the helpers that they share.
import server/scenarios { CommandResult, read_file, run_command, write_file }
import ./helpers {
  demo_features, demo_frequencies, demo_pronunciations, demo_spares, demo_trials, trials_header,
}
import ./results { Output }

pub const lists = "--features sounds.csv --pronunciations words.csv --frequencies counts.csv"
pub const usual = "{lists} --trials trials.csv --out results"
pub const with_spares = "{usual} --spares spares.csv"

pub fn with_demo(scene: fn()) {
  scenarios.run(
    main,
    autostart: false,
    files: [
      ("sounds.csv", demo_features),
      ("words.csv", demo_pronunciations),
      ("counts.csv", demo_frequencies),
      ("trials.csv", demo_trials),
      ("spares.csv", demo_spares),
      ("one.csv", "{trials_header}\nk,klok,sok,rhyme,muur,unrelated,vaas,unrelated\n"),
    ],
    scene,
  )
}

pub fn result_file(name: Str) -> Text {
  read_file("results/{name}") else panic("{name} was written")
}

pub const usual_results: List<Text> = [
  "competitors.csv",
  "activations.csv",
  "recognition.csv",
  "looks.csv",
  "spoilers.csv",
  "report.html",
]

pub const results_with_spares: List<Text> = usual_results + [Text("mended.csv")]

// Returns the contents of each result that's in the folder, by its name.
pub fn saved_results() -> Map<Text, Text> {
  Map.of_pairs(results_with_spares.filter_map(name => (name, try read_file("results/{name}"))))
}

// Runs these rows as the trials, and returns the lines that are printed.
pub fn run_trials(rows: [Text], options: Str = "") -> List<Text> {
  write_file("trials.csv", "{trials_header}\n{rows.join("\n")}\n")
  ended = run_command("{usual} {options}")
  expect ended.exit_code == 0
  ended.stdout.lines().map(line => Text(line))
}

// Returns the rows of the demo's trials that have these numbers.
pub fn demo_rows(numbers: [Int]) -> List<Text> {
  numbers.map(row => Text(demo_trials.lines()[row]))
}

// What's printed about one of the demo's trials. `looks` is for `--window 300-700`, and `advice`
// is for the demo's spares.
pub data DemoLines {
  headline: Text,
  looks: Text,
  warnings: List<Text> = [],
  advice: List<Text> = [],
}

pub const demo_lines: List<DemoLines> = [
  DemoLines {
    headline: "Trial 1, kabel: recognized at 430 ms",
    looks: "  looks 300-700 ms: kabel 65%, kamer 26%, sabel 5%, vis 4%",
  },
  DemoLines {
    headline: "Trial 2, hamster: recognized at 450 ms",
    looks: "  looks 300-700 ms: hamster 65%, ham 27%, fiets 4%, leeuw 4%",
  },
  DemoLines {
    headline: "Trial 3, klok: recognized at 480 ms",
    looks: "  looks 300-700 ms: klok 84%, sok 6%, muur 5%, vaas 5%",
  },
  DemoLines {
    headline: "Trial 4, konijn: recognized at 510 ms",
    looks: "  looks 300-700 ms: konijn 57%, koning 37%, trein 3%, appel 3%",
    warnings: ["  spoiled by trein: planned as unrelated, but its sounds make it rhyme"],
    advice: ["  replace trein with zon"],
  },
  DemoLines {
    headline: "Trial 5, boom: recognized at 390 ms",
    looks: "  looks 300-700 ms: boom 69%, boot 19%, bed 9%, jas 3%",
    warnings: ["  spoiled by bed: planned as unrelated, but it sounds close enough to draw looks"],
    advice: ["  replace bed with huis"],
  },
  DemoLines {
    headline: "Trial 6, hart: undecided",
    looks: "  looks 300-700 ms: hart 62%, harp 30%, deur 4%, fiets 4%",
    warnings: ["  spoiled by hard: not pictured, but it keeps the target from being recognized"],
    advice: ["  not mended: hard spoils it even with no picture"],
  },
]

pub const demo_tally = "Mended 2 of 3 spoiled trials"

// Takes the trial's number, which starts at 1.
pub fn demo_trial(trial: Int) -> DemoLines { demo_lines[trial - 1] }

// How a run of all of the demo's trials ends.
pub fn demo_run(has_window: Bool = false, has_spares: Bool = false) -> CommandResult {
  var lines = List<Text>()
  for trial in demo_lines {
    lines.push(trial.headline)
    if has_window { lines.push(trial.looks) }
    lines += trial.warnings
    if has_spares { lines += trial.advice }
  }

  if has_spares { lines.push(demo_tally) }
  CommandResult { exit_code: 0, stdout: "{lines.join("\n")}\n" }
}

// Runs the command once as it is, and then again with a faulty file. The second run has another
// decay, so that it would show if it saved anything.
pub fn expect_refusal_to_keep_results(command: Str, file: Str, faulty: Str, message: Str) {
  expect run_command(command).exit_code == 0
  before = saved_results()

  write_file(file, faulty)
  expect run_command("{command} --decay 0.5")
    == CommandResult { exit_code: 1, stderr: "heard: {file}, {message}\n" }
  expect saved_results() == before
}

// Returns a result table's lines, without its header.
pub fn lines_of(name: Str) -> List<Text> { result_file(name).lines()[1..].map(line => Text(line)) }

pub fn rows_of(name: Str) -> List<List<Text>> {
  lines_of(name).map(line => line.split(',').map(cell => Text(cell)))
}

pub fn number(cell: Str) -> Int { cell.to_int() else panic("{cell} is a number") }

pub fn fraction(cell: Str) -> F64 { cell.to_float() else panic("{cell} is a number") }

pub const needs_mark = "has several vowels and no stress mark, "
  + "so mark the stress with ˈ or ', or give --assume-first-stress"

// Runs `trials` on a word list whose rows are like "kat,k ɑ t,50".
pub fn run_words(rows: Str, trials: Str, options: Str = "") -> CommandResult {
  words = "word,sounds,frequency\n{rows}\n"
  write_file("words.csv", words)
  write_file("counts.csv", words)
  write_file("trials.csv", "{trials_header}\n{trials}\n")
  run_command("{usual} {options}")
}

pub const bedrijf_words = "bedrijf,b ə ˈd r ɛi f,50\nvijf,v ɛi f,50\nsok,s ɔ k,10\nmuur,m y r,10"
pub const bedrijf_trial = "1,bedrijf,vijf,unrelated,sok,unrelated,muur,unrelated"

pub const bedrijf_spoiled = "Trial 1, bedrijf: recognized at 180 ms\n"
  + "  spoiled by vijf: planned as unrelated, but its sounds make it rhyme\n"

pub fn overwrites_input(name: Str) -> CommandResult {
  stderr = "heard: the result {name} would overwrite an input, so choose another --out\n"
  CommandResult { exit_code: 2, stderr }
}

test "these tests know of every result" {
  expect Output.all.map(output => Text(output.file_name)) == usual_results
}
