// These tests run the real main on a simulated machine, with the demo's files.
import file_details
import system { FakeEnv }
import server/scenarios {
  CommandResult, check_concurrent, main_host, read_file, read_file_bytes, run_command, write_file,
}
import ./helpers {
  demo_features, demo_frequencies, demo_lexicon, demo_pronunciations, demo_spares, demo_trials,
  trials_header,
}
import ./model {
  Entries, Entry, entry_rows, model_frames, model_percents, model_reasons, model_relation,
  model_winner, phone_features,
}
import ./pronunciation { Relation }

const lists = "--features sounds.csv --pronunciations words.csv --frequencies counts.csv"
const usual = "{lists} --trials trials.csv --out results"
const with_spares = "{usual} --spares spares.csv"

fn with_demo(scene: fn()) {
  scenarios.run(
    main,
    autostart: false,
    files: [
      ("sounds.csv", demo_features),
      ("words.csv", demo_pronunciations),
      ("counts.csv", demo_frequencies),
      ("trials.csv", demo_trials),
      ("spares.csv", demo_spares),
      ("one.csv", "{trials_header}\nk,klok,sok,rhyme,muur,unrelated,vaas,unrelated\n"),
    ],
    scene,
  )
}

fn result_file(name: Str) -> Text { read_file("results/{name}") else panic("{name} was written") }

const usual_results: List<Text> = [
  "competitors.csv",
  "activations.csv",
  "recognition.csv",
  "looks.csv",
  "spoilers.csv",
  "report.html",
]

const results_with_spares: List<Text> = usual_results + [Text("mended.csv")]

test "these tests know of every result" {
  expect Output.all.map(output => Text(output.file_name)) == results_with_spares
}

// Returns the contents of each result that's in the folder, by its name.
fn saved_results() -> Map<Text, Text> {
  Map.of_pairs(results_with_spares.filter_map(name => (name, try read_file("results/{name}"))))
}

// Runs these rows as the trials, and returns the lines that are printed.
fn run_trials(rows: [Text], options: Str = "") -> List<Text> {
  write_file("trials.csv", "{trials_header}\n{rows.join("\n")}\n")
  ended = run_command("{usual} {options}")
  expect ended.exit_code == 0
  ended.stdout.lines().map(line => Text(line))
}

// Returns the rows of the demo's trials that have these numbers.
fn demo_rows(numbers: [Int]) -> List<Text> { numbers.map(row => Text(demo_trials.lines()[row])) }

// What's printed about one of the demo's trials. `looks` is for `--window 300-700`, and `advice`
// is for the demo's spares.
data DemoLines { headline: Text, looks: Text, warnings: List<Text> = [], advice: List<Text> = [] }

const demo_lines: List<DemoLines> = [
  DemoLines {
    headline: "Trial 1, kabel: recognized at 430 ms",
    looks: "  looks 300-700 ms: kabel 65%, kamer 26%, sabel 5%, vis 4%",
  },
  DemoLines {
    headline: "Trial 2, hamster: recognized at 450 ms",
    looks: "  looks 300-700 ms: hamster 65%, ham 27%, fiets 4%, leeuw 4%",
  },
  DemoLines {
    headline: "Trial 3, klok: recognized at 480 ms",
    looks: "  looks 300-700 ms: klok 84%, sok 6%, muur 5%, vaas 5%",
  },
  DemoLines {
    headline: "Trial 4, konijn: recognized at 510 ms",
    looks: "  looks 300-700 ms: konijn 57%, koning 37%, trein 3%, appel 3%",
    warnings: ["  spoiled by trein: planned as unrelated, but its sounds make it rhyme"],
    advice: ["  replace trein with zon"],
  },
  DemoLines {
    headline: "Trial 5, boom: recognized at 390 ms",
    looks: "  looks 300-700 ms: boom 69%, boot 19%, bed 9%, jas 3%",
    warnings: ["  spoiled by bed: planned as unrelated, but it sounds close enough to draw looks"],
    advice: ["  replace bed with huis"],
  },
  DemoLines {
    headline: "Trial 6, hart: undecided",
    looks: "  looks 300-700 ms: hart 62%, harp 30%, deur 4%, fiets 4%",
    warnings: ["  spoiled by hard: not pictured, but it keeps the target from being recognized"],
    advice: ["  not mended: hard spoils it even with no picture"],
  },
]

const demo_tally = "Mended 2 of 3 spoiled trials"

// Takes the trial's number, which starts at 1.
fn demo_trial(trial: Int) -> DemoLines { demo_lines[trial - 1] }

// How a run of all of the demo's trials ends.
fn demo_run(has_window: Bool = false, has_spares: Bool = false) -> CommandResult {
  var lines = List<Text>()
  for trial in demo_lines {
    lines.push(trial.headline)
    if has_window { lines.push(trial.looks) }
    lines += trial.warnings
    if has_spares { lines += trial.advice }
  }

  if has_spares { lines.push(demo_tally) }
  CommandResult { exit_code: 0, stdout: "{lines.join("\n")}\n" }
}

// Runs the command once as it is, and then again with a faulty file. The second run has another
// decay, so that it would show if it saved anything.
fn expect_refusal_to_keep_results(command: Str, file: Str, faulty: Str, message: Str) {
  expect run_command(command).exit_code == 0
  before = saved_results()

  write_file(file, faulty)
  expect run_command("{command} --decay 0.5")
    == CommandResult { exit_code: 1, stderr: "heard: {file}, {message}\n" }
  expect saved_results() == before
}

// Returns a result table's lines, without its header.
fn lines_of(name: Str) -> List<Text> { result_file(name).lines()[1..].map(line => Text(line)) }

fn rows_of(name: Str) -> List<List<Text>> {
  lines_of(name).map(line => line.split(',').map(cell => Text(cell)))
}

fn number(cell: Str) -> Int { cell.to_int() else panic("{cell} is a number") }

fn fraction(cell: Str) -> F64 { cell.to_float() else panic("{cell} is a number") }

test "a target's competitors are listed, whether or not they're pictured" with scenarios {
  with_demo(() => {
    expect run_command("{lists} --trials one.csv --out results").exit_code == 0
    expect result_file("competitors.csv").lines() == [
      "trial,word,relation,pictured",
      "k,klepel,onset,no",
      "k,stok,rhyme,no",
      "k,sok,rhyme,yes",
      "k,klomp,onset,no",
    ]

    expect run_command("{lists} --trials one.csv --out results --onset-sounds 3").exit_code == 0
    expect not result_file("competitors.csv").contains("klepel")
  })
}

// At 10 ms half of the first sound has arrived, so the input is 0.5 * 0.5 and the activation is
// 0.25 / (1 + 0.25 + 0.25).
test "the four pictures and the strongest other words each have a curve" with scenarios {
  with_demo(() => {
    timing = "--sound-ms 20 --silence-ms 100 --rivals 2"
    rates = "--excitation 0.5 --decay 0.25 --frequency-weight 0"
    expect run_command("{lists} --trials one.csv --out results {timing} {rates}").exit_code == 0
    rows = result_file("activations.csv").lines().map(row => Text(row))
    expect rows[..3] == [
      "trial,word,role,time_ms,activation",
      "k,klok,target,0,0.000000",
      "k,klok,target,10,0.166666",
    ]
    expect rows.size == 1 + 6 * 19
    expect rows.filter(row => row.contains(",180,")).map(row => Text(row.cut_text(",180,").0)) == [
      "k,klok,target",
      "k,sok,rhyme",
      "k,muur,unrelated",
      "k,vaas,unrelated",
      "k,klomp,unpictured",
      "k,klepel,unpictured",
    ]
  })
}

test "a trial ends with its target, another word or no decision" with scenarios {
  with_demo(() => {
    expect run_command(usual).stdout.lines().has(demo_trial(1).headline)
    rows = result_file("recognition.csv")
    expect rows.starts_with("trial,target,word_end_ms,outcome,recognized,time_ms,spoiled\n")
    expect rows.lines().has("1,kabel,400,target,kabel,430,no")
    expect rows.lines().has("6,hart,320,undecided,,,yes")

    hasty = run_command("{usual} --lead 0.01 --hold-ms 20")
    expect hasty.stdout.lines().has("Trial 1, kabel: mistaken for kamer at 120 ms")
    expect result_file("recognition.csv").lines().has("1,kabel,400,other_word,kamer,120,no")
  })
}

// This checks the recognition time against the curves that the researcher is given.
test "the reported curves show the lead being held for just the required time" with scenarios {
  hold_ms = each(0, 100, 250)
  with_demo(() => {
    options = "--lead 0.15 --hold-ms {hold_ms} --rivals 100"
    expect run_command("{lists} --trials one.csv --out results {options}").exit_code == 0
    var target = Map<Int, Int>(), best_other = Map<Int, Int>()
    for row in rows_of("activations.csv") {
      edit highest = if row[2] == "target" { target } else { best_other }
      highest[number(row[3])] =
        max(highest.get(number(row[3])) else 0, number(row[4].replace(".", "")))
    }

    time = number(rows_of("recognition.csv")[0][5])
    for ms in 0..=time by 10 {
      expect (target[ms] - best_other[ms] >= 150_000) == (ms >= time - hold_ms)
    }
  })
}

test "the looks follow the reported activations, after the delay" with scenarios {
  with_demo(() => {
    options = "--focus 5 --look-delay-ms 150 --rivals 0"
    expect run_command("{lists} --trials one.csv --out results {options}").exit_code == 0
    looks = rows_of("looks.csv")
    expect looks.filter(row => number(row[3]) <= 150).all(row => row[4] == "0.2500")

    active = rows_of("activations.csv").filter(row => row[3] == "400")
    strengths = active.map(row => (5.0 * fraction(row[4])).exp())
    later = looks.filter(row => row[3] == "550")
    expect later.size == 4
    for at, row in later {
      expect row[..3] == active[at][..3]
      expect (fraction(row[4]) - strengths[at] / strengths.sum()).abs() < 0.0001
    }
  })
}

test "the demo's last three trials are spoiled, each in its own way" with scenarios {
  with_demo(() => {
    expect run_command(usual) == demo_run()
    expect result_file("spoilers.csv").lines() == [
      "trial,word,role,relation,reason",
      "4,trein,unrelated,rhyme,wrong_relation",
      "5,bed,unrelated,unrelated,active_distractor",
      "6,hard,unpictured,homophone,blocks_recognition",
    ]

    expect not run_command("{usual} --tolerance 0.3").stdout.contains("spoiled by bed")
    expect run_command("{usual} --lead 0.01 --hold-ms 20").stdout.contains(
      "spoiled by hand: not a planned competitor, but it's recognized in the target's place"
    )
  })
}

// A word levels off below 0.62 with the default rates, and this trial lasts 1,320 ms.
test "no rival is blamed if the target couldn't meet the criterion by itself" with scenarios {
  option = each("--lead 0.7", "--hold-ms 2000")
  with_demo(() => {
    expect run_command("{lists} --trials one.csv --out results {option}").stdout
      == "Trial k, klok: undecided\n"
  })
}

test "the report charts each trial, and says what spoils it" with scenarios {
  with_demo(() => {
    expect run_command("{usual} --rivals 1").exit_code == 0
    page = result_file("report.html")
    expect page.count("<section>") == 6 and page.count("<polyline") == 6 * (5 + 4)
    expect page.contains("<h2>Trial 6, hart: undecided</h2><p class='spoiled'>spoiled by hard")

    // The activations start at 0, and the shares of looks at a quarter.
    expect page.count("points='40.0,250.0 ") == 6 * 5 and page.count("points='40.0,195.0 ") == 6 * 4
  })
}

test "an odd name does no harm to a table, the report or the terminal" with scenarios {
  with_demo(() => {
    write_file("trials.csv", demo_trials.replace("\n1,", "\n\"<b>,\u{1b}\","))
    expect not run_command(usual).stdout.contains("\u{1b}")
    expect result_file("recognition.csv").contains("\n\"<b>,\u{1b}\",kabel,")
    expect result_file("report.html").contains("Trial &lt;b&gt;,")
  })
}

test "with the defaults, each demo word is recognized, except for the homophones" with scenarios {
  words = demo_pronunciations.lines()[1..].map(line => Text(line.cut(',').0))
  rows = List.filled_by(words.size, at => {
    others = [1, 2, 3].map(later => "{words[(at + later) % words.size]},unrelated")
    "{at},{words[at]},{others.join(",")}"
  })

  with_demo(() => {
    write_file("trials.csv", "{trials_header}\n{rows.join("\n")}")
    expect run_command(usual).exit_code == 0
    missed = rows_of("recognition.csv").filter(row => row[4] != row[1])
    expect missed.map(row => "{row[1]} {row[3]}") == ["hart undecided", "hard undecided"]
  })
}

fn settings_for(options: Str) -> Settings {
  line = "{usual} {options}"
  with Env = FakeEnv { arguments: line.words().map(word => Text(word)) } {
    cli.given<Options>().settings()
  }
}

const defaults = Settings {
  onset_size: 2,
  network: Parameters {
    sound_steps: 8,
    silent_steps: 100,
    excitation: 0.05,
    inhibition: 0.15,
    decay: 0.04,
    mismatch: 3,
    frequency_weight: 0.3,
  },
  criterion: Criterion { lead: 0.2, hold_steps: 10 },
  gaze: Gaze { focus: 7, delay_steps: 20 },
  tolerance: 0.05,
  rival_count: 3,
}

fn defaults_but(change: fn(edit Settings)) -> Settings {
  var settings = defaults
  change(edit settings)
  settings
}

test "each option changes the setting that it names, and no other" {
  expect settings_for("") == defaults
  expect settings_for("--assume-first-stress") == defaults
  expect settings_for("--window 300-700") == defaults
  expect settings_for("--lead 0.7") == defaults_but(s => { s.criterion.lead = 0.7 })
  expect settings_for("--hold-ms 70") == defaults_but(s => { s.criterion.hold_steps = 7 })
  expect settings_for("--onset-sounds 7") == defaults_but(s => { s.onset_size = 7 })
  expect settings_for("--tolerance 0.7") == defaults_but(s => { s.tolerance = 0.7 })
  expect settings_for("--rivals 7") == defaults_but(s => { s.rival_count = 7 })
  expect settings_for("--focus 0.7") == defaults_but(s => { s.gaze.focus = 0.7 })
  expect settings_for("--look-delay-ms 70") == defaults_but(s => { s.gaze.delay_steps = 7 })
  expect settings_for("--sound-ms 70") == defaults_but(s => { s.network.sound_steps = 7 })
  expect settings_for("--silence-ms 70") == defaults_but(s => { s.network.silent_steps = 7 })
  expect settings_for("--excitation 0.7") == defaults_but(s => { s.network.excitation = 0.7 })
  expect settings_for("--inhibition 0.7") == defaults_but(s => { s.network.inhibition = 0.7 })
  expect settings_for("--decay 0.7") == defaults_but(s => { s.network.decay = 0.7 })
  expect settings_for("--mismatch 0.7") == defaults_but(s => { s.network.mismatch = 0.7 })
  expect settings_for("--frequency-weight 0.7")
    == defaults_but(s => { s.network.frequency_weight = 0.7 })
}

test "the ends of the settings' ranges all work" with scenarios {
  rates = each(
    "--excitation 0 --inhibition 0 --decay 0 --mismatch 0 --frequency-weight 0 --focus 0",
    "--excitation 1 --inhibition 0 --decay 0 --mismatch 0 --frequency-weight 1 --focus 100",
    "--excitation 1 --inhibition 1 --decay 1 --mismatch 100 --frequency-weight 1 --lead 1",
  )
  times = each(
    "--sound-ms 10 --silence-ms 0 --look-delay-ms 0 --hold-ms 10000",
    "--sound-ms 1000 --silence-ms 10000 --look-delay-ms 10000 --hold-ms 0",
  )
  with_demo(() => {
    expect run_command("{lists} --trials one.csv --out results {rates} {times}").exit_code == 0
  })
}

test "a setting that's out of range is refused" with scenarios {
  option = each(
    "--sound-ms 0",
    "--sound-ms 85",
    "--silence-ms -10",
    "--decay 1.1",
    "--lead 0",
    "--rivals -1",
  )
  with_demo(() => { expect run_command("{usual} {option}").exit_code == 2 })
}

test "an unknown sound is refused, and the earlier results stay" with scenarios {
  words = demo_pronunciations.replace("ɣ l ɑ s", "g l ɑ s")
  message = "line 71: unknown sound \"g\" in \"glas\""
  with_demo(() => expect_refusal_to_keep_results(usual, "words.csv", words, message))
}

const needs_mark = "has several vowels and no stress mark, "
  + "so mark the stress with ˈ or ', or give --assume-first-stress"

test "a list with no stress marks is refused, and the earlier results stay" with scenarios {
  words = demo_pronunciations.replace("ˈ", "")
  message = "line 2: \"kabel\" {needs_mark}"
  with_demo(() => expect_refusal_to_keep_results(usual, "words.csv", words, message))
}

test "assuming first stress gives what marking it would, and keeps other marks" with scenarios {
  with_demo(() => {
    marked = run_command(usual)
    before = saved_results()

    write_file("words.csv", demo_pronunciations.replace(",ˈ", ","))
    expect run_command("{usual} --assume-first-stress") == marked
    expect saved_results() == before
  })
}

// Runs `trials` on a word list whose rows are like "kat,k ɑ t,50".
fn run_words(rows: Str, trials: Str, options: Str = "") -> CommandResult {
  words = "word,sounds,frequency\n{rows}\n"
  write_file("words.csv", words)
  write_file("counts.csv", words)
  write_file("trials.csv", "{trials_header}\n{trials}\n")
  run_command("{usual} {options}")
}

const bedrijf_words = "bedrijf,b ə ˈd r ɛi f,50\nvijf,v ɛi f,50\nsok,s ɔ k,10\nmuur,m y r,10"
const bedrijf_trial = "1,bedrijf,vijf,unrelated,sok,unrelated,muur,unrelated"

const bedrijf_spoiled = "Trial 1, bedrijf: recognized at 180 ms\n"
  + "  spoiled by vijf: planned as unrelated, but its sounds make it rhyme\n"

test "a word with several vowels needs a mark, whether or not it's pictured" with scenarios {
  (words, fault) = each(
    (bedrijf_words.replace("ˈ", ""), "line 2: \"bedrijf\""),
    (Text("{bedrijf_words}\nkamer,k aː m ə r,80"), "line 6: \"kamer\""),
  )
  with_demo(() => {
    stderr = "heard: words.csv, {fault} {needs_mark}\n"
    expect run_words(words, bedrijf_trial) == CommandResult { exit_code: 1, stderr }
  })
}

test "a word with one vowel, or none, needs no mark" with scenarios {
  trials = "{bedrijf_trial}\n2,vijf,bedrijf,rhyme,pst,unrelated,muur,unrelated"
  with_demo(() => {
    stdout = "{bedrijf_spoiled}Trial 2, vijf: recognized at 180 ms\n"
    expect run_words("{bedrijf_words}\npst,p s t,1", trials)
      == CommandResult { exit_code: 0, stdout }
  })
}

test "assuming first stress misses the rhyme of a word that's stressed later" with scenarios {
  with_demo(() => {
    expect run_words(bedrijf_words.replace("ˈ", ""), bedrijf_trial, "--assume-first-stress")
      == CommandResult { exit_code: 0, stdout: "Trial 1, bedrijf: recognized at 180 ms\n" }
  })
}

test "marked and unmarked words rhyme in one list when first stress is assumed" with scenarios {
  words = "kabel,k aː b ə l,5\nsabel,s aː b ə l,2\n"
    + "konijn,k oː ˈn ɛi n,10\ntrein,t r ɛi n,40\nvis,v ɪ s,30\nmuur,m y r,10"
  trials = "1,kabel,sabel,rhyme,vis,unrelated,muur,unrelated\n"
    + "2,konijn,trein,unrelated,vis,unrelated,muur,unrelated"
  with_demo(() => {
    expect run_words(words, trials, "--assume-first-stress").stdout.lines() == [
      "Trial 1, kabel: recognized at 300 ms",
      "Trial 2, konijn: recognized at 290 ms",
      "  spoiled by trein: planned as unrelated, but its sounds make it rhyme",
    ]
  })
}

test "an unknown sound is what's reported of a word that also lacks a mark" with scenarios {
  option = each("", "--assume-first-stress")
  with_demo(() => {
    stderr = "heard: words.csv, line 6: unknown sound \"ʒ\" in \"garage\"\n"
    expect run_words("{bedrijf_words}\ngarage,ɣ aː r aː ʒ ə,9", bedrijf_trial, option)
      == CommandResult { exit_code: 1, stderr }
  })
}

test "a line of spaces and tabs is skipped in each of the five tables" with scenarios {
  words = "word,sounds,frequency\n{bedrijf_words}\n"
  with_demo(() => {
    write_file("sounds.csv", "{demo_features} ")
    write_file("words.csv", words.replace("\nsok", "\n \t\nsok"))
    write_file("counts.csv", "  \n{words}")
    write_file("trials.csv", "{trials_header}\n{bedrijf_trial}\n   \n")
    expect run_command(usual) == CommandResult { exit_code: 0, stdout: bedrijf_spoiled }

    write_file("spares.csv", "word\n\t \nsok\n")
    advice = "  not mended: no spare can replace vijf\nMended 0 of 1 spoiled trials\n"
    expect run_command(with_spares)
      == CommandResult { exit_code: 0, stdout: "{bedrijf_spoiled}{advice}" }
  })
}

test "a line of spaces counts for the line numbers in messages" with scenarios {
  trials = "{bedrijf_trial}\n  \n2,sok,kous,unrelated,vijf,unrelated,muur,unrelated"
  with_demo(() => {
    stderr = "heard: trials.csv, line 4: \"kous\" isn't in the pronunciation list\n"
    expect run_words(bedrijf_words, trials) == CommandResult { exit_code: 1, stderr }
  })
}

test "rows of empty cells are skipped, wherever they stand and however long they are"
    with scenarios {
  trials = demo_trials.replace("\n3,", "\n,,\n3,")
  with_demo(() => {
    plain = run_command(with_spares)
    before = saved_results()

    write_file("sounds.csv", ",,,,,,,,\n{demo_features}")
    write_file("words.csv", ";\n\n;\n{demo_pronunciations.replace(",", ";")}")
    write_file("counts.csv", " , \n{demo_frequencies}")
    write_file("trials.csv", ",,,,,,,\n{trials},,,,,,,,,,,\n")
    write_file("spares.csv", ";;\n{demo_spares},\n")
    expect run_command(with_spares) == plain and saved_results() == before
  })
}

test "rows of empty cells count for the line numbers in messages" with scenarios {
  trials = ",,,,,,,\n{trials_header}\n,,\n1,kabel,kamer,onset,sabel,rhyme,vis,unrelated\n"
    + ",,,,,,,,,,\n2,giraf,ham,onset,fiets,unrelated,leeuw,unrelated\n"
  with_demo(() => {
    write_file("trials.csv", trials)
    stderr = "heard: trials.csv, line 6: \"giraf\" isn't in the pronunciation list\n"
    expect run_command(usual) == CommandResult { exit_code: 1, stderr }
  })
}

const ditto_fault = "this quote looks like a ditto mark, and would swallow the rows below it, "
  + "so write the cell out or leave it empty"

// Adds a column called note, with a ditto mark in the rows that begin with one of `starts`.
fn with_dittos(text: Str, starts: [Str]) -> Text {
  rows = text.lines()[1..].map(row => {
    "{row},{if starts.any(start => row.starts_with(start)) { "\"" } else { "" }}\n"
  })

  "{text.lines()[0]},note\n{rows.join("")}"
}

test "ditto marks are refused in each table, and the earlier results stay" with scenarios {
  (name, text, line) = each(
    ("words.csv", with_dittos(demo_pronunciations, ["hart,", "hard,"]), 23),
    ("trials.csv", with_dittos(demo_trials, ["3,", "4,"]), 4),
    ("sounds.csv", with_dittos(demo_features, ["p,", "b,"]), 2),
    ("counts.csv", with_dittos(demo_frequencies, ["hart,", "hard,"]), 23),
    ("spares.csv", with_dittos("word\nzon\nhuis\n", ["zon", "huis"]), 2),
  )
  message = "line {line}: {ditto_fault}"
  with_demo(() => expect_refusal_to_keep_results(with_spares, name, text, message))
}

test "ditto marks are refused in the middle of a row, between tabs" with scenarios {
  trials = demo_trials
    .replace("trial,", "trial,note,")
    .replace("\n1,", "\n1,,")
    .replace("\n2,", "\n2,checked,")
    .replace("\n3,", "\n3,\",")
    .replace("\n4,", "\n4,\",")
    .replace("\n5,", "\n5,,")
    .replace("\n6,", "\n6,,")
  with_demo(() => {
    write_file("trials.csv", trials.replace(",", "\t"))
    stderr = "heard: trials.csv, line 4: {ditto_fault}\n"
    expect run_command(usual) == CommandResult { exit_code: 1, stderr }
  })
}

// Deur is nearer to bed than huis is, but a later trial has it. So is bel, but it would draw looks.
test "the demo's spares mend two of its three spoiled trials" with scenarios {
  with_demo(() => {
    expect run_command(with_spares) == demo_run(has_spares: true)
  })
}

const sourced_spares =
  "word;Bron (auteur, jaar, pagina)\n" + "zon;Snodgrass, 1980, p. 12\nhuis;Snodgrass, 1980, p. 13\n"

const annotated_trials = "{trials_header.replace(",", ";")};Duur, ms\n"
  + "1;kabel;kamer;onset;sabel;rhyme;vis;unrelated;\n"
  + "2;hamster;ham;onset;fiets;unrelated;leeuw;unrelated;\"eerst 400, nu 420\nlater 440\"\n"
  + "3;klok;sok;rhyme;muur;unrelated;vaas;unrelated;\",\"\n"
  + "4;konijn;koning;onset;trein;unrelated;appel;unrelated;\"\"\"kort\"\"\nof lang\"\n"
  + "5;boom;boot;onset;bed;unrelated;jas;unrelated;\n"
  + "6;hart;harp;onset;deur;unrelated;fiets;unrelated;\n"

test "other separators in a table don't get it refused" with scenarios {
  spares = sourced_spares.replace(";", each(";", "\t"))
  trials = each(Text(demo_trials), demo_trials.replace(",", ",\t"), Text(annotated_trials))
  with_demo(() => {
    write_file("spares.csv", spares)
    write_file("trials.csv", trials)
    expect run_command(with_spares) == demo_run(has_spares: true)
  })
}

table Mark  | text: Str {
  letter    | "a"
  space     | " "
  comma     | ","
  semicolon | ";"
  tab       | "\t"
  bar       | "|"
}

type Marks = List<Mark> where it.size <= 12

// Rewrites one of the demo's tables with another separator, and with a column of one's own. Its
// cells all have the same marks as its heading, which is what most misleads a guess.
fn with_own_column(text: Str, separator: Str, marks: [Mark], is_first: Bool) -> Text {
  own = "x{marks.map(mark => mark.text).join("").replace(separator.first_bytes(1), "")}x"
  lines = text.lines().map(line => {
    cells = line.replace(",", separator).replace(".", if separator == ";" { "," } else { "." })
    if is_first { "{own}{separator}{cells}\n" } else { "{cells}{separator}{own}\n" }
  })

  lines.join("")
}

test "each table is read the same, whatever other separators a column of one's own holds" (
  marks: Marks,
  is_first: Bool,
) {
  separator = each(",", ";", "\t", "|", ",\t")
  lexicon = demo_lexicon()
  sounds = Inventory.read(with_own_column(demo_features, separator, marks, is_first)).sounds
  expect sounds.map(sound => sound.symbol) == lexicon.inventory.sounds.map(sound => sound.symbol)

  frequencies = read_frequencies(with_own_column(demo_frequencies, separator, marks, is_first))
  expect frequencies == read_frequencies(demo_frequencies)

  words = with_own_column(demo_pronunciations, separator, marks, is_first)
  expect Lexicon.read(words, lexicon.inventory, frequencies).words == lexicon.words
  expect read_trials(with_own_column(demo_trials, separator, marks, is_first), lexicon)
    == read_trials(demo_trials, lexicon)

  // A comma and a tab would both give these spares their one column, which leaves it to the guess.
  if separator == ",\t" and is_first { return }
  expect read_spares(with_own_column(demo_spares, separator, marks, is_first), lexicon)
    == read_spares(demo_spares, lexicon)
}

test "spares add their lines to the report, and change nothing else in the results" with scenarios {
  with_demo(() => {
    expect run_command(usual).exit_code == 0
    var expected = saved_results()

    expect run_command(with_spares).exit_code == 0
    expected["mended.csv"] = result_file("mended.csv")
    edit report = expected["report.html"]
    for trial in [4, 5, 6].map(demo_trial) {
      warning = "{trial.warnings[0].trim()}</p>"
      report = report.replace(warning, "{warning}<p>{trial.advice[0].trim()}</p>")
    }

    report = report.replace("</html>", "<p>{demo_tally}</p></html>")
    expect saved_results() == expected
  })
}

test "mended.csv can be run as it is, but not so that it would be overwritten" with scenarios {
  again = "{lists} --trials results/mended.csv --out results"
  with_demo(() => {
    expect run_command(usual).exit_code == 0
    expect read_file("results/mended.csv") is none

    expect run_command(with_spares).exit_code == 0
    mended = demo_trials.replace("trein", "zon").replace("bed", "huis")
    expect result_file("mended.csv") == mended

    // Only the last trial is still spoiled.
    expect run_command(again).stdout.lines().map(line => Text(line))
      == demo_lines.map(trial => trial.headline) + demo_trial(6).warnings

    expect run_command("{again} --spares spares.csv") == overwrites_input("mended.csv")
    expect result_file("mended.csv") == mended
  })
}

test "mended.csv keeps the researcher's own columns, order and capitals" with scenarios {
  lines: List<Text> = [
    "Condition;Picture4;Role4;Trial;Target;picture2;role2;picture3;role3;Note",
    "Both;fiets;Unrelated;b;kaas;laars;RHYME;kam;onset;laars",
    "",
    ";;;;;;;;;",
    "Both;stoel;Rhyme;a;klok;kabel;onset; muur;unrelated;\"stoel, 1,5\n\nkabel\"",
  ]
  with_demo(() => {
    write_file("trials.csv", lines.join("\r\n"))
    write_file("spares.csv", "word\nhaas\nklomp\nsok\n")
    expect run_command(with_spares).stdout.ends_with("Mended 1 of 2 spoiled trials\n")
    expect result_file("mended.csv")
      == "Condition,Picture4,Role4,Trial,Target,picture2,role2,picture3,role3,Note\n"
        + "Both,fiets,Unrelated,b,kaas,laars,RHYME,kam,onset,laars\n"
        + "Both,sok,Rhyme,a,klok,klomp,onset, muur,unrelated,\"stoel, 1,5\n\nkabel\"\n"
  })
}

test "an odd spare does no harm to the report or the terminal" with scenarios {
  with_demo(() => {
    write_file("spares.csv", "word\n<b>\u{1b}\n")
    ended = run_words("{bedrijf_words}\n<b>\u{1b},k ɑ t,1", bedrijf_trial, "--spares spares.csv")
    expect ended.stdout.contains("replace vijf with <b>") and not ended.stdout.contains("\u{1b}")
    expect result_file("report.html").contains("<p>replace vijf with &lt;b&gt;")
  })
}

// `spares` has spaces between its words.
fn run_mending(trials: [Text], spares: Str, options: Str = "") -> List<Text> {
  write_file("spares.csv", "word\n{spares.replace(" ", "\n")}")
  run_trials(trials, "--spares spares.csv {options}")
}

fn advice_in(lines: [Text]) -> List<Text> {
  lines.filter(line => line.starts_with("  ") and not line.starts_with("  spoiled by"))
}

test "a trial is mended whole, or else leaves its spares to later ones" with scenarios {
  trials: List<Text> = [
    "1,kaas,laars,rhyme,kam,onset,fiets,unrelated",
    "2,vaas,vis,rhyme,deur,unrelated,pen,unrelated",
    "3,klok,kabel,onset,muur,unrelated,stoel,rhyme",
    "4,hart,harp,onset,hard,unrelated,touw,unrelated",
  ]
  with_demo(() => {
    expect run_mending(trials, "haas klepel klomp sok zon") == [
      "Trial 1, kaas: recognized at 420 ms",
      "  spoiled by laars: planned as rhyme, but its sounds make it unrelated",
      "  spoiled by kam: planned as onset, but its sounds make it unrelated",
      "  not mended: no spare can replace kam",
      "Trial 2, vaas: recognized at 310 ms",
      "  spoiled by vis: planned as rhyme, but its sounds make it unrelated",
      "  replace vis with haas",
      "Trial 3, klok: recognized at 480 ms",
      "  spoiled by kabel: planned as onset, but its sounds make it unrelated",
      "  spoiled by stoel: planned as rhyme, but its sounds make it unrelated",
      "  replace kabel with klomp",
      "  replace stoel with sok",
      "Trial 4, hart: undecided",
      "  spoiled by hard: planned as unrelated, but its sounds make it homophone",
      "  not mended: hard spoils it even with no picture",
      "Mended 2 of 4 spoiled trials",
    ]
  })
}

// Konijn and mand are both a factor of 2 from kabel.
test "each trial gets the nearest spare that's left, and a tie goes to the first" with scenarios {
  trials: List<Text> = [
    "1,sabel,kabel,unrelated,vis,unrelated,muur,unrelated",
    "2,sabel,kabel,unrelated,fiets,unrelated,deur,unrelated",
    "3,sabel,kabel,unrelated,touw,unrelated,pen,unrelated",
  ]
  (spares, last) = each(("konijn pet tand mand", "konijn"), ("mand pet tand konijn", "mand"))
  with_demo(() => {
    var expected = List<Text>()
    for at, spare in ["tand", "pet", last] {
      expected += [
        "Trial {at + 1}, sabel: recognized at 300 ms",
        "  spoiled by kabel: planned as unrelated, but its sounds make it rhyme",
        "  replace kabel with {spare}",
      ]
    }

    expect run_mending(trials, spares) == expected + [Text("Mended 3 of 3 spoiled trials")]
  })
}

test "spares are judged under the run's settings" with scenarios {
  trials: List<Text> = [
    "1,kat,kast,onset,vis,rhyme,muur,unrelated",
    "2,boom,boot,onset,hond,onset,jas,unrelated",
  ]
  with_demo(() => {
    expect run_mending(trials, "bed kam rat", "--onset-sounds 1") == [
      "Trial 1, kat: recognized at 410 ms",
      "  spoiled by vis: planned as rhyme, but its sounds make it unrelated",
      "  replace vis with rat",
      "Trial 2, boom: recognized at 390 ms",
      "  spoiled by hond: planned as onset, but its sounds make it unrelated",
      "  replace hond with bed",
      "Mended 2 of 2 spoiled trials",
    ]
  })
}

test "two pictures of one trial don't get the same spare" with scenarios {
  trial = "1,kaas,haas,unrelated,vaas,unrelated,fiets,unrelated"
  with_demo(() => {
    expect advice_in(run_mending([trial], "zon")) == ["  not mended: no spare can replace vaas"]
    expect advice_in(run_mending([trial], "zon pen"))
      == ["  replace haas with pen", "  replace vaas with zon"]
  })
}

test "a picture that was replaced isn't free for another trial" with scenarios {
  trials: List<Text> = [
    "1,konijn,koning,onset,trein,unrelated,appel,unrelated",
    "2,boom,boot,onset,bed,unrelated,jas,unrelated",
  ]
  with_demo(() => {
    expect advice_in(run_mending(trials, "trein konijn zon"))
      == ["  replace trein with zon", "  not mended: no spare can replace bed"]
  })
}

test "an obstacle is named before a lack of spares, even if it's a spare itself" with scenarios {
  with_demo(() => {
    lines = run_mending(["1,hart,vis,homophone,pen,onset,touw,unrelated"], each("", "hard harp"))
    expect advice_in(lines) == ["  not mended: hard spoils it even with no picture"]
    expect lines.last() == "Mended 0 of 1 spoiled trials"
  })
}

test "the last line is there even with no spares and nothing to mend" with scenarios {
  with_demo(() => {
    expect run_mending(demo_rows([1]), "")
      == [demo_trial(1).headline, "Mended 0 of 0 spoiled trials"]
    expect run_mending([], "zon") == ["Mended 0 of 0 spoiled trials"]
  })
}

test "a window gives every trial its mean looks, straight after its first line" with scenarios {
  with_demo(() => {
    expect run_command("{usual} --window 300-700") == demo_run(has_window: true)
  })
}

test "with spares, the mean looks are those of the planned pictures" with scenarios {
  with_demo(() => {
    expect run_command("{with_spares} --window 300-700")
      == demo_run(has_window: true, has_spares: true)
  })
}

test "a window may be one moment or a few" with scenarios {
  with_demo(() => {
    expect run_trials(demo_rows([1]), "--window 0-0")
      == [demo_trial(1).headline, "  looks 0-0 ms: kabel 25%, kamer 25%, sabel 25%, vis 25%"]
    expect run_trials(demo_rows([3]), "--window 290-310")
      == [demo_trial(3).headline, "  looks 290-310 ms: klok 64%, sok 12%, muur 12%, vaas 12%"]
  })
}

// Trial 3 ends at just 1520 ms.
test "a trial that ends before the window does gets no figures" with scenarios {
  with_demo(() => {
    expect run_trials(demo_rows([1, 3, 5]), "--window 200-1520") == [
      demo_trial(1).headline,
      "  looks 200-1520 ms: kabel 77%, kamer 13%, sabel 6%, vis 4%",
      demo_trial(3).headline,
      "  looks 200-1520 ms: klok 87%, sok 5%, muur 4%, vaas 4%",
      demo_trial(5).headline,
      "  looks 200-1520 ms: the trial ends at 1440 ms",
      demo_trial(5).warnings[0],
    ]

    window = each("200-1530", "10000-10000")
    expect run_trials(demo_rows([3]), "--window {window}")[1]
      == "  looks {window} ms: the trial ends at 1520 ms"
  })
}

// Of the last three, only sabel is ever active, and only for part of the window.
test "a picture that's more active for part of the window doesn't get less" with scenarios {
  trial = "1,vinger,haas,unrelated,klomp,unrelated,sabel,unrelated"
  with_demo(() => {
    expect run_trials([trial], "--window 300-700") == [
      "Trial 1, vinger: recognized at 380 ms",
      "  looks 300-700 ms: vinger 89%, haas 4%, klomp 3%, sabel 4%",
    ]
  })
}

test "the mean looks follow the run's settings" with scenarios {
  with_demo(() => {
    expect run_trials(demo_rows([2, 5]), "--look-delay-ms 0 --focus 3 --window 140-440") == [
      demo_trial(2).headline,
      "  looks 140-440 ms: hamster 44%, ham 30%, fiets 13%, leeuw 13%",
      demo_trial(5).headline,
      "  looks 140-440 ms: boom 46%, boot 25%, bed 17%, jas 12%",
      demo_trial(5).warnings[0],
    ]
  })
}

test "a window adds its lines to the summary and the report, and changes nothing else"
    with scenarios {
  line = each(usual, with_spares)
  window = each("300-700", "200-1520", "0-10000")
  with_demo(() => {
    without = run_command(line)
    var expected = saved_results()

    ended = run_command("{line} --window {window}")
    lines = ended.stdout.lines()
    added = lines.filter(printed => printed.starts_with("  looks {window} ms: "))
    expect ended.exit_code == 0 and ended.stderr == "" and added.size == 6
    expect lines.filter(printed => not added.has(printed)) == without.stdout.lines()

    // In the report it's a plain paragraph, and not one of the class that marks a spoiled trial.
    for at, headline in lines.filter(printed => printed.starts_with("Trial ")) {
      heading = "<h2>{headline}</h2>"
      expected["report.html"] =
        expected["report.html"].replace(heading, "{heading}<p>{added[at].trim()}</p>")
    }

    expect saved_results() == expected
  })
}

test "an odd word among the mean looks does no harm to the report or the terminal" with scenarios {
  odd = "<b>\u{1b}"
  with_demo(() => {
    ended = run_words(
      bedrijf_words.replace("sok", odd),
      bedrijf_trial.replace("sok", odd),
      "--window 0-0",
    )
    expect ended.stdout.contains("vijf 25%, <b>") and not ended.stdout.contains("\u{1b}")
    expect result_file("report.html").contains("vijf 25%, &lt;b&gt;")
  })
}

test "anything else as a window is a wrong option" with scenarios {
  window = each(
    "700-300",
    "305-700",
    "300-705",
    "0-10010",
    "-10-700",
    "300--700",
    "+300-700",
    "300",
    "300-",
    "-700",
    "300-700-900",
    "300-700ms",
    "300.0-700",
    "300–700",
    "0-99999999999999999990",
    "",
  )
  with_demo(() => {
    ended = run_command("{usual} --window {window}")
    expect ended.exit_code == 2 and ended.stdout == "" and ended.stderr.contains("--window")
    expect read_file("results/looks.csv") is none
  })
}

test "the help lists the window" with scenarios {
  with_demo(() => {
    expect run_command("--help").stdout.contains("--window FROM-TO")
  })
}

fn overwrites_input(name: Str) -> CommandResult {
  stderr = "heard: the result {name} would overwrite an input, so choose another --out\n"
  CommandResult { exit_code: 2, stderr }
}

test "no result overwrites an input, with spares or without" with scenarios {
  (command, results) = each((Text(usual), usual_results), (Text(with_spares), results_with_spares))
  name = each(results)
  input = each(command.words().filter(word => word.ends_with(".csv")).map(word => Text(word)))
  with_demo(() => {
    contents = read_file(input) else panic("the demo has this file")
    write_file(name, contents)
    expect run_command(command.replace(input, name).replace("results", "."))
      == overwrites_input(name)
    expect read_file(name) == contents
  })
}

fn not_a_result(name: Str) -> CommandResult {
  stderr = "heard: results/{name} isn't an earlier result, so move it or choose another --out\n"
  CommandResult { exit_code: 2, stderr }
}

test "the researcher's own looks.csv isn't replaced, and nothing else is written" with scenarios {
  own = "subject,time,x,y\n1,0,512,384\n"
  with_demo(() => {
    write_file("results/looks.csv", own)
    expect run_command(usual) == not_a_result("looks.csv")
    expect saved_results().values() == [own]
  })
}

test "an earlier result and an empty file are replaced, and the missing ones are added"
    with scenarios {
  with_demo(() => {
    write_file("results/looks.csv", "trial,word,role,time_ms,share\n1,kabel,target,0,0.2500\n")
    write_file("results/spoilers.csv", "")
    expect run_command(usual) == demo_run()
    expect saved_results().keys() == usual_results
    expect lines_of("looks.csv").size > 1 and lines_of("spoilers.csv").size == 3
  })
}

test "a file that can't be read isn't taken for an earlier result" with scenarios {
  with_demo(() => {
    write_file("results/looks.csv", "subject,time,x,y\n")
    main_host().edit_disk(disk => {
      with Fs, Disk, FileInfo, FileControl = edit disk {
        file_details.chmod("results/looks.csv", 0o200)
      }
    })

    ended = run_command(usual)
    expect ended.exit_code == 2 and ended.stderr.starts_with("heard: results/looks.csv: ")
    expect read_file("results/competitors.csv") is none
  })
}

// What may be in the folder under a result's name.
table Found      | is_replaced: Bool {
  empty          | true
  earlier_result | true
  heading_only   | true
  with_cr_lf     | true
  damaged_result | true
  own_data       | false
  own_column     | false
  short_heading  | false
  other_result   | false
  after_blank    | false
  after_bom      | false
  blank          | false
  not_text       | false
}

// `own` is this result's first line, and `other` is that of another one.
fn Found.contents(self, own: Str, other: Str) -> List<u8> {
  not_text: List<u8> = [0xff, 0xfe, 0]
  match self {
    :empty => []
    :earlier_result => concat([own, "\nearlier\n"])
    :heading_only => concat([own])
    :with_cr_lf => concat([own, "\r\nearlier\r\n"])
    :damaged_result => concat([own, "\n", not_text])
    :own_data => concat(["subject,time,x,y\n1,0,512,384\n"])
    :own_column => concat([own, ",x\nmine\n"])
    :short_heading => concat([own.first_bytes(own.size - 1)])
    :other_result => concat([other, "\n"])
    :after_blank => concat(["\n", own, "\n"])
    :after_bom => concat(["\u{feff}", own, "\n"])
    :blank => concat(["\n"])
    :not_text => not_text
  }
}

fn result_bytes() -> List<List<u8>?> {
  results_with_spares.map(name => read_file_bytes("results/{name}"))
}

test "apart from mended.csv, a file is only replaced if it's empty or begins as its result does"
    with scenarios {
  at = each(0..results_with_spares.size)
  name = results_with_spares[at]
  found = each(Found.all)
  line = "{lists} --trials one.csv --spares spares.csv --out results --silence-ms 0 --rivals 0"
  with_demo(() => {
    expect run_command(line).exit_code == 0
    wanted = result_bytes()
    first_lines = results_with_spares.map(result => Text(result_file(result).lines()[0]))

    // The others are results too, but not this run's, so it shows if any of them is replaced.
    for place, other in results_with_spares {
      write_file("results/{other}", "{first_lines[place]}\nearlier\n")
    }

    (own, other) = (first_lines[at], first_lines[(at + 1) % first_lines.size])
    write_file("results/{name}", found.contents(own, other))
    before = result_bytes()

    ended = run_command(line)
    if found.is_replaced or name == "mended.csv" {
      expect ended.exit_code == 0 and result_bytes() == wanted
    } else {
      expect ended == not_a_result(name) and result_bytes() == before
    }
  })
}

test "a faulty spare is refused, and the earlier results stay" with scenarios {
  (word, fault) = each(("giraf", "isn't in the pronunciation list"), ("zon", "is listed twice"))
  spares = "word\nzon\n{word}\n"
  message = "line 3: \"{word}\" {fault}"
  with_demo(() => expect_refusal_to_keep_results(with_spares, "spares.csv", spares, message))
}

test "an input is safe however its path is spelled" with scenarios {
  path = each("./results/looks.csv", "results/../results/looks.csv")
  with_demo(() => {
    expect run_command(usual).exit_code == 0
    write_file("results/looks.csv", demo_trials)
    before = saved_results()

    expect run_command("{lists} --trials {path} --out results --decay 0.5")
      == overwrites_input("looks.csv")
    expect saved_results() == before
  })
}

test "each way of failing has its exit code" with scenarios {
  with_demo(() => {
    expect run_command("{lists} --trials counts.csv --out results") == CommandResult {
      exit_code: 1,
      stderr: "heard: counts.csv: there is no column called \"trial\"\n",
    }

    expect run_command("{lists} --trials lost.csv --out results")
      == CommandResult { exit_code: 2, stderr: "heard: lost.csv: no such file or folder\n" }
    expect run_command(lists).exit_code == 2
    expect run_command("{usual} --onset-sounds 0").exit_code == 2
    expect run_command("{lists} --trials one.csv --out trials.csv").exit_code == 3
  })
}

test "a folder that can't be used isn't said to hold incomplete results" with scenarios {
  with_demo(() => {
    stderr = "heard: no results were written: trials.csv: it isn't a folder\n"
    expect run_command("{lists} --trials one.csv --out trials.csv")
      == CommandResult { exit_code: 3, stderr }
  })
}

test "wherever the disk fails, what's said of the results is true" with scenarios {
  (option, names) = each(("", usual_results), ("--spares spares.csv", results_with_spares))
  failing_change = each(0..52)
  line = "{lists} --trials one.csv --out results --silence-ms 200 --rivals 0 {option}"
  with_demo(() => {
    expect run_command(line).exit_code == 0
    wanted = names.map(name => result_file(name))
    earlier = wanted.map(contents => "{contents.lines()[0]}\nearlier")
    for at, name in names { write_file("results/{name}", earlier[at]) }

    main_host().edit_disk(disk => { disk.failing_changes = [failing_change] })
    ended = run_command(line)
    found = names.map(name => result_file(name))
    for at, contents in found { expect contents == wanted[at] or contents == earlier[at] }

    if ended.exit_code == 0 {
      expect found == wanted
    } else if ended.stderr.starts_with("heard: no results were written: ") {
      expect ended.exit_code == 3 and found == earlier
    } else {
      expect ended.exit_code == 3
      expect ended.stderr.starts_with("heard: the results may be incomplete: ")
    }

    // The failures that are tried reach from the first change to beyond the last.
    if failing_change == 0 { expect ended.stderr.contains("no results were written") }
    if failing_change == 51 { expect ended.exit_code == 0 }
  })
}

test "two runs that share a folder act as if one came after the other" with scenarios {
  with_demo(() => check_concurrent(usual, "{lists} --trials one.csv --out results"))
}

// No two of these settings have the same value. The lead is so small that the wrong word often
// wins.
const unusual_options = "--onset-sounds 1 --sound-ms 30 --silence-ms 90 --excitation 0.2 "
  + "--inhibition 0.5 --decay 0.1 --mismatch 0.7 --frequency-weight 0.9 --lead 0.03 --hold-ms 20 "
  + "--focus 5 --look-delay-ms 40 --tolerance 0.15 --rivals 6"

const unusual = Settings {
  onset_size: 1,
  network: Parameters {
    sound_steps: 3,
    silent_steps: 9,
    excitation: 0.2,
    inhibition: 0.5,
    decay: 0.1,
    mismatch: 0.7,
    frequency_weight: 0.9,
  },
  criterion: Criterion { lead: 0.03, hold_steps: 2 },
  gaze: Gaze { focus: 5, delay_steps: 4 },
  tolerance: 0.15,
  rival_count: 6,
}

// Returns a word's activations or shares, in units of their last place.
fn series_in(rows: [List<Text>], word: Int) -> List<Int> {
  own = rows.filter(row => row[1] == "w{word}")
  expect own.map(row => number(row[3])) == List.filled_by(own.size, step => step * 10)
  own.map(row => number(row[4].replace(".", "")))
}

// Returns every word's reported curve, once it's been compared with the model's.
fn checked_curves(entries: [Entry], target: Int, given: Settings) -> List<List<Int>> {
  expected = model_frames(entries[target].phones, entries, given.network)
  rows = rows_of("activations.csv")
  List.filled_by(entries.size, word => {
    var curve = series_in(rows, word)

    // A word with no picture isn't reported if it stays at rest.
    if word < target and curve.is_empty() { curve = List.filled(expected.size, 0) }
    expect curve.size == expected.size
    for step, units in curve {
      expect (F64(units) / 1e6 - expected[step][word]).abs() < 0.0002
    }

    curve
  })
}

fn check_looks(curves: [List<Int>], target: Int, gaze: Gaze) {
  rows = rows_of("looks.csv")
  for picture in 0..4 {
    shares = series_in(rows, target + picture)
    expect shares.size == curves[target].size + gaze.delay_steps
    for step, share in shares {
      seen = max(step - gaze.delay_steps, 0)
      strengths = curves[target..].map(curve => (F64(gaze.focus) * F64(curve[seen]) / 1e6).exp())
      expect (F64(share) / 1e4 - strengths[picture] / strengths.sum()).abs() < 0.0001
    }
  }
}

// The proofs stop at a Prediction, so this is what checks the tables that are written from it.
test "every table agrees with the plain model" (
  unpictured: Entries,
  pictured: [Entry; 4],
  roles: [Relation; 3],
) with scenarios {
  entries = unpictured + pictured
  target = unpictured.size
  others = List.filled_by(3, at => "w{target + 1 + at},{roles[at].name}")
  words = "word,sounds,frequency\n" + entry_rows(entries).join("\n")
  with_demo(() => {
    write_file("sounds.csv", phone_features())
    write_file("words.csv", words)
    write_file("counts.csv", words)
    write_file("trials.csv", "{trials_header}\nt,w{target},{others.join(",")}")
    ended = run_command("{usual} {unusual_options}")
    if entries.find_where(entry => entry.lacks_mark()) is some(word) {
      stderr = "heard: words.csv, line {word + 2}: \"w{word}\" {needs_mark}\n"
      expect ended == CommandResult { exit_code: 1, stderr }
      expect run_command("{usual} {unusual_options} --assume-first-stress").exit_code == 0
    } else {
      expect ended.exit_code == 0
    }

    curves = checked_curves(entries, target, unusual)
    check_looks(curves, target, unusual.gaze)

    var competitors = List<Text>(), spoilers = List<Text>()
    for word, entry in entries {
      if word == target { continue }
      role = roles.get(word - target - 1)
      relation = model_relation(entries[target], entry, unusual.onset_size)
      if relation is not :unrelated {
        competitors.push("t,w{word},{relation.name},{if role is none { "no" } else { "yes" }}")
      }

      for reason in model_reasons(word, target, role, relation, curves, unusual) {
        spoilers.push("t,w{word},{role?.name else "unpictured"},{relation.name},{reason}")
      }
    }

    outcome: Text = match model_winner(curves, unusual.criterion) {
      some((word, step)) if word == target => "target,w{word},{step * 10}"
      some((word, step)) => "other_word,w{word},{step * 10}"
      none => "undecided,,"
    }

    spoiled = if spoilers.is_empty() { "no" } else { "yes" }
    expect lines_of("recognition.csv")
      == ["t,w{target},{pictured[0].phones.size * 30},{outcome},{spoiled}"]
    expect lines_of("competitors.csv") == competitors
    expect lines_of("spoilers.csv").sorted() == spoilers.sorted()
  })
}

// Works out a trial's line for a window from the tables, as the researcher would by hand.
fn line_from_tables(trial: Str, from_ms: Int, to_ms: Int, delay_ms: Int) -> Text {
  looks = rows_of("looks.csv").filter(row => row[0] == trial)
  active = rows_of("activations.csv").filter(row => row[0] == trial)
  start = "  looks {from_ms}-{to_ms} ms"
  last_ms = number(looks[looks.size - 1][3])
  if to_ms > last_ms { return "{start}: the trial ends at {last_ms} ms" }

  words = looks.filter(row => row[3] == "0").map(row => row[1])
  percents = model_percents(
    words.map(word => units_between(looks, word, from_ms, to_ms)),
    words.map(word => units_between(active, word, from_ms - delay_ms, to_ms - delay_ms)),
  )
  "{start}: {List.filled_by(4, at => "{words[at]} {percents[at]}%").join(", ")}"
}

fn units_between(rows: [List<Text>], word: Str, from_ms: Int, to_ms: Int) -> List<Int> {
  rows
    .filter(row => row[1] == word and from_ms <= number(row[3]) <= to_ms)
    .map(row => number(row[4].replace(".", "")))
}

type FewSteps = Int where 0 <= it <= 25

// These trials end from 180 to 490 ms, so some outlast the window and some don't.
test "the mean looks agree with looks.csv" (
  first: FewSteps,
  more: FewSteps,
  delay: FewSteps,
  focus: Focus,
) with scenarios {
  (from_ms, to_ms, delay_ms) = (10 * first, 10 * (first + more), 10 * delay)
  options = "--sound-ms 20 --silence-ms 120 --rivals 0 --look-delay-ms {delay_ms} --focus {focus}"
  with_demo(() => {
    ended = run_command("{usual} {options} --window {from_ms}-{to_ms}")
    expect ended.stdout.lines().filter(line => line.starts_with("  looks")).map(line => Text(line))
      == List.filled_by(6, at => line_from_tables("{at + 1}", from_ms, to_ms, delay_ms))
  })
}
