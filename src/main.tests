// These tests run the real main on a simulated machine, with the demo's files.
import server/scenarios { CommandResult, check_concurrent, read_file, run_command, write_file }
import ./helpers {
  demo_features, demo_frequencies, demo_pronunciations, demo_trials, trials_header,
}

const lists = "--features sounds.csv --pronunciations words.csv --frequencies counts.csv"
const usual = "{lists} --trials trials.csv --out results"

fn with_demo(scene: fn()) {
  scenarios.run(
    main,
    autostart: false,
    files: [
      ("sounds.csv", demo_features),
      ("words.csv", demo_pronunciations),
      ("counts.csv", demo_frequencies),
      ("trials.csv", demo_trials),
      ("one.csv", "{trials_header}\nk,klok,sok,rhyme,muur,unrelated,vaas,unrelated\n"),
    ],
    scene,
  )
}

fn result_file(name: Str) -> Text { read_file("results/{name}") else panic("{name} was written") }

test "a target's competitors are listed, whether or not they're pictured" with scenarios {
  with_demo(() => {
    expect run_command("{lists} --trials one.csv --out results").exit_code == 0
    expect result_file("competitors.csv").lines() == [
      "trial,word,relation,pictured",
      "k,klepel,onset,no",
      "k,stok,rhyme,no",
      "k,sok,rhyme,yes",
      "k,klomp,onset,no",
    ]

    expect run_command("{lists} --trials one.csv --out results --onset-sounds 3").exit_code == 0
    expect not result_file("competitors.csv").contains("klepel")
  })
}

// At 10 ms half of the first sound has arrived, so the input is 0.5 * 0.5 and the activation is
// 0.25 / (1 + 0.25 + 0.25).
test "the four pictures and the strongest other words each have a curve" with scenarios {
  with_demo(() => {
    timing = "--sound-ms 20 --silence-ms 100 --rivals 2"
    rates = "--excitation 0.5 --decay 0.25 --frequency-weight 0"
    expect run_command("{lists} --trials one.csv --out results {timing} {rates}").exit_code == 0
    rows = result_file("activations.csv").lines().map(row => Text(row))
    expect rows[..3] == [
      "trial,word,role,time_ms,activation",
      "k,klok,target,0,0.000000",
      "k,klok,target,10,0.166666",
    ]
    expect rows.size == 1 + 6 * 19
    expect rows.filter(row => row.contains(",180,")).map(row => Text(row.cut_text(",180,").0)) == [
      "k,klok,target",
      "k,sok,rhyme",
      "k,muur,unrelated",
      "k,vaas,unrelated",
      "k,klomp,unpictured",
      "k,klepel,unpictured",
    ]
  })
}

test "a setting that's out of range is refused" with scenarios {
  option = each("--sound-ms 0", "--sound-ms 85", "--silence-ms -10", "--decay 1.1", "--rivals -1")
  with_demo(() => { expect run_command("{usual} {option}").exit_code == 2 })
}

test "an unknown sound is refused, and the earlier results stay" with scenarios {
  with_demo(() => {
    expect run_command(usual).exit_code == 0
    before = Output.all.map(output => result_file(output.file_name))

    write_file("words.csv", demo_pronunciations.replace("ɣ l ɑ s", "g l ɑ s"))
    stderr = "heard: words.csv, line 71: unknown sound \"g\" in \"glas\"\n"
    expect run_command(usual) == CommandResult { exit_code: 1, stderr }
    expect Output.all.map(output => result_file(output.file_name)) == before
  })
}

test "no result overwrites an input" with scenarios {
  name = each(Output.all).file_name
  input = each("sounds.csv", "words.csv", "counts.csv", "trials.csv")
  with_demo(() => {
    contents = read_file(input) else panic("the demo has this file")
    write_file(name, contents)
    stderr = "heard: the result {name} would overwrite an input, so choose another --out\n"
    expect run_command(usual.replace(input, name).replace("results", "."))
      == CommandResult { exit_code: 2, stderr }
    expect read_file(name) == contents
  })
}

test "each way of failing has its exit code" with scenarios {
  with_demo(() => {
    expect run_command("{lists} --trials counts.csv --out results") == CommandResult {
      exit_code: 1,
      stderr: "heard: counts.csv: there is no column called \"trial\"\n",
    }

    expect run_command("{lists} --trials lost.csv --out results")
      == CommandResult { exit_code: 2, stderr: "heard: lost.csv: no such file or folder\n" }
    expect run_command(lists).exit_code == 2
    expect run_command("{usual} --onset-sounds 0").exit_code == 2
    expect run_command("{lists} --trials one.csv --out trials.csv").exit_code == 3
  })
}

test "two runs that share a folder act as if one came after the other" with scenarios {
  with_demo(() => check_concurrent(usual, "{lists} --trials one.csv --out results"))
}
