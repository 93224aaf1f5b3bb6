// These tests run the real main on a simulated machine, with the demo's files.
import server/scenarios { CommandResult, check_concurrent, read_file, run_command, write_file }
import ./helpers {
  demo_features, demo_frequencies, demo_pronunciations, demo_trials, trials_header,
}

const lists = "--features sounds.csv --pronunciations words.csv --frequencies counts.csv"
const usual = "{lists} --trials trials.csv --out results"

fn with_demo(scene: fn()) {
  scenarios.run(
    main,
    autostart: false,
    files: [
      ("sounds.csv", demo_features),
      ("words.csv", demo_pronunciations),
      ("counts.csv", demo_frequencies),
      ("trials.csv", demo_trials),
      ("one.csv", "{trials_header}\nk,klok,sok,rhyme,muur,unrelated,vaas,unrelated\n"),
    ],
    scene,
  )
}

fn result_file(name: Str) -> Text { read_file("results/{name}") else panic("{name} was written") }

test "a target's competitors are listed, whether or not they're pictured" with scenarios {
  with_demo(() => {
    expect run_command("{lists} --trials one.csv --out results").exit_code == 0
    expect result_file("competitors.csv").lines() == [
      "trial,word,relation,pictured",
      "k,klepel,onset,no",
      "k,stok,rhyme,no",
      "k,sok,rhyme,yes",
      "k,klomp,onset,no",
    ]

    expect run_command("{lists} --trials one.csv --out results --onset-sounds 3").exit_code == 0
    expect not result_file("competitors.csv").contains("klepel")
  })
}

test "an unknown sound is refused, and the earlier results stay" with scenarios {
  with_demo(() => {
    expect run_command(usual).exit_code == 0
    before = Output.all.map(output => result_file(output.file_name))

    write_file("words.csv", demo_pronunciations.replace("ɣ l ɑ s", "g l ɑ s"))
    stderr = "heard: words.csv, line 71: unknown sound \"g\" in \"glas\"\n"
    expect run_command(usual) == CommandResult { exit_code: 1, stderr }
    expect Output.all.map(output => result_file(output.file_name)) == before
  })
}

test "no result overwrites an input" with scenarios {
  name = each(Output.all).file_name
  input = each("sounds.csv", "words.csv", "counts.csv", "trials.csv")
  with_demo(() => {
    contents = read_file(input) else panic("the demo has this file")
    write_file(name, contents)
    stderr = "heard: the result {name} would overwrite an input, so choose another --out\n"
    expect run_command(usual.replace(input, name).replace("results", "."))
      == CommandResult { exit_code: 2, stderr }
    expect read_file(name) == contents
  })
}

test "each way of failing has its exit code" with scenarios {
  with_demo(() => {
    expect run_command("{lists} --trials counts.csv --out results") == CommandResult {
      exit_code: 1,
      stderr: "heard: counts.csv: there is no column called \"trial\"\n",
    }

    expect run_command("{lists} --trials lost.csv --out results")
      == CommandResult { exit_code: 2, stderr: "heard: lost.csv: no such file or folder\n" }
    expect run_command(lists).exit_code == 2
    expect run_command("{usual} --onset-sounds 0").exit_code == 2
    expect run_command("{lists} --trials one.csv --out trials.csv").exit_code == 3
  })
}

test "two runs that share a folder act as if one came after the other" with scenarios {
  with_demo(() => check_concurrent(usual, "{lists} --trials one.csv --out results"))
}
