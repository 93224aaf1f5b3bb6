// What the command prints and saves about the demo's trials.
import server/scenarios { run_command, write_file }
import ../helpers { demo_pronunciations, demo_trials, trials_header }
import ../main {
  demo_rows, demo_run, demo_trial, fraction, lists, number, result_file, rows_of, run_trials, usual,
  with_demo,
}

test "a target's competitors are listed, whether or not they're pictured" with scenarios {
  with_demo(() => {
    expect run_command("{lists} --trials one.csv --out results").exit_code == 0
    expect result_file("competitors.csv").lines() == [
      "trial,word,relation,pictured",
      "k,klepel,onset,no",
      "k,stok,rhyme,no",
      "k,sok,rhyme,yes",
      "k,klomp,onset,no",
    ]

    expect run_command("{lists} --trials one.csv --out results --onset-sounds 3").exit_code == 0
    expect not result_file("competitors.csv").contains("klepel")
  })
}

// At 10 ms half of the first sound has arrived, so the input is 0.5 * 0.5 and the activation is
// 0.25 / (1 + 0.25 + 0.25).
test "the four pictures and the strongest other words each have a curve" with scenarios {
  with_demo(() => {
    timing = "--sound-ms 20 --silence-ms 100 --rivals 2"
    rates = "--excitation 0.5 --decay 0.25 --frequency-weight 0"
    expect run_command("{lists} --trials one.csv --out results {timing} {rates}").exit_code == 0
    rows = result_file("activations.csv").lines().map(row => Text(row))
    expect rows[..3] == [
      "trial,word,role,time_ms,activation",
      "k,klok,target,0,0.000000",
      "k,klok,target,10,0.166666",
    ]
    expect rows.size == 1 + 6 * 19
    expect rows.filter(row => row.contains(",180,")).map(row => Text(row.cut_text(",180,").0)) == [
      "k,klok,target",
      "k,sok,rhyme",
      "k,muur,unrelated",
      "k,vaas,unrelated",
      "k,klomp,unpictured",
      "k,klepel,unpictured",
    ]
  })
}

test "a trial ends with its target, another word or no decision" with scenarios {
  with_demo(() => {
    expect run_command(usual).stdout.lines().has(demo_trial(1).headline)
    rows = result_file("recognition.csv")
    expect rows.starts_with("trial,target,word_end_ms,outcome,recognized,time_ms,spoiled\n")
    expect rows.lines().has("1,kabel,400,target,kabel,430,no")
    expect rows.lines().has("6,hart,320,undecided,,,yes")

    hasty = run_command("{usual} --lead 0.01 --hold-ms 20")
    expect hasty.stdout.lines().has("Trial 1, kabel: mistaken for kamer at 120 ms")
    expect result_file("recognition.csv").lines().has("1,kabel,400,other_word,kamer,120,no")
  })
}

// This checks the recognition time against the curves that the researcher is given.
test "the reported curves show the lead being held for just the required time" with scenarios {
  hold_ms = each(0, 100, 250)
  with_demo(() => {
    options = "--lead 0.15 --hold-ms {hold_ms} --rivals 100"
    expect run_command("{lists} --trials one.csv --out results {options}").exit_code == 0
    var target = Map<Int, Int>(), best_other = Map<Int, Int>()
    for row in rows_of("activations.csv") {
      edit highest = if row[2] == "target" { target } else { best_other }
      highest[number(row[3])] =
        max(highest.get(number(row[3])) else 0, number(row[4].replace(".", "")))
    }

    time = number(rows_of("recognition.csv")[0][5])
    for ms in 0..=time by 10 {
      expect (target[ms] - best_other[ms] >= 150_000) == (ms >= time - hold_ms)
    }
  })
}

test "the looks follow the reported activations, after the delay" with scenarios {
  with_demo(() => {
    options = "--focus 5 --look-delay-ms 150 --rivals 0"
    expect run_command("{lists} --trials one.csv --out results {options}").exit_code == 0
    looks = rows_of("looks.csv")
    expect looks.filter(row => number(row[3]) <= 150).all(row => row[4] == "0.2500")

    active = rows_of("activations.csv").filter(row => row[3] == "400")
    strengths = active.map(row => (5.0 * fraction(row[4])).exp())
    later = looks.filter(row => row[3] == "550")
    expect later.size == 4
    for at, row in later {
      expect row[..3] == active[at][..3]
      expect (fraction(row[4]) - strengths[at] / strengths.sum()).abs() < 0.0001
    }
  })
}

test "the demo's last three trials are spoiled, each in its own way" with scenarios {
  with_demo(() => {
    expect run_command(usual) == demo_run()
    expect result_file("spoilers.csv").lines() == [
      "trial,word,role,relation,reason",
      "4,trein,unrelated,rhyme,wrong_relation",
      "5,bed,unrelated,unrelated,active_distractor",
      "6,hard,unpictured,homophone,blocks_recognition",
    ]

    expect not run_command("{usual} --tolerance 0.3").stdout.contains("spoiled by bed")
    expect run_command("{usual} --lead 0.01 --hold-ms 20").stdout.contains(
      "spoiled by hand: not a planned competitor, but it's recognized in the target's place"
    )
  })
}

// A word levels off below 0.62 with the default rates, and this trial lasts 1,320 ms.
test "no rival is blamed if the target couldn't meet the criterion by itself" with scenarios {
  option = each("--lead 0.7", "--hold-ms 2000")
  with_demo(() => {
    expect run_command("{lists} --trials one.csv --out results {option}").stdout
      == "Trial k, klok: undecided\n"
  })
}

test "a trial that nobody could win is still spoiled by a wrong role" with scenarios {
  with_demo(() => {
    expect run_trials(demo_rows([3, 4, 6]), "--lead 0.7") == [
      "Trial 3, klok: undecided",
      "Trial 4, konijn: undecided",
      demo_trial(4).warnings[0],
      "Trial 6, hart: undecided",
    ]
  })
}

test "a higher tolerance lets a distractor pass, but not a homophone" with scenarios {
  with_demo(() => {
    expect run_trials(demo_rows([5, 6]), "--tolerance 0.3")
      == [demo_trial(5).headline, demo_trial(6).headline] + demo_trial(6).warnings
  })
}

test "the recognition times follow the network's settings" with scenarios {
  options = "--sound-ms 50 --silence-ms 600 --excitation 0.08 --inhibition 0.3 --decay 0.06 "
    + "--mismatch 1.5 --frequency-weight 0.1"
  with_demo(() => {
    expect run_trials(demo_rows([1, 2, 3, 5]), options) == [
      "Trial 1, kabel: recognized at 320 ms",
      "Trial 2, hamster: recognized at 320 ms",
      "Trial 3, klok: recognized at 360 ms",
      "Trial 5, boom: recognized at 290 ms",
      demo_trial(5).warnings[0],
    ]
  })
}

test "a homophone, or both an onset and a rhyme, may be planned as such" with scenarios {
  trials: List<Text> = [
    "1,hart,hard,homophone,harp,onset,fiets,unrelated",
    "2,boot,brood,onset_and_rhyme,noot,rhyme,muur,unrelated",
    "3,brood,boot,rhyme,noot,rhyme,muur,unrelated",
  ]
  with_demo(() => {
    expect run_trials(trials, "--onset-sounds 1") == [
      "Trial 1, hart: undecided",
      "Trial 2, boot: recognized at 470 ms",
      "Trial 3, brood: recognized at 300 ms",
      "  spoiled by boot: planned as rhyme, but its sounds make it onset_and_rhyme",
    ]
  })
}

test "the report charts each trial, and says what spoils it" with scenarios {
  with_demo(() => {
    expect run_command("{usual} --rivals 1").exit_code == 0
    page = result_file("report.html")
    expect page.count("<section>") == 6 and page.count("<polyline") == 6 * (5 + 4)
    expect page.contains("<h2>Trial 6, hart: undecided</h2><p class='spoiled'>spoiled by hard")

    // The activations start at 0, and the shares of looks at a quarter.
    expect page.count("points='40.0,250.0 ") == 6 * 5 and page.count("points='40.0,195.0 ") == 6 * 4
  })
}

test "an odd name does no harm to a table, the report or the terminal" with scenarios {
  with_demo(() => {
    write_file("trials.csv", demo_trials.replace("\n1,", "\n\"<b>,\u{1b}\","))
    expect not run_command(usual).stdout.contains("\u{1b}")
    expect result_file("recognition.csv").contains("\n\"<b>,\u{1b}\",kabel,")
    expect result_file("report.html").contains("Trial &lt;b&gt;,")
  })
}

test "with the defaults, each demo word is recognized, except for the homophones" with scenarios {
  words = demo_pronunciations.lines()[1..].map(line => Text(line.cut(',').0))
  rows = List.filled_by(words.size, at => {
    others = [1, 2, 3].map(later => "{words[(at + later) % words.size]},unrelated")
    "{at},{words[at]},{others.join(",")}"
  })

  with_demo(() => {
    write_file("trials.csv", "{trials_header}\n{rows.join("\n")}")
    expect run_command(usual).exit_code == 0
    missed = rows_of("recognition.csv").filter(row => row[4] != row[1])
    expect missed.map(row => "{row[1]} {row[3]}") == ["hart undecided", "hard undecided"]
  })
}
