// What `--spares` prints and saves.
import server/scenarios { read_file, run_command, write_file }
import ../helpers { demo_trials, trials_header }
import ../main {
  bedrijf_trial, bedrijf_words, demo_lines, demo_rows, demo_run, demo_tally, demo_trial,
  expect_refusal_to_keep_results, lists, overwrites_input, result_file, run_trials, run_words,
  saved_results, usual, with_demo, with_spares,
}

// `spares` has spaces between its words.
fn run_mending(trials: [Text], spares: Str, options: Str = "") -> List<Text> {
  write_file("spares.csv", "word\n{spares.replace(" ", "\n")}")
  run_trials(trials, "--spares spares.csv {options}")
}

fn advice_in(lines: [Text]) -> List<Text> {
  lines.filter(line => line.starts_with("  ") and not line.starts_with("  spoiled by"))
}

// Deur is nearer to bed than huis is, but a later trial has it. So is bel, but it would draw looks.
test "the demo's spares mend two of its three spoiled trials" with scenarios {
  with_demo(() => {
    expect run_command(with_spares) == demo_run(has_spares: true)
  })
}

test "spares add their lines to the report, and change nothing else in the results" with scenarios {
  with_demo(() => {
    expect run_command(usual).exit_code == 0
    var expected = saved_results()

    expect run_command(with_spares).exit_code == 0
    expected["mended.csv"] = result_file("mended.csv")
    edit report = expected["report.html"]
    for trial in [4, 5, 6].map(demo_trial) {
      warning = "{trial.warnings[0].trim()}</p>"
      report = report.replace(warning, "{warning}<p>{trial.advice[0].trim()}</p>")
    }

    report = report.replace("</html>", "<p>{demo_tally}</p></html>")
    expect saved_results() == expected
  })
}

test "mended.csv can be run as it is, but not so that it would be overwritten" with scenarios {
  again = "{lists} --trials results/mended.csv --out results"
  with_demo(() => {
    expect run_command(usual).exit_code == 0
    expect read_file("results/mended.csv") is none

    expect run_command(with_spares).exit_code == 0
    mended = demo_trials.replace("trein", "zon").replace("bed", "huis")
    expect result_file("mended.csv") == mended

    // Only the last trial is still spoiled.
    expect run_command(again).stdout.lines().map(line => Text(line))
      == demo_lines.map(trial => trial.headline) + demo_trial(6).warnings

    expect run_command("{again} --spares spares.csv") == overwrites_input("mended.csv")
    expect result_file("mended.csv") == mended
  })
}

test "mended.csv keeps the researcher's own columns, order and capitals" with scenarios {
  lines: List<Text> = [
    "Condition;Picture4;Role4;Trial;Target;picture2;role2;picture3;role3;Note",
    "Both;fiets;Unrelated;b;kaas;laars;RHYME;kam;onset;laars",
    "",
    ";;;;;;;;;",
    "Both;stoel;Rhyme;a;klok;kabel;onset; muur;unrelated;\"stoel, 1,5\n\nkabel\"",
  ]
  with_demo(() => {
    write_file("trials.csv", lines.join("\r\n"))
    write_file("spares.csv", "word\nhaas\nklomp\nsok\n")
    expect run_command(with_spares).stdout.ends_with("Mended 1 of 2 spoiled trials\n")
    expect result_file("mended.csv")
      == "Condition,Picture4,Role4,Trial,Target,picture2,role2,picture3,role3,Note\n"
        + "Both,fiets,Unrelated,b,kaas,laars,RHYME,kam,onset,laars\n"
        + "Both,sok,Rhyme,a,klok,klomp,onset, muur,unrelated,\"stoel, 1,5\n\nkabel\"\n"
  })
}

test "mended.csv replaces a file of any kind, beside an earlier result with CR LF" with scenarios {
  with_demo(() => {
    write_file("results/mended.csv", "subject,time,x,y\n1,0,512,384\n")
    write_file(
      "results/recognition.csv",
      "trial,target,word_end_ms,outcome,recognized,time_ms,spoiled\r\n",
    )

    trial = demo_trial(4)
    expect run_mending(demo_rows([4]), "zon")
      == [trial.headline] + trial.warnings + trial.advice + [Text("Mended 1 of 1 spoiled trials")]
    expect result_file("mended.csv")
      == "{trials_header}\n4,konijn,koning,onset,zon,unrelated,appel,unrelated\n"
  })
}

test "an odd spare does no harm to the report or the terminal" with scenarios {
  with_demo(() => {
    write_file("spares.csv", "word\n<b>\u{1b}\n")
    ended = run_words("{bedrijf_words}\n<b>\u{1b},k ɑ t,1", bedrijf_trial, "--spares spares.csv")
    expect ended.stdout.contains("replace vijf with <b>") and not ended.stdout.contains("\u{1b}")
    expect result_file("report.html").contains("<p>replace vijf with &lt;b&gt;")
  })
}

test "a trial is mended whole, or else leaves its spares to later ones" with scenarios {
  trials: List<Text> = [
    "1,kaas,laars,rhyme,kam,onset,fiets,unrelated",
    "2,vaas,vis,rhyme,deur,unrelated,pen,unrelated",
    "3,klok,kabel,onset,muur,unrelated,stoel,rhyme",
    "4,hart,harp,onset,hard,unrelated,touw,unrelated",
  ]
  with_demo(() => {
    expect run_mending(trials, "haas klepel klomp sok zon") == [
      "Trial 1, kaas: recognized at 420 ms",
      "  spoiled by laars: planned as rhyme, but its sounds make it unrelated",
      "  spoiled by kam: planned as onset, but its sounds make it unrelated",
      "  not mended: no spare can replace kam",
      "Trial 2, vaas: recognized at 310 ms",
      "  spoiled by vis: planned as rhyme, but its sounds make it unrelated",
      "  replace vis with haas",
      "Trial 3, klok: recognized at 480 ms",
      "  spoiled by kabel: planned as onset, but its sounds make it unrelated",
      "  spoiled by stoel: planned as rhyme, but its sounds make it unrelated",
      "  replace kabel with klomp",
      "  replace stoel with sok",
      "Trial 4, hart: undecided",
      "  spoiled by hard: planned as unrelated, but its sounds make it homophone",
      "  not mended: hard spoils it even with no picture",
      "Mended 2 of 4 spoiled trials",
    ]
  })
}

// Konijn and mand are both a factor of 2 from kabel.
test "each trial gets the nearest spare that's left, and a tie goes to the first" with scenarios {
  trials: List<Text> = [
    "1,sabel,kabel,unrelated,vis,unrelated,muur,unrelated",
    "2,sabel,kabel,unrelated,fiets,unrelated,deur,unrelated",
    "3,sabel,kabel,unrelated,touw,unrelated,pen,unrelated",
  ]
  (spares, last) = each(("konijn pet tand mand", "konijn"), ("mand pet tand konijn", "mand"))
  with_demo(() => {
    var expected = List<Text>()
    for at, spare in ["tand", "pet", last] {
      expected += [
        "Trial {at + 1}, sabel: recognized at 300 ms",
        "  spoiled by kabel: planned as unrelated, but its sounds make it rhyme",
        "  replace kabel with {spare}",
      ]
    }

    expect run_mending(trials, spares) == expected + [Text("Mended 3 of 3 spoiled trials")]
  })
}

test "spares are judged under the run's settings" with scenarios {
  trials: List<Text> = [
    "1,kat,kast,onset,vis,rhyme,muur,unrelated",
    "2,boom,boot,onset,hond,onset,jas,unrelated",
  ]
  with_demo(() => {
    expect run_mending(trials, "bed kam rat", "--onset-sounds 1") == [
      "Trial 1, kat: recognized at 410 ms",
      "  spoiled by vis: planned as rhyme, but its sounds make it unrelated",
      "  replace vis with rat",
      "Trial 2, boom: recognized at 390 ms",
      "  spoiled by hond: planned as onset, but its sounds make it unrelated",
      "  replace hond with bed",
      "Mended 2 of 2 spoiled trials",
    ]
  })
}

test "two pictures of one trial don't get the same spare" with scenarios {
  trial = "1,kaas,haas,unrelated,vaas,unrelated,fiets,unrelated"
  with_demo(() => {
    expect advice_in(run_mending([trial], "zon")) == ["  not mended: no spare can replace vaas"]
    expect advice_in(run_mending([trial], "zon pen"))
      == ["  replace haas with pen", "  replace vaas with zon"]
  })
}

test "a picture that was replaced isn't free for another trial" with scenarios {
  trials: List<Text> = [
    "1,konijn,koning,onset,trein,unrelated,appel,unrelated",
    "2,boom,boot,onset,bed,unrelated,jas,unrelated",
  ]
  with_demo(() => {
    expect advice_in(run_mending(trials, "trein konijn zon"))
      == ["  replace trein with zon", "  not mended: no spare can replace bed"]
  })
}

test "an obstacle is named before a lack of spares, even if it's a spare itself" with scenarios {
  with_demo(() => {
    lines = run_mending(["1,hart,vis,homophone,pen,onset,touw,unrelated"], each("", "hard harp"))
    expect advice_in(lines) == ["  not mended: hard spoils it even with no picture"]
    expect lines.last() == "Mended 0 of 1 spoiled trials"
  })
}

test "a word that's recognized instead keeps a trial from being mended, pictured or not"
    with scenarios {
  trials = demo_rows([1, 6]) + [Text("7,kabel,kamer,unrelated,sabel,rhyme,vis,unrelated")]
  with_demo(() => {
    expect run_mending(trials, "zon huis", "--lead 0.008 --hold-ms 20") == [
      "Trial 1, kabel: mistaken for kamer at 120 ms",
      "Trial 6, hart: mistaken for hand at 160 ms",
      "  spoiled by hand: not a planned competitor, but it's recognized in the target's place",
      "  not mended: hand spoils it even with no picture",
      "Trial 7, kabel: mistaken for kamer at 120 ms",
      "  spoiled by kamer: planned as unrelated, but its sounds make it onset",
      "  spoiled by kamer: not a planned competitor, but it's recognized in the target's place",
      "  not mended: kamer spoils it even with no picture",
      "Mended 0 of 2 spoiled trials",
    ]
  })
}

test "the last line is there even with no spares and nothing to mend" with scenarios {
  with_demo(() => {
    expect run_mending(demo_rows([1]), "")
      == [demo_trial(1).headline, "Mended 0 of 0 spoiled trials"]
    expect run_mending([], "zon") == ["Mended 0 of 0 spoiled trials"]
  })
}

test "a faulty spare is refused, and the earlier results stay" with scenarios {
  (word, fault) = each(("giraf", "isn't in the pronunciation list"), ("zon", "is listed twice"))
  spares = "word\nzon\n{word}\n"
  message = "line 3: \"{word}\" {fault}"
  with_demo(() => expect_refusal_to_keep_results(with_spares, "spares.csv", spares, message))
}
