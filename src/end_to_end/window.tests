// What `--window` prints.
import server/scenarios { run_command }
import ../looks { Focus }
import ../main {
  bedrijf_trial, bedrijf_words, demo_rows, demo_run, demo_trial, number, result_file, rows_of,
  run_trials, run_words, saved_results, usual, with_demo, with_spares,
}
import ../model { model_percents }

// Works out a trial's line for a window from the tables, as the researcher would by hand.
fn line_from_tables(trial: Str, from_ms: Int, to_ms: Int, delay_ms: Int) -> Text {
  looks = rows_of("looks.csv").filter(row => row[0] == trial)
  active = rows_of("activations.csv").filter(row => row[0] == trial)
  start = "  looks {from_ms}-{to_ms} ms"
  last_ms = number(looks[looks.size - 1][3])
  if to_ms > last_ms { return "{start}: the trial ends at {last_ms} ms" }

  words = looks.filter(row => row[3] == "0").map(row => row[1])
  percents = model_percents(
    words.map(word => units_between(looks, word, from_ms, to_ms)),
    words.map(word => units_between(active, word, from_ms - delay_ms, to_ms - delay_ms)),
  )
  "{start}: {List.filled_by(4, at => "{words[at]} {percents[at]}%").join(", ")}"
}

fn units_between(rows: [List<Text>], word: Str, from_ms: Int, to_ms: Int) -> List<Int> {
  rows
    .filter(row => row[1] == word and from_ms <= number(row[3]) <= to_ms)
    .map(row => number(row[4].replace(".", "")))
}

type FewSteps = Int where 0 <= it <= 25

test "a window gives every trial its mean looks, straight after its first line" with scenarios {
  with_demo(() => {
    expect run_command("{usual} --window 300-700") == demo_run(has_window: true)
  })
}

test "with spares, the mean looks are those of the planned pictures" with scenarios {
  with_demo(() => {
    expect run_command("{with_spares} --window 300-700")
      == demo_run(has_window: true, has_spares: true)
  })
}

test "a window may be one moment or a few" with scenarios {
  with_demo(() => {
    expect run_trials(demo_rows([1]), "--window 0-0")
      == [demo_trial(1).headline, "  looks 0-0 ms: kabel 25%, kamer 25%, sabel 25%, vis 25%"]
    expect run_trials(demo_rows([3]), "--window 290-310")
      == [demo_trial(3).headline, "  looks 290-310 ms: klok 64%, sok 12%, muur 12%, vaas 12%"]
  })
}

// Trial 3 ends at just 1520 ms.
test "a trial that ends before the window does gets no figures" with scenarios {
  with_demo(() => {
    expect run_trials(demo_rows([1, 3, 5]), "--window 200-1520") == [
      demo_trial(1).headline,
      "  looks 200-1520 ms: kabel 77%, kamer 13%, sabel 6%, vis 4%",
      demo_trial(3).headline,
      "  looks 200-1520 ms: klok 87%, sok 5%, muur 4%, vaas 4%",
      demo_trial(5).headline,
      "  looks 200-1520 ms: the trial ends at 1440 ms",
      demo_trial(5).warnings[0],
    ]

    window = each("200-1530", "10000-10000")
    expect run_trials(demo_rows([3]), "--window {window}")[1]
      == "  looks {window} ms: the trial ends at 1520 ms"
  })
}

// Of the last three, only sabel is ever active, and only for part of the window.
test "a picture that's more active for part of the window doesn't get less" with scenarios {
  trial = "1,vinger,haas,unrelated,klomp,unrelated,sabel,unrelated"
  with_demo(() => {
    expect run_trials([trial], "--window 300-700") == [
      "Trial 1, vinger: recognized at 380 ms",
      "  looks 300-700 ms: vinger 89%, haas 4%, klomp 3%, sabel 4%",
    ]
  })
}

test "the mean looks follow the run's settings" with scenarios {
  with_demo(() => {
    expect run_trials(demo_rows([2, 5]), "--look-delay-ms 0 --focus 3 --window 140-440") == [
      demo_trial(2).headline,
      "  looks 140-440 ms: hamster 44%, ham 30%, fiets 13%, leeuw 13%",
      demo_trial(5).headline,
      "  looks 140-440 ms: boom 46%, boot 25%, bed 17%, jas 12%",
      demo_trial(5).warnings[0],
    ]
  })
}

test "a window adds its lines to the summary and the report, and changes nothing else"
    with scenarios {
  line = each(usual, with_spares)
  window = each("300-700", "200-1520", "0-10000")
  with_demo(() => {
    without = run_command(line)
    var expected = saved_results()

    ended = run_command("{line} --window {window}")
    lines = ended.stdout.lines()
    added = lines.filter(printed => printed.starts_with("  looks {window} ms: "))
    expect ended.exit_code == 0 and ended.stderr == "" and added.size == 6
    expect lines.filter(printed => not added.has(printed)) == without.stdout.lines()

    // In the report it's a plain paragraph, and not one of the class that marks a spoiled trial.
    for at, headline in lines.filter(printed => printed.starts_with("Trial ")) {
      heading = "<h2>{headline}</h2>"
      expected["report.html"] =
        expected["report.html"].replace(heading, "{heading}<p>{added[at].trim()}</p>")
    }

    expect saved_results() == expected
  })
}

test "an odd word among the mean looks does no harm to the report or the terminal" with scenarios {
  odd = "<b>\u{1b}"
  with_demo(() => {
    ended = run_words(
      bedrijf_words.replace("sok", odd),
      bedrijf_trial.replace("sok", odd),
      "--window 0-0",
    )
    expect ended.stdout.contains("vijf 25%, <b>") and not ended.stdout.contains("\u{1b}")
    expect result_file("report.html").contains("vijf 25%, &lt;b&gt;")
  })
}

// These trials end from 180 to 490 ms, so some outlast the window and some don't.
test "the mean looks agree with looks.csv" (
  first: FewSteps,
  more: FewSteps,
  delay: FewSteps,
  focus: Focus,
) with scenarios {
  (from_ms, to_ms, delay_ms) = (10 * first, 10 * (first + more), 10 * delay)
  options = "--sound-ms 20 --silence-ms 120 --rivals 0 --look-delay-ms {delay_ms} --focus {focus}"
  with_demo(() => {
    ended = run_command("{usual} {options} --window {from_ms}-{to_ms}")
    expect ended.stdout.lines().filter(line => line.starts_with("  looks")).map(line => Text(line))
      == List.filled_by(6, at => line_from_tables("{at + 1}", from_ms, to_ms, delay_ms))
  })
}
