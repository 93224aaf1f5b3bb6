// Which files the command may replace, and what it says when it can't read or save one.
import file_details
import server/scenarios {
  CommandResult, check_concurrent, main_host, read_file, read_file_bytes, run_command, write_file,
}
import ../helpers { demo_trials }
import ../main {
  demo_run, lines_of, lists, overwrites_input, result_file, results_with_spares, saved_results,
  usual, usual_results, with_demo, with_spares,
}

fn not_a_result(name: Str) -> CommandResult {
  stderr = "heard: results/{name} isn't an earlier result, so move it or choose another --out\n"
  CommandResult { exit_code: 2, stderr }
}

// What may be in the folder under a result's name.
table Found      | is_replaced: Bool {
  empty          | true
  earlier_result | true
  heading_only   | true
  with_cr_lf     | true
  damaged_result | true
  own_data       | false
  own_column     | false
  short_heading  | false
  other_result   | false
  after_blank    | false
  after_bom      | false
  blank          | false
  not_text       | false
}

// `own` is this result's first line, and `other` is that of another one.
fn Found.contents(self, own: Str, other: Str) -> List<u8> {
  not_text: List<u8> = [0xff, 0xfe, 0]
  match self {
    :empty => []
    :earlier_result => concat([own, "\nearlier\n"])
    :heading_only => concat([own])
    :with_cr_lf => concat([own, "\r\nearlier\r\n"])
    :damaged_result => concat([own, "\n", not_text])
    :own_data => concat(["subject,time,x,y\n1,0,512,384\n"])
    :own_column => concat([own, ",x\nmine\n"])
    :short_heading => concat([own.first_bytes(own.size - 1)])
    :other_result => concat([other, "\n"])
    :after_blank => concat(["\n", own, "\n"])
    :after_bom => concat(["\u{feff}", own, "\n"])
    :blank => concat(["\n"])
    :not_text => not_text
  }
}

fn result_bytes() -> List<List<u8>?> {
  results_with_spares.map(name => read_file_bytes("results/{name}"))
}

test "no result overwrites an input, with spares or without" with scenarios {
  (command, results) = each((Text(usual), usual_results), (Text(with_spares), results_with_spares))
  name = each(results)
  input = each(command.words().filter(word => word.ends_with(".csv")).map(word => Text(word)))
  with_demo(() => {
    contents = read_file(input) else panic("the demo has this file")
    write_file(name, contents)
    expect run_command(command.replace(input, name).replace("results", "."))
      == overwrites_input(name)
    expect read_file(name) == contents
  })
}

test "the researcher's own looks.csv isn't replaced, and nothing else is written" with scenarios {
  own = "subject,time,x,y\n1,0,512,384\n"
  with_demo(() => {
    write_file("results/looks.csv", own)
    expect run_command(usual) == not_a_result("looks.csv")
    expect saved_results().values() == [own]
  })
}

test "an earlier result and an empty file are replaced, and the missing ones are added"
    with scenarios {
  with_demo(() => {
    write_file("results/looks.csv", "trial,word,role,time_ms,share\n1,kabel,target,0,0.2500\n")
    write_file("results/spoilers.csv", "")
    expect run_command(usual) == demo_run()
    expect saved_results().keys() == usual_results
    expect lines_of("looks.csv").size > 1 and lines_of("spoilers.csv").size == 3
  })
}

test "a file that can't be read isn't taken for an earlier result" with scenarios {
  with_demo(() => {
    write_file("results/looks.csv", "subject,time,x,y\n")
    main_host().edit_disk(disk => {
      with Fs, Disk, FileInfo, FileControl = edit disk {
        file_details.chmod("results/looks.csv", 0o200)
      }
    })

    ended = run_command(usual)
    expect ended.exit_code == 2 and ended.stderr.starts_with("heard: results/looks.csv: ")
    expect read_file("results/competitors.csv") is none
  })
}

test "apart from mended.csv, a file is only replaced if it's empty or begins as its result does"
    with scenarios {
  at = each(0..results_with_spares.size)
  name = results_with_spares[at]
  found = each(Found.all)
  line = "{lists} --trials one.csv --spares spares.csv --out results --silence-ms 0 --rivals 0"
  with_demo(() => {
    expect run_command(line).exit_code == 0
    wanted = result_bytes()
    first_lines = results_with_spares.map(result => Text(result_file(result).lines()[0]))

    // The others are results too, but not this run's, so it shows if any of them is replaced.
    for place, other in results_with_spares {
      write_file("results/{other}", "{first_lines[place]}\nearlier\n")
    }

    (own, other) = (first_lines[at], first_lines[(at + 1) % first_lines.size])
    write_file("results/{name}", found.contents(own, other))
    before = result_bytes()

    ended = run_command(line)
    if found.is_replaced or name == "mended.csv" {
      expect ended.exit_code == 0 and result_bytes() == wanted
    } else {
      expect ended == not_a_result(name) and result_bytes() == before
    }
  })
}

test "an input is safe however its path is spelled" with scenarios {
  path = each("./results/looks.csv", "results/../results/looks.csv")
  with_demo(() => {
    expect run_command(usual).exit_code == 0
    write_file("results/looks.csv", demo_trials)
    before = saved_results()

    expect run_command("{lists} --trials {path} --out results --decay 0.5")
      == overwrites_input("looks.csv")
    expect saved_results() == before
  })
}

test "each way of failing has its exit code" with scenarios {
  with_demo(() => {
    expect run_command("{lists} --trials counts.csv --out results") == CommandResult {
      exit_code: 1,
      stderr: "heard: counts.csv: there is no column called \"trial\"\n",
    }

    expect run_command("{lists} --trials lost.csv --out results")
      == CommandResult { exit_code: 2, stderr: "heard: lost.csv: no such file or folder\n" }
    expect run_command(lists).exit_code == 2
    expect run_command("{usual} --onset-sounds 0").exit_code == 2
    expect run_command("{lists} --trials one.csv --out trials.csv").exit_code == 3
  })
}

test "a folder that can't be used isn't said to hold incomplete results" with scenarios {
  with_demo(() => {
    stderr = "heard: no results were written: trials.csv: it isn't a folder\n"
    expect run_command("{lists} --trials one.csv --out trials.csv")
      == CommandResult { exit_code: 3, stderr }
  })
}

test "wherever the disk fails, what's said of the results is true" with scenarios {
  (option, names) = each(("", usual_results), ("--spares spares.csv", results_with_spares))
  failing_change = each(0..52)
  line = "{lists} --trials one.csv --out results --silence-ms 200 --rivals 0 {option}"
  with_demo(() => {
    expect run_command(line).exit_code == 0
    wanted = names.map(name => result_file(name))
    earlier = wanted.map(contents => "{contents.lines()[0]}\nearlier")
    for at, name in names { write_file("results/{name}", earlier[at]) }

    main_host().edit_disk(disk => { disk.failing_changes = [failing_change] })
    ended = run_command(line)
    found = names.map(name => result_file(name))
    for at, contents in found { expect contents == wanted[at] or contents == earlier[at] }

    if ended.exit_code == 0 {
      expect found == wanted
    } else if ended.stderr.starts_with("heard: no results were written: ") {
      expect ended.exit_code == 3 and found == earlier
    } else {
      expect ended.exit_code == 3
      expect ended.stderr.starts_with("heard: the results may be incomplete: ")
    }

    // The failures that are tried reach from the first change to beyond the last.
    if failing_change == 0 { expect ended.stderr.contains("no results were written") }
    if failing_change == 51 { expect ended.exit_code == 0 }
  })
}

test "two runs that share a folder act as if one came after the other" with scenarios {
  with_demo(() => check_concurrent(usual, "{lists} --trials one.csv --out results"))
}
