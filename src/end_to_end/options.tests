// The options that the command accepts and refuses.
import server/scenarios { read_file, run_command }
import ../main { lists, usual, with_demo }

test "the ends of the settings' ranges all work" with scenarios {
  rates = each(
    "--excitation 0 --inhibition 0 --decay 0 --mismatch 0 --frequency-weight 0 --focus 0",
    "--excitation 1 --inhibition 0 --decay 0 --mismatch 0 --frequency-weight 1 --focus 100",
    "--excitation 1 --inhibition 1 --decay 1 --mismatch 100 --frequency-weight 1 --lead 1",
  )
  times = each(
    "--sound-ms 10 --silence-ms 0 --look-delay-ms 0 --hold-ms 10000",
    "--sound-ms 1000 --silence-ms 10000 --look-delay-ms 10000 --hold-ms 0",
  )
  with_demo(() => {
    expect run_command("{lists} --trials one.csv --out results {rates} {times}").exit_code == 0
  })
}

test "a setting that's out of range is refused" with scenarios {
  option = each(
    "--sound-ms 0",
    "--sound-ms 85",
    "--silence-ms -10",
    "--decay 1.1",
    "--lead 0",
    "--rivals -1",
  )
  with_demo(() => { expect run_command("{usual} {option}").exit_code == 2 })
}

test "anything else as a window is a wrong option" with scenarios {
  window = each(
    "700-300",
    "305-700",
    "300-705",
    "0-10010",
    "-10-700",
    "300--700",
    "+300-700",
    "300",
    "300-",
    "-700",
    "300-700-900",
    "300-700ms",
    "300.0-700",
    "300–700",
    "0-99999999999999999990",
    "",
  )
  with_demo(() => {
    ended = run_command("{usual} --window {window}")
    expect ended.exit_code == 2 and ended.stdout == "" and ended.stderr.contains("--window")
    expect read_file("results/looks.csv") is none
  })
}

test "the help lists the window" with scenarios {
  with_demo(() => {
    expect run_command("--help").stdout.contains("--window FROM-TO")
  })
}
