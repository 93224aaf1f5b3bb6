// The saved tables, against the plain model, on generated words.
import server/scenarios { CommandResult, run_command, write_file }
import ../helpers { trials_header }
import ../looks { Gaze }
import ../main { lines_of, needs_mark, number, rows_of, usual, with_demo }
import ../model {
  Entries, Entry, entry_rows, model_frames, model_reasons, model_relation, model_winner,
  phone_features,
}
import ../network { Parameters }
import ../prediction { Settings }
import ../pronunciation { Relation }
import ../recognition { Criterion }

// No two of these settings have the same value. The lead is so small that the wrong word often
// wins.
const unusual_options = "--onset-sounds 1 --sound-ms 30 --silence-ms 90 --excitation 0.2 "
  + "--inhibition 0.5 --decay 0.1 --mismatch 0.7 --frequency-weight 0.9 --lead 0.03 --hold-ms 20 "
  + "--focus 5 --look-delay-ms 40 --tolerance 0.15 --rivals 6"

const unusual = Settings {
  onset_size: 1,
  network: Parameters {
    sound_steps: 3,
    silent_steps: 9,
    excitation: 0.2,
    inhibition: 0.5,
    decay: 0.1,
    mismatch: 0.7,
    frequency_weight: 0.9,
  },
  criterion: Criterion { lead: 0.03, hold_steps: 2 },
  gaze: Gaze { focus: 5, delay_steps: 4 },
  tolerance: 0.15,
  rival_count: 6,
}

// Returns a word's activations or shares, in units of their last place.
fn series_in(rows: [List<Text>], word: Int) -> List<Int> {
  own = rows.filter(row => row[1] == "w{word}")
  expect own.map(row => number(row[3])) == List.filled_by(own.size, step => step * 10)
  own.map(row => number(row[4].replace(".", "")))
}

// Returns every word's reported curve, once it's been compared with the model's.
fn checked_curves(entries: [Entry], target: Int, given: Settings) -> List<List<Int>> {
  expected = model_frames(entries[target].phones, entries, given.network)
  rows = rows_of("activations.csv")
  List.filled_by(entries.size, word => {
    var curve = series_in(rows, word)

    // A word with no picture isn't reported if it stays at rest.
    if word < target and curve.is_empty() { curve = List.filled(expected.size, 0) }
    expect curve.size == expected.size
    for step, units in curve {
      expect (F64(units) / 1e6 - expected[step][word]).abs() < 0.0002
    }

    curve
  })
}

fn check_looks(curves: [List<Int>], target: Int, gaze: Gaze) {
  rows = rows_of("looks.csv")
  for picture in 0..4 {
    shares = series_in(rows, target + picture)
    expect shares.size == curves[target].size + gaze.delay_steps
    for step, share in shares {
      seen = max(step - gaze.delay_steps, 0)
      strengths = curves[target..].map(curve => (F64(gaze.focus) * F64(curve[seen]) / 1e6).exp())
      expect (F64(share) / 1e4 - strengths[picture] / strengths.sum()).abs() < 0.0001
    }
  }
}

// The proofs stop at a Prediction, so this is what checks the tables that are written from it.
test "every table agrees with the plain model" (
  unpictured: Entries,
  pictured: [Entry; 4],
  roles: [Relation; 3],
) with scenarios {
  entries = unpictured + pictured
  target = unpictured.size
  others = List.filled_by(3, at => "w{target + 1 + at},{roles[at].name}")
  words = "word,sounds,frequency\n" + entry_rows(entries).join("\n")
  with_demo(() => {
    write_file("sounds.csv", phone_features())
    write_file("words.csv", words)
    write_file("counts.csv", words)
    write_file("trials.csv", "{trials_header}\nt,w{target},{others.join(",")}")
    ended = run_command("{usual} {unusual_options}")
    if entries.find_where(entry => entry.lacks_mark()) is some(word) {
      stderr = "heard: words.csv, line {word + 2}: \"w{word}\" {needs_mark}\n"
      expect ended == CommandResult { exit_code: 1, stderr }
      expect run_command("{usual} {unusual_options} --assume-first-stress").exit_code == 0
    } else {
      expect ended.exit_code == 0
    }

    curves = checked_curves(entries, target, unusual)
    check_looks(curves, target, unusual.gaze)

    var competitors = List<Text>(), spoilers = List<Text>()
    for word, entry in entries {
      if word == target { continue }
      role = roles.get(word - target - 1)
      relation = model_relation(entries[target], entry, unusual.onset_size)
      if relation is not :unrelated {
        competitors.push("t,w{word},{relation.name},{if role is none { "no" } else { "yes" }}")
      }

      for reason in model_reasons(word, target, role, relation, curves, unusual) {
        spoilers.push("t,w{word},{role?.name else "unpictured"},{relation.name},{reason}")
      }
    }

    outcome: Text = match model_winner(curves, unusual.criterion) {
      some((word, step)) if word == target => "target,w{word},{step * 10}"
      some((word, step)) => "other_word,w{word},{step * 10}"
      none => "undecided,,"
    }

    spoiled = if spoilers.is_empty() { "no" } else { "yes" }
    expect lines_of("recognition.csv")
      == ["t,w{target},{pictured[0].phones.size * 30},{outcome},{spoiled}"]
    expect lines_of("competitors.csv") == competitors
    expect lines_of("spoilers.csv").sorted() == spoilers.sorted()
  })
}
