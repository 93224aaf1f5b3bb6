import system { FakeEnv }
import ./main { usual }

fn settings_for(options: Str) -> Settings {
  line = "{usual} {options}"
  with Env = FakeEnv { arguments: line.words().map(word => Text(word)) } {
    cli.given<Options>().settings()
  }
}

const defaults = Settings {
  onset_size: 2,
  network: Parameters {
    sound_steps: 8,
    silent_steps: 100,
    excitation: 0.05,
    inhibition: 0.15,
    decay: 0.04,
    mismatch: 3,
    frequency_weight: 0.3,
  },
  criterion: Criterion { lead: 0.2, hold_steps: 10 },
  gaze: Gaze { focus: 7, delay_steps: 20 },
  tolerance: 0.05,
  rival_count: 3,
}

fn defaults_but(change: fn(edit Settings)) -> Settings {
  var settings = defaults
  change(edit settings)
  settings
}

test "each option changes the setting that it names, and no other" {
  expect settings_for("") == defaults
  expect settings_for("--assume-first-stress") == defaults
  expect settings_for("--window 300-700") == defaults
  expect settings_for("--lead 0.7") == defaults_but(s => { s.criterion.lead = 0.7 })
  expect settings_for("--hold-ms 70") == defaults_but(s => { s.criterion.hold_steps = 7 })
  expect settings_for("--onset-sounds 7") == defaults_but(s => { s.onset_size = 7 })
  expect settings_for("--tolerance 0.7") == defaults_but(s => { s.tolerance = 0.7 })
  expect settings_for("--rivals 7") == defaults_but(s => { s.rival_count = 7 })
  expect settings_for("--focus 0.7") == defaults_but(s => { s.gaze.focus = 0.7 })
  expect settings_for("--look-delay-ms 70") == defaults_but(s => { s.gaze.delay_steps = 7 })
  expect settings_for("--sound-ms 70") == defaults_but(s => { s.network.sound_steps = 7 })
  expect settings_for("--silence-ms 70") == defaults_but(s => { s.network.silent_steps = 7 })
  expect settings_for("--excitation 0.7") == defaults_but(s => { s.network.excitation = 0.7 })
  expect settings_for("--inhibition 0.7") == defaults_but(s => { s.network.inhibition = 0.7 })
  expect settings_for("--decay 0.7") == defaults_but(s => { s.network.decay = 0.7 })
  expect settings_for("--mismatch 0.7") == defaults_but(s => { s.network.mismatch = 0.7 })
  expect settings_for("--frequency-weight 0.7")
    == defaults_but(s => { s.network.frequency_weight = 0.7 })
}
