// These tests draw experiments from the demo's words.
import random
import ./helpers { demo_lexicon, trials_header }
import ./looks { Gaze }
import ./network { Parameters }
import ./prediction { Settings, predict }
import ./pronunciation { Relation }
import ./recognition { Criterion }
import ./sheet { Sheet }
import ./tables
import ./trials { read_trials }

data Experiment { lexicon: Lexicon, settings: Settings, trials: List<Trial>, spares: List<WordId> }

// A small lead lets the wrong word win, and a large one leaves trials undecided.
fn drawn_settings(edit rng: random.Rng) -> Settings {
  leads: List<Criterion> = [
    Criterion { lead: 0.01, hold_steps: 1 },
    Criterion { lead: 0.1, hold_steps: 3 },
    Criterion { lead: 0.3, hold_steps: 3 },
    Criterion { lead: 0.9, hold_steps: 3 },
  ]
  Settings {
    onset_size: 1 + rng.below(2),
    network: Parameters {
      sound_steps: 3,
      silent_steps: 10,
      excitation: 0.1,
      inhibition: 0.15,
      decay: 0.1,
      mismatch: 1,
      frequency_weight: 0.3,
    },
    criterion: leads[rng.below(4)],
    gaze: Gaze { focus: 7, delay_steps: 0 },
    tolerance: if rng.below(2) == 0 { 0.02 } else { 0.2 },
    rival_count: 0,
  }
}

// A trial's words are near one another in the demo's list, so they often sound alike.
fn drawn_experiment(seed: Int, lexicon: Lexicon) -> Experiment {
  var rng = random.new(seed), trials = List<Trial>()
  settings = drawn_settings(edit rng)
  roles: List<Relation> = [:unrelated, :unrelated, :unrelated, :onset, :rhyme]
  for name in 0..5 {
    start = rng.below(lexicon.words.size - 8)
    var words: List<WordId> = List.filled_by(8, at => start + at)
    rng.shuffle(edit words)
    others = words[1..4].map(word => Picture { word, planned: roles[rng.below(roles.size)] })
    trials.push(Trial { name: "{name}", target: words[0], others })
  }

  var spares: List<WordId> = List.filled_by(lexicon.words.size, word => word)
  rng.shuffle(edit spares)
  spares.truncate(rng.below(spares.size + 1))
  Experiment { lexicon, settings, trials, spares }
}

fn Experiment.mendings(self) -> List<Mending> {
  mend(@trials.map(trial => predict(trial, @lexicon, @settings, @spares)), @lexicon)
}

// What follows is a plain version of README.md's rules for mending. It finds out what a change
// would do by running the changed trial, as the researcher would.
fn Experiment.spoilers_of(self, trial: Trial) -> List<WordId> {
  predict(trial, @lexicon, @settings).spoilers.map(spoiler => spoiler.word)
}

fn swapped(trial: Trial, before: WordId, after: WordId) -> Trial {
  others = trial.others.map(picture => {
    if picture.word == before { Picture { ..picture, word: after } } else { picture }
  })

  Trial { ..trial, others }
}

// The demo's frequencies are whole tenths.
fn Experiment.ratio(self, a: WordId, b: WordId) -> (Int, Int) {
  tenths = [a, b].map(word => (@lexicon.words[word].frequency * 10.0).round().to_int_clamped() + 10)
  (max(tenths[0], tenths[1]), min(tenths[0], tenths[1]))
}

fn Experiment.model_mending(self, planned: Trial, used: [WordId]) -> Mending {
  spoilers = @spoilers_of(planned)
  if spoilers.is_empty() { return :not_needed }

  filler = [0, 1, 2, 3, 4].first_where(word => not planned.pictured().has(word))
    else panic("only four are pictured")
  for word in spoilers {
    if @spoilers_of(swapped(planned, word, filler)).has(word) { return :obstructed(word) }
  }

  var trial = planned
  for picture in planned.others.filter(picture => spoilers.has(picture.word)) {
    var best: WordId? = none
    for spare in @spares {
      if used.has(spare) or trial.pictured().has(spare) { continue }
      if best is some(so_far) {
        (mine, theirs) = (@ratio(spare, picture.word), @ratio(so_far, picture.word))
        if mine.0 * theirs.1 >= theirs.0 * mine.1 { continue }
      }

      if @lexicon.relation(trial.target, spare, @settings.onset_size) != picture.planned {
        continue
      }

      if not @spoilers_of(swapped(trial, picture.word, spare)).has(spare) { best = spare }
    }

    trial = swapped(trial, picture.word, best else return :no_spare(picture.word))
  }

  :mended(trial)
}

fn Experiment.model_mendings(self) -> List<Mending> {
  var used = @trials.flat_map(trial => trial.pictured()), mendings = List<Mending>()
  for planned in @trials {
    mending = @model_mending(planned, used)
    if mending is :mended(trial) { used += trial.pictured() }
    mendings.push(mending)
  }

  mendings
}

test "mending agrees with the plain version, in each of its outcomes" {
  lexicon = demo_lexicon()
  var outcomes = Map<Text, Int>()
  for seed in 0..200 {
    experiment = drawn_experiment(seed, lexicon)
    mendings = experiment.mendings()
    expect mendings == experiment.model_mendings()
    for at, mending in mendings {
      outcomes.increment(match mending {
        :not_needed => "clean"
        :mended(_) => "mended"
        :no_spare(_) => "no spare"
        :obstructed(word) if experiment.trials[at].pictured().has(word) => "pictured obstacle"
        :obstructed(_) => "unpictured obstacle"
      })
    }
  }

  expect outcomes.size == 5 and outcomes.all((_, count) => count >= 20)
}

fn Experiment.plan(self) -> Sheet {
  rows = @trials.map(trial => {
    others = trial.others.map(other => "{@lexicon.spelling(other.word)},{other.planned.name}")
    "{trial.name},{@lexicon.spelling(trial.target)},{others.join(",")}"
  })

  Sheet.parse("{trials_header}\n{rows.join("\n")}", verbatim: true)
}

test "in mended.csv, mended trials are clean, and only spoilers gave way to new spares" (
  seed: u32,
) {
  experiment = drawn_experiment(seed, demo_lexicon())
  Experiment { lexicon, settings, trials, spares } = experiment
  predictions = trials.map(trial => predict(trial, lexicon, settings, spares))
  mendings = mend(predictions, lexicon)
  written = read_trials(tables.mended(experiment.plan(), predictions, mendings, lexicon), lexicon)
  expect written.size == trials.size

  var seen = Set.of(trials.flat_map(trial => trial.pictured()))
  for at, trial in written {
    planned = trials[at]
    if mendings[at] is not :mended(_) {
      expect trial == planned
      continue
    }

    expect experiment.spoilers_of(trial).is_empty()
    expect trial.target == planned.target and trial.roles() == planned.roles()
    for place, picture in trial.others {
      if picture == planned.others[place] { continue }
      expect experiment.spoilers_of(planned).has(planned.others[place].word)
      expect spares.has(picture.word) and seen.add(picture.word)
    }
  }
}
