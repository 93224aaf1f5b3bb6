import ./helpers { frames_of, lexicon_of }
import ./trials { Picture }

const words: List<Text> = [
  "kat,k ɑ t,1",
  "kam,k ɑ m,1",
  "rat,r ɑ t,1",
  "vis,v ɪ s,1",
  "kast,k ɑ s t,1",
]

// The target is kat. Kam, rat and vis are pictured in these roles, and kast isn't.
fn trial_with(roles: [Relation]) -> Trial {
  others = List.filled_by(3, at => Picture { word: at + 1, planned: roles[at] })
  Trial { name: "t", target: 0, others }
}

const sound_plan: List<Relation> = [:onset, :rhyme, :unrelated]

// Each frame is written as one digit for each of `words`, in tenths.
fn hearing_of(frames: Str, outcome: Outcome = :undecided, wins_alone: Bool = true) -> Hearing {
  Hearing {
    race: Race([0, 1, 2, 3, 4], frames_of(frames)),
    outcome,
    wins_alone,
    criterion: Criterion { lead: 0.2, hold_steps: 1 },
    tolerance: 0.1,
  }
}

fn picture_spoilers(roles: [Relation], frames: Str) -> List<Spoiler> {
  spoiling_pictures(trial_with(roles), hearing_of(frames), lexicon_of(words), 2)
}

fn blamed_for(hearing: Hearing) -> List<Spoiler> {
  spoilers_of_outcome(trial_with(sound_plan), hearing, culprits_of(0, hearing))
}

fn outcome_spoilers(outcome: Outcome, frames: Str) -> List<Spoiler> {
  blamed_for(hearing_of(frames, outcome))
}

// Rat and vis are pictured in the wrong roles, and kam in its own.
fn obstacle_in(outcome: Outcome, frames: Str, wins_alone: Bool = true) -> WordId? {
  hearing = hearing_of(frames, outcome, wins_alone)
  judge(trial_with([:onset, :onset, :rhyme]), hearing, lexicon_of(words), 2).obstacle
}

test "planned competitors may be as active as they like" {
  expect picture_spoilers(sound_plan, "00000 99919").is_empty()
}

test "each picture that isn't related as planned is reported, active or not" {
  expect picture_spoilers([:unrelated, :rhyme, :onset], "00000")
    == [Spoiler { word: 1, reason: :wrong_relation }, Spoiler { word: 3, reason: :wrong_relation }]
}

test "a distractor that passes the tolerance at any time is reported" {
  expect picture_spoilers(sound_plan, "00000 00020 90000")
    == [Spoiler { word: 3, reason: :active_distractor }]
}

test "two faulty pictures are each reported once, with their own reason" {
  expect picture_spoilers([:onset, :unrelated, :unrelated], "00000 99990") == [
    Spoiler { word: 2, reason: :wrong_relation },
    Spoiler { word: 3, reason: :active_distractor },
  ]
}

test "a word that's recognized instead spoils the trial, unless it's a planned competitor" {
  word = each(3, 4)
  expect outcome_spoilers(:recognized(word, 0), "00000")
    == [Spoiler { word, reason: :recognized_instead }]
  expect outcome_spoilers(:recognized(each(0, 1, 2), 0), "00000").is_empty()
}

test "an unpictured word is blamed for an undecided trial if it was too close at the end" {
  expect outcome_spoilers(:undecided, each("50004 50004", "50004 90000", "00009"))
    == [Spoiler { word: 4, reason: :blocks_recognition }]
}

test "each close word is found, even if the hold outlasts the trial and the target was never excited" {
  hearing = Hearing {
    race: Race([6, 1, 5, 4], frames_of("3000 0909")),
    outcome: :undecided,
    wins_alone: true,
    criterion: Criterion { lead: 0.2, hold_steps: 50 },
    tolerance: 0.1,
  }

  expect blamed_for(hearing).map(spoiler => spoiler.word) == [6, 4]
}

test "it isn't blamed if it was far enough behind, had faded or was too faint to compete" {
  expect outcome_spoilers(:undecided, each("55003 55003", "55005 55000 55000", "10001")).is_empty()
}

test "a winner is an obstacle if it has no picture, or would lose it" {
  word = each(2, 3, 4)
  expect obstacle_in(:recognized(word, 0), "00000") == word
  expect obstacle_in(:recognized(each(0, 1), 0), "00000") is none
}

test "the first spoiler that's too close to the target is the obstacle" {
  expect obstacle_in(:undecided, "55005") == 4
  expect obstacle_in(:undecided, "55055") == 3
  expect obstacle_in(:undecided, "55555") == 2
}

test "there's no obstacle if only a picture that stays is too close, or the target fails alone" {
  expect obstacle_in(:undecided, "55333") is none
  expect obstacle_in(:undecided, "55555", wins_alone: false) is none
}
