// The command line. The comments in `Options` are the text of `--help`.
import cli
import ./fit { Level, MismatchWeight }
import ./looks { Focus, Gaze }
import ./network { Ms, Parameters, step_ms }
import ./prediction { Settings }
import ./pronunciation { OnsetSize }
import ./recognition { Criterion, Lead }
import ./window { Window }

// Predicts how words compete while one is heard, in trials with four pictures.
pub data Options {
  features: cli.File,             // table of sound, vowel and any features
  pronunciations: cli.File,       // table of word and sounds
  frequencies: cli.File,          // table of word and frequency
  trials: cli.File,               // table of trial, target, picture2, role2, and so on to role4
  spares: cli.File?,              // table of word, for pictures that can replace spoiling ones
  out: cli.File,                  // folder for the results
  window: Window?,                // times in ms, such as 300-700, to print the mean looks for
  assume_first_stress: Bool,      // stress a word that has no stress mark on its first vowel
  lead: Lead = 0.2,               // how far a word must be ahead of all others to be recognized
  hold_ms: Ms = 100,              // how long it must stay that far ahead
  onset_sounds: OnsetSize = 2,    // sounds that make a shared beginning
  tolerance: Level = 0.05,        // activation above which an unplanned word counts as competing
  rivals: Size = 3,               // unpictured words whose curves are reported
  focus: Focus = 7,               // how strongly looks favor the more active pictures
  look_delay_ms: Ms = 200,        // how long the eyes take to follow
  sound_ms: SoundMs = 80,         // how long each sound lasts
  silence_ms: Ms = 1000,          // how long a trial goes on after its word
  excitation: Level = 0.05,       // how fast a fitting word rises
  inhibition: Level = 0.15,       // how much overlapping words suppress one another
  decay: Level = 0.04,            // how fast activation fades
  mismatch: MismatchWeight = 3,   // how much a wrong sound weakens a word
  frequency_weight: Level = 0.3,  // extra input for the most frequent word
}

pub type SoundMs = Int
  where 10 <= it <= 1000 and it % step_ms == 0, "has to be a multiple of 10, from 10 to 1000"

pub Options is cli.Cli { out as "--out FOLDER", window as "--window FROM-TO" }

pub fn Options.settings(self) -> Settings {
  Settings {
    onset_size: @onset_sounds,
    rival_count: @rivals,
    criterion: Criterion { lead: @lead, hold_steps: @hold_ms / step_ms },
    tolerance: @tolerance,
    gaze: Gaze { focus: @focus, delay_steps: @look_delay_ms / step_ms },
    network: Parameters {
      sound_steps: @sound_ms / step_ms,
      silent_steps: @silence_ms / step_ms,
      excitation: @excitation,
      inhibition: @inhibition,
      decay: @decay,
      mismatch: @mismatch,
      frequency_weight: @frequency_weight,
    },
  }
}
