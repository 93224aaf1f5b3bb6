// The network, which has one unit for each word. README.md gives its equations.
import ./fit { Level, Millionths, MismatchWeight, Speech, one }
import ./lexicon { Lexicon, Word, WordId }
import ./sounds { SoundId }

pub const step_ms = 10

// A trial keeps all of its steps in memory, so its times are bounded, far above those of real
// speech.
pub type Ms = Int
  where 0 <= it <= 10_000 and it % step_ms == 0, "has to be a multiple of 10, from 0 to 10000"

pub data Parameters {
  sound_steps: Int,
  silent_steps: Size,
  excitation: Level,
  inhibition: Level,
  decay: Level,
  mismatch: MismatchWeight,
  frequency_weight: Level,
} where sound_steps >= 1

// The activations at each step, starting at rest before the first sound. A frame has one for each
// of `contenders`. The other words are never excited, and stay at 0.
pub type Race { pub readonly contenders: List<WordId>, pub readonly frames: List<List<Level>> }
  claim has_one_column_each(@contenders, @frames)

pub spec fn has_one_column_each(words: [WordId], frames: [List<Level>]) -> Bool {
  words.all_distinct(word => word) and every frame in frames { frame.size == words.size }
}

pub fn Race.new(take contenders: List<WordId>, take frames: List<List<Level>>) -> Race {
  proved require has_one_column_each(contenders, frames)

  Race { contenders, frames }
}

// Any word's activation at a step, in millionths. The rules about words are stated with this.
pub spec fn Race.activation(self, word: WordId, step: Int) -> Int {
  claim 0 <= result <= one
  claim every column, contender in @contenders {
    if contender == word and 0 <= step < @frames.size { result == @frames[step][column].units }
  }

  frame = @frames.get(step) else return 0
  column = @contenders.find(word) else return 0
  frame[column].units
}

pub spec fn Race.is_curve_of(self, word: WordId, curve: [Level]) -> Bool {
  curve.size == @frames.size
    and every step in 0..curve.size { curve[step].units == @activation(word, step) }
}

pub fn Race.curve(self, word: WordId) -> List<Level> {
  claim @is_curve_of(word, result)

  column = @contenders.find(word) else return List.filled(@frames.size, 0)
  @frames.map(frame => frame[column])
}

// Returns each contender's highest activation.
pub fn Race.peaks(self) -> List<Level> {
  claim result.size == @contenders.size
  claim every column, peak in result {
    (every frame in @frames { frame[column] <= peak })
      and (peak == 0 or any frame in @frames { frame[column] == peak })
  }

  var peaks: List<Level> = List.filled(@contenders.size, 0)
  for frame in @frames {
    for column, activation in frame { peaks[column] = max(peaks[column], activation) }
  }

  peaks
}

pub spec fn Race.goes_above(self, word: WordId, level: Level) -> Bool {
  any step in 0..@frames.size { @activation(word, step) > level.units }
}

pub fn Race.words_above(self, level: Level) -> Set<WordId> {
  claim every word: WordId { result.has(word) == @goes_above(word, level) }

  var words = Set<WordId>()
  for column, peak in @peaks() {
    invariant every word: WordId {
      words.has(word) == (@contenders[..column].has(word) and @goes_above(word, level))
    }

    if peak > level { words.add(@contenders[column]) }
  }

  words
}

// `inputs` has the word's excitation, in millionths, at each point where `Speech.fits` gives a fit.
type Unit { sounds: List<SoundId>, inputs: List<Size> }

// Frequency counts by its logarithm, and raises the most frequent word's input by the whole weight.
fn frequency_gain(word: Word, top_frequency: F64, weight: Level) -> Int {
  scale = top_frequency.log1p()
  if scale == 0.0 { return one }
  share = word.frequency.log1p() / scale
  one + ((F64(weight.units) * share).round().to_int() else panic("the share is at most 1"))
}

fn Unit.new(word: Word, fits: [Level], top_frequency: F64, parameters: Parameters) -> Unit {
  rate = parameters.excitation.units
    * frequency_gain(word, top_frequency, parameters.frequency_weight) / one
  Unit {
    sounds: Set.of(word.pronunciation.sounds).keys(),
    inputs: fits.map(fit => fit.units * rate / one),
  }
}

// A sound's effect builds up evenly while it lasts. After the closing silence, the input stays.
fn Unit.input_at(self, step: Size, sound_steps: Int) -> Size {
  finished = step / sound_steps
  if finished >= @inputs.size - 1 { return @inputs[@inputs.size - 1] }
  elapsed = step % sound_steps
  (@inputs[finished] * (sound_steps - elapsed) + @inputs[finished + 1] * elapsed) / sound_steps
}

// Squaring lets one strong word suppress more than a crowd of faint ones does. The square is exact,
// in millionths of millionths.
fn output_of(activation: Level) -> Size { activation.units * activation.units }

// Excitation pulls a word toward 1, while decay and its rivals pull it toward 0.
fn next_activation(activation: Level, excitation: Size, suppression: Size) -> Level {
  // A word that the speech no longer supports keeps fading until it's at rest.
  claim if excitation == 0 and suppression > 0 { result < activation or result == 0 }
  claim if suppression == 0 { result >= activation }

  Millionths.units((activation.units + excitation) * one / (one + excitation + suppression))
}

// A word is suppressed by each other word, in proportion to how many of its sounds that one has
// too. Adding up the outputs by sound gives that without visiting every pair of words.
fn next_frame(
  frame: [Level],
  units: [Unit],
  step: Size,
  sound_count: Size,
  parameters: Parameters,
) -> List<Level> {
  var totals = List.filled(sound_count, i128(0))
  for at, unit in units {
    output = output_of(frame[at])
    for sound in unit.sounds { totals[sound] += output }
  }

  // Only the totals are rounded to millionths, or the loss would grow with the word list.
  outputs_by_sound = totals.map(total => Int(total / one))
  List.filled_by(units.size, at => {
    unit = units[at]
    own = output_of(frame[at]) / one
    rivals = unit.sounds.sum(sound => outputs_by_sound[sound]) / unit.sounds.size - own
    suppression = parameters.decay.units + parameters.inhibition.units * rivals / one
    next_activation(frame[at], unit.input_at(step, parameters.sound_steps), suppression)
  })
}

// Returns the units' activations from rest, through `heard_size` sounds and the silence after them.
fn frames_for(
  units: [Unit],
  heard_size: Size,
  sound_count: Size,
  parameters: Parameters,
) -> List<List<Level>> {
  claim result.size == 1 + heard_size * parameters.sound_steps + parameters.silent_steps
  claim every frame in result { frame.size == units.size }
  claim every activation in result[0] { activation == 0 }

  var frames: List<List<Level>> = [List.filled(units.size, 0)]
  for step in 1..=heard_size * parameters.sound_steps + parameters.silent_steps {
    frames.push(next_frame(frames[step - 1], units, step, sound_count, parameters))
  }

  frames
}

fn top_frequency_of(lexicon: Lexicon) -> F64 {
  lexicon.words.map(word => F64(word.frequency)).max() else 0.0
}

// Plays a word's sounds to the network, and then silence.
pub fn listen(heard: [SoundId], lexicon: Lexicon, parameters: Parameters) -> Race {
  claim every word in result.contenders { word < lexicon.words.size }

  // The race starts at rest, and isn't cut short.
  claim result.frames.size == 1 + heard.size * parameters.sound_steps + parameters.silent_steps
  claim every word: WordId { result.activation(word, 0) == 0 }

  speech = Speech(heard, lexicon.inventory)
  top_frequency = top_frequency_of(lexicon)

  var contenders = List<WordId>(), units = List<Unit>()
  for id, word in lexicon.words {
    fits = speech.fits(word.pronunciation.sounds, parameters.mismatch)
    if fits.all(fit => fit == 0) { continue }
    contenders.push(id)
    units.push(Unit(word, fits, top_frequency, parameters))
  }

  Race(contenders, frames_for(units, heard.size, lexicon.inventory.sounds.size, parameters))
}

// Plays a word as `listen` does, but with no rivals to suppress it.
pub fn listen_alone(id: WordId, lexicon: Lexicon, parameters: Parameters) -> Race {
  word = lexicon.words[id]
  heard = word.pronunciation.sounds
  fits = Speech(heard, lexicon.inventory).fits(heard, parameters.mismatch)
  unit = Unit(word, fits, top_frequency_of(lexicon), parameters)
  Race([id], frames_for([unit], heard.size, lexicon.inventory.sounds.size, parameters))
}
