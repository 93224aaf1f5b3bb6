// A word's sounds, and the ways in which two words can sound alike.
import ./sounds { Inventory, SoundId, stress_marks }

// `stressed_vowel` is a position in `sounds`. It's none for a word with no vowel, such as "pst".
pub data Pronunciation { sounds: List<SoundId>, stressed_vowel: Size? }
  where not sounds.is_empty(), (stressed_vowel else 0) < sounds.size

pub table Malformed | message: Str {
  no_sounds         | "it has no sounds"
  stressed_twice    | "it has more than one stress mark"
  stress_on_nothing | "no vowel follows its stress mark"
}

// A word has several vowels, and nothing says which of them is stressed.
pub data UnmarkedStress {}

// A token is what stands between two spaces.
pub spec fn is_marked(token: [u8]) -> Bool { token.starts_with("ˈ") or token.starts_with("'") }

pub spec fn without_mark(token: [u8]) -> [u8] {
  token.strip_prefix("ˈ") else token.strip_prefix("'") else token
}

pub spec fn symbols_in(tokens: [[u8]]) -> [[u8]] {
  tokens.map(token => without_mark(token)).filter(symbol => not symbol.is_empty())
}

// How many symbols come before the stress mark, or 0 if there's no mark.
pub spec fn mark_position(tokens: [[u8]]) -> Int {
  symbols_in(tokens[..tokens.find_where(token => is_marked(token)) else 0]).size
}

pub spec fn names_vowel(symbol: [u8], inventory: Inventory) -> Bool {
  any sound in inventory.sounds { sound.symbol == symbol and sound.is_vowel }
}

// There's a symbol, all are known, and any stress mark is the only one and has a vowel after it.
pub spec fn is_pronounceable(tokens: [[u8]], inventory: Inventory) -> Bool {
  symbols = symbols_in(tokens)
  marks = tokens.count(token => is_marked(token))
  not symbols.is_empty()
    and (every symbol in symbols {
      any sound in inventory.sounds { sound.symbol == symbol }
    })
    and marks <= 1
    and if marks == 1 {
      any at in mark_position(tokens)..symbols.size { names_vowel(symbols[at], inventory) }
    }
}

// There's no stress mark, and two or more of the symbols are vowels.
pub spec fn lacks_mark(tokens: [[u8]], inventory: Inventory) -> Bool {
  not tokens.any(token => is_marked(token))
    and symbols_in(tokens).count(symbol => names_vowel(symbol, inventory)) >= 2
}

// It has exactly the sounds that are written, and is stressed on the first vowel after the mark.
pub spec fn Pronunciation.is_written_as(self, tokens: [[u8]], inventory: Inventory) -> Bool {
  symbols = symbols_in(tokens)
  mark = mark_position(tokens)
  @sounds.size == symbols.size
    and (every at, id in @sounds {
      id < inventory.sounds.size and inventory.sounds[id].symbol == symbols[at]
    })
    and (every at in mark..(@stressed_vowel else @sounds.size) {
      not inventory.sounds[@sounds[at]].is_vowel
    })
    and if @stressed_vowel is some(at) { at >= mark and inventory.sounds[@sounds[at]].is_vowel }
}

// No other vowel could be the stressed one: either a mark says which it is, or it's the only vowel.
pub spec fn Pronunciation.has_certain_stress(self, tokens: [[u8]], inventory: Inventory) -> Bool {
  tokens.any(token => is_marked(token)) or every at, id in @sounds {
    id < inventory.sounds.size and if inventory.sounds[id].is_vowel { @stressed_vowel == at }
  }
}

// Returns none if the token has no stress mark.
fn strip_mark(token: Str) -> Str? {
  claim (result is not none) == is_marked(token)
  claim (result else token) == without_mark(token)

  for mark in stress_marks {
    if token.strip_prefix(mark) is some(rest) { return rest }
  }

  none
}

// Returns the symbols, and how many of them come before the stress mark if there is one.
fn split_symbols(text: Str) -> (List<Text>, Size?) {
  spec tokens = text.word_list()
  claim succeeds == (tokens.count(token => is_marked(token)) <= 1)
  claim if succeeds {
    result.0 == symbols_in(tokens)
      and (result.1 is none) == (tokens.count(token => is_marked(token)) == 0)
      and (result.1 else 0) == mark_position(tokens)
  }

  var symbols = List<Text>(), marked: Size? = none
  for at, token in text.words().list() {
    invariant symbols == symbols_in(tokens[..at])
    invariant tokens[..at].count(done => is_marked(done)) == if marked is none { 0 } else { 1 }
    invariant if marked is some(position) { position == mark_position(tokens) }

    after_mark = strip_mark(token)
    if after_mark is not none {
      if marked is not none { fail Malformed.stressed_twice }
      marked = symbols.size
    }

    symbol = after_mark else token
    if not symbol.is_empty() { symbols.push(symbol) }
  }

  (symbols, marked)
}

// Reads symbols that are separated by spaces, such as "k oː ˈn ɛi n". A stress mark may stand alone
// or be joined to the next symbol.
pub fn Pronunciation.read(
  text: Str,
  inventory: Inventory,
  assume_first_stress: Bool = false,
) -> Pronunciation {
  claim succeeds
    == (is_pronounceable(text.word_list(), inventory)
      and (assume_first_stress or not lacks_mark(text.word_list(), inventory)))

  // Any other fault is reported in preference to a missing mark.
  claim if fails UnmarkedStress(_) { is_pronounceable(text.word_list(), inventory) }

  claim if succeeds { result.is_written_as(text.word_list(), inventory) }
  claim if succeeds and not assume_first_stress {
    result.has_certain_stress(text.word_list(), inventory)
  }

  // Nothing that's written goes unheard, other than a stress mark.
  claim if succeeds {
    every token in text.word_list() {
      token == "ˈ"
        or token == "'"
        or any id in result.sounds { token.ends_with(inventory.sounds[id].symbol) }
    }
  }

  (symbols, marked) = split_symbols(text)
  sounds = inventory.look_up(symbols)
  if sounds.is_empty() { fail Malformed.no_sounds }
  is_vowel = sounds.map(id => inventory.sounds[id].is_vowel)
  prove is_vowel == symbols_in(text.word_list()).map(symbol => names_vowel(symbol, inventory))

  stressed_vowel = first_vowel(is_vowel, marked else 0)
  if marked is not none and stressed_vowel is none { fail Malformed.stress_on_nothing }
  if marked is none and not assume_first_stress and is_vowel.count(vowel => vowel) > 1 {
    fail UnmarkedStress {}
  }

  Pronunciation { sounds, stressed_vowel }
}

fn first_vowel(is_vowel: [Bool], start: Size) -> Size? {
  claim if result is some(found) { start <= found < is_vowel.size and is_vowel[found] }
  claim every at in start..is_vowel.size {
    if is_vowel[at] { result is some(found) and found <= at }
  }

  for at in start..is_vowel.size {
    if is_vowel[at] { return at }
  }

  none
}

pub type Relation = homophone | onset_and_rhyme | onset | rhyme | unrelated

// How many sounds two words need in common to share a beginning.
pub type OnsetSize = Int where it >= 1

// The two agree on each of the first `onset_size` sounds that they both have.
pub spec fn begin_alike(a: Pronunciation, b: Pronunciation, onset_size: Int) -> Bool {
  every at in 0..onset_size {
    if at < a.sounds.size and at < b.sounds.size { a.sounds[at] == b.sounds[at] }
  }
}

// Both have a stressed vowel, and they agree on each sound from there to the end.
pub spec fn end_alike(a: Pronunciation, b: Pronunciation) -> Bool {
  a.stressed_vowel is some(from_a)
    and b.stressed_vowel is some(from_b)
    and a.sounds.size - from_a == b.sounds.size - from_b
    and every at in 0..a.sounds.size - from_a { a.sounds[from_a + at] == b.sounds[from_b + at] }
}

fn Pronunciation.shares_onset(self, other: Pronunciation, onset_size: OnsetSize) -> Bool {
  claim result == begin_alike(self, other, onset_size)

  size = min(onset_size, min(@sounds.size, other.sounds.size))
  @sounds[..size] == other.sounds[..size]
}

fn Pronunciation.rhymes_with(self, other: Pronunciation) -> Bool {
  claim result == end_alike(self, other)

  @stressed_vowel is some(mine)
    and other.stressed_vowel is some(theirs)
    and @sounds[mine..] == other.sounds[theirs..]
}

pub fn Pronunciation.relation(self, other: Pronunciation, onset_size: OnsetSize) -> Relation {
  claim (result is :homophone) == (@sounds == other.sounds)
  claim if @sounds != other.sounds {
    (result is :onset | :onset_and_rhyme) == begin_alike(self, other, onset_size)
      and (result is :rhyme | :onset_and_rhyme) == end_alike(self, other)
  }

  // A word that's heard whole at the start of another is never passed off as unrelated to it.
  claim if @sounds.is_prefix_of(other.sounds) or other.sounds.is_prefix_of(@sounds) {
    result is not :unrelated
  }

  if @sounds == other.sounds { return :homophone }
  match (@shares_onset(other, onset_size), @rhymes_with(other)) {
    (true, true) => :onset_and_rhyme
    (true, false) => :onset
    (false, true) => :rhyme
    (false, false) => :unrelated
  }
}
