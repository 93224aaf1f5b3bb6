// The speech sounds that the researcher defines, and how much any two of them differ.
import ./sheet { Refusal, Sheet, read_table }

// A position in an inventory's list of sounds.
pub type SoundId = Size

// An empty feature doesn't apply to the sound, as voicing may not to a vowel.
pub data Sound { symbol: Text, is_vowel: Bool, features: List<Text> }

pub type Inventory { pub readonly sounds: List<Sound> }
  claim @sounds.all_distinct(sound => sound.symbol)

pub data UnknownSound { symbol: Text }

// IPA's mark for primary stress, and the apostrophe that ASCII alphabets use for it.
pub const stress_marks: List<Text> = ["ˈ", "'"]

const sound_columns: [Str; 2] = ["sound", "vowel"]

// Every column but `sound` and `vowel` is a feature.
pub fn Inventory.read(text: Str) -> Inventory {
  claim if succeeds {
    Sheet.parse(text, sound_columns) returns parsed
      and result.sounds.size == parsed.rows.size
      and every id, sound in result.sounds {
        sound.symbol == parsed.cell(id, "sound")
          and sound.is_vowel == (parsed.cell(id, "vowel").lower_ascii() == "yes")
      }
  }

  (sheet, [symbol_column, vowel_column]) = read_table(text, sound_columns)

  var sounds = List<Sound>()
  for row in sheet.rows {
    symbol = row.cells[symbol_column]
    if symbol.words().count() != 1 or stress_marks.any(mark => symbol.starts_with(mark)) {
      fail row.refusal("a sound's symbol can't be empty, hold a space or begin with a stress mark")
    }

    if sounds.any(sound => sound.symbol == symbol) {
      fail row.refusal("the sound \"{symbol}\" is listed twice")
    }

    is_vowel = match row.cells[vowel_column].lower_ascii() {
      "yes" => true
      "no" => false
      else => fail row.refusal("the column \"vowel\" has to say yes or no")
    }

    var features = List<Text>()
    for column, cell in row.cells {
      // R and pandas export their row numbers in a column with no name.
      if sheet.columns[column].is_empty() and not cell.is_empty() {
        fail row.refusal(
          "column {column + 1} has a value but no name, so name it as a feature or remove it"
        )
      }

      if column != symbol_column and column != vowel_column { features.push(cell) }
    }

    if features.all(feature => feature.is_empty()) {
      fail row.refusal("the sound \"{symbol}\" has no features")
    }

    sounds.push(Sound { symbol, is_vowel, features })
  }

  Inventory { sounds }
}

pub fn Inventory.look_up(self, symbols: [Text]) -> List<SoundId> {
  claim succeeds == every symbol in symbols {
    any sound in @sounds { sound.symbol == symbol }
  }

  // No symbol is skipped, or taken for another.
  claim if succeeds {
    result.size == symbols.size
      and every at, id in result { id < @sounds.size and @sounds[id].symbol == symbols[at] }
  }

  var ids = List<SoundId>()
  for symbol in symbols {
    ids.push(@sounds.find_where(sound => sound.symbol == symbol) else fail UnknownSound { symbol })
  }

  ids
}

// Of the features that apply to either of two sounds, how many there are and how many differ.
pub data Contrast { differing: Int, compared: Int }

// Being a vowel counts as one feature.
pub fn Sound.contrast(self, other: Sound) -> Contrast {
  var differing = if @is_vowel == other.is_vowel { 0 } else { 1 }, compared = 1
  for at, feature in @features {
    if feature != other.features[at] { differing += 1 }
    if not (feature.is_empty() and other.features[at].is_empty()) { compared += 1 }
  }

  Contrast { differing, compared }
}
