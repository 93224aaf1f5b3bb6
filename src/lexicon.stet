// The words that the listener knows, from the pronunciation list and the frequency list.
import ./pronunciation {
  Malformed, OnsetSize, Pronunciation, Relation, UnmarkedStress, begin_alike, end_alike,
}
import ./sheet { Sheet, read_table }
import ./sounds { Inventory, UnknownSound }

// A position in a lexicon's list of words.
pub type WordId = Size

pub type Frequency = F64 where 0.0 <= it <= F64.max_value()
pub data Word { spelling: Text, pronunciation: Pronunciation, frequency: Frequency }

pub type Lexicon {
  pub readonly inventory: Inventory,
  pub readonly words: List<Word>,
  by_spelling: Map<Text, WordId>,
}
  claim every id, word in @words { @by_spelling.get(word.spelling) == id }
  claim every spelling, id in @by_spelling { id < @words.size and @words[id].spelling == spelling }

// Spreadsheets that separate cells with semicolons write a decimal comma. A point is refused there,
// since 1.500 may mean 1500.
fn parse_frequency(cell: Str, has_decimal_comma: Bool) -> Frequency? {
  if has_decimal_comma and cell.contains(".") { return none }
  Frequency.of(try (if has_decimal_comma { cell.replace(",", ".") } else { cell }).to_float())
}

pub fn read_frequencies(text: Str) -> Map<Text, Frequency> {
  (sheet, [word_column, frequency_column]) = read_table(text, ["word", "frequency"])
  has_decimal_comma = sheet.separator == ';'
  example = if has_decimal_comma { "1234,5" } else { "1234.5" }

  var frequencies = Map<Text, Frequency>()
  for row in sheet.rows {
    word = row.cells[word_column]
    if frequencies.has(word) { fail row.refusal("\"{word}\" is listed twice") }
    frequencies[word] = parse_frequency(row.cells[frequency_column], has_decimal_comma)
      else fail row.refusal("the frequency of \"{word}\" has to be 0 or more, written as {example}")
  }

  frequencies
}

const word_columns: [Str; 2] = ["word", "sounds"]

pub fn Lexicon.read(
  text: Str,
  take inventory: Inventory,
  frequencies: Map<Text, Frequency>,
  assume_first_stress: Bool = false,
) -> Lexicon {
  // Each row becomes a word, with its own sounds and frequency. So a faulty row is never skipped.
  claim if succeeds {
    Sheet.parse(text, word_columns) returns parsed
      and result.inventory == old inventory
      and result.words.size == parsed.rows.size
      and every id, word in result.words {
        word.spelling == parsed.cell(id, "word")
          and word.pronunciation.is_written_as(
            parsed.cell(id, "sounds").word_list(),
            result.inventory,
          )
          and frequencies.get(word.spelling) == word.frequency
      }
  }

  // Unless a guess was asked for, no word's stress is one, whether or not it will be pictured.
  claim if succeeds and not assume_first_stress {
    Sheet.parse(text, word_columns) returns parsed and every id, word in result.words {
      word.pronunciation.has_certain_stress(parsed.cell(id, "sounds").word_list(), result.inventory)
    }
  }

  (sheet, [word_column, sounds_column]) = read_table(text, word_columns)

  var words = List<Word>(), by_spelling = Map<Text, WordId>()
  for row in sheet.rows {
    spelling = row.cells[word_column]
    if spelling.is_empty() { fail row.refusal("the word is missing") }
    if by_spelling.has(spelling) { fail row.refusal("\"{spelling}\" is listed twice") }

    written = row.cells[sounds_column]
    pronunciation = Pronunciation.read(written, inventory, assume_first_stress) catch e {
      fail row.refusal(match e {
        UnknownSound(unknown) => "unknown sound \"{unknown.symbol}\" in \"{spelling}\""
        Malformed(problem) => "\"{spelling}\" can't be pronounced: {problem.message}"
        UnmarkedStress(_) => "\"{spelling}\" has several vowels and no stress mark, "
          + "so mark the stress with ˈ or ', or give --assume-first-stress"
      })
    }

    frequency =
      frequencies.get(spelling) else fail row.refusal("\"{spelling}\" isn't in the frequency list")
    by_spelling[spelling] = words.size
    words.push(Word { spelling, pronunciation, frequency })
  }

  Lexicon { inventory, words, by_spelling }
}

pub spec fn Lexicon.spells(self, id: WordId, spelling: [u8]) -> Bool {
  id < @words.size and @words[id].spelling == spelling
}

pub fn Lexicon.find(self, spelling: Str) -> WordId? {
  claim (result is none) == every word in @words { word.spelling != spelling }
  claim if result is some(id) { @spells(id, spelling) }

  @by_spelling.get(spelling)
}

pub fn Lexicon.spelling(self, word: WordId) -> Str { @words[word].spelling }

// Both words are in the lexicon, and their sounds give them this relation.
pub spec fn Lexicon.relates(
  self,
  a: WordId,
  b: WordId,
  relation: Relation,
  onset_size: OnsetSize,
) -> Bool {
  if a >= @words.size or b >= @words.size { return false }
  (first, second) = (@words[a].pronunciation, @words[b].pronunciation)
  if first.sounds == second.sounds { return relation is :homophone }
  relation is not :homophone
    and (relation is :onset | :onset_and_rhyme) == begin_alike(first, second, onset_size)
    and (relation is :rhyme | :onset_and_rhyme) == end_alike(first, second)
}

pub fn Lexicon.relation(self, a: WordId, b: WordId, onset_size: OnsetSize) -> Relation {
  claim every relation: Relation { @relates(a, b, relation, onset_size) == (relation == result) }

  @words[a].pronunciation.relation(@words[b].pronunciation, onset_size)
}
