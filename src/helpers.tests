// The demo's files, which most tests use as their input.
import ./fit { Level, Millionths }
import ./lexicon { Lexicon, WordId, read_frequencies }
import ./sounds { Inventory }

pub const demo_features: Str = embed "../demo/features.csv"
pub const demo_pronunciations: Str = embed "../demo/pronunciations.csv"
pub const demo_frequencies: Str = embed "../demo/frequencies.csv"
pub const demo_trials: Str = embed "../demo/trials.csv"
pub const demo_spares: Str = embed "../demo/spares.csv"

pub fn demo_lexicon() -> Lexicon {
  Lexicon.read(
    demo_pronunciations,
    Inventory.read(demo_features),
    read_frequencies(demo_frequencies),
  )
}

// Makes a lexicon from rows such as "kat,k ɑ t,50", which need no stress marks.
pub fn lexicon_of(rows: [Text], features: Str = demo_features) -> Lexicon {
  text = "word,sounds,frequency\n" + rows.join("\n")
  Lexicon.read(text, Inventory.read(features), read_frequencies(text), assume_first_stress: true)
}

pub fn id_of(lexicon: Lexicon, spelling: Str) -> WordId {
  lexicon.find(spelling) else panic("the test names a word that's in its lexicon")
}

// Each frame is written as one digit for each column, in tenths, as in "00 12 13".
pub fn frames_of(text: Str) -> List<List<Level>> {
  text.words().map(frame => frame.bytes.map(digit => Millionths.units(Int(digit - '0') * 100_000)))
}

pub const trials_header = "trial,target,picture2,role2,picture3,role3,picture4,role4"

// What generated cells are made of.
pub table Piece | text: Str | is_separator: Bool {
  letter        | "a"       | false
  digit         | "1"       | false
  comma         | ","       | true
  semicolon     | ";"       | true
  tab           | "\t"      | true
  bar           | "|"       | true
  quote         | "\""      | false
  space         | " "       | false
  line_break    | "\n"      | false
}

pub fn text_of(pieces: [Piece]) -> Text { pieces.map(piece => piece.text).join("") }

pub const separator_texts: List<Text> =
  Piece.all.filter(piece => piece.is_separator).map(piece => Text(piece.text))
