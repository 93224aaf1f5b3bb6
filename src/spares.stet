// The words that the researcher has a drawing for, which can take a spoiling picture's place.
import ./fit { Level }
import ./lexicon { Lexicon, WordId }
import ./network { Race }
import ./pronunciation { OnsetSize }
import ./sheet { Sheet, read_table }
import ./trials { Picture, word_in }

const spare_columns: [Str; 1] = ["word"]

// Returns the spares in the order of their rows.
pub fn read_spares(text: Str, lexicon: Lexicon) -> List<WordId> {
  claim if succeeds {
    Sheet.parse(text, spare_columns) returns parsed
      and result.size == parsed.rows.size
      and every row, spare in result { lexicon.spells(spare, parsed.cell(row, "word")) }
  }

  claim if succeeds { result.all_distinct(spare => spare) }

  (sheet, [column]) = read_table(text, spare_columns)

  var spares = List<WordId>(), seen = Set<WordId>()
  for row in sheet.rows {
    spare = word_in(row, column, lexicon)
    if not seen.add(spare) { fail row.refusal("\"{row.cells[column]}\" is listed twice") }
    spares.push(spare)
  }

  spares
}

// The picture is related to the target just as its role says, and draws no looks if it's unrelated.
pub spec fn suits_role(
  picture: Picture,
  target: WordId,
  race: Race,
  lexicon: Lexicon,
  onset_size: OnsetSize,
  tolerance: Level,
) -> Bool {
  lexicon.relates(target, picture.word, picture.planned, onset_size)
    and not (picture.planned is :unrelated and race.goes_above(picture.word, tolerance))
}

// Returns the spares that could be shown with this target, in order, each in the role that it
// suits.
pub fn stand_ins_for(
  spares: [WordId],
  target: WordId,
  race: Race,
  lexicon: Lexicon,
  onset_size: OnsetSize,
  tolerance: Level,
) -> List<Picture> {
  claim every picture: Picture {
    result.has(picture)
      == (spares.has(picture.word)
        and suits_role(picture, target, race, lexicon, onset_size, tolerance))
  }

  if spares.is_empty() { return [] }  // This saves a pass over the race.
  active = race.words_above(tolerance)
  spares
    .map(word => Picture { word, planned: lexicon.relation(target, word, onset_size) })
    .filter(picture => not (picture.planned is :unrelated and active.has(picture.word)))
}
