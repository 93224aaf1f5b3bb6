// The words that the researcher has a drawing for, which can take a spoiling picture's place.
import ./lexicon { Lexicon, WordId }
import ./sheet { Sheet }
import ./trials { word_in }

// Returns the spares in the order of their rows.
pub fn read_spares(text: Str, lexicon: Lexicon) -> List<WordId> {
  claim if succeeds {
    Sheet.parse(text) returns parsed
      and result.size == parsed.rows.size
      and every row, spare in result { lexicon.spells(spare, parsed.cell(row, "word")) }
  }

  claim if succeeds { result.all_distinct(spare => spare) }

  sheet = Sheet.parse(text)
  column = sheet.column("word")

  var spares = List<WordId>(), seen = Set<WordId>()
  for row in sheet.rows {
    spare = word_in(row, column, lexicon)
    if not seen.add(spare) { fail row.refusal("\"{row.cells[column]}\" is listed twice") }
    spares.push(spare)
  }

  spares
}
