// Carries the recognition rule over from a race's columns to its words.
part of recognition

proof fn word_leads_by_its_column(race: Race, word: WordId, step: Int, lead: Lead) {
  require 0 <= step < race.frames.size

  claim word_is_ahead(race, word, step, lead)
    == (race.contenders.find(word) is some(column) and is_ahead(race.frames[step], column, lead))

  prove every column, other in race.contenders {
    race.activation(other, step) == race.frames[step][column].units
  }
}

proof fn word_holds_by_its_column(race: Race, word: WordId, step: Int, criterion: Criterion) {
  about word_has_held
  claim word_has_held(race, word, step, criterion)
    == (race.contenders.find(word) is some(column)
      and has_held(race.frames, column, step, criterion))

  prove every earlier in 0..race.frames.size {
    word_is_ahead(race, word, earlier, criterion.lead)
      == (race.contenders.find(word) is some(column)
        and is_ahead(race.frames[earlier], column, criterion.lead))
  } by {
    word_leads_by_its_column(race, word, earlier, criterion.lead)
  }
}
