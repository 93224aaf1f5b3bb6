// The planned trials. In each, the listener hears the target while looking at four pictures.
import ./lexicon { Lexicon, WordId }
import ./pronunciation { Relation }
import ./sheet { Row, Sheet }

// A picture other than the target's, and how the researcher means it to be related to the target.
pub data Picture { word: WordId, planned: Relation }

pub data Trial { name: Text, target: WordId, others: List<Picture> }
  where others.size == 3, all_differ(target, others)

fn all_differ(target: WordId, others: [Picture]) -> Bool {
  every at, picture in others {
    picture.word != target and every earlier in 0..at { others[earlier].word != picture.word }
  }
}

pub spec fn Trial.shows(self, word: WordId) -> Bool {
  word == @target or any picture in @others { picture.word == word }
}

// Returns the four pictured words, with the target first.
pub fn Trial.pictured(self) -> List<WordId> { [@target] + @others.map(picture => picture.word) }

// Returns the role of each of `pictured`.
pub fn Trial.roles(self) -> List<Text> {
  [Text("target")] + @others.map(picture => Text(picture.planned.name))
}

// Returns none for the target, and for a word with no picture.
pub fn Trial.planned(self, word: WordId) -> Relation? {
  @others.first_where(picture => picture.word == word)?.planned
}

// Returns true for the target, and for a picture that's planned to compete with it.
pub fn Trial.intends(self, word: WordId) -> Bool {
  word == @target or (@planned(word) is some(role) and role is not :unrelated)
}

fn word_in(row: Row, column: Size, lexicon: Lexicon) -> WordId {
  lexicon.find(row.cells[column])
    else fail row.refusal("\"{row.cells[column]}\" isn't in the pronunciation list")
}

fn role_in(row: Row, column: Size) -> Relation {
  roles = Relation.all.map(role => role.name).join(", ")
  Relation.from_name(row.cells[column].lower_ascii())
    else fail row.refusal("the role \"{row.cells[column]}\" isn't one of {roles}")
}

pub fn read_trials(text: Str, lexicon: Lexicon) -> List<Trial> {
  sheet = Sheet.parse(text)
  name_column = sheet.column("trial")
  target_column = sheet.column("target")
  other_columns = [2, 3, 4].map(n => (sheet.column("picture{n}"), sheet.column("role{n}")))

  var trials = List<Trial>(), names = Set<Text>()
  for row in sheet.rows {
    name = row.cells[name_column]
    if name.is_empty() { fail row.refusal("the trial has no name") }
    if names.has(name) { fail row.refusal("the trial \"{name}\" is listed twice") }
    names.add(name)

    target = word_in(row, target_column, lexicon)
    others = other_columns.map(((picture, role)) => {
      Picture { word: word_in(row, picture, lexicon), planned: role_in(row, role) }
    })

    if not all_differ(target, others) { fail row.refusal("the four pictures have to differ") }
    trials.push(Trial { name, target, others })
  }

  trials
}
