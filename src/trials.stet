// The planned trials. In each, the listener hears the target while looking at four pictures.
import ./lexicon { Lexicon, WordId }
import ./pronunciation { Relation }
import ./sheet { Row, Sheet, read_table }

// A picture other than the target's, and how the researcher means it to be related to the target.
pub data Picture { word: WordId, planned: Relation }

pub data Trial { name: Text, target: WordId, others: List<Picture> }
  where others.size == 3, all_differ(target, others)

fn all_differ(target: WordId, others: [Picture]) -> Bool {
  every at, picture in others {
    picture.word != target and every earlier in 0..at { others[earlier].word != picture.word }
  }
}

pub spec fn Trial.shows(self, word: WordId) -> Bool {
  word == @target or any picture in @others { picture.word == word }
}

// Returns the four pictured words, with the target first.
pub fn Trial.pictured(self) -> List<WordId> { [@target] + @others.map(picture => picture.word) }

// Returns the role of each of `pictured`.
pub fn Trial.roles(self) -> List<Text> {
  [Text("target")] + @others.map(picture => Text(picture.planned.name))
}

// Returns none for the target, and for a word with no picture.
pub fn Trial.planned(self, word: WordId) -> Relation? {
  @others.first_where(picture => picture.word == word)?.planned
}

// Returns true for the target, and for a picture that's planned to compete with it.
pub fn Trial.intends(self, word: WordId) -> Bool {
  word == @target or (@planned(word) is some(role) and role is not :unrelated)
}

pub fn word_in(row: Row, column: Size, lexicon: Lexicon) -> WordId {
  lexicon.find(row.cells[column])
    else fail row.refusal("\"{row.cells[column]}\" isn't in the pronunciation list")
}

fn role_in(row: Row, column: Size) -> Relation {
  roles = Relation.all.map(role => role.name).join(", ")
  Relation.from_name(row.cells[column].lower_ascii())
    else fail row.refusal("the role \"{row.cells[column]}\" isn't one of {roles}")
}

fn picture_in(row: Row, columns: (Size, Size), lexicon: Lexicon) -> Picture {
  claim if succeeds {
    columns.0 < row.cells.size
      and columns.1 < row.cells.size
      and result.is_written_as(row.cells[columns.0], row.cells[columns.1], lexicon)
  }

  Picture { word: word_in(row, columns.0, lexicon), planned: role_in(row, columns.1) }
}

// The trial has the row's name and words, and each picture has the role that was planned for it.
pub spec fn Trial.is_written_in(self, sheet: Sheet, row: Int, lexicon: Lexicon) -> Bool {
  @name == sheet.cell(row, "trial")
    and lexicon.spells(@target, sheet.cell(row, "target"))
    and @others[0].is_written_as(sheet.cell(row, "picture2"), sheet.cell(row, "role2"), lexicon)
    and @others[1].is_written_as(sheet.cell(row, "picture3"), sheet.cell(row, "role3"), lexicon)
    and @others[2].is_written_as(sheet.cell(row, "picture4"), sheet.cell(row, "role4"), lexicon)
}

pub spec fn Picture.is_written_as(self, word: [u8], role: [u8], lexicon: Lexicon) -> Bool {
  lexicon.spells(@word, word) and @planned.name == role.lower_ascii()
}

pub const trial_columns: [Str; 8] = [
  "trial", "target", "picture2", "role2", "picture3", "role3", "picture4", "role4",
]

pub fn read_trials(text: Str, lexicon: Lexicon) -> List<Trial> {
  claim if succeeds {
    Sheet.parse(text, trial_columns) returns parsed
      and result.size == parsed.rows.size
      and every row, trial in result { trial.is_written_in(parsed, row, lexicon) }
  }

  (sheet, columns) = read_table(text, trial_columns)
  [name_column, target_column, picture2, role2, picture3, role3, picture4, role4] = columns

  var trials = List<Trial>(), names = Set<Text>()
  for at, row in sheet.rows {
    invariant trials.size == at
    invariant every done, trial in trials { trial.is_written_in(sheet, done, lexicon) }

    name = row.cells[name_column]
    if name.is_empty() { fail row.refusal("the trial has no name") }
    if names.has(name) { fail row.refusal("the trial \"{name}\" is listed twice") }
    names.add(name)

    target = word_in(row, target_column, lexicon)
    others: List<Picture> = [
      picture_in(row, (picture2, role2), lexicon),
      picture_in(row, (picture3, role3), lexicon),
      picture_in(row, (picture4, role4), lexicon),
    ]

    if not all_differ(target, others) { fail row.refusal("the four pictures have to differ") }
    trial = Trial { name, target, others }
    prove trial.is_written_in(sheet, at, lexicon)
    trials.push(trial)
  }

  trials
}
