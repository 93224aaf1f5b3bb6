import ./helpers { Piece, separator_texts, text_of }

test "commas, semicolons and tabs all separate cells" {
  separator = each(",", ";", "\t")
  sheet = Sheet.parse("word{separator}sounds\nkat{separator}k a t\n")
  expect sheet.rows == [Row { line: 2, cells: ["kat", "k a t"] }]
}

test "a spreadsheet's habits are accepted" {
  sheet = Sheet.parse("\u{feff}Word; Sounds\r\n;\r\n kat ;k a t\r\n")
  expect sheet.column("word") == 0 and sheet.column("sounds") == 1
  expect sheet.rows == [Row { line: 3, cells: ["kat", "k a t"] }]
}

test "spaces around a quoted cell make no difference" {
  expect Sheet.parse("word, sounds\n\"kat\" , \"k a t\"\n").rows[0].cells == ["kat", "k a t"]
}

test "notes of several lines aren't taken for a table with another separator" {
  sheet = Sheet.parse("word;note\nkat;\"een, twee\ndrie, vier\nvijf, zes\nzeven, acht\"\n")
  expect sheet.columns == ["word", "note"] and sheet.rows.size == 1
  expect Sheet.parse("a,b,c\n,,\"x;\n\"\n\"x;\n\",\"x;\n\",\"x;\n\"").rows.size == 2
}

test "the rows settle a header that has two kinds of separator" {
  sheet = Sheet.parse("word; \"n\" ;a, b, c, d\nkat;1;x\nrat;2;y\n")
  expect sheet.columns == ["word", "n", "a, b, c, d"]
}

test "the columns that are needed settle it first, if just one separator gives them" {
  expect Sheet.parse("\"Word\" ;a,b,c\nkat;x,y,z\n", ["word"]).separator == ';'

  // The first is given by neither separator, and the second by both.
  expect Sheet.parse("word;a,b,word\nkat;x,y,z\n", [each("sounds", "word")]).separator == ','
  expect Sheet.parse("word;a;b,word\nkat;x;y,z\n", [each("sounds", "word")]).separator == ';'
}

test "a heading that's repeated is reported, and doesn't change the separator" {
  expect Sheet.parse("word;a,b,c,d;word\nkat;w,x,y,z;kat\n", ["word"]) fails Refusal {
    line: some(1),
    ..,
  }
}

test "separators inside a quoted heading have no say" {
  expect Sheet.parse("Trial,Target,\"\t\t;\"\n").columns == ["trial", "target", ";"]
  expect Sheet.parse("\r\n\"a;b;\nc;d\",word\n\"x;y\nz;w\",kat\n").separator == ','
}

test "blank lines have no say in the separator" {
  blank = each("\n", "\t\n").repeat(each(1, 100_000))
  expect Sheet.parse("word;n;a,b,c,d\n{blank}kat;1;x\n").separator == ';'
  expect Sheet.parse("{blank}word;note\nkat;\"a, b\nc, d\ne, f\ng, h\"\n").separator == ';'
}

test "a line of tabs inside a note doesn't get a table split at the wrong separator" {
  expect Sheet.parse("word|n|a;b\nkat|a;b|\"a\n\n\t\n;b\"").rows[0].cells
    == ["kat", "a;b", "a\n\n\t\n;b"]
}

test "an accent matches however it was stored" {
  expect Sheet.parse("word,n\ncafe\u{301},1\n").rows[0].cells[0] == "caf\u{e9}"
}

test "a short row is refused with its line" {
  expect Sheet.parse("word,sounds\nkat,k a t\nrat\n") fails Refusal { line: some(3), .. }
}

test "a short row with anything in it isn't taken for an empty one" {
  line = each(" x ", " \r ", "\",\"", "\"\"\"\"", ";|", ",;,")
  expect Sheet.parse("word,sounds\n \n{line}\n") fails Refusal { line: some(3), .. }
  expect Sheet.parse("word\tsounds\n \n\"\t\"\n") fails Refusal { line: some(3), .. }
}

test "between tabs, a row with just a quoted tab is skipped if it has the header's length" {
  expect Sheet.parse("a\tb\n\"\t\"\t\nx\ty\n").rows == [Row { line: 3, cells: ["x", "y"] }]
}

test "a cell that's another separator doesn't leave its row empty" {
  (separator, other) = (each(separator_texts), each(",", ";", "|"))
  if separator == other { return }
  expect Sheet.parse("a{separator}b\n{other}{separator}\n").rows[0].cells == [other, ""]
}

test "a fault in the header is refused with its line, after blank lines" {
  header = each("word,word", "word,Word", "word,\"sounds")
  expect Sheet.parse(" \n\t\n{header}\n \n") fails Refusal { line: some(3), .. }
}

test "a missing column is refused by name" {
  expect Sheet.parse(each("", " \n\t", "word,n\n")).column("sounds") fails Refusal {
    line: none,
    message: "there is no column called \"sounds\"",
  }
}

test "the needed columns are found in any order, and the first that's missing is named" {
  expect read_table("n,Sounds,word\n", ["word", "sounds"]).1 == [2, 1]
  expect read_table("n,word\n", ["word", "sounds", "frequency"]) fails Refusal {
    line: none,
    message: "there is no column called \"sounds\"",
  }
}

test "a ditto mark is refused at its own line, whatever comes after it" {
  rows = each(
    "x,\"\nx,\"\n",
    "x, \" \r\nx, \" \r\n",
    "x,\"\n",
    "\",x\nx,\"\n",
    "\",x\n\",\"\n",
    "x,\"\nx,\"y\"\n",
    "\",\"\"\n\",\"\"\n",
    "x,x,\"\nx,x,\"\n",
  )
  expect Sheet.parse("a,b\n\n{rows}") fails Refusal { line: some(3), message: ditto_message }
  expect Sheet.parse("a,b\n\"x\ny\",\"\nx,\"\n") fails Refusal {
    line: some(3),
    message: ditto_message,
  }

  expect Sheet.parse("a,\"\nx,\"\n") fails Refusal { line: some(1), message: ditto_message }
}

fn refusal_of(text: Str) -> Refusal? {
  _ = Sheet.parse(text) catch refusal { return refusal }
  none
}

test "a fault before a ditto mark is the one that's reported" {
  (row, kind) = each(("x", csv.ErrorKind.wrong_cell_count), ("x,5\"", csv.ErrorKind.bare_quote))
  expect refusal_of("a,b\n{row}\nx,\"\nx,\"\n") == Refusal { line: 2, message: "{kind.message()}" }
}

test "so is a fault earlier in the mark's own row" {
  (start, kind) = each(
    ("5\"x\"", csv.ErrorKind.bare_quote),
    ("\"x\"y", csv.ErrorKind.text_after_quote),
    ("x\ry", csv.ErrorKind.bare_cr),
    ("\"x\ny\",x", csv.ErrorKind.wrong_cell_count),
  )
  expect refusal_of("a,b\n{start},\"\nx,\"\n") == Refusal { line: 2, message: "{kind.message()}" }
}

test "cells too many on a ditto mark's own line aren't reported, whatever they hold" {
  extra = each("\"", "x,\"", "5\"", "\"x\"y,\"")
  expect refusal_of("a,b\nx,x,{extra}\nx,\"\n") == Refusal { line: 2, message: ditto_message }
}

test "a quote with text after it is no ditto mark, and its cell runs to the next quote" {
  expect Sheet.parse("a,b\nx,\" too\ny,z\"\n").rows == [Row { line: 2, cells: ["x", "too\ny,z"] }]
}

test "other quoted cells aren't taken for ditto marks" {
  note = each(",", "; x", "x,\ny", "\"kort\"\nof lang", "\",\ny", "x\"\n\"y")
  expect Sheet.parse("a,b\nx,\"{note.replace("\"", "\"\"")}\"\ny,z\n").rows[0].cells == ["x", note]
}

type Pieces = List<Piece> where it.size <= 4
data Cell { pieces: Pieces, is_quoted: Bool, has_space_before: Bool, has_space_after: Bool }
type Rows = List<[Cell; 3]> where it.size <= 25

fn Cell.value(self) -> Text { text_of(@pieces) }

fn Cell.written(self, separator: Str) -> Text {
  var text = @value()
  if @is_quoted or text.contains(separator) or text.contains("\"") or text.contains("\n") {
    text = "\"{text.replace("\"", "\"\"")}\""
  }

  "{if @has_space_before { " " } else { "" }}{text}{if @has_space_after { " " } else { "" }}"
}

fn looks_like_ditto(value: Str) -> Bool {
  value.contains("\n")
    and (separator_texts + [Text("\n")]).any(start => value.replace(" ", "").starts_with(start))
}

// Returns the line on which the first of these rows' cells that looks like a ditto mark begins.
fn ditto_line(rows: [List<Text>], first_line: Int) -> Int? {
  var line = first_line
  for cells in rows {
    for cell in cells {
      if looks_like_ditto(cell) { return line }
      line += cell.count("\n")
    }

    line += 1
  }

  none
}

// Puts a letter before each cell that would be refused, so that the rest can still be read.
fn without_dittos(rows: [[Cell; 3]]) -> List<List<Cell>> {
  rows.map(row => row.map(cell => {
    if not looks_like_ditto(cell.value()) { return cell }
    Cell { ..cell, pieces: [Piece.letter] + cell.pieces.first_items(3) }
  }))
}

test "a table's cells are read back, however they're separated, quoted and spaced" (drawn: Rows) {
  rows = without_dittos(drawn)
  separator = each(separator_texts)
  header = each(["a", "b", "c"], ["\"a\"", " \"b\"", " \"c\" "]).join(separator)
  lines = rows.map(row => row.map(cell => cell.written(separator)).join(separator))
  sheet = Sheet.parse("{header}\n{lines.join("\n")}")

  expected = rows.map(row => row.map(cell => Text(cell.value().trim())))
  expect sheet.columns == ["a", "b", "c"]
  expect sheet.rows.map(row => row.cells) == expected.filter(cells => cells != ["", "", ""])
}

test "a cell that looks like a ditto mark is refused with its line, and no other is" (rows: Rows) {
  separator = each(separator_texts)
  lines = rows.map(row => row.map(cell => cell.written(separator)).join(separator))
  text = "{["a", "b", "c"].join(separator)}\n{lines.join("\n")}"
  line = ditto_line(rows.map(row => row.map(cell => cell.value())), 2)
  expect refusal_of(text) == line.map(_ => Refusal { line, message: ditto_message })
}

// What a person might type in a cell.
table Typed    | text: Str {
  word         | "kat"
  nothing      | ""
  empty_quotes | "\"\""
  quoted       | "\"; a, b\""
  long_note    | "\"een\ntwee\""
  ditto        | "\""
  spaced_ditto | " \" "
  pasted_ditto | "\"\u{a0}"
}

type TypedRows = List<[Typed; 3]> where it.size <= 6

test "a ditto mark never makes a row vanish, wherever it's typed" (rows: TypedRows) {
  separator = each(separator_texts)
  line_break = each("\n", "\r\n")
  name_at = each(0..=3)

  var text = ["a", "b", "c", "d"].join(separator), names = List<Text>()
  for at, row in rows {
    names.push("row {at}")
    var cells = row.map(cell => Text(cell.text))
    cells.insert(name_at, names[at])
    text.add("{line_break}{cells.join(separator)}")
  }

  if rows.any(row => row.any(cell => cell is :ditto | :spaced_ditto | :pasted_ditto)) {
    expect Sheet.parse(text) fails Refusal { line: some(_), .. }
  } else {
    expect Sheet.parse(text).rows.map(row => row.cells[name_at]) == names
  }
}

table Blank | text: Str {
  empty     | ""
  spaces    | "   "
  tab       | "\t"
  two_tabs  | "\t\t"
  mixed     | " \t \t\t "
}

type Blanks = List<Blank> where it.size <= 3

// Blank lines come before the row, and others are inside its quoted cell.
data SpacedRow { before: Blanks, inside: Blanks }
type SpacedRows = List<SpacedRow> where 1 <= it.size <= 4

fn blank_lines(blanks: [Blank]) -> List<Text> { blanks.map(blank => Text(blank.text)) }

test "blank lines change only the line numbers, and stay in a quoted cell" (
  first: Blanks,
  rows: SpacedRows,
  last: Blanks,
  ends_with_break: Bool,
) {
  separator = each(separator_texts)
  line_break = each("\n", "\r\n")
  start = each("", "\u{feff}")
  columns: List<Text> = ["a", each("b", "b;c,d"), "c"]

  var lines = blank_lines(first), expected = List<Row>()
  lines.push(columns.map(name => "\"{name}\"").join(separator))
  for row in rows {
    lines += blank_lines(row.before)
    note = ([Text("x\"")] + blank_lines(row.inside) + [Text("y")]).join(line_break)
    expected.push(Row { line: lines.size + 1, cells: ["1", note, "2"] })
    lines += "1{separator}\"{note.replace("\"", "\"\"")}\"{separator}2".lines()
      .map(line => Text(line))
  }

  lines += blank_lines(last)
  sheet =
    Sheet.parse("{start}{lines.join(line_break)}{if ends_with_break { line_break } else { "" }}")
  expect sheet.columns == columns and sheet.rows == expected
}

table EmptyCell | text: Str {
  nothing       | ""
  space         | " "
  no_break      | "\u{a0}"
  quotes        | "\"\""
  spaced_quotes | " \" \" "
}

type Between = Piece where it.is_separator
type EmptyCells = List<EmptyCell> where 1 <= it.size <= 9
data EmptyRow { cells: EmptyCells, between: Between }
type EmptyRows = List<EmptyRow> where it.size <= 3

// The separators of all but the first of these are left to the guess.
const three_row_tables: List<List<Text>> = [
  ["a_b_c", "1_\"x\n_\n,,\ny\"_", "_2_"],
  ["a_b,c;d_e", "1_x,y;z_2", "3_x,y;z_4"],
  ["a", "1", "2"],
]

test "rows of empty cells change only the line numbers" (added: [EmptyRows; 4]) {
  separator = each(separator_texts)
  line_break = each("\n", "\r\n")
  rows = each(three_row_tables).map(row => row.replace("_", separator))
  plain = Sheet.parse(rows.join(line_break))

  var text = "", expected = copy plain
  for at, empty_rows in added {
    for row in empty_rows {
      text.add(row.cells.map(cell => cell.text).join(row.between.text) + line_break)
    }

    if 1 <= at <= 2 { expected.rows[at - 1].line = text.count("\n") + 1 }
    if at <= 2 { text.add(rows[at] + line_break) }
  }

  expect Sheet.parse(text) == expected
}

test "a table is written back with commas, and with its capitals, spaces and accents" {
  text = "\u{feff}Word; My Note;\r\n\r\nkat;\" 1,5 \"\"x\"\"\";\r\n;;\r\nrat; Cafe\u{301};=1\r\n"
  var sheet = Sheet.parse(text, verbatim: true)
  sheet.set(1, "word", "a,b")
  expect sheet.comma_separated()
    == "Word, My Note,\nkat,\" 1,5 \"\"x\"\"\",\n\"a,b\", Cafe\u{301},=1\n"
}

type LongPieces = List<Piece> where it.size <= 30
type Notes = List<LongPieces> where it.size <= 4

fn Sheet.all_cells(self) -> List<List<Text>> { [@headings] + @rows.map(row => row.cells) }

// Only a table that was accepted is written back, so none of its cells looks like a ditto mark.
fn accepted_cell(pieces: [Piece]) -> Text {
  text = text_of(pieces)
  if looks_like_ditto(text) { "a{text}" } else { text }
}

test "a table that's written back reads the same, whatever its own column holds" (
  heading: LongPieces,
  notes: Notes,
) {
  var cells: List<List<Text>> = [["Trial", "Target", accepted_cell(heading)]]
  for note in notes { cells.push(["1", "kat", accepted_cell(note)]) }

  sheet = Sheet {
    headings: cells[0],
    columns: [],
    rows: cells[1..].map(row => Row { line: 0, cells: row }),
    separator: ';',
  }

  expect Sheet.parse(sheet.comma_separated(), verbatim: true).all_cells() == cells
}
