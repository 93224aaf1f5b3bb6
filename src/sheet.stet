// A table as a researcher exports it: a header row, and cells that are separated by commas,
// semicolons, tabs or bars.
import csv
import unicode

// Why an input table was refused. `line` is none if no single line is at fault.
pub data Refusal { line: Int?, message: Text }

pub data Row { line: Int, cells: List<Text> }

pub type Sheet {
  headings: List<Text>,  // the names of the columns, as they're written
  pub readonly columns: List<Text>,
  pub readonly rows: List<Row>,
  pub readonly separator: u8,
}

pub fn Row.refusal(self, message: Str) -> Refusal { Refusal { line: @line, message } }

// Cells are normalized, so that an accent matches however an editor stored it.
fn cleaned(cell: Str) -> Text { unicode.nfc(unicode.trim(cell)) }

const blanks = ascii_set(" \t")

// The reader only skips lines that are empty. The line breaks stay, to keep the line numbers.
fn with_blank_lines_emptied(text: Str) -> Text {
  var lines = List<Str>(), quotes = 0
  for line in text.trim_prefix("\u{feff}").split('\n') {
    is_blank = line.trim_suffix("\r").trim_chars(blanks).is_empty()
    is_in_quotes = quotes % 2 == 1
    lines.push(if is_blank and not is_in_quotes { line.trim_chars(blanks) } else { line })
    quotes += line.count("\"")
  }

  lines.join("\n")
}

const separators: List<csv.Separator> = [',', ';', '\t', '|']

const line_breaks = ascii_set("\r\n")

// Returns the header without what's between quotes, which may go on for several lines.
fn unquoted_header(text: Str) -> Text {
  var header = ""
  for at, piece in text.trim_chars(line_breaks).split('"').list() {
    if at % 2 == 1 { continue }
    (line, rest) = piece.cut('\n')
    header.add(line)
    if rest is not none { break }
  }

  header
}

// The header decides, unless it has several kinds of separator outside quotes, or none.
fn separator_of(text: Str) -> csv.Separator {
  header = unquoted_header(text)
  present = separators.filter(separator => header.has(separator))
  if present.size == 1 { return present[0] }

  // A space beside a quoted cell would mislead the guess.
  lines = text.split('\n').filter(line => line != "" and line != "\r")
  csv.guess_separator(lines.join("\n").replace(" ", ""))
}

// With `verbatim`, the same rows are read, but their cells keep their spaces and accents as
// written.
pub fn Sheet.parse(text: Str, verbatim: Bool = false) -> Sheet {
  emptied = with_blank_lines_emptied(text)
  separator = separator_of(emptied)
  strict = csv.repair(emptied, separator, csv.Leniency { trim_around_quotes: true })
  {
    var reader = csv.named_reader(strict, separator), rows = List<Row>()
    headings = reader.names
    reader.rename_columns(name => cleaned(name).lower_ascii())
    while reader.next() {
      cells = reader.row.map(cell => cleaned(cell))

      // A spreadsheet writes an empty row as a line of separators.
      if cells.all(cell => cell.is_empty()) { continue }
      rows.push(Row { line: reader.line, cells: if verbatim { reader.row } else { cells } })
    }

    Sheet { headings, columns: reader.names, rows, separator }
  } catch e {
    fail Refusal { line: e.line, message: "{e.kind.message()}" }
  }
}

// Returns the position of a column that the table must have.
pub fn Sheet.column(self, name: Str) -> Size {
  @columns.find_where(column => column == name)
    else fail Refusal { line: none, message: "there is no column called \"{name}\"" }
}

pub fn Sheet.set(edit self, row: Size, column_name: Str, cell: Str) {
  column = @columns.find_where(name => name == column_name) else panic("the table has this column")
  @rows[row].cells[column] = cell
}

// csv.Writer would leave the other separators bare, and one might then be taken for the table's.
const needs_quotes = ascii_set(",;\t|\"\r\n")

fn comma_separated_line(cells: [Text]) -> Text {
  written = cells.map(cell => {
    if cell.find_in(needs_quotes) is none { cell } else { "\"{cell.replace("\"", "\"\"")}\"" }
  })

  "{written.join(",")}\n"
}

pub fn Sheet.comma_separated(self) -> Text {
  comma_separated_line(@headings) + @rows.map(row => comma_separated_line(row.cells)).join("")
}

// What a row has in the column of this name.
pub spec fn Sheet.cell(self, row: Int, name: Str) -> [u8] {
  column = @columns.find_where(column => column == name) else return []
  found = @rows.get(row) else return []
  found.cells.get(column) else ""
}
