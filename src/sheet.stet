// A table as a researcher exports it: a header row, and cells that are separated by commas,
// semicolons, tabs or bars.
import csv
import unicode

// Why an input table was refused. `line` is none if no single line is at fault.
pub data Refusal { line: Int?, message: Text }

pub data Row { line: Int, cells: List<Text> }

pub type Sheet {
  headings: List<Text>,  // the names of the columns, as they're written
  pub readonly columns: List<Text>,
  pub readonly rows: List<Row>,
  pub readonly separator: u8,
}

pub fn Row.refusal(self, message: Str) -> Refusal { Refusal { line: @line, message } }

// Cells are normalized, so that an accent matches however an editor stored it.
fn cleaned(cell: Str) -> Text { unicode.nfc(unicode.trim(cell)) }

const separators: List<csv.Separator> = [',', ';', '\t', '|']

fn is_empty_cell(written: Str) -> Bool {
  cell = unicode.trim(written)
  unicode.trim(cell.strip_prefix("\"")?.strip_suffix("\"") else cell).is_empty()
}

// A row of empty cells may have any one separator. But if it has the table's, it's split at that.
fn is_empty_row(line: Str, table_separator: csv.Separator?) -> Bool {
  if line.has('\r') { return false }  // The reader refuses a lone CR.
  if table_separator is some(own) and line.has(own) { return line.split(own).all(is_empty_cell) }
  separators.any(separator => line.split(separator).all(is_empty_cell))
}

// The reader only skips lines that are empty. The line breaks stay, to keep the line numbers.
fn with_empty_rows_cleared(text: Str, separator: csv.Separator?) -> Text {
  var lines = List<Str>(), quotes = 0
  for line in text.trim_prefix("\u{feff}").split('\n') {
    is_in_quotes = quotes % 2 == 1
    lines.push(
      if not is_in_quotes and is_empty_row(line.trim_suffix("\r"), separator) { "" } else { line }
    )
    quotes += line.count("\"")
  }

  lines.join("\n")
}

const line_breaks = ascii_set("\r\n")

// Returns the header without what's between quotes, which may go on for several lines.
fn unquoted_header(text: Str) -> Text {
  var header = ""
  for at, piece in text.trim_chars(line_breaks).split('"').list() {
    if at % 2 == 1 { continue }
    (line, rest) = piece.cut('\n')
    header.add(line)
    if rest is not none { break }
  }

  header
}

fn strict_csv(text: Str, separator: csv.Separator) -> Text {
  csv.repair(text, separator, csv.Leniency { trim_around_quotes: true })
}

fn column_name(heading: Str) -> Text { cleaned(heading).lower_ascii() }

fn has_columns(text: Str, separator: csv.Separator, needed: [Text]) -> Bool {
  strict = strict_csv(text, separator)
  var reader = csv.reader(strict, separator)
  _ = reader.next() catch _ { return false }  // The header's quotes don't suit this separator.
  needed.all(name => reader.row.any(heading => column_name(heading) == name))
}

// The header decides, if it has just one kind of separator outside quotes, or just one that gives
// it the columns that are needed. Otherwise the rows do.
fn separator_of(text: Str, needed: [Text]) -> csv.Separator {
  header = unquoted_header(text)
  present = separators.filter(separator => header.has(separator))
  if present.size == 1 { return present[0] }

  fitting = present.filter(separator => has_columns(text, separator, needed))
  if fitting.size == 1 { return fitting[0] }

  // A space beside a quoted cell would mislead the guess.
  lines = text.split('\n').filter(line => line != "" and line != "\r")
  csv.guess_separator(lines.join("\n").replace(" ", ""))
}

// A ditto mark is alone in its cell, so what comes after it ends the cell.
fn follows_like_ditto(after: Str) -> Bool {
  for char in after.chars {
    if char is '\r' | '\n' | ',' | ';' | '\t' | '|' { return true }
    if not char.is_space() { return false }
  }

  false
}

// Returns the position of the first quote that looks like a ditto mark, and stays open past the end
// of its line.
fn find_ditto_mark(text: Str) -> Size? {
  var start = 0, is_in_quotes = false, is_doubled = false, suspect: Size? = none
  for piece in text.split('"') {
    if is_in_quotes {
      if not is_doubled {
        suspect = if follows_like_ditto(piece) { start - 1 } else { none }
      }

      if suspect is not none and piece.find_in(line_breaks) is not none { return suspect }
    }

    is_doubled = start > 0 and piece.is_empty()
    is_in_quotes = not is_in_quotes
    start += piece.size + 1
  }

  none
}

const ditto_message = "this quote looks like a ditto mark, and would swallow the rows below it, "
  + "so write the cell out or leave it empty"

// `needed` names the columns that the table must have, which helps to find its separator. With
// `verbatim`, the same rows are read, but their cells keep their spaces and accents as written.
pub fn Sheet.parse(text: Str, needed: [Text] = [], verbatim: Bool = false) -> Sheet {
  separator = separator_of(with_empty_rows_cleared(text, none), needed)
  strict = strict_csv(with_empty_rows_cleared(text, separator), separator)

  // The reader only gets as far as a ditto mark. So it fails there, or at an earlier fault.
  ditto = find_ditto_mark(strict)
  readable = if ditto is some(at) { strict[..=at] } else { strict }
  {
    var reader = csv.named_reader(readable, separator), rows = List<Row>()
    headings = reader.names
    reader.rename_columns(column_name)
    while reader.next() {
      cells = reader.row.map(cell => cleaned(cell))

      // Between tabs, a row with a quoted tab wasn't cleared, since that may be two ditto marks.
      if cells.all(cell => cell.is_empty()) { continue }
      rows.push(Row { line: reader.line, cells: if verbatim { reader.row } else { cells } })
    }

    Sheet { headings, columns: reader.names, rows, separator }
  } catch e {
    is_at_ditto = ditto is not none
      and e.line == readable.count("\n") + 1
      and e.kind is :unclosed_quote | :wrong_cell_count
    fail Refusal {
      line: e.line,
      message: if is_at_ditto { ditto_message } else { "{e.kind.message()}" },
    }
  }
}

// Returns the position of a column that the table must have.
pub fn Sheet.column(self, name: Str) -> Size {
  @columns.find_where(column => column == name)
    else fail Refusal { line: none, message: "there is no column called \"{name}\"" }
}

pub fn Sheet.set(edit self, row: Size, name: Str, cell: Str) {
  column = @columns.find_where(found => found == name) else panic("the table has this column")
  @rows[row].cells[column] = cell
}

// csv.Writer would leave the other separators bare, and one might then be taken for the table's.
const needs_quotes = ascii_set(",;\t|\"\r\n")

fn comma_separated_line(cells: [Text]) -> Text {
  written = cells.map(cell => {
    if cell.find_in(needs_quotes) is none { cell } else { "\"{cell.replace("\"", "\"\"")}\"" }
  })

  "{written.join(",")}\n"
}

pub fn Sheet.comma_separated(self) -> Text {
  comma_separated_line(@headings) + @rows.map(row => comma_separated_line(row.cells)).join("")
}

// What a row has in the column of this name.
pub spec fn Sheet.cell(self, row: Int, name: Str) -> [u8] {
  column = @columns.find_where(column => column == name) else return []
  found = @rows.get(row) else return []
  found.cells.get(column) else ""
}
