// A table as a researcher exports it: a header row, and cells that are separated by commas,
// semicolons, tabs or bars.
import csv
import unicode
import ./quotes { quoted_parts, split_outside_quotes }

// Why an input table was refused. `line` is none if no single line is at fault.
pub data Refusal { line: Int?, message: Text }

pub data Row { line: Int, cells: List<Text> }

pub type Sheet {
  headings: List<Text>,  // the names of the columns, as they're written
  pub readonly columns: List<Text>,
  pub readonly rows: List<Row>,
  pub readonly separator: u8,
}

pub fn Row.refusal(self, message: Str) -> Refusal { Refusal { line: @line, message } }

// Cells are normalized, so that an accent matches however an editor stored it.
fn cleaned(cell: Str) -> Text { unicode.nfc(unicode.trim(cell)) }

fn column_name(heading: Str) -> Text { cleaned(heading).lower_ascii() }

const separators: List<csv.Separator> = [',', ';', '\t', '|']
const line_breaks = ascii_set("\r\n")
const cell_ends = ascii_set_where(c => line_breaks.has(c) or separators.any(known => known == c))

// A row before it's split into cells, with its line break. A quoted cell may give it several lines.
data WrittenRow { line: Int, text: Str }

fn written_rows(text: Str) -> List<WrittenRow> {
  var rows = List<WrittenRow>(), line = 1
  for row in split_outside_quotes(text.trim_prefix("\u{feff}"), '\n') {
    rows.push(WrittenRow { line, text: row })
    line += row.count("\n")
  }

  rows
}

// Puts each row on its own line number, so that the reader's line numbers are those of the file.
fn laid_out(rows: [WrittenRow]) -> Text {
  var text = "", line = 1
  for row in rows {
    for _ in line..row.line { text.push('\n') }
    text.add(row.text)
    line = row.line + row.text.count("\n")
  }

  text
}

fn strict_csv(rows: [WrittenRow], separator: csv.Separator) -> Text {
  csv.repair(laid_out(rows), separator, csv.Leniency { trim_around_quotes: true })
}

// Returns none if the row can't be read with this separator.
fn WrittenRow.cells(self, separator: csv.Separator) -> List<Text>? {
  csv.rows(strict_csv([self], separator), separator).first() catch _ { none }
}

fn is_empty_cell(written: Str) -> Bool {
  cell = unicode.trim(written)
  unicode.trim(cell.strip_prefix("\"")?.strip_suffix("\"") else cell).is_empty()
}

// A row of empty cells may have any one separator. But if it has the table's, it's split at that.
fn WrittenRow.is_empty(self, table_separator: csv.Separator?) -> Bool {
  line = @text.trim_suffix("\n").trim_suffix("\r")
  if line.find_in(line_breaks) is not none { return false }  // It's a ditto mark or a lone CR.
  if table_separator is some(own) and line.has(own) { return line.split(own).all(is_empty_cell) }
  separators.any(separator => line.split(separator).all(is_empty_cell))
}

// The header decides, if it has just one kind of separator outside quotes, or just one that gives
// it the columns that are needed. Otherwise the rows do. Empty rows have no say.
fn separator_of(rows: [WrittenRow], needed: [Str]) -> csv.Separator {
  first = rows.first_where(row => not row.is_empty(none)) else return ','

  // That's the header, unless it's a line of stray CRs, which the reader will refuse.
  header = rows.first_where(
    row => not row.is_empty(none) and row.text.trim_chars(line_breaks) != ""
  )?.text else ""
  present = separators.filter(separator => split_outside_quotes(header, separator).size > 1)
  if present.size == 1 { return present[0] }

  fitting = present.filter(separator => {
    headings = first.cells(separator) else return false
    needed.all(name => headings.any(heading => column_name(heading) == name))
  })

  if fitting.size == 1 { return fitting[0] }

  // A space beside a quoted cell would mislead the guess.
  text = laid_out(rows.filter(row => not row.is_empty(none)))
  lines = text.split('\n').filter(line => line != "" and line != "\r")
  csv.guess_separator(lines.join("\n").replace(" ", ""))
}

// A ditto mark is alone in its cell, and stays open past the end of its line. `after` is what it
// would swallow.
fn is_ditto_mark(after: Str) -> Bool {
  after.find_in(line_breaks) is not none
    and after.find_in(cell_ends) is some(end)
    and after[..end].chars.all(char => char.is_space())
}

// Returns the part of the row that comes before its first ditto mark, if it has one.
fn WrittenRow.before_ditto_mark(self) -> Str? {
  mark = try quoted_parts(@text).first_where(part => is_ditto_mark(@text[part.start + 1..part.end]))
  @text[..mark.start]
}

// Says whether a row has a fault that comes before its ditto mark, in a table of `width` columns.
// Cells too many on the mark's own line are no such fault, whatever they hold.
fn has_fault_before_mark(line: Int, before: Str, separator: csv.Separator, width: Int?) -> Bool {
  as_empty_cell = "{before}\"\""
  cells = split_outside_quotes(as_empty_cell, separator)
  fitting = cells.first_items(width else cells.size)
  if fitting.size < cells.size and before.has('\n') { return true }

  text = fitting.join("")
  WrittenRow { line, text }.cells(separator) is none
}

const ditto_message = "this quote looks like a ditto mark, and would swallow the rows below it, "
  + "so write the cell out or leave it empty"

// Only the first fault is reported, so this leaves a ditto mark alone if a fault comes before it.
fn refuse_ditto_mark(rows: [WrittenRow], separator: csv.Separator) {
  for at, row in rows {
    before = row.before_ditto_mark() else continue
    above = read_cells(rows[..at], separator, verbatim: true)
    width: Int? = if above.columns.is_empty() { none } else { above.columns.size }
    if has_fault_before_mark(row.line, before, separator, width) { return }
    fail Refusal { line: row.line + before.count("\n"), message: ditto_message }
  }
}

fn read_cells(written: [WrittenRow], separator: csv.Separator, verbatim: Bool) -> Sheet {
  strict = strict_csv(written, separator)
  {
    var reader = csv.named_reader(strict, separator), rows = List<Row>()
    headings = reader.names
    reader.rename_columns(column_name)
    while reader.next() {
      cells = reader.row.map(cell => cleaned(cell))

      // Between tabs, a quoted tab may be two ditto marks. So its row is only known to be empty
      // here, once the reader has found it to have the right length.
      if cells.all(cell => cell.is_empty()) { continue }
      rows.push(Row { line: reader.line, cells: if verbatim { reader.row } else { cells } })
    }

    Sheet { headings, columns: reader.names, rows, separator }
  } catch e {
    fail Refusal { line: e.line, message: "{e.kind.message()}" }
  }
}

// `needed` names the columns that the table must have, which helps to find its separator. With
// `verbatim`, the same rows are read, but their cells keep their spaces and accents as written.
pub fn Sheet.parse(text: Str, needed: [Str] = [], verbatim: Bool = false) -> Sheet {
  var rows = written_rows(text)
  separator = separator_of(rows, needed)
  rows.retain(row => not row.is_empty(separator))
  refuse_ditto_mark(rows, separator)
  read_cells(rows, separator, verbatim)
}

// Returns the position of a column that the table must have.
fn Sheet.column(self, name: Str) -> Size {
  @columns.find_where(column => column == name)
    else fail Refusal { line: none, message: "there is no column called \"{name}\"" }
}

// Reads a table that must have these columns, and returns the position of each.
pub fn read_table<n>(text: Str, needed: [Str; n]) -> (Sheet, [Size; n]) {
  claim if succeeds {
    Sheet.parse(text, needed) returns parsed and identical(result.0, parsed) and every at in 0..n {
      parsed.columns.find_where(column => column == needed[at]) == result.1[at]
    }
  }

  sheet = Sheet.parse(text, needed)
  var positions: [Size; n] = [0; n]
  for at, name in needed { positions[at] = sheet.column(name) }
  (sheet, positions)
}

pub fn Sheet.set(edit self, row: Size, name: Str, cell: Str) {
  column = @columns.find_where(found => found == name) else panic("the table has this column")
  @rows[row].cells[column] = cell
}

// csv.Writer would leave the other separators bare, and one might then be taken for the table's.
const needs_quotes = ascii_set_where(c => cell_ends.has(c) or c == '"')

fn comma_separated_line(cells: [Text]) -> Text {
  written = cells.map(cell => {
    if cell.find_in(needs_quotes) is none { cell } else { "\"{cell.replace("\"", "\"\"")}\"" }
  })

  "{written.join(",")}\n"
}

pub fn Sheet.comma_separated(self) -> Text {
  comma_separated_line(@headings) + @rows.map(row => comma_separated_line(row.cells)).join("")
}

// What a row has in the column of this name.
pub spec fn Sheet.cell(self, row: Int, name: Str) -> [u8] {
  column = @columns.find_where(column => column == name) else return []
  found = @rows.get(row) else return []
  found.cells.get(column) else ""
}
