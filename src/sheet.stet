// A table as a researcher exports it: a header row, and cells that are separated by commas,
// semicolons, tabs or bars.
import csv
import unicode

// Why an input table was refused. `line` is none if no single line is at fault.
pub data Refusal { line: Int?, message: Text }

pub data Row { line: Int, cells: List<Text> }

pub type Sheet {
  pub readonly columns: List<Text>,
  pub readonly rows: List<Row>,
  pub readonly separator: u8,
}

pub fn Row.refusal(self, message: Str) -> Refusal { Refusal { line: @line, message } }

// Cells are normalized, so that an accent matches however an editor stored it.
fn cleaned(cell: Str) -> Text { unicode.nfc(unicode.trim(cell)) }

const separators: List<csv.Separator> = [',', ';', '\t', '|']

// The header decides, unless it has several kinds of separator or goes on past its first line.
fn separator_of(text: Str) -> csv.Separator {
  (header, _) = text.cut('\n')
  present = separators.filter(separator => header.has(separator))
  if present.size == 1 and header.count("\"") % 2 == 0 { return present[0] }

  // A space beside a quoted cell would mislead the guess.
  csv.guess_separator(text.replace(" ", ""))
}

pub fn Sheet.parse(text: Str) -> Sheet {
  separator = separator_of(text)
  strict = csv.repair(text, separator, csv.Leniency { trim_around_quotes: true })
  {
    var reader = csv.named_reader(strict, separator), rows = List<Row>()
    reader.rename_columns(name => cleaned(name).lower_ascii())
    while reader.next() {
      cells = reader.row.map(cell => cleaned(cell))

      // A spreadsheet writes an empty row as a line of separators.
      if cells.any(cell => not cell.is_empty()) { rows.push(Row { line: reader.line, cells }) }
    }

    Sheet { columns: reader.names, rows, separator }
  } catch e {
    fail Refusal { line: e.line, message: "{e.kind.message()}" }
  }
}

// Returns the position of a column that the table must have.
pub fn Sheet.column(self, name: Str) -> Size {
  @columns.find_where(column => column == name)
    else fail Refusal { line: none, message: "there is no column called \"{name}\"" }
}

// What a row has in the column of this name.
pub spec fn Sheet.cell(self, row: Int, name: Str) -> [u8] {
  column = @columns.find_where(column => column == name) else return []
  found = @rows.get(row) else return []
  found.cells.get(column) else ""
}
