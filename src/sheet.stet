// Reads one CSV file into records, and remembers their lines for error messages. It can also put
// new values in the file's rows.
import csv

pub table Sheet | file_name: Str {
  flights       | "flights.csv"
  aircraft      | "aircraft.csv"
  runways       | "runways.csv"
  cities        | "cities.csv"
  demand        | "demand.csv"
  terminals     | "terminals.csv"
}

pub fn Sheet.path_in(self, folder: Path) -> Path { "{folder}/{@file_name}" }

pub data BadInput { sheet: Sheet, line: Int?, message: Text }

pub fn BadInput.describe(self) -> Text {
  place = if @line is some(line) { ", line {line}" } else { "" }
  "{@sheet.file_name}{place}: {@message}"
}

// A mistake that isn't on any one line.
pub fn Sheet.error(self, message: Str) -> BadInput { BadInput { sheet: self, line: none, message } }

pub data Row<T> { sheet: Sheet, line: Int, cells: T }

pub fn Row.error(self, message: Str) -> BadInput {
  BadInput { sheet: @sheet, line: @line, message }
}

// A city's code, or the name of a flight, an aircraft or a terminal.
pub type Name = Text where not it.is_empty(), "can't be blank"

pub fn read_rows<T: csv.Csv + Owned>(
  sheet: Sheet,
  text: Str,
  optional_columns: [Str] = [],
) -> List<Row<T>> {
  var rows = List<Row<T>>()
  {
    var reader = new_reader(sheet, text)
    for name in csv.column_names<T>() {
      if not reader.names.has(name) and not optional_columns.has(name) {
        fail sheet.error("there's no column named {name}")
      }
    }

    while next_row(sheet, edit reader) {
      cells =
        reader.decode<T>(csv.RecordOptions { trim_cells: true, allow_missing: optional_columns })
      rows.push(Row { sheet, line: reader.line, cells })
    }
  } catch e {
    fail match e {
      BadInput(bad) => bad
      csv.ParseError(error) => BadInput {
        sheet,
        line: error.line,
        message: "{error.kind.message()}",
      }
      csv.RecordError(error) => {
        hint = if error.hint.is_empty() { "" } else { " ({error.hint})" }
        BadInput { sheet, line: error.line, message: "{error.column} {error.message}{hint}" }
      }
    }
  }

  rows
}

pub data Cell { column: Text, value: Text }

// Returns a text that `read_rows` has accepted, with a list of new cells for each of its rows. All
// the rest stays as it was written.
pub fn with_cells(sheet: Sheet, text: Str, rows: [List<Cell>]) -> Text {
  {
    var reader = new_reader(sheet, text), edits = List<csv.Change>()
    for cells in rows {
      if not next_row(sheet, edit reader) { panic("the text has each of the rows") }
      for cell in cells {
        column = reader.names.find(cell.column) else panic("the text has each of the columns")
        edits.push(:set(reader.row_number, column, cell.value))
      }
    }

    csv.with_changes(text, csv.Writer.for_programs(','), edits)
  } catch _ {
    panic("the text has been read before")
  }
}

fn new_reader(sheet: Sheet, text: Str) -> csv.Reader {
  var reader = csv.named_reader(text, ',')
  refuse_hidden_rows(sheet, reader.line, reader.names)
  reader.rename_columns(name => name.trim().lower_ascii())
  reader
}

// Skips empty rows, which spreadsheets save as a line of commas.
fn next_row(sheet: Sheet, edit reader: csv.Reader) -> Bool {
  while reader.next() {
    refuse_hidden_rows(sheet, reader.line, reader.row)
    if not reader.row.all(cell => cell.is_blank()) { return true }
  }

  false
}

// In CSV, everything from one ditto mark to the next is a single cell, which takes in a whole row's
// commas. There's one of these cells for each heading.
fn refuse_hidden_rows(sheet: Sheet, first_line: Int, cells: [Text]) {
  var line = first_line
  for cell in cells {
    if (cell.has('\n') or cell.has('\r')) and cell.count(",") >= cells.size - 1 {
      message = "a quoted cell begins here and seems to hold another row, "
        + "so check for a ditto mark or a stray quote"
      fail BadInput { sheet, line, message }
    }

    line += cell.count("\n")
  }
}
