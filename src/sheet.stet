// Reads one CSV file into records, and remembers their lines for error messages.
import csv

pub table Sheet | file_name: Str {
  flights       | "flights.csv"
  aircraft      | "aircraft.csv"
  runways       | "runways.csv"
  cities        | "cities.csv"
  demand        | "demand.csv"
  terminals     | "terminals.csv"
}

pub data BadInput { sheet: Sheet, line: Int?, message: Text }

pub fn BadInput.describe(self) -> Text {
  place = if @line is some(line) { ", line {line}" } else { "" }
  "{@sheet.file_name}{place}: {@message}"
}

// A mistake that isn't on any one line.
pub fn Sheet.error(self, message: Str) -> BadInput { BadInput { sheet: self, line: none, message } }

pub data Row<T> { sheet: Sheet, line: Int, cells: T }

pub fn Row.error(self, message: Str) -> BadInput {
  BadInput { sheet: @sheet, line: @line, message }
}

// A city's code, or the name of a flight, an aircraft or a terminal.
pub type Name = Text where not it.is_empty(), "can't be blank"

pub fn read_rows<T: csv.Csv + Owned>(
  sheet: Sheet,
  text: Str,
  optional_columns: [Str] = [],
) -> List<Row<T>> {
  var rows = List<Row<T>>()
  {
    var reader = csv.named_reader(text, ',')
    reader.rename_columns(name => name.trim().lower_ascii())
    for name in csv.column_names<T>() {
      if not reader.names.has(name) and not optional_columns.has(name) {
        fail sheet.error("there's no column named {name}")
      }
    }

    while reader.next() {
      // Spreadsheets save an empty row as a line of commas.
      if reader.row.all(cell => cell.is_blank()) { continue }
      cells =
        reader.decode<T>(csv.RecordOptions { trim_cells: true, allow_missing: optional_columns })
      rows.push(Row { sheet, line: reader.line, cells })
    }
  } catch e {
    fail match e {
      BadInput(bad) => bad
      csv.ParseError(error) => BadInput {
        sheet,
        line: error.line,
        message: "{error.kind.message()}",
      }
      csv.RecordError(error) => {
        hint = if error.hint.is_empty() { "" } else { " ({error.hint})" }
        BadInput { sheet, line: error.line, message: "{error.column} {error.message}{hint}" }
      }
    }
  }

  rows
}
