// What the two input files have in common: CSV with a date, a version and one more column.
import csv
import time
import ./version { Version }

pub data BadLine { line: Int, message: Text }
pub data Row { line: Int, date: time.Date, version: Version, value: Text }

pub fn Row.problem(self, message: Str) -> BadLine { BadLine { line: @line, message } }

// Columns are found by name, and any others are ignored.
pub fn each_row(text: Str, column: Str, handle: fn(Row) fails BadLine) {
  {
    var reader = csv.named_reader(text, ',')
    reader.rename_columns(name => name.trim().lower_ascii())
    if not ["date", "version", column].all(name => reader.names.has(name)) {
      fail BadLine { line: 1, message: "expected the columns date, version and {column}" }
    }

    while reader.next() { handle(current_row(reader, column)) }
  } catch csv.ParseError(e) {
    fail BadLine { line: e.line, message: "{e.kind.message()}" }
  }
}

fn current_row(reader: csv.Reader, column: Str) -> Row {
  line = reader.line
  date_text = cell(reader, "date")
  date = time.Date.read(date_text)
    else fail BadLine { line, message: "\"{date_text}\" isn't a date such as 2027-01-31" }
  name = cell(reader, "version")
  version = Version.parse(name)
    else fail BadLine { line, message: "\"{name}\" isn't a version such as 2.10.1" }
  Row { line, date, version, value: cell(reader, column) }
}

fn cell(reader: csv.Reader, column: Str) -> Str {
  (reader.get(column) else panic("the header was checked")).trim()
}
