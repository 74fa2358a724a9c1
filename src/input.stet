// What the two input files have in common: CSV with a date, a version and one more column.
import csv
import time
import ./version { Version }

pub data BadLine { line: Int, message: Text }
pub data Row { line: Int, date: time.Date, version: Version, value: Text }

pub fn Row.problem(self, message: Str) -> BadLine { BadLine { line: @line, message } }

pub fn text_of(contents: [u8]) -> Str {
  claim if succeeds { result == contents }

  if contents.utf8() is some(text) { return text }
  at = contents.split('\n').list().find_where(line => line.utf8() is none)
    else panic("a line break is never part of another character")
  fail BadLine { line: at + 1, message: "this line isn't UTF-8 text" }
}

// The three cells that matter in one line of a file, without the spaces around them.
pub spec data Cells { date: List<u8>, version: List<u8>, value: List<u8> }

// Each line after the header. Columns are found by name, and any others are ignored.
pub spec fn lines_of(text: [u8], column: [u8]) -> List<Cells> {
  records = csv.table_of(csv.without_bom(text, true), ',')
  header = records.first() else return []
  records[1..].map(
    record => cells_in(record, header.map(name => name.trim().lower_ascii()), column)
  )
}

spec fn cells_in(record: [List<u8>], names: [List<u8>], column: [u8]) -> Cells {
  Cells {
    date: cell_in(record, names, "date"),
    version: cell_in(record, names, "version"),
    value: cell_in(record, names, column),
  }
}

spec fn cell_in(record: [List<u8>], names: [List<u8>], column: [u8]) -> List<u8> {
  at = names.find_where(name => name == column) else return []
  found = record.get(at) else return []
  found.trim()
}

pub spec fn Row.is_read_from(self, cells: Cells) -> Bool {
  time.parsed_date(cells.date) == @date and @version.name == cells.version and @value == cells.value
}

pub type Rows { reader: csv.Reader, column: Text }
  claim @reader.separator_byte() == ',' and not @reader.is_exact()

pub spec fn Rows.remaining(self) -> List<Cells> {
  csv.table_of(@reader.remaining(), ',')
    .map(record => cells_in(record, @reader.names.map(name => name.bytes), @column))
}

pub fn Rows.new(text: Str, column: Str) -> Rows {
  claim if succeeds { result.remaining() == lines_of(text, column) }

  var reader = csv.named_reader(text, ',') catch e { fail malformed(e) }
  spec header = reader.names
  reader.rename_columns(name => name.trim().lower_ascii()) catch e { fail malformed(e) }
  prove reader.names.size == header.size
  prove every at, name in reader.names { name == header[at].bytes.trim().lower_ascii() }
  if not ["date", "version", column].all(name => reader.names.has(name)) {
    fail BadLine { line: reader.line, message: "expected the columns date, version and {column}" }
  }

  spec body = csv.without_bom(text, true)
  spec records = csv.table_of(body, ',')
  prove records[0] == header.map(name => name.bytes)
  prove reader.names.map(name => name.bytes) == records[0].map(name => name.trim().lower_ascii())
  Rows { reader, column }
}

pub fn Rows.next(edit self) -> Row? {
  // No line is skipped or repeated.
  claim if succeeds {
    if result is some(row) {
      (old self).remaining().size > 0
        and row.is_read_from((old self).remaining()[0])
        and @remaining() == (old self).remaining()[1..]
    } else {
      (old self).remaining().size == 0
    }
  }

  has_row = @reader.next() catch e { fail malformed(e) }
  if not has_row { return none }

  line = @reader.line
  date_text = cell(@reader, "date")
  date = time.Date.parse(date_text)
    else fail BadLine { line, message: "\"{date_text}\" isn't a date such as 2027-01-31" }
  name = cell(@reader, "version")
  version = Version.parse(name)
    else fail BadLine { line, message: "\"{name}\" isn't a version such as 2.10.1" }
  Row { line, date, version, value: cell(@reader, @column) }
}

fn malformed(error: csv.ParseError) -> BadLine {
  BadLine { line: error.line, message: "{error.kind.message()}" }
}

fn cell(reader: csv.Reader, column: Str) -> Str {
  claim result
    == cell_in(reader.row.map(text => text.bytes), reader.names.map(name => name.bytes), column)

  (reader.get(column) else panic("the header was checked")).trim()
}
