// What the two input files have in common: CSV with a date, a version, one more column and perhaps
// a platform.
import csv
import time
import ./platform { Platform }
import ./version { Version }

pub data BadLine { line: Int, message: Text }
pub data Row { line: Int, date: time.Date, platform: Platform, version: Version, value: Text }

pub fn Row.problem(self, message: Str) -> BadLine { BadLine { line: @line, message } }

// A line in the log can be for every platform, and be wrong for just one of them.
pub fn BadLine.on(self, platform: Platform) -> BadLine {
  if not platform.is_named() { return self }
  BadLine { line: @line, message: "{@message} (on {platform})" }
}

pub fn text_of(contents: [u8]) -> Str {
  claim if succeeds { result == contents }

  if contents.utf8() is some(text) { return text }
  at = contents.split('\n').list().find_where(line => line.utf8() is none)
    else panic("a line break is never part of another character")
  fail BadLine { line: at + 1, message: "this line isn't UTF-8 text" }
}

// The cells that matter in one line of a file, without the spaces around them. `platform` is empty
// if the file lacks that column.
pub spec data Cells { date: List<u8>, platform: List<u8>, version: List<u8>, value: List<u8> }

pub spec fn Cells.is_on(self, wanted: Platform) -> Bool { @platform.lower_ascii() == wanted.key }

// Each line after the header. Columns are found by name, and any others are ignored.
pub spec fn lines_of(text: [u8], column: [u8]) -> List<Cells> {
  records = csv.table_of(csv.without_bom(text, true), ',')
  header = records.first() else return []
  records[1..].map(
    record => cells_in(record, header.map(name => name.trim().lower_ascii()), column)
  )
}

spec fn cells_in(record: [List<u8>], names: [List<u8>], column: [u8]) -> Cells {
  Cells {
    date: cell_in(record, names, "date"),
    platform: cell_in(record, names, "platform"),
    version: cell_in(record, names, "version"),
    value: cell_in(record, names, column),
  }
}

spec fn cell_in(record: [List<u8>], names: [List<u8>], column: [u8]) -> List<u8> {
  at = names.find_where(name => name == column) else return []
  found = record.get(at) else return []
  found.trim()
}

pub spec fn Row.is_read_from(self, cells: Cells) -> Bool {
  time.parsed_date(cells.date) == @date
    and @platform.name == cells.platform
    and @version.name == cells.version
    and @value == cells.value
}

// This keeps the columns' names itself, since `csv.named_reader` refuses any that are repeated.
pub type Rows {
  reader: csv.Reader,
  names: List<Text>,
  column: Text,
  pub readonly has_platforms: Bool,
}
  claim @has_platforms == @names.has("platform")
  claim @reader.separator_byte() == ',' and not @reader.is_exact()

pub spec fn Rows.remaining(self) -> List<Cells> {
  csv.table_of(@reader.remaining(), ',')
    .map(record => cells_in(record, @names.map(name => name.bytes), @column))
}

pub fn Rows.new(text: Str, column: Str) -> Rows {
  claim if succeeds { result.remaining() == lines_of(text, column) }

  var reader = csv.reader(text, ',')
  _ = reader.next() catch e { fail malformed(e.line, e.kind) }
  names = reader.row.map(name => name.trim().lower_ascii())
  needed = ["date", "version", column]
  if (needed[..] + ["platform"]).any(wanted => names.count(name => name == wanted) > 1) {
    fail malformed(reader.line, :duplicate_column)
  }

  if not needed.all(name => names.has(name)) {
    fail BadLine { line: reader.line, message: "expected the columns date, version and {column}" }
  }

  spec body = csv.without_bom(text, true)
  spec records = csv.table_of(body, ',')
  prove records[0] == reader.row.map(name => name.bytes)
  prove names.map(name => name.bytes) == records[0].map(name => name.trim().lower_ascii())
  Rows { reader, has_platforms: names.has("platform"), names, column }
}

pub fn Rows.next(edit self) -> Row? {
  // No line is skipped or repeated.
  claim if succeeds {
    if result is some(row) {
      (old self).remaining().size > 0
        and row.is_read_from((old self).remaining()[0])
        and @remaining() == (old self).remaining()[1..]
    } else {
      (old self).remaining().size == 0
    }
  }

  has_row = @reader.next() catch e { fail malformed(e.line, e.kind) }
  if not has_row { return none }

  line = @reader.line
  if @reader.row.size != @names.size { fail malformed(line, :wrong_cell_count) }
  date_text = @cell("date")
  date = time.Date.parse(date_text)
    else fail BadLine { line, message: "\"{date_text}\" isn't a date such as 2027-01-31" }
  name = @cell("version")
  version = Version.parse(name)
    else fail BadLine { line, message: "\"{name}\" isn't a version such as 2.10.1" }
  Row { line, date, platform: @platform(), version, value: @cell(@column) }
}

fn Rows.platform(self) -> Platform {
  if not @has_platforms { return Platform.unnamed() }
  Platform.parse(@cell("platform")) catch e {
    fail BadLine { line: @reader.line, message: e.message }
  }
}

fn malformed(line: Int, kind: csv.ErrorKind) -> BadLine {
  BadLine { line, message: "{kind.message()}" }
}

fn Rows.cell(self, column: Str) -> Str {
  claim result
    == cell_in(@reader.row.map(text => text.bytes), @names.map(name => name.bytes), column)

  at = @names.find_where(name => name == column) else panic("the header was checked")
  @reader.row[at].trim()
}
