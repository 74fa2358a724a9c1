table Column | heading: Str | cell: Str {
  date       | "Date"       | "2026-01-01"
  version    | " version"   | "2.9"
  devices    | "devices"    | "7"
  note       | "note"       | "a"
  loud_note  | " NOTE "     | "b"
  unnamed    | ""           | "c"
  rollout    | "rollout"    | "5"
}

fn first_row(text: Str) -> Text? {
  var rows = Rows(text, "devices")
  row = try rows.next()
  "{row.line}: {row.date} {row.version} {row.value}"
}

test "further columns change nothing, wherever they are, unless one repeats a needed name" (
  further: [(u8, Column)?; 4],
) {
  needed: List<Column> = [:date, :version, :devices]
  var columns = copy needed
  for (at, column) in further.filter_map(added => added) {
    columns.insert(at % (columns.size + 1), column)
  }

  headings = columns.map(column => column.heading).join(",")
  text = "\n{headings}\n{columns.map(column => column.cell).join(",")}\n"
  if columns.count(column => needed.has(column)) > needed.size {
    expect first_row(text) fails BadLine { line: 2, message: "two columns have the same name" }
  } else {
    expect first_row(text) == "3: 2026-01-01 2.9 7"
  }
}

test "a row needs a cell for each column, even an ignored one, and no more" {
  expect first_row(
    "date,version,devices,note\n2026-01-01,2.9,{each("1", "1,000,a")}\n"
  ) fails BadLine { line: 2, message: "a row has a different number of cells than the header" }
}

fn first_platform(text: Str) -> Text? {
  var rows = Rows(text, "devices")
  (try rows.next()).platform.name
}

test "a row's platform is trimmed, and has no name without the column" {
  expect first_platform("date,version,devices, Platform\n2026-01-01,2.9,7, Fire TV\t\n")
    == "Fire TV"
  expect first_platform("date,version,devices\n2026-01-01,2.9,7\n") == ""
}

test "a bad name, or a second platform column, is refused with its line" {
  (name, message) = each(
    ("abcdefghijklmnopqrstuvwxy", "a platform's name can't have over 24 characters"),
    ("\"i\nOS\"", "a platform's name can't have a control character"),
  )
  expect first_platform("date,platform,version,devices\n2026-01-01,{name},2.9,7\n") fails BadLine {
    line: 2,
    message,
  }

  expect first_platform("date,platform,version,devices,PLATFORM\n") fails BadLine {
    line: 1,
    message: "two columns have the same name",
  }
}
