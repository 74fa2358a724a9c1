import ./fixtures { day }
import ./input { BadLine }

test "days and versions are put in order, whatever the order of the rows and columns" {
  days = parse("""
    \u{feff}Version, Devices ,note,DATE\r
    2.10,5,,2026-01-02
    2.9, 7 ,"a, b",2026-01-02
    2.9,0,,2026-01-03
    2.9,11,,2026-01-01
    """)[0].days
  expect days.map(census => (census.date, Int(census.total))) == [(day(0), 11), (day(1), 12)]
  expect days[1].counts.map(count => "{count.version}={count.devices}") == ["2.9=7", "2.10=5"]
}

type Day = Int where 0 <= it <= 3
type Minor = Int where 8 <= it <= 11

test "each day has just its own rows, whatever their order" (rows: List<(Day, Minor, u8)>) {
  cells = Map.of(rows, row => ((row.0, row.1), Int(row.2)))
  lines = cells.map((key, devices) => "{day(key.0)},2.{key.1},{devices}\n")
  var expected = List<Text>()
  for number in 0..=3 {
    if not cells.any((key, devices) => key.0 == number and devices > 0) { continue }
    for minor in 8..=11 {
      if cells.get((number, minor)) is some(devices) {
        expected.push("{day(number)} 2.{minor} {devices}")
      }
    }
  }

  days = parse("date,version,devices\n{lines.join("")}").flat_map(own => own.days)
  expect days.flat_map(
    read_day => read_day.counts.map(count => "{read_day.date} {count.version} {count.devices}")
  ) == expected
}

test "a bad row is refused with its line" {
  (row, message) = each(
    ("2026-02-30,2.9,1", `"2026-02-30" isn't a date such as 2027-01-31`),
    ("2026-01-01,beta,1", `"beta" isn't a version such as 2.10.1`),
    ("2026-01-01,2.8,-1", `"-1" isn't a whole number of devices from 0 to a trillion`),
    ("2026-01-01,2.8,", `"" isn't a whole number of devices from 0 to a trillion`),
    ("2026-01-01,2.9.0,1", "2.9.0 is counted twice on 2026-01-01"),
    ("2026-01-01,2.8,1000000000000", "2026-01-01 has more than a trillion devices"),
  )
  text = "date,version,devices\n2026-01-01,2.9,1\n{row}\n"
  expect parse(text) fails BadLine { line: 3, message }
}

expect parse("date,version,devices\n2026-01-01,2.9\n") fails BadLine { line: 2, .. }

expect parse("date,version\n") fails BadLine {
  line: 1,
  message: "expected the columns date, version and devices",
}

expect parse("\n\ndate,version\n") fails BadLine { line: 3, .. }
expect parse("") fails BadLine { line: 1, .. }

const header = "date,platform,version,devices\n"

test "each platform has its own days and its first spelling, in the order of lower case" {
  all = parse(
    header + """
      2026-01-02,TV,1,0
      2026-01-03,iOS,1,0
      2026-01-01,android,1,1000000000000
      2026-01-01,IOS,1,7
      2026-01-02, Android ,1,9
      """
  )
  expect all.map(own => "{own.platform} {own.days.map(census => Int(census.total))}")
    == ["android [1000000000000, 9]", "iOS [7]", "TV []"]
}

test "a line with no platform, or a second count on its platform, is refused" {
  (row, message) = each(
    ("2026-01-01, ,2.8,1", "this line has no platform"),
    ("2026-01-01,IOS,2.9,1", "2.9 is counted twice on 2026-01-01"),
  )
  expect parse("{header}2026-01-01,iOS,2.9,1\n2026-01-01,TV,2.9,1\n{row}\n") fails BadLine {
    line: 4,
    message,
  }
}
