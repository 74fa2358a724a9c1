// Why adding each row to its day's census tallies the file.
part of counts

spec fn has_added(
  before: Map<time.Date, Census>,
  after: Map<time.Date, Census>,
  row: input.Row,
) -> Bool {
  (every date: time.Date { date == row.date or after.get(date) == before.get(date) })
    and after.get(row.date) is some(day)
    and is_extended(before.get(row.date) else Census.new(row.date), day, row)
}

spec fn is_extended(before: Census, after: Census, row: input.Row) -> Bool {
  devices = parsed_int(row.value) else 0
  after.date == before.date
    and after.total == before.total + devices
    and (every version: Version {
      older_than(after.counts, version)
          == older_than(before.counts, version)
            + (if row.version.parts < version.parts { devices } else { 0 })
        and on_just(after.counts, version)
          == on_just(before.counts, version)
            + (if row.version.parts == version.parts { devices } else { 0 })
    })
    and (every count in before.counts { after.counts.has(count) })
    and any count in after.counts { count.version == row.version }
}

proof fn absent_date_is_empty(lines: [Cells], date: time.Date) {
  require every line in lines { time.parsed_date(line.date) != date }

  claim tallies(Census.new(date), lines)
}

proof fn extending_tallies(
  before: Census,
  after: Census,
  lines: [Cells],
  line: Cells,
  row: input.Row,
) {
  require tallies(before, lines),
    before.date == row.date,
    row.is_read_from(line),
    is_extended(before, after, row)

  claim tallies(after, lines + [line])
}

proof fn other_days_still_tally(day: Census, lines: [Cells], line: Cells) {
  require tallies(day, lines), time.parsed_date(line.date) != day.date

  claim tallies(day, lines + [line])
}

proof fn one_more_line(
  before: Map<time.Date, Census>,
  after: Map<time.Date, Census>,
  lines: [Cells],
  line: Cells,
  row: input.Row,
) {
  require all_tally(before, lines), row.is_read_from(line), has_added(before, after, row)

  claim all_tally(after, lines + [line])

  if not before.has(row.date) { absent_date_is_empty(lines, row.date) }
  extending_tallies(
    before.get(row.date) else Census.new(row.date),
    after[row.date],
    lines,
    line,
    row,
  )
  prove every date, day in after {
    if date != row.date { tallies(day, lines + [line]) }
  } by {
    other_days_still_tally(day, lines, line)
  }
}
