// Reads the file of daily device counts.
part proofs/counts

import time
import ./census { Census, Count, Devices, older_than, on_just }
import ./input { Cells }
import ./platform { Platform }
import ./version { Version, parts_of }

// One platform's counted days, in order. It may have none.
pub data Counted { platform: Platform, days: List<Census> }

pub spec fn lines_of(text: [u8]) -> List<Cells> { input.lines_of(text, "devices") }

// The lines that a file of the platform's own would have.
pub spec fn lines_for(lines: [Cells], platform: Platform) -> List<Cells> {
  lines.filter(line => line.is_on(platform))
}

spec fn devices_in(line: Cells, date: time.Date) -> Int {
  if time.parsed_date(line.date) == date { parsed_int(line.value) else 0 } else { 0 }
}

// These add up the devices in one date's lines: all of them, those on older versions, and those on
// one.
pub spec fn total_on(lines: [Cells], date: time.Date) -> Int {
  lines.sum(line => devices_in(line, date))
}

pub spec fn older_on(lines: [Cells], date: time.Date, version: Version) -> Int {
  lines.sum(line => if parts_of(line.version) < version.parts { devices_in(line, date) } else { 0 })
}

pub spec fn just_on(lines: [Cells], date: time.Date, version: Version) -> Int {
  lines.sum(line => if parts_of(line.version) == version.parts {
    devices_in(line, date)
  } else {
    0
  })
}

// The census has all of its date's lines, and nothing else.
pub spec fn tallies(day: Census, lines: [Cells]) -> Bool {
  day.total == total_on(lines, day.date)
    and (every version: Version {
      older_than(day.counts, version) == older_on(lines, day.date, version)
        and on_just(day.counts, version) == just_on(lines, day.date, version)
    })
    and every line in lines {
      if time.parsed_date(line.date) == day.date {
        any count in day.counts { count.version.parts == parts_of(line.version) }
      }
    }
}

// There's one census for each date that has devices, up to `last` if there is one, in order.
pub spec fn are_read_from(days: [Census], lines: [Cells], last: time.Date?) -> Bool {
  census.is_earliest_first(days)
    and (every day in days {
      day.total > 0 and tallies(day, lines) and day.date <= (last else day.date)
    })
    and every date: time.Date {
      if total_on(lines, date) > 0 and date <= (last else date) {
        any day in days { day.date == date }
      }
    }
}

// Each line is on one of the platforms, whose days are read from just its own lines.
pub spec fn are_split_from(all: [Counted], lines: [Cells], last: time.Date?) -> Bool {
  (every own in all {
    are_read_from(own.days, lines_for(lines, own.platform), last)
  })
    and (every line in lines {
      any own in all { line.is_on(own.platform) }
    })
    and every i in 0..all.size {
      every j in i + 1..all.size { all[i].platform.key < all[j].platform.key }
    }
}

// Returns each platform that has a line, in the order of their keys. Days after `last` are checked,
// and then left out.
pub fn parse(text: Str, last: time.Date? = none) -> List<Counted> {
  claim if succeeds { are_split_from(result, lines_of(text), last) }

  spec lines = lines_of(text)
  tallied = in_key_order(tally(text))
  spec sorted = tallied
  prove every own in sorted { all_tally(own.by_date, lines_for(lines, own.platform)) }
  prove every line in lines {
    any own in sorted { line.is_on(own.platform) }
  }

  var all = List<Counted>()
  for at, own in take tallied {
    invariant all.size == at

    // Each platform so far has the days of just its own lines.
    invariant every i, done in all {
      done.platform == sorted[i].platform
        and are_read_from(done.days, lines_for(lines, done.platform), last)
    }

    spec own_lines = lines_for(lines, own.platform)
    days = days_of(take own.by_date, last, proof_only(own_lines))
    all.push(Counted { platform: own.platform, days })
  }

  all
}

fn in_key_order(take platforms: Map<Text, Tally>) -> List<Tally> {
  proved require every key, own in platforms { own.platform.key == key }

  claim is_permutation(result, (old platforms).values())
  claim every i in 0..result.size {
    every j in i + 1..result.size { result[i].platform.key < result[j].platform.key }
  }

  var all = List<Tally>()
  for _, own in take platforms { all.push(own) }
  prove identical(all, (old platforms).values())
  all.sort_by(own => own.platform.key[..])
  all
}

// A day that counted no devices has no shares, so it's left out.
fn days_of(
  take by_date: Map<time.Date, Census>,
  last: time.Date?,
  lines: ProofOnly<List<Cells>>,
) -> List<Census> {
  proved require all_tally(by_date, lines)

  claim are_read_from(result, lines, last)

  var days = in_order(by_date)
  prove every date: time.Date {
    if total_on(lines, date) > 0 {
      any line in lines { time.parsed_date(line.date) == date }
    }
  }

  days.retain(day => day.total > 0 and day.date <= (last else day.date))
  days
}

fn in_order(take by_date: Map<time.Date, Census>) -> List<Census> {
  proved require every date, day in by_date { day.date == date }

  claim census.is_earliest_first(result)
  claim is_permutation(result, (old by_date).values())

  var days = List<Census>()
  for _, day in take by_date { days.push(day) }
  prove days == (old by_date).values()
  days.sort_by_int(day => day.date.day_number())
  days
}

spec fn all_tally(days: Map<time.Date, Census>, lines: [Cells]) -> Bool {
  (every date, day in days { day.date == date and tallies(day, lines) })
    and every line in lines { time.parsed_date(line.date) is some(date) and days.has(date) }
}

data Tally { platform: Platform, by_date: Map<time.Date, Census> }

spec fn each_tallies(platforms: Map<Text, Tally>, lines: [Cells]) -> Bool {
  (every key, own in platforms {
    own.platform.key == key and all_tally(own.by_date, lines_for(lines, own.platform))
  })
    and every line in lines {
      any _, own in platforms { line.is_on(own.platform) }
    }
}

fn tally(text: Str) -> Map<Text, Tally> {
  spec lines = lines_of(text)

  claim if succeeds { each_tallies(result, lines) }

  var platforms = Map<Text, Tally>(), rows = input.Rows(text, "devices")
  spec var done = 0
  while rows.next() is some(row) {
    invariant 0 <= done <= lines.size and rows.remaining() == lines[done..]

    // The days so far are a tally of just the lines that have been read.
    invariant each_tallies(platforms, lines[..done])

    if rows.has_platforms and not row.platform.is_named() {
      fail row.problem("this line has no platform")
    }

    edit own = platforms.get_or_insert_by(row.platform.key, () => Tally {
      platform: row.platform,
      by_date: Map(),
    })

    spec before = own.by_date
    add_row(edit own.by_date, row)
    proof one_more_line(
      before,
      own.by_date,
      lines_for(lines[..done], row.platform),
      lines[done],
      row,
    )
    spec done += 1
  }

  platforms
}

fn add_row(edit days: Map<time.Date, Census>, row: input.Row) {
  claim if succeeds { has_added(old days, days, row) }

  devices = parse_devices(row.value)
    else fail row.problem("\"{row.value}\" isn't a whole number of devices from 0 to a trillion")
  edit day = days.get_or_insert(row.date, Census.new(row.date))
  day.add(Count { version: row.version, devices }) catch refusal {
    fail row.problem(match refusal {
      :counted_twice => "{row.version} is counted twice on {row.date}"
      :too_many_devices => "{row.date} has more than a trillion devices"
    })
  }
}

fn parse_devices(text: Str) -> Devices? { Devices.of(try text.to_int()) }
