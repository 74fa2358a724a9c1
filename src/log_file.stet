// Reads the lines of the rollout log.
import time
import ./input { BadLine }
import ./platform { Platform }
import ./share { Share }
import ./version { Version }

pub type Change = percentage(Share) | pause | resume

// `position` counts the entries, and `line` is for messages.
pub data Entry {
  position: Size,
  line: Int,
  date: time.Date,
  platform: Platform,
  version: Version,
  change: Change,
}

// Returns the entries that are for this platform or for every one, in their order.
pub fn reaching(entries: [Entry], platform: Platform) -> List<Entry> {
  claim result == entries.filter(entry => entry.reaches(platform))

  entries.filter(entry => not entry.platform.is_named() or entry.platform.is_same_as(platform))
}

pub spec fn Entry.reaches(self, platform: Platform) -> Bool {
  @platform.name == "" or @platform.name.lower_ascii() == platform.name.lower_ascii()
}

pub spec fn Entry.is_for(self, version: Version, date: time.Date) -> Bool {
  @version.parts == version.parts and @date <= date
}

// A later day replaces an earlier one, and on one day, so does a later line.
pub spec fn Entry.is_or_replaces(self, other: Entry) -> Bool {
  self == other or other.date < @date or other.date == @date and other.position < @position
}

// What the log says that a version was offered to on one date. That's nobody before its first line,
// or if its latest line is a pause, and otherwise its latest percentage.
pub spec fn says_offer(entries: [Entry], version: Version, date: time.Date, offer: Int) -> Bool {
  opaque
  (offer == 0 or any entry in entries { entry.is_for(version, date) }) and every latest in entries {
    if is_latest(latest, entries, version, date) {
      if latest.change is :pause {
        offer == 0
      } else {
        every set in entries {
          if set.change is :percentage(percentage)
              and is_latest_percentage(set, entries, version, date) {
            offer == percentage
          }
        }
      }
    }
  }
}

pub spec fn is_latest(entry: Entry, entries: [Entry], version: Version, date: time.Date) -> Bool {
  entry.is_for(version, date) and every other in entries {
    if other.is_for(version, date) { entry.is_or_replaces(other) }
  }
}

pub spec fn is_latest_percentage(
  entry: Entry,
  entries: [Entry],
  version: Version,
  date: time.Date,
) -> Bool {
  entry.is_for(version, date) and every other in entries {
    if other.is_for(version, date) and other.change is :percentage(_) {
      entry.is_or_replaces(other)
    }
  }
}

// There's an entry for each of the file's lines, in the file's order.
pub spec fn are_read_from(entries: [Entry], lines: [input.Cells]) -> Bool {
  entries.size == lines.size and every at, entry in entries {
    entry.position == at
      and time.parsed_date(lines[at].date) == entry.date
      and entry.platform.name == lines[at].platform
      and entry.version.name == lines[at].version
      and (entry.change is :pause) == is_pause(lines[at].value)
  }
}

spec fn is_pause(word: [u8]) -> Bool {
  word.lower_ascii() == "pause" or word.lower_ascii() == "paused"
}

// `platforms` are those that have a line in the counts.
pub fn parse(text: Str, platforms: [Platform]) -> List<Entry> {
  spec lines = input.lines_of(text, "rollout")

  claim if succeeds { are_read_from(result, lines) }

  var entries = List<Entry>()
  var rows = input.Rows(text, "rollout")
  while rows.next() is some(row) {
    invariant entries.size <= lines.size and rows.remaining() == lines[entries.size..]
    invariant are_read_from(entries, lines[..entries.size])

    if row.platform.is_named() and not platforms.any(known => known.is_same_as(row.platform)) {
      fail row.problem("the counts have no line for the platform \"{row.platform}\"")
    }

    change = parse_change(row.value)
      else fail row.problem("\"{row.value}\" isn't pause, resume or a percentage from 0 to 100")
    entries.push(Entry {
      position: entries.size,
      line: row.line,
      date: row.date,
      platform: row.platform,
      version: row.version,
      change,
    })
  }

  entries
}

// No two of these entries say different things of one version and day.
spec fn agree(entries: [Entry]) -> Bool {
  every entry in entries {
    every other in entries {
      if entry.version.parts == other.version.parts and entry.date == other.date {
        entry.change == other.change
      }
    }
  }
}

// Of a day's lines for a version, the last holds. Where the dates run backward, it could as well be
// the earliest, so this refuses the first line that differs from one above it on any one platform.
pub fn check_order(entries: [Entry], platforms: [Platform]) {
  // Nothing in a newest-first log that's accepted depends on the order of a day's lines.
  claim if succeeds and runs_backward(entries) {
    every platform in platforms { agree(entries.filter(entry => entry.reaches(platform))) }
  }

  // A platform's own lines may all be for one day, and then only the whole log shows its order.
  is_log_backward = runs_backward(entries)
  conflicts = platforms.filter_map(platform => {
    first_conflict(reaching(entries, platform), is_log_backward)?.on(platform)
  })

  if conflicts.min_by(conflict => conflict.line) is some(first) { fail first }
}

fn first_conflict(entries: [Entry], is_log_backward: Bool) -> BadLine? {
  claim if result is none and (is_log_backward or runs_backward(entries)) { agree(entries) }

  is_all_backward = is_log_backward or runs_backward(entries)
  var backward = entries.group_by(entry => entry.version.parts)
  backward.retain((_, history) => runs_backward(history))

  var first_changes = Map<(List<u64>, time.Date), Change>()
  for at, entry in entries {
    invariant if is_all_backward {
      every done in entries[..at] {
        first_changes.get((done.version.parts, done.date)) == done.change
      }
    }

    if not is_all_backward and not backward.has(entry.version.parts) { continue }
    first = first_changes.get_or_insert((entry.version.parts, entry.date), entry.change)
    if entry.change != first {
      return BadLine {
        line: entry.line,
        message: "{entry.version} has different lines for {entry.date}, and the dates run "
          + "backward. Put the lines in the order that they happened",
      }
    }
  }

  none
}

// The dates fall at least once, and never rise.
fn runs_backward(entries: [Entry]) -> Bool {
  dates = entries.map(entry => entry.date)
  not dates.is_sorted() and dates.reversed().is_sorted()
}

fn parse_change(text: Str) -> Change? {
  match text.lower_ascii() {
    "pause" | "paused" => :pause
    "resume" | "resumed" => :resume
    else => :percentage(try share.parse(text))
  }
}

expect parse_change(each("pause", "Paused", "PAUSE")) == :pause
expect parse_change(each("resume", "Resumed")) == :resume
expect parse_change("0.5%") == :percentage(5_000)
expect parse_change(each("", "halt", "pause 5", "101")) is none
