// Reads the lines of the rollout log.
import time
import ./input
import ./share { Share }
import ./version { Version }

pub type Change = percentage(Share) | pause | resume

// `position` counts the entries, and `line` is for messages.
pub data Entry { position: Size, line: Int, date: time.Date, version: Version, change: Change }

pub spec fn Entry.is_for(self, version: Version, date: time.Date) -> Bool {
  @version.parts == version.parts and @date <= date
}

// A later day replaces an earlier one, and on one day, so does a later line.
pub spec fn Entry.is_or_replaces(self, other: Entry) -> Bool {
  self == other or other.date < @date or other.date == @date and other.position < @position
}

// What the log says that a version was offered to on one date. That's nobody before its first line,
// or if its latest line is a pause, and otherwise its latest percentage.
pub spec fn says_offer(entries: [Entry], version: Version, date: time.Date, offer: Int) -> Bool {
  opaque
  (offer == 0 or any entry in entries { entry.is_for(version, date) }) and every latest in entries {
    if is_latest(latest, entries, version, date) {
      if latest.change is :pause {
        offer == 0
      } else {
        every set in entries {
          if set.change is :percentage(percentage)
              and is_latest_percentage(set, entries, version, date) {
            offer == percentage
          }
        }
      }
    }
  }
}

pub spec fn is_latest(entry: Entry, entries: [Entry], version: Version, date: time.Date) -> Bool {
  entry.is_for(version, date) and every other in entries {
    if other.is_for(version, date) { entry.is_or_replaces(other) }
  }
}

pub spec fn is_latest_percentage(
  entry: Entry,
  entries: [Entry],
  version: Version,
  date: time.Date,
) -> Bool {
  entry.is_for(version, date) and every other in entries {
    if other.is_for(version, date) and other.change is :percentage(_) {
      entry.is_or_replaces(other)
    }
  }
}

// There's an entry for each of the file's lines, in the file's order.
pub spec fn are_read_from(entries: [Entry], lines: [input.Cells]) -> Bool {
  entries.size == lines.size and every at, entry in entries {
    entry.position == at
      and time.parsed_date(lines[at].date) == entry.date
      and entry.version.name == lines[at].version
      and (entry.change is :pause) == is_pause(lines[at].value)
  }
}

spec fn is_pause(word: [u8]) -> Bool {
  word.lower_ascii() == "pause" or word.lower_ascii() == "paused"
}

pub fn parse(text: Str) -> List<Entry> {
  spec lines = input.lines_of(text, "rollout")

  claim if succeeds { are_read_from(result, lines) }

  var entries = List<Entry>()
  var rows = input.Rows(text, "rollout")
  while rows.next() is some(row) {
    invariant entries.size <= lines.size and rows.remaining() == lines[entries.size..]
    invariant are_read_from(entries, lines[..entries.size])

    change = parse_change(row.value)
      else fail row.problem("\"{row.value}\" isn't pause, resume or a percentage from 0 to 100")
    entries.push(Entry {
      position: entries.size,
      line: row.line,
      date: row.date,
      version: row.version,
      change,
    })
  }

  entries
}

// Of a day's lines for a version, the last holds. Where the dates run backward, it could as well be
// the earliest, so this refuses the first line that differs from one above it.
pub fn check_order(entries: [Entry]) {
  // Nothing in a newest-first log that's accepted depends on the order of a day's lines.
  claim if succeeds and runs_backward(entries) {
    every entry in entries {
      every other in entries {
        if entry.version.parts == other.version.parts and entry.date == other.date {
          entry.change == other.change
        }
      }
    }
  }

  is_all_backward = runs_backward(entries)
  var backward = entries.group_by(entry => entry.version.parts)
  backward.retain((_, history) => runs_backward(history))

  var first_changes = Map<(List<u64>, time.Date), Change>()
  for at, entry in entries {
    invariant if is_all_backward {
      every done in entries[..at] {
        first_changes.get((done.version.parts, done.date)) == done.change
      }
    }

    if not is_all_backward and not backward.has(entry.version.parts) { continue }
    first = first_changes.get_or_insert((entry.version.parts, entry.date), entry.change)
    if entry.change != first {
      fail input.BadLine {
        line: entry.line,
        message: "{entry.version} has different lines for {entry.date}, and the dates run "
          + "backward. Put the lines in the order that they happened",
      }
    }
  }
}

// The dates fall at least once, and never rise.
fn runs_backward(entries: [Entry]) -> Bool {
  dates = entries.map(entry => entry.date)
  not dates.is_sorted() and dates.reversed().is_sorted()
}

fn parse_change(text: Str) -> Change? {
  match text.lower_ascii() {
    "pause" | "paused" => :pause
    "resume" | "resumed" => :resume
    else => :percentage(try share.parse(text))
  }
}

expect parse_change(each("pause", "Paused", "PAUSE")) == :pause
expect parse_change(each("resume", "Resumed")) == :resume
expect parse_change("0.5%") == :percentage(5_000)
expect parse_change(each("", "halt", "pause 5", "101")) is none
