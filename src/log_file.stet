// Reads the lines of the rollout log.
import time
import ./input
import ./share { Share }
import ./version { Version }

pub type Change = percentage(Share) | pause | resume
pub data Entry { line: Int, date: time.Date, version: Version, change: Change }

pub spec fn Entry.is_for(self, version: Version, date: time.Date) -> Bool {
  @version.parts == version.parts and @date <= date
}

// A later day replaces an earlier one, and on one day, so does a later line.
pub spec fn Entry.is_or_replaces(self, other: Entry) -> Bool {
  self == other or other.date < @date or other.date == @date and other.line < @line
}

// What the log says that a version was offered to on one date. That's nobody before its first line,
// or if its latest line is a pause, and otherwise its latest percentage.
pub spec fn says_offer(entries: [Entry], version: Version, date: time.Date, offer: Int) -> Bool {
  opaque
  (offer == 0 or any entry in entries { entry.is_for(version, date) }) and every latest in entries {
    if is_latest(latest, entries, version, date) {
      if latest.change is :pause {
        offer == 0
      } else {
        every set in entries {
          if set.change is :percentage(percentage)
              and is_latest_percentage(set, entries, version, date) {
            offer == percentage
          }
        }
      }
    }
  }
}

pub spec fn is_latest(entry: Entry, entries: [Entry], version: Version, date: time.Date) -> Bool {
  entry.is_for(version, date) and every other in entries {
    if other.is_for(version, date) { entry.is_or_replaces(other) }
  }
}

pub spec fn is_latest_percentage(
  entry: Entry,
  entries: [Entry],
  version: Version,
  date: time.Date,
) -> Bool {
  entry.is_for(version, date) and every other in entries {
    if other.is_for(version, date) and other.change is :percentage(_) {
      entry.is_or_replaces(other)
    }
  }
}

// Returns the entries in the file's order.
pub fn parse(text: Str) -> List<Entry> {
  var entries = List<Entry>()
  input.each_row(text, "rollout", row => {
    change = parse_change(row.value)
      else fail row.problem("\"{row.value}\" isn't pause, resume or a percentage from 0 to 100")
    entries.push(Entry { line: row.line, date: row.date, version: row.version, change })
  })

  entries
}

fn parse_change(text: Str) -> Change? {
  match text.lower_ascii() {
    "pause" | "paused" => :pause
    "resume" | "resumed" => :resume
    else => :percentage(try share.parse(text))
  }
}

expect parse_change(each("pause", "Paused", "PAUSE")) == :pause
expect parse_change(each("resume", "Resumed")) == :resume
expect parse_change("0.5%") == :percentage(5_000)
expect parse_change(each("", "halt", "pause 5", "101")) is none
