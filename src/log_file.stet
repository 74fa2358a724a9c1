// Reads the lines of the rollout log.
import time
import ./input
import ./share { Share }
import ./version { Version }

pub type Change = percentage(Share) | pause | resume
pub data Entry { line: Int, date: time.Date, version: Version, change: Change }

// Returns the entries in the file's order.
pub fn parse(text: Str) -> List<Entry> {
  var entries = List<Entry>()
  input.each_row(text, "rollout", row => {
    change = parse_change(row.value)
      else fail row.problem("\"{row.value}\" isn't pause, resume or a percentage from 0 to 100")
    entries.push(Entry { line: row.line, date: row.date, version: row.version, change })
  })

  entries
}

fn parse_change(text: Str) -> Change? {
  match text.lower_ascii() {
    "pause" | "paused" => :pause
    "resume" | "resumed" => :resume
    else => :percentage(try share.parse(text))
  }
}

expect parse_change(each("pause", "Paused", "PAUSE")) == :pause
expect parse_change(each("resume", "Resumed")) == :resume
expect parse_change("0.5%") == :percentage(5_000)
expect parse_change(each("", "halt", "pause 5", "101")) is none
