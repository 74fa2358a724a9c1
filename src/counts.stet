// Reads the file of daily device counts.
import time
import ./census { Census, Count, Devices }
import ./input

// Returns the days in order. A day that counted no devices has no shares, so it's left out.
pub fn parse(text: Str) -> List<Census> {
  var days = Map<time.Date, Census>()
  var rows = input.Rows(text, "devices")
  while rows.next() is some(row) {
    devices = parse_devices(row.value)
      else fail row.problem("\"{row.value}\" isn't a whole number of devices from 0 to a trillion")
    edit day = days.get_or_insert(row.date, Census.new(row.date))
    day.add(Count { version: row.version, devices }) catch refusal {
      fail row.problem(match refusal {
        :counted_twice => "{row.version} is counted twice on {row.date}"
        :too_many_devices => "{row.date} has more than a trillion devices"
      })
    }
  }

  var counted = List<Census>()
  for _, day in take days {
    if day.total > 0 { counted.push(day) }
  }

  counted.sort_by(day => day.date)
  counted
}

fn parse_devices(text: Str) -> Devices? { Devices.of(try text.to_int()) }
