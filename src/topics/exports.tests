// Generated exports of three platforms, for tests that compare the command with a plain model.
import ../fixtures { Word, day }

pub table App | shown: Str | logged: Str | scale: Int {
  android     | "android"  | "Android"   | 1_000
  ios         | "iOS"      | "ios"       | 1_000_000
  tv          | "TV"       | " tv "      | 1
}

pub type Day = Int where 1 <= it <= 6
pub type Minor = Int where 8 <= it <= 11
pub data CountLine { app: App, day: Day, minor: Minor, devices: u8 }

pub fn CountLine.count(self) -> Int { @app.scale * Int(@devices) }

// Every platform has some devices, and no version is counted twice.
pub fn usable(drawn: [CountLine]) -> List<CountLine> {
  firsts = App.all.map(app => CountLine { app, day: 1, minor: 8, devices: 1 })
  Map.of(drawn + firsts, line => ((line.app, line.day, line.minor), line)).values()
}

// One platform's lines for the calendar days that end on its last with any devices.
pub fn averaged_lines(lines: [CountLine], app: App, span: Int) -> List<CountLine> {
  own = lines.filter(line => line.app == app)
  counted = own.filter(line => line.devices > 0).map(line => line.day)
  last = counted.max() else panic("it has no devices")
  own.filter(line => counted.has(line.day) and last - span < line.day)
}

// The export, or else one platform's own file.
pub fn export_counts(lines: [CountLine], only: App?) -> Text {
  var text = if only is none {
    "platform,date,version,devices\n"
  } else {
    "x,date,version,devices\n"
  }

  for line in lines {
    if only is some(app) and app != line.app { continue }
    text.add("{line.app.shown},{day(line.day)},1.{line.minor},{line.count()}\n")
  }

  text
}

// A platform's own log has blank lines in place of the others', to keep its line numbers.
pub fn export_log(lines: [(App?, Int, Int, Word)], only: App?) -> Text {
  var text = if only is none {
    "platform,date,version,rollout\n"
  } else {
    "x,date,version,rollout\n"
  }

  for (app, number, minor, word) in lines {
    if only is none or app is none or app == only {
      text.add("{app?.logged else ""},{day(number)},1.{minor},{word.text}")
    }

    text.add("\n")
  }

  text
}
