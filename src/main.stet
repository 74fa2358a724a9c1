// The command: it reads the arguments and files, and writes what the other modules make.
import cli
import io
import system
import time
import ./average { Span }
import ./census
import ./chart
import ./counts { Counted }
import ./findings { Findings }
import ./input { BadLine }
import ./pace { History, Settings, Window }
import ./platform { Platform }
import ./report
import ./rollout { Rollout }
import ./share { Share, one_percent }
import ./version { Version }

// Compares how fast each release of an app spread, and shows when old versions can be retired.
data Options {
  counts: cli.File,  // CSV with the columns date, version and devices
  log: cli.File,  // CSV with the columns date, version and rollout (a percentage, pause or resume)
  out: cli.FileOrDash?,  // save the chart as SVG, or with - print it in place of the report
  platform: Text?,  // look at just this one of the names in the platform column
  release: Version?,  // the release to look at, in place of the newest
  allow: Percent = Percent { share: one_percent },  // the share of devices that may be stranded
  average: Span?,  // choose the minimum from the average over this many days, from 1 to 90
  as_of: time.Date?,  // ignore everything after this day
  history: History = 8,  // how many earlier releases make the band
  window: Window = 7,  // how many days of exposure to compare
  margin: Percent = Percent { share: 10 * one_percent },  // how far off the band is still on pace
}

Options is cli.Cli {
  counts as "COUNTS",
  log as "LOG",
  out as "-o --out FILE",
  platform as "--platform NAME",
  release as "--release VERSION",
  allow as "--allow PERCENT",
  average as "--average DAYS",
  as_of as "--as-of DATE",
  history as "--history N",
  window as "--window DAYS",
  margin as "--margin PERCENT"
}

data Percent { share: Share }

Percent is Shown {
  fn text(self) -> Text { share.exact(@share) }
}

Percent is FromText {
  misfit = "must be a percentage from 0 to 100, with at most four decimals"
  fn read(text: Str) -> Percent? { Percent { share: try share.parse(text) } }
}

type Failure = bad_input(Text) | write_failed(Text)

fn load<T: Owned>(file: cli.File, parse: fn(Str) -> T fails BadLine) -> T {
  contents = io.read(file.path()) catch e { fail Failure.bad_input(e.unquoted()) }
  parse(input.text_of(contents)) catch e {
    fail Failure.bad_input("{file.text()}:{e.line}: {e.message}")
  }
}

spec fn has_read_counts(options: Options, all: [Counted]) -> Bool {
  any io.read(path, _) returned text {
    path == options.counts.path()
      and counts.are_split_from(all, counts.lines_of(text), options.as_of)
  }
}

// A platform with no days is kept, since the log's lines for it are still checked.
fn load_counts(options: Options) -> List<Counted> {
  claim if succeeds { has_read_counts(options, result) }
  claim if succeeds {
    any own in result { own.days.size > 0 }
  }

  claim if succeeds {
    every own in result { census.is_earliest_first(own.days) }
  }

  all = load(options.counts, text => counts.parse(text, options.as_of))
  if all.all(own => own.days.is_empty()) {
    until = if options.as_of is some(last) { " up to {last}" } else { "" }
    fail Failure.bad_input("{options.counts.text()}: no devices are counted{until}")
  }

  all
}

fn is_chosen(own: Counted, options: Options) -> Bool {
  not own.days.is_empty() and (options.platform is not some(name) or own.platform.is_called(name))
}

fn no_such_platform(name: Str, all: [Counted]) -> Failure {
  choices = all.filter_map(own => {
    if own.platform.is_named() and not own.days.is_empty() { "{own.platform}" } else { none }
  })

  advice: Text = if choices.is_empty() {
    "The counts have no platform column"
  } else {
    "Choose from {choices.join(", ")}"
  }

  :bad_input("--platform: no devices are counted for \"{name}\". {advice}")
}

spec fn has_read_rollouts(options: Options, platform: Platform, rollouts: [Rollout]) -> Bool {
  any io.read(path, _) returned text {
    path == options.log.path() and rollout.are_read_from(rollouts, text, platform)
  }
}

// Returns the rollouts of each of these platforms, in their order.
fn load_rollouts(options: Options, all: [Counted]) -> List<List<Rollout>> {
  claim if succeeds {
    result.size == all.size and every at, rollouts in result {
      rollout.is_oldest_first(rollouts) and has_read_rollouts(options, all[at].platform, rollouts)
    }
  }

  platforms = all.map(own => own.platform)
  load(options.log, text => rollout.parse(text, platforms))
}

// Judges each chosen platform alone.
fn judge_platforms(options: Options, settings: Settings) -> List<Findings> {
  claim if succeeds { result.size > 0 and were_found(options, result) }

  all = load_counts(options)
  logs = load_rollouts(options, all)
  var found = List<Findings>()
  for at, own in all {
    invariant every judged in found {
      any findings.judge returned made { made == judged }
    }

    invariant every done in all[..at] {
      if is_chosen(done, options) {
        any judged in found { judged.is_for(done, options.allow.share) }
      }
    }

    if not is_chosen(own, options) { continue }
    found.push(
      findings.judge(own, logs[at], settings, options.release, options.allow.share, options.average)
    )
  }

  if found.is_empty() and options.platform is some(name) { fail no_such_platform(name, all) }
  if options.release is some(version) and found.all(own => own.unstarted is not none) {
    fail Failure.bad_input("--release: no rollout of {version} had started by the last count")
  }

  found
}

// Each of these was judged, and only --platform leaves out a platform that has devices.
spec fn were_found(options: Options, found: [Findings]) -> Bool {
  (every own in found {
    any findings.judge returned made { made == own }
  })
    and any all: List<Counted> {
      has_read_counts(options, all)
        and (options.platform is not none or findings.cover(found, all, options.allow.share))
    }
}

fn run(options: Options) {
  // Each platform's findings come from its own lines of the two files, and the user's options.
  claim before findings.judge(own, rollouts, settings, wanted, allowed, span) {
    (any all: List<Counted> { has_read_counts(options, all) and all.has(own) })
      and has_read_rollouts(options, own.platform, rollouts)
      and settings.history == options.history
      and settings.window == options.window
      and settings.margin == options.margin.share
      and wanted == options.release
      and allowed == options.allow.share
      and span == options.average
  }

  // The report and the chart are made from those.
  claim before report.write_all(all) { were_found(options, all) }
  claim before chart.draw_all(all) { were_found(options, all) }

  // It prints and saves only what those two made.
  claim before print(text) {
    (any report.write_all returned made { made == text })
      or any chart.draw_all returned made { made == text }
  }

  claim before save(_, text, _) {
    any chart.draw_all returned made { made == text }
  }

  claim never uses Stdout except [print, save]
  claim never uses files except [load, save]
  claim if succeeds { print returned _ }

  // The chart never replaces an input.
  claim before io.save_or_print(out, _) {
    out is some(path)
      and io.is_same_file(path, options.counts.path()) returned false
      and io.is_same_file(path, options.log.path()) returned false
  }

  settings = Settings {
    history: options.history,
    window: options.window,
    margin: options.margin.share,
  }

  all = judge_platforms(options, settings)
  if options.out is some(out) {
    picture = chart.draw_all(all)
    file = out.file() else return print(picture)
    save(file, picture, [options.counts, options.log])
  }

  print(report.write_all(all))
}

fn save(file: cli.File, picture: Str, inputs: [cli.File]) {
  {
    if inputs.any(input => io.is_same_file(file.path(), input.path())) {
      fail Failure.bad_input("--out is one of the inputs")
    }

    io.save_or_print(file.path(), add => add(picture))
  } catch io.Error(e) {
    fail Failure.write_failed("the chart wasn't saved: {e.unquoted()}")
  }
}

fn print(text: Str) {
  claim if succeeds { io.printed() == text }

  io.with_stdout(add => add(text)) catch e { fail Failure.write_failed("output was lost: {e}") }
}

fn report_error(exit_code: u8, message: Str) -> u8 {
  io.report(exit_code, "adoption: {system.unquoted_line(message)}")
}

fn main() -> u8 {
  claim before run(options) {
    any cli.read<Options> returned given { identical(given, options) }
  }

  claim never uses Stdout except [run, cli.read, cli.report]

  options = cli.read<Options>("adoption") catch e { return cli.report(e) }
  run(options) catch failure {
    return match failure {
      :bad_input(message) => report_error(2, message)
      :write_failed(message) => report_error(3, message)
    }
  }

  0
}
