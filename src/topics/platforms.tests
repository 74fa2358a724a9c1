// Judging each platform alone, and choosing one.
import server/scenarios { CommandResult, run_command, write_file }
import ../fixtures { Word }
import ../main { refusal, with_files }
import ./exports { App, CountLine, Day, Minor, export_counts, export_log, usable }
import ./samples {
  empty_platform_log, mixed_case_counts, mixed_case_log, paused_counts, paused_log,
}

type Order = as_drawn | oldest_first | newest_first

test "--platform gives one platform's report, which no other's pause touches" with scenarios {
  log = """
    date,platform,version,rollout
    2027-01-01,,1.1,100
    2027-01-03,,1.2,100
    2027-01-05,,1.3,100
    2027-01-05,Android,1.3,pause
    2027-01-05,iOS,1.30,20
    """
  expected = """
    1.30 has no counts to judge it by.
      Its rollout has been at 20% since 2027-01-05.
      The counts have nothing as new as 1.30. Check line 6 of the log.

    Release  Verdict      Rollout  As of       Exposure  On it or newer  Band
    1.30     no counts    at 20%
    1.3      interrupted  at 100%  2027-01-05      1.00           12.0%  60.0% to 60.0%
    1.2      no band      at 100%  2027-01-05      3.00           99.5%
    1.1      no band      at 100%  2027-01-05      5.00           99.9%

    Suggested minimum: 1.2. It strands 500 devices (0.50%), and 1% is allowed.

    Minimum  Strands   Share  Safe
    1.3       88,000  88.00%  not yet
    1.2          500   0.50%  since 2027-01-05      suggested
    1.1          100   0.10%  since 2027-01-04
    1.0            0   0.00%  on every counted day

    """
  with_files(mixed_case_counts, log, () => {
    expect run_command("counts log --platform {each("IOS", "iOS", "' ios '")}")
      == CommandResult { stdout: expected }
  })
}

test "a platform with no devices up to --as-of is left out" with scenarios {
  counts =
    mixed_case_counts.lines().filter(line => not line.contains("Android") or line.contains("01-05"))
  expected = """
    1.2 has too few earlier releases to compare with.
      On 2027-01-04, 84.0% of devices were on it or newer, after 2.00 days of exposure.
      Its rollout has been at 100% since 2027-01-03.

    Release  Verdict  Rollout  As of       Exposure  On it or newer  Band
    1.2      no band  at 100%  2027-01-04      2.00           84.0%
    1.1      no band  at 100%  2027-01-04      4.00           99.1%

    Suggested minimum: 1.1. It strands 900 devices (0.90%), and 1% is allowed.

    Minimum  Strands   Share  Safe
    1.2       16,000  16.00%  not yet
    1.1          900   0.90%  since 2027-01-04      suggested
    1.0            0   0.00%  on every counted day

    """
  with_files(counts.join("\n"), mixed_case_log, () => {
    expect run_command("counts log --as-of 2027-01-04") == CommandResult { stdout: expected }
    expect run_command("counts log --as-of 2027-01-04 --platform Android")
      == refusal(`--platform: no devices are counted for "Android". Choose from iOS`)
    expect run_command("counts log --as-of 2026-12-31 {each("", "--platform iOS")}")
      == refusal("counts: no devices are counted up to 2026-12-31")
  })
}

test "an unknown platform is refused, with any that can be chosen" with scenarios {
  with_files(mixed_case_counts + "2027-01-05,TV,1.0,0\n", mixed_case_log, () => {
    expect run_command("counts log --platform web")
      == refusal(`--platform: no devices are counted for "web". Choose from Android, iOS`)
    write_file("counts", paused_counts)
    write_file("log", paused_log)
    name = each("iOS", "")
    expect run_command("counts log --platform '{name}'") == refusal(
      "--platform: no devices are counted for \"{name}\". The counts have no platform column"
    )
  })
}

test "both files are checked whole, whichever platform is chosen or left out" with scenarios {
  (counts, log, start) = each<(Text, Text, Str)>(
    (
      mixed_case_counts,
      mixed_case_log.replace("android", "andriod"),
      "log:4: the counts have no line for",
    ),
    (
      mixed_case_counts + "2027-01-05,,1.2,100\n",
      mixed_case_log,
      "counts:30: this line has no platform",
    ),
    (
      mixed_case_counts + "2027-01-06,TV,1,0\n",
      mixed_case_log + "2027-01-06,,1.3,pause\n",
      "log:6: 1.3 has no",
    ),
    (paused_counts, mixed_case_log, "log:4: the counts have no line for"),
  )
  with_files(counts, log, () => {
    ran = run_command("counts log {each("", "--platform Android", "--as-of 2027-01-02")}")
    expect ran.exit_code == 2 and ran.stdout == "" and ran.stderr.starts_with("adoption: {start}")
  })
}

test "a platform where --release hasn't started is reported as without it" with scenarios {
  counts = """
    date,platform,version,devices
    2027-01-05,iOS,1.1,900
    2027-01-05,iOS,1.2,99100
    2027-01-05,Android,1.1,200
    2027-01-05,Android,1.2,700
    2027-01-05,Android,1.3,100
    """
  log = """
    date,platform,version,rollout
    2027-01-05,Android,1.3,20
    2027-01-03,Android,1.2,50
    2027-01-03,iOS,1.2,100
    2027-01-01,,1.1,100
    """
  expected = """
    Android: 1.3 has too few earlier releases to compare with.
    iOS: 1.3 hasn't started.
    Minimum for all platforms: 1.1, set by Android. It strands 0 devices in all.

    == Android ==
    1.3 has too few earlier releases to compare with.
      On 2027-01-05, 10.0% of devices were on it or newer, after 0.20 days of exposure.
      Its rollout has been at 20% since 2027-01-05.

    Release  Verdict  Rollout  As of       Exposure  On it or newer  Band
    1.3      no band  at 20%   2027-01-05      0.20           10.0%
    1.2      no band  at 50%   2027-01-05      1.50           80.0%
    1.1      no band  at 100%  2027-01-05      5.00          100.0%

    Suggested minimum: 1.1. It strands 0 devices (0.00%), and 1% is allowed.

    Minimum  Strands   Share  Safe
    1.3          900  90.00%  not yet
    1.2          200  20.00%  not yet
    1.1            0   0.00%  on every counted day  suggested

    == iOS ==
    1.2 has too few earlier releases to compare with.
      On 2027-01-05, 99.1% of devices were on it or newer, after 3.00 days of exposure.
      Its rollout has been at 100% since 2027-01-03.

    Release  Verdict  Rollout  As of       Exposure  On it or newer  Band
    1.2      no band  at 100%  2027-01-05      3.00           99.1%
    1.1      no band  at 100%  2027-01-05      5.00          100.0%

    Suggested minimum: 1.2. It strands 900 devices (0.90%), and 1% is allowed.

    Minimum  Strands  Share  Safe
    1.2          900  0.90%  on every counted day  suggested
    1.1            0  0.00%  on every counted day

    """
  with_files(counts, log, () => {
    expect run_command("counts log --release 1.3") == CommandResult { stdout: expected }
  })
}

test "--release is refused only if it has started on none of the chosen platforms" with scenarios {
  with_files(mixed_case_counts, "{empty_platform_log}2027-01-05,Android,1.3,100\n", () => {
    expect run_command("counts log").stdout.lines()[1]
      == "iOS: No rollout in the log had started by 2027-01-05."
    expect run_command("counts log --release v1.3.0").stdout.lines()[1]
      == "iOS: v1.3.0 hasn't started."
    (version, options) = each(("1.4", ""), ("1.3", "--platform iOS"))
    expect run_command("counts log --release {version} {options}")
      == refusal("--release: no rollout of {version} had started by the last count")
  })
}

test "each platform gets the report that files of its own would give, or their refusal" (
  counted: List<CountLine>,
  logged: List<(App?, Day, Minor, Word)>,
  order: Order,
) with scenarios {
  counts = usable(counted)
  var log: List<(App?, Int, Int, Word)> = List.filled_by(4, at => (none, 0, 8 + at, :nobody))
  for (app, number, minor, word) in logged { log.push((app, number, minor, word)) }
  if order is not :as_drawn { log.sort_by(line => line.1) }
  if order is :newest_first { log.reverse() }
  with_files(export_counts(counts, none), export_log(log, none), () => {
    together = run_command("counts log")
    var headlines = "", reports = "", refusals = List<Text>()
    for app in App.all {
      write_file("own", export_counts(counts, app))
      write_file("log", export_log(log, app))
      alone = run_command("own log")
      if alone.exit_code != 0 { refusals.push("{alone.stderr.trim()} (on {app.shown})\n") }
      headlines.add("{app.shown}: {alone.stdout.cut('\n').0}\n")
      reports.add("\n== {app.shown} ==\n{alone.stdout}")
    }

    if refusals.is_empty() {
      expect together.stdout.starts_with(headlines) and together.stdout.ends_with(reports)
    } else {
      expect together.exit_code == 2 and refusals.has(together.stderr)
    }
  })
}
