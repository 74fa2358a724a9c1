// These tests run the real main on a simulated machine. Those of its files, options and output are
// here, and the rest are in topics/, which uses the same helpers.
import server/scenarios { CommandResult, read_file, run_command, write_file }
import ./topics/samples { on_pace_report, paused_counts, paused_log, usual_counts }

// Runs a scene on a machine that has these two files, named counts and log.
pub fn with_files(counts: Str, log: Str, scene: fn()) {
  scenarios.run(main, autostart: false, files: [("counts", counts), ("log", log)], scene)
}

pub fn refusal(message: Str) -> CommandResult {
  CommandResult { exit_code: 2, stderr: "adoption: {message}\n" }
}

// The report's first paragraph ends with these lines, and the chart has each of them.
pub fn expect_closing_lines(options: Str, lines: [Str]) {
  printed = run_command("counts log -o chart.svg {options}").stdout
  expect printed.cut_text("\n\n").0.ends_with(lines.map(line => "\n  {line}").join(""))
  picture =
    (read_file("chart.svg") else panic("no chart")).replace("&#39;", "'").replace("&quot;", `"`)
  for line in lines { expect picture.contains(">{line}</text>") }
}

// Each of a chart's panels, as where it's placed and what it holds.
pub fn panels_of(picture: Str) -> List<(Text, Text)> {
  picture.split_text("<g transform='translate(").list()[1..].map(group => {
    (place, rest) = group.cut_text(")'>")
    ("{place}", "{(rest else panic("it has no end")).cut_text("</g>").0}")
  })
}

test "the whole report" with scenarios {
  expected = """
    2.10 is on pace for its rollout.
      On 2026-01-15, 20.0% of devices were on it or newer, after 0.50 days of exposure.
      Earlier releases had 20.0% to 20.0% at that exposure.
      Its rollout has been paused at 50% since 2026-01-16.

    Release  Verdict  Rollout        As of       Exposure  On it or newer  Band
    2.10     on pace  paused at 50%  2026-01-15      0.50           20.0%  20.0% to 20.0%
    2.9      no band  at 100%        2026-01-08      1.00           40.0%
    2.8      no band  at 100%        2026-01-01      1.00           40.0%

    Suggested minimum: 2.8. It strands 50 devices (0.50%), and 1% is allowed.

    Minimum  Strands   Share  Safe
    2.10       8,000  80.00%  not yet
    2.9          200   2.00%  not yet
    2.8           50   0.50%  since 2026-01-15      suggested
    2.7            0   0.00%  on every counted day

    """
  with_files(paused_counts, paused_log, () => {
    expect run_command("counts log") == CommandResult { stdout: expected }
  })
}

test "a release at 0%, or one that opens after the last count, hasn't started" with scenarios {
  counts = """
    date,version,devices
    2027-01-06,2.10,9899
    2027-01-06,2.9,100
    2027-01-06,2.8,1
    """
  log = """
    date,version,rollout
    2027-01-05,2.11,0
    2027-01-07,2.11,20
    """
  expected = """
    No rollout in the log had started by 2027-01-06.

    Suggested minimum: 2.9. It strands 1 device (0.01%), and 1% is allowed.

    Minimum  Strands  Share  Safe
    2.10         101  1.01%  not yet
    2.9            1  0.01%  on every counted day  suggested
    2.8            0  0.00%  on every counted day

    """
  with_files(counts, log, () => {
    expect run_command("counts log") == CommandResult { stdout: expected }
  })
}

test "a log with no release to judge still gives a minimum" with scenarios {
  (rows, opening) = each(
    ("", "No rollout in the log had started by 2026-01-19.\n\nSuggested minimum: 2.8."),
    ("2026-01-19,3,5\n2026-01-19,3,pause\n", "3 has no counts to judge it by."),
  )
  with_files(paused_counts, "date,version,rollout\n{rows}", () => {
    expect run_command("counts log").stdout.starts_with(opening)
  })
}

test "two ignored columns can have one name" with scenarios {
  log = """
    date,version,rollout,note,Note
    2027-01-01,1.1,100,a,b
    2027-01-03,1.2,100,a,b
    2027-01-05,1.3,100,a,b
    2027-01-05,1.3,20,a,b
    """
  with_files(usual_counts, log, () => {
    expect run_command("counts log") == CommandResult { stdout: on_pace_report }
    write_file("counts", usual_counts.replace("\n", ",note,note\n"))
    expect run_command("counts log") == CommandResult { stdout: on_pace_report }
  })
}

test "a count on the calendar's last day is accepted" with scenarios {
  counts = "date,version,devices\n9999-12-31,1,5\n"
  with_files(counts, "date,version,rollout\n9999-12-31,1,100\n", () => {
    expect run_command("counts log").stdout.contains("On 9999-12-31, 100.0% of devices")
  })
}

test "each option has its effect" with scenarios {
  (options, line) = each(
    ("--allow 2%", "Suggested minimum: 2.9. It strands 200 devices (2.00%), and 2% is allowed."),
    ("--allow 1.9999", "Suggested minimum: 2.8. It strands 50 devices (0.5000%)"),
    ("--as-of 2026-01-14", "Suggested minimum: 2.7."),
    ("--as-of 2026-01-15", "Its rollout has been at 50% since 2026-01-15."),
    ("--release 2.9.0", "2.9 has too few earlier releases to compare with."),
    ("--window 8", "2.9      no band  at 100%        2026-01-15      8.00           95.0%"),
  )
  with_files(paused_counts, paused_log, () => {
    expect run_command("counts log {options}").stdout.contains(line)
  })
}

test "options that can't be used are refused" with scenarios {
  (options, message) = each(
    ("--allow 101", "percentage from 0 to 100"),
    ("--history 1", "must be at least 2"),
    ("--window 0", "must be from 1 to 3650"),
    ("--release x", "must be a version"),
    ("--release 2.11", "no rollout of 2.11 had started by the last count"),
    ("--as-of 2025-12-31", "counts: no devices are counted up to 2025-12-31"),
  )
  with_files(paused_counts, paused_log, () => {
    ran = run_command("counts log {options}")
    expect ran.exit_code == 2 and ran.stdout == "" and ran.stderr.contains(message)
  })
}

test "files that can't be used are refused" with scenarios {
  with_files(paused_counts, paused_log, () => {
    expect run_command("missing log") == refusal("missing: no such file or folder")
    expect run_command("counts counts")
      == refusal("counts:1: expected the columns date, version and rollout")
    write_file("counts", "date,version,devices\n2026-01-01,x,1\n")
    expect run_command("counts log") == refusal(`counts:2: "x" isn't a version such as 2.10.1`)
    write_file("counts", concat(["date,version,devices,note\n2026-01-01,2.9,1,caf", [0xe9], "\n"]))
    expect run_command("counts log") == refusal("counts:2: this line isn't UTF-8 text")
    write_file("counts", "date,version,devices\n2026-01-01,2.9,0\n")
    expect run_command("counts log") == refusal("counts: no devices are counted")
  })
}

test "a version that's counted twice is refused, however it's spelled" with scenarios {
  counts = """
    date,version,devices
    2027-01-06,2.9,100
    2027-01-06,2.10,9800
    2027-01-06,2.9.0,100
    """
  log = """
    date,version,rollout
    2027-01-05,2.10,100
    """
  with_files(counts, log, () => {
    expect run_command("counts log") == refusal("counts:4: 2.9.0 is counted twice on 2027-01-06")
  })
}

test "the chart is saved beside the report, or printed in its place" with scenarios {
  with_files(paused_counts, paused_log, () => {
    expect run_command("counts log -o chart.svg") == run_command("counts log")
    chart = read_file("chart.svg") else panic("no chart")
    expect chart.starts_with("<svg ") and chart.contains("Versions before 2.8 can be retired")
    expect run_command("counts log -o -") == CommandResult { stdout: chart }
  })
}

test "the chart never replaces an input, and a failure to save it is reported" with scenarios {
  with_files(paused_counts, paused_log, () => {
    expect run_command("counts log -o {each("counts", "./log")}")
      == refusal("--out is one of the inputs")
    expect read_file("counts") == paused_counts and read_file("log") == paused_log
    expect run_command("counts log -o missing/chart.svg").exit_code == 3
  })
}
