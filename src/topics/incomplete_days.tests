// Counted days that may have been cut short: the last one, and those that the Safe column skips.
import server/scenarios { CommandResult, read_file, run_command }
import ../main { with_files }
import ./samples { empty_platform_log, example_counts, example_log, paused_counts, paused_log }

test "a last day with far fewer devices is pointed out" with scenarios {
  with_files("{paused_counts}\n2026-01-20,2.10,300\n", paused_log, () => {
    expect run_command("counts log").stdout.contains("Far fewer devices were counted on 2026-01-20")
  })
}

test "a last day that lacks the lines for old versions is pointed out" with scenarios {
  with_files("{paused_counts}\n2026-01-20,2.10,2000\n2026-01-20,2.9,7800\n", paused_log, () => {
    ran = run_command("counts log -o chart.svg")
    expect ran.stdout.contains("Suggested minimum: 2.9. It strands 0 devices")
    expect ran.stdout.contains("2026-01-20 has no lines for versions that had 200 devices.")
    expect (read_file("chart.svg") else panic("no chart")).contains("use --as-of")
  })
}

test "the Safe column skips a day that looks incomplete, and the report names it" with scenarios {
  counts = """
    date,version,devices
    2027-01-01,1.0,400
    2027-01-01,1.1,400
    2027-01-01,1.2,9200
    2027-01-02,1.0,200
    2027-01-02,1.1,200
    2027-01-02,1.2,9600
    2027-01-03,1.0,100
    2027-01-03,1.1,100
    2027-01-03,1.2,9800
    2027-01-04,1.0,50
    2027-01-04,1.1,50
    2027-01-04,1.2,4900
    2027-01-04,1.3,5000
    2027-01-05,1.0,20
    2027-01-05,1.1,20
    2027-01-06,1.0,10
    2027-01-06,1.1,10
    2027-01-06,1.2,380
    2027-01-06,1.3,9600
    """
  expected = """
    1.3 has too few earlier releases to compare with.
      On 2027-01-06, 96.0% of devices were on it or newer, after 3.00 days of exposure.
      Its rollout has been at 100% since 2027-01-04.

    Release  Verdict  Rollout  As of       Exposure  On it or newer  Band
    1.3      no band  at 100%  2027-01-06      3.00           96.0%

    Suggested minimum: 1.2. It strands 20 devices (0.20%), and 1% is allowed.
      The Safe column skips days that look incomplete, such as 2027-01-05.

    Minimum  Strands  Share  Safe
    1.3          400  4.00%  expected about 2027-01-08
    1.2           20  0.20%  since 2027-01-04           suggested
    1.1           10  0.10%  since 2027-01-03
    1.0            0  0.00%  on every counted day

    """
  with_files(counts, "date,version,rollout\n2027-01-04,1.3,100\n", () => {
    expect run_command("counts log") == CommandResult { stdout: expected }
  })
}

test "one cut-short day in the example doesn't bring a distant minimum forward" with scenarios {
  lines = example_counts.lines().map(line => "{line}\n")
  kept = lines.filter(
    line => not [20, 21, 22, 23, 24].any(minor => line.starts_with("2026-12-30,2.{minor},"))
  )
  with_files(kept.join(""), example_log, () => {
    expect run_command("counts log").stdout
      .contains("\n2.23      42,921   8.21%  expected about 2027-02-19\n")
  })
}

test "a skipped day is named last, for its platform alone, and still counts in the average"
    with scenarios {
  counts = """
    date,platform,version,devices
    2027-01-01,Android,1.0,100
    2027-01-02,Android,1.0,10
    2027-01-03,Android,1.0,100
    2027-01-04,Android,1.0,70
    2027-01-02,iOS,1.0,1000
    2027-01-03,iOS,1.0,1000
    """
  notes = """
    Suggested minimum: 1.0. It strands 0 devices (0.00%), and 1% is allowed.
      Over 4 counted days from 2027-01-01, its average is 0.00%.
      Far fewer devices were counted on 2027-01-04 than before. If it's incomplete, use --as-of.
      The Safe column skips days that look incomplete, such as 2027-01-02.
    """
  with_files(counts, empty_platform_log, () => {
    expect run_command("counts log --average 7").stdout.contains("{notes}\n\n")
    printed = run_command("counts log --as-of 2027-01-03").stdout
    expect printed.count("incomplete") == 1 and printed.contains(" in all.\n\n== Android ==")
    expect not run_command("counts log --as-of 2027-01-02").stdout.contains("skips")
  })
}
