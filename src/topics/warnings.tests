// The warnings about a typo in the log, a beta, and a release that the counts never list.
import server/scenarios { CommandResult, run_command, write_file }
import ../fixtures { Word, day }
import ../main { expect_closing_lines, with_files }
import ./exports { App, CountLine, Day, Minor, averaged_lines, export_counts, export_log, usable }
import ./samples { five_days, slow_start_counts, two_releases, usual_counts }

test "a mistyped version that's above all the counts is pointed out" with scenarios {
  expected = """
    1.30 has no counts to judge it by.
      Its rollout has been at 20% since 2027-01-05.
      The counts have nothing as new as 1.30. Check line 4 of the log.

    Release  Verdict    Rollout  As of       Exposure  On it or newer  Band
    1.30     no counts  at 20%
    1.2      no band    at 100%  2027-01-05      3.00           90.0%
    1.1      no band    at 100%  2027-01-05      5.00           99.5%

    """
  with_files(usual_counts, "{two_releases}2027-01-05,1.30,20\n", () => {
    expect run_command("counts log").stdout.starts_with(expected)
  })
}

test "the warning names the highest uncounted release and its first line in the file"
    with scenarios {
  typos = "2027-01-05,1.40,0\n2027-01-05,1.30,20\n2027-01-04,1.40,1\n2027-01-06,1.50,20\n"
  with_files(usual_counts, "{two_releases}\n{typos}", () => {
    warning = "The counts have nothing as new as 1.40. Check line 5 of the log."
    expect_closing_lines(each("", "--release 1.1", "--release 1.30"), [warning])
    printed = run_command("counts log").stdout
    expect printed.count("Check line") == 1 and printed.count("  no counts  ") == 2
  })
}

test "a release's line can be on any counted day up to --as-of" with scenarios {
  (line, options, is_counted) = each(
    ("2027-01-01,1.30,0", "", true),
    ("2027-01-05,2,0", "", true),
    ("2027-01-06,1.30,1\n2027-01-06,1.2,99999", "", true),
    ("2027-01-06,1.30,1", "--as-of 2027-01-05", false),
    ("2027-01-06,1.30,0", "", false),  // A day with no devices isn't counted.
  )
  with_files("{usual_counts}{line}\n", "{two_releases}2027-01-05,1.30,20\n", () => {
    printed = run_command("counts log {options}").stdout
    expect printed.starts_with(if is_counted { "1.30 is spreading" } else { "1.30 has no counts" })
    expect printed.contains("Check line 4") == not is_counted
  })
}

test "a beta that keeps a release from being called slow is pointed out" with scenarios {
  expected = """
    1.3 is below the band, but a pause or a newer release may be why.
      On 2027-01-05, 5.0% of devices were on it or newer, after 0.20 days of exposure.
      Earlier releases had 10.0% to 10.0% at that exposure.
      At their pace, its own rollout was sure to reach 10.0%.
      Its rollout has been at 20% since 2027-01-05.
      It wasn't found slow before 2027-01-05, when it was paused or a newer one was on offer.
      3.0 was on offer when 1.3 started, so 1.3 can't be called slow.
      If 3.0 is a beta, leave it out of the log.

    Release  Verdict      Rollout  As of       Exposure  On it or newer  Band
    3.0      on pace      at 0.1%  2027-01-05      0.00           0.05%  0.05% to 0.05%
    1.3      interrupted  at 20%   2027-01-05      0.20            5.0%  10.0% to 10.0%
    1.2      no band      at 100%  2027-01-05      3.00           90.0%
    1.1      no band      at 100%  2027-01-05      5.00           99.5%

    """
  fifth_day = "2027-01-05,1.2,85000\n2027-01-05,1.3,4950\n2027-01-05,3.0,50\n"
  with_files(five_days + fifth_day, "{two_releases}2027-01-05,1.3,20\n2027-01-05,3.0,0.1\n", () => {
    expect run_command("counts log --release 1.3").stdout.starts_with(expected)
  })
}

test "a beta that leads the report is pointed out too, after a missing count" with scenarios {
  with_files(usual_counts, "{two_releases}2027-01-04,3.0,0.1\n2027-01-05,1.3,20\n", () => {
    expect run_command("counts log").stdout.starts_with("3.0 ")
    expect_closing_lines("", [
      "The counts have nothing as new as 3.0. Check line 4 of the log.",
      "3.0 was on offer when 1.3 started, so 1.3 can't be called slow.",
      "If 3.0 is a beta, leave it out of the log.",
    ])
  })
}

test "the last slow day comes before either warning" with scenarios {
  last_slow = "It was last found slow on 2027-01-05."
  log = "{two_releases}2027-01-05,1.3,20\n"
  with_files(slow_start_counts, "{log}2027-01-06,1.30,1\n", () => {
    expect_closing_lines("--release 1.3", [
      last_slow,
      "The counts have nothing as new as 1.30. Check line 5 of the log.",
    ])
    expect run_command("counts log -o - --release 1.3").stdout.contains(">1.3 was held back<")
    write_file("log", "{log}2027-01-06,1.2.1,1\n")
    expect_closing_lines("", [
      last_slow,
      "1.3 was on offer when 1.2.1 started, so 1.2.1 can't be called slow.",
      "If 1.3 is a beta, leave it out of the log.",
    ])
  })
}

test "build numbers that are only in the counts are pointed out" with scenarios {
  counts = """
    date,version,devices
    2027-01-01,1.0.0.380,5000
    2027-01-01,1.1.0.415,5000
    2027-01-02,1.1.0.415,5000
    2027-01-02,1.2.0.470,5000
    2027-01-03,1.1.0.415,3000
    2027-01-03,1.2.0.470,6000
    2027-01-03,1.3.0.512,1000
    """
  log = """
    date,version,rollout
    2027-01-01,1.1,100
    2027-01-02,1.2,100
    2027-01-03,1.3,100
    """
  expected = """
    1.3 is outside the band, for no clear reason.
      On 2027-01-03, 10.0% of devices were on it or newer, after 1.00 days of exposure.
      Earlier releases had 50.0% to 50.0% at that exposure.
      At their pace, its own rollout was sure to reach 0.00%.
      Its rollout has been at 100% since 2027-01-03.
      The counts never list 1.3, but list 1.3.0.512. Write versions alike in both files.

    Release  Verdict  Rollout  As of       Exposure  On it or newer  Band
    1.3      unclear  at 100%  2027-01-03      1.00           10.0%  50.0% to 50.0%
    1.2      no band  at 100%  2027-01-03      2.00           70.0%
    1.1      no band  at 100%  2027-01-03      3.00          100.0%

    Suggested minimum: 1.1.0.415. It strands 0 devices (0.00%), and 1% is allowed.

    Minimum    Strands   Share  Safe
    1.3.0.512    9,000  90.00%  not yet
    1.2.0.470    3,000  30.00%  not yet
    1.1.0.415        0   0.00%  since 2027-01-02  suggested

    """
  warning = "The counts never list 1.3, but list 1.3.0.512. Write versions alike in both files."
  with_files(counts, log, () => {
    expect run_command("counts log") == CommandResult { stdout: expected }
    expect_closing_lines("", [warning])

    // It comes after any other warning, and has the earliest day's spelling.
    write_file("counts", "{counts}\n2027-01-04,v1.3.0.512,10000\n")
    write_file("log", "{log}\n2027-01-03,3.0,1\n")
    expect_closing_lines("--release 1.3", ["If 3.0 is a beta, leave it out of the log.", warning])
  })
}

test "a release that the counts skip isn't pointed out, if the next that they list has started"
    with scenarios {
  (start, is_pointed_out) = each(("2027-01-05", false), ("2027-01-06", true))
  with_files(usual_counts, "{two_releases}2027-01-04,1.2.1,1\n{start},1.3,20\n", () => {
    expect run_command("counts log --release 1.2.1").stdout
        .contains("never list 1.2.1, but list 1.3. ")
      == is_pointed_out
  })
}

test "a leading release that the counts only have under another version is always pointed out" (
  counted: List<CountLine>,
  logged: List<(App?, Day, Minor, Bool)>,
  as_of: Day,
) with scenarios {
  counts = usable(counted)
  log = logged.map(((app, number, minor, is_open)) => {
    (app, Int(number), Int(minor), if is_open { Word.fifth } else { Word.nobody })
  })

  // One line for each version and day, so that none is refused or replaced.
  lines = Map.of(log, line => ((line.1, line.2), line)).values()
  with_files(export_counts(counts, none), export_log(lines, none), () => {
    printed = run_command("counts log --as-of {day(as_of)}").stdout
    sections = printed.split_text("\n== ").list()
    expect not sections[0].contains("never list")
    for at, app in App.all {
      own = averaged_lines(counts.filter(line => line.day <= as_of), app, as_of)
      started = lines
        .filter(
          line => (line.0 else app) == app
            and line.3 is :fifth
            and own.any(count => line.1 <= count.day)
        )
        .map(line => line.2)
      paragraph = sections[at + 1].cut_text("\n\n").0
      if started.max() is some(leader)
          and own.map(line => Int(line.minor)).filter(minor => minor >= leader).min()
            is some(lowest)
          and not started.has(lowest) {
        expect paragraph.ends_with(
          "\n  The counts never list 1.{leader}, but list 1.{lowest}. "
            + "Write versions alike in both files."
        )
      } else {
        expect not paragraph.contains("never list")
      }
    }
  })
}
