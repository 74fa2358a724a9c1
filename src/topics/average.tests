// Choosing the minimum with --average.
import server/scenarios { CommandResult, read_file, run_command, write_file }
import ../fixtures { day }
import ../main { panels_of, with_files }
import ./exports { App, CountLine, Day, averaged_lines, export_counts, usable }
import ./samples { empty_platform_log, example_counts, example_log }

// Old devices turn up more on the 2nd and the 3rd, which are a weekend.
const week_counts = """
  date,version,devices
  2027-01-01,2.8,60
  2027-01-01,2.9,90
  2027-01-01,2.10,9850
  2027-01-02,2.8,90
  2027-01-02,2.9,110
  2027-01-02,2.10,9800
  2027-01-03,2.8,85
  2027-01-03,2.9,105
  2027-01-03,2.10,9810
  2027-01-04,2.8,50
  2027-01-04,2.9,60
  2027-01-04,2.10,9890
  2027-01-05,2.8,45
  2027-01-05,2.9,55
  2027-01-05,2.10,9900
  2027-01-06,2.8,40
  2027-01-06,2.9,50
  2027-01-06,2.10,9910
  2027-01-07,2.8,35
  2027-01-07,2.9,45
  2027-01-07,2.10,9920
  """

const week_log = "date,version,rollout\n2027-01-01,2.10,100\n"

type Percentage = Int where 0 <= it <= 100

fn older_than_in(lines: [CountLine], minor: Int) -> Int {
  lines.sum(line => if line.minor < minor { line.count() } else { 0 })
}

fn is_within(lines: [CountLine], minor: Int, allowed: Percentage) -> Bool {
  older_than_in(lines, minor) * 100 <= allowed * lines.sum(line => line.count())
}

fn suggestions_in(printed: Str) -> List<Text> {
  printed.lines().filter(line => line.starts_with("Suggested minimum")).map(line => "{line}")
}

test "a week's average lowers the minimum that its last day would give" with scenarios {
  expected = """
    2.10 has too few earlier releases to compare with.
      On 2027-01-07, 99.2% of devices were on it or newer, after 7.00 days of exposure.
      Its rollout has been at 100% since 2027-01-01.

    Release  Verdict  Rollout  As of       Exposure  On it or newer  Band
    2.10     no band  at 100%  2027-01-07      7.00           99.2%

    Suggested minimum: 2.9. It strands 35 devices (0.35%), and 1% is allowed.
      Over 7 counted days from 2027-01-01, its average is 0.58%.

    Minimum  Strands  Share  Safe
    2.10          80  0.80%  since 2027-01-05
    2.9           35  0.35%  on every counted day  suggested
    2.8            0  0.00%  on every counted day

    """
  with_files(week_counts, week_log, () => {
    expect run_command("counts log --average 7") == CommandResult { stdout: expected }
  })
}

test "the average of one day is that day's share" with scenarios {
  expected = """
    2.10 has too few earlier releases to compare with.
      On 2027-01-07, 99.2% of devices were on it or newer, after 7.00 days of exposure.
      Its rollout has been at 100% since 2027-01-01.

    Release  Verdict  Rollout  As of       Exposure  On it or newer  Band
    2.10     no band  at 100%  2027-01-07      7.00           99.2%

    Suggested minimum: 2.10. It strands 80 devices (0.80%), and 1% is allowed.
      Over 1 counted day from 2027-01-07, its average is 0.80%.

    Minimum  Strands  Share  Safe
    2.10          80  0.80%  since 2027-01-05      suggested
    2.9           35  0.35%  on every counted day
    2.8            0  0.00%  on every counted day

    """
  with_files(week_counts, week_log, () => {
    expect run_command("counts log --average 1") == CommandResult { stdout: expected }
  })
}

test "a large day weighs more in the average, which comes before a warning" with scenarios {
  counts = """
    date,version,devices
    2027-01-05,2.8,20
    2027-01-05,2.9,20
    2027-01-05,2.10,960
    2027-01-06,2.8,20
    2027-01-06,2.9,30
    2027-01-06,2.10,7950
    2027-01-07,2.8,4
    2027-01-07,2.9,6
    2027-01-07,2.10,990
    """
  expected = """
    2.10 has too few earlier releases to compare with.
      On 2027-01-07, 99.0% of devices were on it or newer, after 7.00 days of exposure.
      Its rollout has been at 100% since 2027-01-01.

    Release  Verdict  Rollout  As of       Exposure  On it or newer  Band
    2.10     no band  at 100%  2027-01-07      7.00           99.0%

    Suggested minimum: 2.10. It strands 10 devices (1.00%), and 1% is allowed.
      Over 3 counted days from 2027-01-05, its average is 1.00%.
      Far fewer devices were counted on 2027-01-07 than before. If it's incomplete, use --as-of.

    Minimum  Strands  Share  Safe
    2.10          10  1.00%  since 2027-01-06      suggested
    2.9            4  0.40%  since 2027-01-06
    2.8            0  0.00%  on every counted day

    """
  with_files(counts, week_log, () => {
    expect run_command("counts log --average 90") == CommandResult { stdout: expected }
  })
}

test "the average ends at --as-of, and skips days that have no devices" with scenarios {
  counts = """
    date,version,devices
    2027-01-01,2.8,900
    2027-01-01,2.9,100
    2027-01-01,2.10,9000
    2027-01-03,2.8,100
    2027-01-03,2.9,400
    2027-01-03,2.10,9500
    2027-01-04,2.8,0
    2027-01-04,2.9,0
    2027-01-04,2.10,0
    2027-01-05,2.8,50
    2027-01-05,2.9,100
    2027-01-05,2.10,9850
    2027-01-06,2.8,1
    2027-01-06,2.9,1
    2027-01-06,2.10,9998
    """
  expected = """
    2.10 has too few earlier releases to compare with.
      On 2027-01-05, 98.5% of devices were on it or newer, after 5.00 days of exposure.
      Its rollout has been at 100% since 2027-01-01.

    Release  Verdict  Rollout  As of       Exposure  On it or newer  Band
    2.10     no band  at 100%  2027-01-05      5.00           98.5%

    Suggested minimum: 2.9. It strands 50 devices (0.50%), and 2% is allowed.
      Over 2 counted days from 2027-01-03, its average is 0.75%.

    Minimum  Strands  Share  Safe
    2.10         150  1.50%  since 2027-01-05
    2.9           50  0.50%  since 2027-01-03      suggested
    2.8            0  0.00%  on every counted day

    """
  with_files(counts, week_log, () => {
    expect run_command("counts log --average 4 --as-of 2027-01-05 --allow 2")
      == CommandResult { stdout: expected }
  })
}

test "with no average allowed, the table's oldest is suggested, and the warning follows it"
    with scenarios {
  counts = """
    date,version,devices
    2027-01-06,2.8,500
    2027-01-06,2.9,500
    2027-01-06,2.10,9000
    2027-01-07,2.9,50
    2027-01-07,2.10,9950
    """
  expected = """
    2.10 has too few earlier releases to compare with.
      On 2027-01-07, 99.5% of devices were on it or newer, after 7.00 days of exposure.
      Its rollout has been at 100% since 2027-01-01.

    Release  Verdict  Rollout  As of       Exposure  On it or newer  Band
    2.10     no band  at 100%  2027-01-07      7.00           99.5%

    Suggested minimum: 2.9. It strands 0 devices (0.00%), and 1% is allowed.
      Over 2 counted days from 2027-01-06, its average is 2.50%.
      2027-01-07 has no lines for versions that had 500 devices. If it's incomplete, use --as-of.

    Minimum  Strands  Share  Safe
    2.10          50  0.50%  since 2027-01-07
    2.9            0  0.00%  since 2027-01-07  suggested

    """
  with_files(counts, week_log, () => {
    expect run_command("counts log --average 2") == CommandResult { stdout: expected }
  })
}

test "each platform averages its own days" with scenarios {
  counts = """
    date,platform,version,devices
    2027-01-03,Android,2.8,400
    2027-01-03,Android,2.9,100
    2027-01-03,Android,2.10,500
    2027-01-04,Android,2.8,8
    2027-01-04,Android,2.9,22
    2027-01-04,Android,2.10,970
    2027-01-05,Android,2.8,4
    2027-01-05,Android,2.9,4
    2027-01-05,Android,2.10,992
    2027-01-05,iOS,2.8,500
    2027-01-05,iOS,2.9,500
    2027-01-05,iOS,2.10,9000
    2027-01-06,iOS,2.8,30
    2027-01-06,iOS,2.9,60
    2027-01-06,iOS,2.10,9910
    2027-01-07,iOS,2.8,20
    2027-01-07,iOS,2.9,50
    2027-01-07,iOS,2.10,9930
    """
  expected = """
    Android: 2.10 has too few earlier releases to compare with.
    iOS: 2.10 has too few earlier releases to compare with.
    Minimum for all platforms: 2.9, set by Android. It strands 24 devices in all.
      Android has no counts after 2027-01-05.

    == Android ==
    2.10 has too few earlier releases to compare with.
      On 2027-01-05, 99.2% of devices were on it or newer, after 5.00 days of exposure.
      Its rollout has been at 100% since 2027-01-01.

    Release  Verdict  Rollout  As of       Exposure  On it or newer  Band
    2.10     no band  at 100%  2027-01-05      5.00           99.2%

    Suggested minimum: 2.9. It strands 4 devices (0.40%), and 1% is allowed.
      Over 2 counted days from 2027-01-04, its average is 0.60%.

    Minimum  Strands  Share  Safe
    2.10           8  0.80%  since 2027-01-05
    2.9            4  0.40%  since 2027-01-04      suggested
    2.8            0  0.00%  on every counted day

    == iOS ==
    2.10 has too few earlier releases to compare with.
      On 2027-01-07, 99.3% of devices were on it or newer, after 7.00 days of exposure.
      Its rollout has been at 100% since 2027-01-01.

    Release  Verdict  Rollout  As of       Exposure  On it or newer  Band
    2.10     no band  at 100%  2027-01-07      7.00           99.3%

    Suggested minimum: 2.10. It strands 70 devices (0.70%), and 1% is allowed.
      Over 2 counted days from 2027-01-06, its average is 0.80%.

    Minimum  Strands  Share  Safe
    2.10          70  0.70%  since 2027-01-06      suggested
    2.9           20  0.20%  since 2027-01-06
    2.8            0  0.00%  on every counted day

    """
  with_files(counts, week_log, () => {
    expect run_command("counts log --average 2") == CommandResult { stdout: expected }
  })
}

test "--average takes only a whole number from 1 to 90" with scenarios {
  days = each("0", "91", "-7", "7.5", "7d", "week", "99999999999999999999", "")
  with_files(week_counts, week_log, () => {
    ran = run_command("counts log --average {days}".trim())
    expect ran.exit_code == 2 and ran.stdout == "" and ran.stderr.lines()[0].contains("--average")
  })
}

test "--average changes nothing that's said or drawn of the releases" with scenarios {
  span = each(1, 7, 90)
  with_files(example_counts, example_log, () => {
    found = ["counts log", "counts log --average {span}"].map(command => {
      printed = run_command("{command} -o chart").stdout
      picture = read_file("chart") else panic("no chart")
      ("{printed.cut_text("Suggested minimum").0}", panels_of(picture)[0])
    })

    expect found[0] == found[1]
  })
}

test "each platform's minimum and average are those of a plain model" (
  counted: [CountLine; 30],
  span: Day,
  as_of: Day,
  allowed: Percentage,
) with scenarios {
  counts = usable(counted)
  with_files(export_counts(counts, none), empty_platform_log, () => {
    options = "--average {span} --as-of {day(as_of)} --allow {allowed}"
    sections = run_command("counts log {options}").stdout.split_text("\n== ").map(part => "{part}")
    var lowest = Int.max_value()
    for at, app in App.all {
      recent = averaged_lines(counts.filter(line => line.day <= as_of), app, span)
      days = Set.of(recent.map(line => line.day)).keys().sorted()
      last = recent.filter(line => line.day == days.last())
      listed = last.map(line => Int(line.minor)).sorted()
      minimum = listed.last_where(
        minor => is_within(recent, minor, allowed) and is_within(last, minor, allowed)
      ) else listed[0]
      lowest = min(lowest, minimum)

      hundredths =
        (older_than_in(recent, minimum) * 10_000).ceil_div(recent.sum(line => line.count()))
      expect sections[at + 1].contains("\nSuggested minimum: 1.{minimum}. ")
      expect sections[at + 1].contains(
        "is allowed.\n  Over {days.size} counted {if days.size == 1 { "day" } else { "days" }} "
          + "from {day(days[0])}, its average is {hundredths / 100}.{(hundredths % 100).zero_pad(2)}%.\n"
      )
    }

    expect sections[0].contains("\nMinimum for all platforms: 1.{lowest}, ")
  })
}

test "counts from outside the average's days never change a suggested minimum" (
  counted: [CountLine; 30],
  span: Day,
  allowed: Percentage,
) with scenarios {
  counts = usable(counted)
  command = "counts log --average {span} --allow {allowed}"
  with_files(export_counts(counts, none), empty_platform_log, () => {
    suggested = suggestions_in(run_command(command).stdout)
    inside = App.all.flat_map(app => averaged_lines(counts, app, span))
    write_file("counts", export_counts(inside, none))
    expect suggested.size == 3 and suggestions_in(run_command(command).stdout) == suggested
  })
}
