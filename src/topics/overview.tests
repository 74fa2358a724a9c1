// The overview of several platforms, with the minimum for all, in the report and the chart.
import server/scenarios { CommandResult, run_command }
import ../main { panels_of, with_files }
import ../share
import ./exports { App, CountLine, export_counts, usable }
import ./samples { empty_platform_log, mixed_case_counts, mixed_case_log }

test "two platforms get an overview, and then a report each" with scenarios {
  expected = """
    Android: 1.3 is spreading slowly.
    iOS: 1.3 is on pace for its rollout.
    Minimum for all platforms: 1.1, set by Android. It strands 180 devices in all.

    == Android ==
    1.3 is spreading slowly.
      On 2027-01-05, 10.0% of devices were on it or newer, after 1.00 days of exposure.
      Earlier releases had 50.0% to 50.0% at that exposure.
      At their pace, its own rollout was sure to reach 50.0%.
      Its rollout has been at 100% since 2027-01-05.

    Release  Verdict  Rollout  As of       Exposure  On it or newer  Band
    1.3      slow     at 100%  2027-01-05      1.00           10.0%  50.0% to 50.0%
    1.2      no band  at 100%  2027-01-05      3.00           95.0%
    1.1      no band  at 100%  2027-01-05      5.00           99.2%

    Suggested minimum: 1.1. It strands 80 devices (0.80%), and 1% is allowed.

    Minimum  Strands   Share  Safe
    1.3        9,000  90.00%  not yet
    1.2          500   5.00%  not yet
    1.1           80   0.80%  since 2027-01-05      suggested
    1.0            0   0.00%  on every counted day

    == iOS ==
    1.3 is on pace for its rollout.
      On 2027-01-05, 12.0% of devices were on it or newer, after 0.20 days of exposure.
      Earlier releases had 12.0% to 12.0% at that exposure.
      Its rollout has been at 20% since 2027-01-05.

    Release  Verdict  Rollout  As of       Exposure  On it or newer  Band
    1.3      on pace  at 20%   2027-01-05      0.20           12.0%  12.0% to 12.0%
    1.2      no band  at 100%  2027-01-05      3.00           99.5%
    1.1      no band  at 100%  2027-01-05      5.00           99.9%

    Suggested minimum: 1.2. It strands 500 devices (0.50%), and 1% is allowed.

    Minimum  Strands   Share  Safe
    1.3       88,000  88.00%  not yet
    1.2          500   0.50%  since 2027-01-05      suggested
    1.1          100   0.10%  since 2027-01-04
    1.0            0   0.00%  on every counted day

    """
  with_files(mixed_case_counts, mixed_case_log, () => {
    expect run_command("counts log") == CommandResult { stdout: expected }
  })
}

test "the overview names each platform in a tie, and any whose last day is in doubt"
    with scenarios {
  counts = """
    date,platform,version,devices
    2027-01-03,TV,2.9,100
    2027-01-03,TV,2.10,100
    2027-01-04,iOS,2.8,10
    2027-01-04,iOS,2.9,500
    2027-01-04,iOS,2.10,9490
    2027-01-04,TV,2.9,40
    2027-01-04,TV,2.10,60
    2027-01-04,android,2.8,60
    2027-01-04,android,2.9.0,2940
    2027-01-04,android,2.10,2000
    2027-01-05,ios,2.8,1
    2027-01-05,ios,2.9,40
    2027-01-05,ios,2.10,9959
    2027-01-05,android,2.8,0
    2027-01-05,android,2.9.0,2000
    2027-01-05,android,2.10,3000
    """
  log = """
    date,version,rollout
    2027-01-03,2.10,100
    """
  expected = """
    android: 2.10 has too few earlier releases to compare with.
    iOS: 2.10 has too few earlier releases to compare with.
    TV: 2.10 has too few earlier releases to compare with.
    Minimum for all platforms: 2.9.0, set by android, TV. It strands 1 device in all.
      TV has no counts after 2027-01-04.
      TV's last day may be incomplete.

    == android ==
    2.10 has too few earlier releases to compare with.
      On 2027-01-05, 60.0% of devices were on it or newer, after 3.00 days of exposure.
      Its rollout has been at 100% since 2027-01-03.

    Release  Verdict  Rollout  As of       Exposure  On it or newer  Band
    2.10     no band  at 100%  2027-01-05      3.00           60.0%

    Suggested minimum: 2.9.0. It strands 0 devices (0.00%), and 1% is allowed.

    Minimum  Strands   Share  Safe
    2.10       2,000  40.00%  not yet
    2.9.0          0   0.00%  since 2027-01-05      suggested
    2.8            0   0.00%  on every counted day

    == iOS ==
    2.10 has too few earlier releases to compare with.
      On 2027-01-05, 99.6% of devices were on it or newer, after 3.00 days of exposure.
      Its rollout has been at 100% since 2027-01-03.

    Release  Verdict  Rollout  As of       Exposure  On it or newer  Band
    2.10     no band  at 100%  2027-01-05      3.00           99.6%

    Suggested minimum: 2.10. It strands 41 devices (0.41%), and 1% is allowed.

    Minimum  Strands  Share  Safe
    2.10          41  0.41%  since 2027-01-05      suggested
    2.9            1  0.01%  on every counted day
    2.8            0  0.00%  on every counted day

    == TV ==
    2.10 has too few earlier releases to compare with.
      On 2027-01-04, 60.0% of devices were on it or newer, after 2.00 days of exposure.
      Its rollout has been at 100% since 2027-01-03.

    Release  Verdict  Rollout  As of       Exposure  On it or newer  Band
    2.10     no band  at 100%  2027-01-04      2.00           60.0%

    Suggested minimum: 2.9. It strands 0 devices (0.00%), and 1% is allowed.
      Far fewer devices were counted on 2027-01-04 than before. If it's incomplete, use --as-of.

    Minimum  Strands   Share  Safe
    2.10          40  40.00%  not yet
    2.9            0   0.00%  on every counted day  suggested

    """
  with_files(counts, log, () => {
    expect run_command("counts log") == CommandResult { stdout: expected }
  })
}

test "a tiny platform sets the minimum for all, even one that the other never had" with scenarios {
  counts = """
    date,platform,version,devices
    2027-01-05,iOS,1.0,3
    2027-01-05,iOS,2.0,999999
    2027-01-05,Watch,1.5,1
    2027-01-05,Watch,2.0,9
    """
  with_files(counts, empty_platform_log, () => {
    expect run_command("counts log").stdout.lines()[2]
      == "Minimum for all platforms: 1.5, set by Watch. It strands 3 devices in all."
  })
}

test "the printed minimum for all is safe on each platform's last day, and its devices add up" (
  counted: List<CountLine>,
  allowed: share.Share,
) with scenarios {
  counts = usable(counted)
  with_files(export_counts(counts, none), empty_platform_log, () => {
    printed = run_command("counts log --allow {share.exact(allowed)}").stdout
    advice = printed.lines()[3]
    minimum = advice.strip_prefix("Minimum for all platforms: 1.")?.cut(',').0.to_int()
      else panic("no minimum")
    var in_all = 0
    for app in App.all {
      own = counts.filter(line => line.app == app and line.devices > 0)
      last = own.filter(line => own.all(other => other.day <= line.day))
      stranded = last.sum(line => if line.minor < minimum { line.count() } else { 0 })
      expect stranded * share.whole <= allowed * last.sum(line => line.count())
      in_all += stranded
    }

    expect advice.ends_with("It strands {in_all.with_noun("device")} in all.")
  })
}

test "the chart has the overview, and then each platform's own panels under its name"
    with scenarios {
  with_files(mixed_case_counts, mixed_case_log, () => {
    picture = run_command("counts log -o -").stdout
    panels = panels_of(picture)
    expect panels.map(panel => panel.0)
      == ["32 32", "32 144", "32 212", "824 212", "32 888", "32 956", "824 956"]
    expect picture.contains(` width="1446" height="1632" `)
    for line in run_command("counts log").stdout.lines()[..3] {
      expect panels[0].1.contains(">{line}</text>")
    }

    for (at, name) in [(1, "Android"), (4, "iOS")] {
      alone = panels_of(run_command("counts log -o - --platform {name}").stdout)
      expect panels[at].1.contains(">{name}</text>")
      expect panels[at + 1..at + 3].map(panel => panel.1) == alone.map(panel => panel.1)
    }
  })
}

test "five long names are escaped, and an overview that wraps moves the rest down" with scenarios {
  names = ["<", "A", "B", "C", "D"].map(first => first + "W".repeat(23))
  lines = names.map(name => "2027-01-05,{name},1.0,10\n") + ["2027-01-06,{names[4]},1.0,1\n"]
  with_files("date,platform,version,devices\n{lines.join("")}", empty_platform_log, () => {
    picture = run_command("counts log -o -").stdout
    panels = panels_of(picture)
    expect picture.contains("<title>App version adoption on 2027-01-06<")
    expect picture.contains(">&lt;WW") and not picture.contains("<WW")

    // The heading, five headlines, two lines for the minimum and five cautions.
    expect panels[0].1.count("<text") == 1 + 5 + 2 + 5
    expect panels[0].1.contains("y='238' class='lead ink unsafe'>{names[4]}&#39;s last day")
    expect panels[1].0 == "32 306" and panels.size == 1 + 5 * 3
  })
}
