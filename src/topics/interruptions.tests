// What a pause or a newer release does to a verdict, and to the lines below it.
import server/scenarios { CommandResult, run_command }
import ../main { expect_closing_lines, with_files }
import ./samples {
  paused_counts, paused_log, slow_start_counts, steady_counts, steady_log, two_releases,
}

test "the report says when a release that fell behind was interrupted" with scenarios {
  counts = paused_counts.replace("2.10,2000", "2.10,1400")
  with_files(counts, "{paused_log}\n2026-01-15,2.11,10\n", () => {
    lines = run_command("counts log --release 2.10").stdout.lines().map(line => "{line}")
    expect lines[0] == "2.10 is below the band, but a pause or a newer release may be why."
    expect lines[5]
      == "  It wasn't found slow before 2026-01-15, when it was paused or a newer one was on offer."
  })
}

test "a held release that was slow before says when, unless it was interrupted" with scenarios {
  (pause, headline, last_slow) = each(
    ("", "1.3 was held back.", "  It was last found slow on 2027-01-05.\n"),
    (
      "2027-01-05,1.3,pause\n2027-01-05,1.3,resume\n",
      "1.3 was held back, with no sign that it's slow.",
      "",
    ),
  )
  expected = """
    {headline}
      On 2027-01-06, 15.0% of devices were on it or newer, after 0.40 days of exposure.
      Earlier releases had 20.0% to 20.0% at that exposure.
      At their pace, its own rollout was sure to reach 16.0%.
      Its rollout has been at 20% since 2027-01-05.
    {last_slow}
    Release  Verdict    Rollout  As of       Exposure  On it or newer  Band
    1.3      held back  at 20%   2027-01-06      0.40           15.0%  20.0% to 20.0%
    1.2      no band    at 100%  2027-01-06      4.00           90.0%
    1.1      no band    at 100%  2027-01-06      6.00           99.5%

    """
  with_files(slow_start_counts, "{two_releases}2027-01-05,1.3,20\n{pause}", () => {
    expect run_command("counts log").stdout.starts_with(expected)
  })
}

test "a pause doesn't excuse a release that was slow, and only held back since" with scenarios {
  counts = """
    date,version,devices
    2027-01-01,1.0,5000
    2027-01-01,1.1,5000
    2027-01-02,1.0,2500
    2027-01-02,1.1,7500
    2027-01-03,1.1,5000
    2027-01-03,1.2,5000
    2027-01-04,1.1,2500
    2027-01-04,1.2,7500
    2027-01-05,1.2,9500
    2027-01-05,1.3,500
    2027-01-09,1.2,8500
    2027-01-09,1.3,1500
    2027-01-11,1.2,6400
    2027-01-11,1.3,3600
    """
  log = """
    date,version,rollout
    2027-01-01,1.1,100
    2027-01-03,1.2,100
    2027-01-05,1.3,20
    2027-01-10,1.3,pause
    2027-01-11,1.3,100
    """
  expected = """
    1.3 is spreading slowly.
      On 2027-01-11, 36.0% of devices were on it or newer, after 2.00 days of exposure.
      Earlier releases had 75.0% to 75.0% at that exposure.
      At their pace, its own rollout was sure to reach 50.0%.
      Its rollout has been at 100% since 2027-01-11.

    Release  Verdict  Rollout  As of       Exposure  On it or newer  Band
    1.3      slow     at 100%  2027-01-11      2.00           36.0%  75.0% to 75.0%
    1.2      no band  at 100%  2027-01-09      7.00          100.0%
    1.1      no band  at 100%  2027-01-05      5.00          100.0%

    Suggested minimum: 1.2. It strands 0 devices (0.00%), and 1% is allowed.

    Minimum  Strands   Share  Safe
    1.3        6,400  64.00%  not yet
    1.2            0   0.00%  since 2027-01-05  suggested

    """
  with_files(counts, log, () => {
    expect run_command("counts log") == CommandResult { stdout: expected }
  })
}

test "a pause may excuse a release that was slow, if it had caught up" with scenarios {
  counts = """
    date,version,devices
    2027-01-01,1.0,5000
    2027-01-01,1.1,5000
    2027-01-02,1.0,2500
    2027-01-02,1.1,7500
    2027-01-03,1.0,1000
    2027-01-03,1.1,9000
    2027-01-04,1.1,5000
    2027-01-04,1.2,5000
    2027-01-05,1.1,2500
    2027-01-05,1.2,7500
    2027-01-06,1.1,1000
    2027-01-06,1.2,9000
    2027-01-07,1.2,7000
    2027-01-07,1.3,3000
    2027-01-08,1.2,2800
    2027-01-08,1.3,7200
    2027-01-10,1.2,2700
    2027-01-10,1.3,7300
    """
  log = """
    date,version,rollout
    2027-01-01,1.1,100
    2027-01-04,1.2,100
    2027-01-07,1.3,100
    2027-01-09,1.3,pause
    2027-01-10,1.3,resume
    """
  expected = """
    1.3 is below the band, but a pause or a newer release may be why.
      On 2027-01-10, 73.0% of devices were on it or newer, after 3.00 days of exposure.
      Earlier releases had 90.0% to 90.0% at that exposure.
      At their pace, its own rollout was sure to reach 90.0%.
      Its rollout has been at 100% since 2027-01-10.
      It had caught up before 2027-01-09, when it was paused or a newer one was on offer.

    Release  Verdict      Rollout  As of       Exposure  On it or newer  Band
    1.3      interrupted  at 100%  2027-01-10      3.00           73.0%  90.0% to 90.0%
    1.2      no band      at 100%  2027-01-10      7.00          100.0%
    1.1      no band      at 100%  2027-01-07      7.00          100.0%

    Suggested minimum: 1.2. It strands 0 devices (0.00%), and 1% is allowed.

    Minimum  Strands   Share  Safe
    1.3        2,700  27.00%  not yet
    1.2            0   0.00%  since 2027-01-07  suggested

    """
  with_files(counts, log, () => {
    expect run_command("counts log") == CommandResult { stdout: expected }
    expect_closing_lines("", [
      "It had caught up before 2027-01-09, when it was paused or a newer one was on offer.",
    ])
  })
}

test "a paused release that's overtaken keeps the verdict of its last unpaused day" with scenarios {
  counts = steady_counts + """
    2027-01-05,2.9,8000
    2027-01-05,2.10,1000
    2027-01-06,2.7,50
    2027-01-06,2.8,250
    2027-01-06,2.9,8700
    2027-01-06,2.10,1000
    2027-01-07,2.7,20
    2027-01-07,2.8,70
    2027-01-07,2.9,4410
    2027-01-07,2.10,500
    2027-01-07,2.10.1,5000
    """
  log = steady_log + """
    2027-01-05,2.10,20
    2027-01-06,2.10,pause
    2027-01-07,2.10.1,100
    """
  expected = """
    2.10 is on pace for its rollout.
      On 2027-01-05, 10.0% of devices were on it or newer, after 0.20 days of exposure.
      Earlier releases had 10.0% to 10.0% at that exposure.
      Its rollout has been paused at 20% since 2027-01-06.
      A newer release has overtaken it.

    Release  Verdict  Rollout                   As of       Exposure  On it or newer  Band
    2.10.1   on pace  at 100%                   2027-01-07      1.00           50.0%  50.0% to 50.0%
    2.10     on pace  paused at 20%, overtaken  2027-01-05      0.20           10.0%  10.0% to 10.0%
    2.9      no band  at 100%                   2027-01-07      5.00           99.1%
    2.8      no band  at 100%                   2027-01-07      7.00           99.8%

    Suggested minimum: 2.9. It strands 90 devices (0.90%), and 1% is allowed.

    Minimum  Strands   Share  Safe
    2.10.1     5,000  50.00%  expected about 2027-01-11
    2.10       4,500  45.00%  expected about 2027-01-11
    2.9           90   0.90%  since 2027-01-07           suggested
    2.8           20   0.20%  since 2027-01-05
    2.7            0   0.00%  on every counted day

    """
  with_files(counts, log, () => {
    expect run_command("counts log --release v2.10.0") == CommandResult { stdout: expected }
  })
}

test "a percentage that's undone on its own day doesn't restart the rollout's date" with scenarios {
  counts = steady_counts + """
    2027-01-05,2.9,8000
    2027-01-05,2.10,1000
    2027-01-06,2.7,50
    2027-01-06,2.8,250
    2027-01-06,2.9,8200
    2027-01-06,2.10,1500
    """
  log = steady_log + """
    2027-01-05,2.10,20
    2027-01-06,2.10,50
    2027-01-06,2.10,20
    """
  expected = """
    2.10 was held back, with no sign that it's slow.
      On 2027-01-06, 15.0% of devices were on it or newer, after 0.40 days of exposure.
      Earlier releases had 20.0% to 20.0% at that exposure.
      At their pace, its own rollout was sure to reach 15.0%.
      Its rollout has been at 20% since 2027-01-05.

    Release  Verdict    Rollout  As of       Exposure  On it or newer  Band
    2.10     held back  at 20%   2027-01-06      0.40           15.0%  20.0% to 20.0%
    2.9      no band    at 100%  2027-01-06      4.00           97.0%
    2.8      no band    at 100%  2027-01-06      6.00           99.5%

    Suggested minimum: 2.8. It strands 50 devices (0.50%), and 1% is allowed.

    Minimum  Strands   Share  Safe
    2.10       8,500  85.00%  not yet
    2.9          300   3.00%  not yet
    2.8           50   0.50%  since 2027-01-05      suggested
    2.7            0   0.00%  on every counted day

    """
  with_files(counts, log, () => {
    expect run_command("counts log") == CommandResult { stdout: expected }
  })
}
