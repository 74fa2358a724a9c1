// A release's verdict, from its band and its sure share.
import server/scenarios { CommandResult, run_command, write_file }
import ../main { expect_closing_lines, with_files }
import ./samples { five_days, two_releases }

// In three days, 1.1 and 1.2 reach 80% of the devices that are offered them, and 1.3 reaches 40%.
const held_counts = """
  date,version,devices
  2027-01-01,1.0,9000
  2027-01-01,1.1,1000
  2027-01-03,1.0,2000
  2027-01-03,1.1,8000
  2027-01-04,1.1,9000
  2027-01-04,1.2,1000
  2027-01-06,1.1,2000
  2027-01-06,1.2,8000
  2027-01-09,1.2,9200
  2027-01-09,1.3,800
  """

const held_log = """
  date,version,rollout
  2027-01-01,1.1,100
  2027-01-04,1.2,100
  2027-01-07,1.3,20
  """

test "a release whose only line has 0 devices can still be slow" with scenarios {
  fifth_day = "2027-01-05,1.2,90000\n2027-01-05,1.3,0\n"
  with_files(five_days + fifth_day, "{two_releases}2027-01-05,1.3,20\n", () => {
    printed = run_command("counts log").stdout
    expect printed.starts_with("1.3 is spreading slowly.\n  On 2027-01-05, 0.00% of devices")
    expect not printed.contains("Check line")
  })
}

test "a held release at half of its sure share is slow, though it's above its band" with scenarios {
  expected = """
    1.3 is spreading slowly.
      On 2027-01-09, 8.0% of devices were on it or newer, after 0.60 days of exposure.
      Earlier releases had 6.0% to 6.0% at that exposure.
      At their pace, its own rollout was sure to reach 16.0%.
      Its rollout has been at 20% since 2027-01-07.

    Release  Verdict  Rollout  As of       Exposure  On it or newer  Band
    1.3      slow     at 20%   2027-01-09      0.60            8.0%  6.0% to 6.0%
    1.2      no band  at 100%  2027-01-09      6.00          100.0%
    1.1      no band  at 100%  2027-01-06      6.00          100.0%

    Suggested minimum: 1.2. It strands 0 devices (0.00%), and 1% is allowed.
      2027-01-09 has no lines for versions that had 2,000 devices. If it's incomplete, use --as-of.

    Minimum  Strands   Share  Safe
    1.3        9,200  92.00%  not yet
    1.2            0   0.00%  since 2027-01-09  suggested

    """
  with_files(held_counts, held_log, () => {
    expect run_command("counts log") == CommandResult { stdout: expected }
    expect_closing_lines("", [
      "At their pace, its own rollout was sure to reach 16.0%.",
      "Its rollout has been at 20% since 2027-01-07.",
    ])
  })
}

test "a release that's just the margin below its sure share is judged by its band" with scenarios {
  expected = """
    1.3 is ahead of earlier releases.
      On 2027-01-09, 14.4% of devices were on it or newer, after 0.60 days of exposure.
      Earlier releases had 6.0% to 6.0% at that exposure.
      Its rollout has been at 20% since 2027-01-07.

    Release  Verdict  Rollout  As of       Exposure  On it or newer  Band
    1.3      ahead    at 20%   2027-01-09      0.60           14.4%  6.0% to 6.0%
    1.2      no band  at 100%  2027-01-09      6.00          100.0%
    1.1      no band  at 100%  2027-01-06      6.00          100.0%

    Suggested minimum: 1.2. It strands 0 devices (0.00%), and 1% is allowed.
      2027-01-09 has no lines for versions that had 2,000 devices. If it's incomplete, use --as-of.

    Minimum  Strands   Share  Safe
    1.3        8,560  85.60%  not yet
    1.2            0   0.00%  since 2027-01-09  suggested

    """
  counts = held_counts.replace("1.2,9200", "1.2,8560").replace("1.3,800", "1.3,1440")
  with_files(counts, held_log, () => {
    expect run_command("counts log") == CommandResult { stdout: expected }
  })
}

test "an interrupted release that isn't below its band is said to be below its sure share"
    with scenarios {
  expected = """
    1.3 is below its sure share, but a pause or a newer release may be why.
      On 2027-01-09, 8.0% of devices were on it or newer, after 0.60 days of exposure.
      Earlier releases had 6.0% to 6.0% at that exposure.
      At their pace, its own rollout was sure to reach 16.0%.
      Its rollout has been at 20% since 2027-01-08.
      It wasn't found slow before 2027-01-08, when it was paused or a newer one was on offer.

    Release  Verdict      Rollout  As of       Exposure  On it or newer  Band
    1.3      interrupted  at 20%   2027-01-09      0.60            8.0%  6.0% to 6.0%
    1.2      no band      at 100%  2027-01-09      6.00          100.0%
    1.1      no band      at 100%  2027-01-06      6.00          100.0%

    Suggested minimum: 1.2. It strands 0 devices (0.00%), and 1% is allowed.
      2027-01-09 has no lines for versions that had 2,000 devices. If it's incomplete, use --as-of.

    Minimum  Strands   Share  Safe
    1.3        9,200  92.00%  not yet
    1.2            0   0.00%  since 2027-01-09  suggested

    """
  with_files(held_counts, "{held_log}\n2027-01-08,1.3,pause\n2027-01-08,1.3,resume\n", () => {
    expect run_command("counts log") == CommandResult { stdout: expected }
    expect run_command("counts log -o -").stdout
      .contains(">1.3 is below its sure share, but a pause or a newer release may be why<")
  })
}

test "a release whose latest point has no band doesn't keep an old verdict" with scenarios {
  counts = """
    date,version,devices
    2027-01-01,1.0,5000
    2027-01-01,1.1,5000
    2027-01-02,1.1,5000
    2027-01-02,1.2,5000
    2027-01-03,1.2,7000
    2027-01-03,1.3,3000
    2027-01-07,1.2,100
    2027-01-07,1.3,9900
    """
  log = """
    date,version,rollout
    2027-01-01,1.1,100
    2027-01-02,1.1,0
    2027-01-02,1.2,100
    2027-01-03,1.2,0
    2027-01-03,1.3,100
    """
  expected = """
    1.3 has too few earlier releases to compare with.
      On 2027-01-07, 99.0% of devices were on it or newer, after 5.00 days of exposure.
      Its rollout has been at 100% since 2027-01-03.
      It was last judged on 2027-01-03, as "slow".

    Release  Verdict  Rollout           As of       Exposure  On it or newer  Band
    1.3      no band  at 100%           2027-01-07      5.00           99.0%
    1.2      no band  at 0%, overtaken  2027-01-02      1.00           50.0%
    1.1      no band  at 0%, overtaken  2027-01-01      1.00           50.0%

    Suggested minimum: 1.3. It strands 100 devices (1.00%), and 1% is allowed.

    Minimum  Strands  Share  Safe
    1.3          100  1.00%  since 2027-01-07  suggested
    1.2            0  0.00%  since 2027-01-03

    """
  with_files(counts, log, () => {
    expect run_command("counts log") == CommandResult { stdout: expected }
    last_judged = `It was last judged on 2027-01-03, as "slow".`
    expect_closing_lines("", [last_judged])

    // It comes before any warning.
    write_file("log", "{log}\n2027-01-07,1.30,1\n")
    expect_closing_lines("--release 1.3", [
      last_judged,
      "The counts have nothing as new as 1.30. Check line 7 of the log.",
    ])
  })
}

test "a tiny fleet's gap may be chance, so the release is unclear" with scenarios {
  counts = """
    date,version,devices
    2027-01-01,1.0,10
    2027-01-01,1.1,10
    2027-01-03,1.0,2
    2027-01-03,1.1,8
    2027-01-03,1.2,10
    2027-01-05,1.0,0
    2027-01-05,1.1,2
    2027-01-05,1.2,13
    2027-01-05,1.3,5
    """
  log = """
    date,version,rollout
    2027-01-01,1.1,100
    2027-01-03,1.2,100
    2027-01-05,1.3,100
    """
  expected = """
    1.3 is outside the band, for no clear reason.
      On 2027-01-05, 25.0% of devices were on it or newer, after 1.00 days of exposure.
      Earlier releases had 50.0% to 50.0% at that exposure.
      At their pace, its own rollout was sure to reach 50.0%.
      Its rollout has been at 100% since 2027-01-05.

    Release  Verdict  Rollout  As of       Exposure  On it or newer  Band
    1.3      unclear  at 100%  2027-01-05      1.00           25.0%  50.0% to 50.0%
    1.2      no band  at 100%  2027-01-05      3.00           90.0%
    1.1      no band  at 100%  2027-01-05      5.00          100.0%

    Suggested minimum: 1.1. It strands 0 devices (0.00%), and 1% is allowed.

    Minimum  Strands   Share  Safe
    1.3           15  75.00%  not yet
    1.2            2  10.00%  not yet
    1.1            0   0.00%  since 2027-01-05      suggested
    1.0            0   0.00%  on every counted day

    """
  with_files(counts, log, () => {
    expect run_command("counts log") == CommandResult { stdout: expected }
  })
}
