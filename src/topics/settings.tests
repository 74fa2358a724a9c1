// The options that tune a verdict: --history, --window and --margin.
import server/scenarios { CommandResult, run_command }
import ../fixtures { log_text }
import ../fleet { Fleet, Launch }
import ../main { with_files }
import ./samples { paused_counts, paused_log, steady_counts, steady_log }

test "a shorter history leaves the oldest release out of the band" with scenarios {
  counts = """
    date,version,devices
    2027-01-01,1.0,8000
    2027-01-01,1.1,2000
    2027-01-03,1.0,900
    2027-01-03,1.1,4100
    2027-01-03,1.2,5000
    2027-01-05,1.0,90
    2027-01-05,1.1,810
    2027-01-05,1.2,4300
    2027-01-05,1.3,4800
    2027-01-07,1.0,20
    2027-01-07,1.1,70
    2027-01-07,1.2,910
    2027-01-07,1.3,6000
    2027-01-07,1.4,3000
    """
  log = """
    date,version,rollout
    2027-01-01,1.1,100
    2027-01-03,1.2,100
    2027-01-05,1.3,100
    2027-01-07,1.4,100
    """
  expected = """
    1.4 is spreading slowly.
      On 2027-01-07, 30.0% of devices were on it or newer, after 1.00 days of exposure.
      Earlier releases had 48.0% to 50.0% at that exposure.
      At their pace, its own rollout was sure to reach 48.0%.
      Its rollout has been at 100% since 2027-01-07.

    Release  Verdict  Rollout  As of       Exposure  On it or newer  Band
    1.4      slow     at 100%  2027-01-07      1.00           30.0%  48.0% to 50.0%
    1.3      on pace  at 100%  2027-01-07      3.00           90.0%  91.0% to 91.0%
    1.2      no band  at 100%  2027-01-07      5.00           99.1%
    1.1      no band  at 100%  2027-01-07      7.00           99.8%

    Suggested minimum: 1.2. It strands 90 devices (0.90%), and 1% is allowed.

    Minimum  Strands   Share  Safe
    1.4        7,000  70.00%  expected about 2027-01-13
    1.3        1,000  10.00%  expected about 2027-01-11
    1.2           90   0.90%  since 2027-01-07           suggested
    1.1           20   0.20%  since 2027-01-05
    1.0            0   0.00%  on every counted day

    """
  with_files(counts, log, () => {
    expect run_command("counts log --history 2") == CommandResult { stdout: expected }
  })
}

test "the history decides how many releases make the band" with scenarios {
  uptakes = [0.1, 0.3, 0.3, 0.2]
  launches =
    List.filled_by(4, at => Launch { start: at * 7, percentages: [100], daily_uptake: uptakes[at] })
  fleet = Fleet { launches, days: 22 }
  rows = fleet.censuses().flat_map(
    counted => counted.counts.map(count => "{counted.date},{count.version},{count.devices}\n")
  )
  counts = "date,version,devices\n{rows.join("")}"
  with_files(counts, log_text(fleet.log_entries()), () => {
    expect run_command("counts log").stdout.starts_with("1.4 is on pace")
    expect run_command("counts log --history 2").stdout.starts_with("1.4 is spreading slowly")
  })
}

test "a shorter window judges each release at an earlier point" with scenarios {
  counts = steady_counts + """
    2027-01-05,2.9,5500
    2027-01-05,2.10,3500
    2027-01-06,2.7,50
    2027-01-06,2.8,250
    2027-01-06,2.9,2400
    2027-01-06,2.10,7300
    """
  log = steady_log + "2027-01-05,2.10,100"
  expected = """
    2.10 is spreading slowly.
      On 2027-01-05, 35.0% of devices were on it or newer, after 1.00 days of exposure.
      Earlier releases had 50.0% to 50.0% at that exposure.
      At their pace, its own rollout was sure to reach 50.0%.
      Its rollout has been at 100% since 2027-01-05.

    Release  Verdict  Rollout  As of       Exposure  On it or newer  Band
    2.10     slow     at 100%  2027-01-05      1.00           35.0%  50.0% to 50.0%
    2.9      no band  at 100%  2027-01-03      1.00           50.0%
    2.8      no band  at 100%  2027-01-01      1.00           50.0%

    Suggested minimum: 2.8. It strands 50 devices (0.50%), and 1% is allowed.

    Minimum  Strands   Share  Safe
    2.10       2,700  27.00%  not yet
    2.9          300   3.00%  not yet
    2.8           50   0.50%  since 2027-01-05      suggested
    2.7            0   0.00%  on every counted day

    """
  with_files(counts, log, () => {
    expect run_command("counts log --window 1") == CommandResult { stdout: expected }
  })
}

test "a release that's exactly the margin below its band is on pace" with scenarios {
  counts = steady_counts + """
    2027-01-05,2.9,5500
    2027-01-05,2.10,3500
    """
  log = steady_log + "2027-01-05,2.10,100"
  expected = """
    2.10 is on pace for its rollout.
      On 2027-01-05, 35.0% of devices were on it or newer, after 1.00 days of exposure.
      Earlier releases had 50.0% to 50.0% at that exposure.
      At their pace, its own rollout was sure to reach 50.0%.
      Its rollout has been at 100% since 2027-01-05.

    Release  Verdict  Rollout  As of       Exposure  On it or newer  Band
    2.10     on pace  at 100%  2027-01-05      1.00           35.0%  50.0% to 50.0%
    2.9      no band  at 100%  2027-01-05      3.00           90.0%
    2.8      no band  at 100%  2027-01-05      5.00           99.0%

    Suggested minimum: 2.8. It strands 100 devices (1.00%), and 1% is allowed.

    Minimum  Strands   Share  Safe
    2.10       6,500  65.00%  not yet
    2.9        1,000  10.00%  not yet
    2.8          100   1.00%  since 2027-01-05      suggested
    2.7            0   0.00%  on every counted day

    """
  with_files(counts, log, () => {
    expect run_command("counts log --margin 30") == CommandResult { stdout: expected }
  })
}

test "the margin decides how far below the band is slow" with scenarios {
  with_files(paused_counts.replace("2.10,2000", "2.10,1400"), paused_log, () => {
    expect run_command("counts log").stdout.starts_with("2.10 is spreading slowly.")
    expect run_command("counts log --margin 30").stdout.starts_with("2.10 is on pace")
  })
}
