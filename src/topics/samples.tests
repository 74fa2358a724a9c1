// The input files that the tests of several topics share.

pub const example_counts: Str = embed "../../example/counts.csv"
pub const example_log: Str = embed "../../example/rollout.csv"

// 1.3 has its usual pace on iOS, and a fifth of it on Android.
pub const platforms_counts: Str = embed "../../example/platforms/counts.csv"
pub const platforms_log: Str = embed "../../example/platforms/rollout.csv"

// The example, with its platforms spelled in other ways after their first lines in the counts.
pub const mixed_case_counts =
  platforms_counts.replace("iOS", "ios").replace("01-01,ios", "01-01,iOS")

pub const mixed_case_log = platforms_log.replace("Android", "android").replace("iOS", "IOS")

pub const empty_platform_log = "date,platform,version,rollout\n"

// 2.8 and 2.9 each reach 40% in a day. 2.10 reaches half of that at 50%, and is then paused.
pub const paused_counts = """
  date,version,devices
  2026-01-01,2.7,6000
  2026-01-01,2.8,4000
  2026-01-08,2.7,500
  2026-01-08,2.8,5500
  2026-01-08,2.9,4000
  2026-01-15,2.7,100
  2026-01-15,2.8,400
  2026-01-15,2.9,7500
  2026-01-15,2.10,2000
  2026-01-19,2.7,50
  2026-01-19,2.8,150
  2026-01-19,2.9,7800
  2026-01-19,2.10,2000
  """

pub const paused_log = """
  date,version,rollout
  2026-01-01,2.8,100
  2026-01-08,2.9,100
  2026-01-15,2.10,50
  2026-01-16,2.10,pause
  """

// 1.1 and 1.2 each reach 50% in a day at 100%, and 80% in two. The fifth day has 90,000 devices
// that are left for a test to put on 1.2 and newer.
pub const five_days = """
  date,version,devices
  2027-01-01,1.0,50000
  2027-01-01,1.1,50000
  2027-01-02,1.0,20000
  2027-01-02,1.1,80000
  2027-01-03,1.0,10000
  2027-01-03,1.1,40000
  2027-01-03,1.2,50000
  2027-01-04,1.0,500
  2027-01-04,1.1,19500
  2027-01-04,1.2,80000
  2027-01-05,1.0,500
  2027-01-05,1.1,9500

  """

pub const two_releases = "date,version,rollout\n2027-01-01,1.1,100\n2027-01-03,1.2,100\n"

// 1.3 has had one day at 20%, at the usual pace.
pub const usual_counts = five_days + "2027-01-05,1.2,80000\n2027-01-05,1.3,10000\n"

// At 20%, 1.3 reaches half of the usual share on its first day, and nearly catches up on its
// second.
pub const slow_start_counts = five_days + """
  2027-01-05,1.2,85000
  2027-01-05,1.3,5000
  2027-01-06,1.0,500
  2027-01-06,1.1,9500
  2027-01-06,1.2,75000
  2027-01-06,1.3,15000
  """

// The report on `usual_counts`, if the log has 1.3's day at 20%.
pub const on_pace_report = """
  1.3 is on pace for its rollout.
    On 2027-01-05, 10.0% of devices were on it or newer, after 0.20 days of exposure.
    Earlier releases had 10.0% to 10.0% at that exposure.
    Its rollout has been at 20% since 2027-01-05.

  Release  Verdict  Rollout  As of       Exposure  On it or newer  Band
  1.3      on pace  at 20%   2027-01-05      0.20           10.0%  10.0% to 10.0%
  1.2      no band  at 100%  2027-01-05      3.00           90.0%
  1.1      no band  at 100%  2027-01-05      5.00           99.5%

  Suggested minimum: 1.1. It strands 500 devices (0.50%), and 1% is allowed.

  Minimum  Strands   Share  Safe
  1.3       90,000  90.00%  not yet
  1.2       10,000  10.00%  not yet
  1.1          500   0.50%  since 2027-01-04      suggested
  1.0            0   0.00%  on every counted day

  """

// 2.8 and 2.9 each reach 50% in a day at 100%, and 75% in two. The fifth day has 9,000 devices that
// are left for a test to put on 2.9 and newer.
pub const steady_counts = """
  date,version,devices
  2027-01-01,2.7,5000
  2027-01-01,2.8,5000
  2027-01-02,2.7,2500
  2027-01-02,2.8,7500
  2027-01-03,2.7,1000
  2027-01-03,2.8,4000
  2027-01-03,2.9,5000
  2027-01-04,2.7,200
  2027-01-04,2.8,2300
  2027-01-04,2.9,7500
  2027-01-05,2.7,100
  2027-01-05,2.8,900

  """

pub const steady_log = "date,version,rollout\n2027-01-01,2.8,100\n2027-01-03,2.9,100\n"
