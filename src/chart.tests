import ./average { Span }
import ./counts
import ./fixtures { Word, day, defaults, judged }
import ./fleet { Fleet, after_four_usual }
import ./report
import ./share
import ./pace

fn picture_of(fleet: Fleet) -> Text { draw_all([judged(fleet.censuses(), fleet.rollouts())]) }

test "the chart has the release's points, its pause, its band and a tile for each release" {
  picture = picture_of(after_four_usual([50, 0, 0, 50], 4))
  expect picture.contains(">1.5 is on pace for its rollout<")
  expect picture.contains(">Share of devices on 1.5 or newer<")

  // The plot is 704 by 280, and shows two days and 50%. The points are at 15% and 25.5%.
  expect picture.contains("points='44,432 220,348 396,289.2' class='curve on_pace'")
  expect picture.contains("<title>{day(28)}: 15.0%<") and not picture.contains("<title>{day(29)}:")
  expect picture.count("class='pause'") == 4  // Two bars on the curve, and two in the legend.
  expect picture.count("class='earlier'") == 4 + 1
  expect picture.count("class='tile'") == 5
  expect picture.count("<polygon") == 1 + 3  // The first two releases have no band.
}

test "each release's tile has its own verdict" {
  picture = picture_of(after_four_usual([5, 20, 50, 100], 7, 0.1))
  expect ["slow", "on pace", "no band"].map(label => picture.count(">{label}<")) == [1, 2, 2]
  expect picture.contains("class='end ink slow'>slow<")
}

test "an unclear release isn't said to need more time, since its window may be long past" {
  expect picture_of(after_four_usual([5, 20, 50, 100], 40, 0.2))
    .contains(">1.5 is outside the band, for no clear reason<")
}

test "a held release has a line for the share that it was sure to reach" {
  expect picture_of(after_four_usual([20], 12)).count("class='floor'") == 1 + 1
}

test "a slow release's sure share is drawn inside the plot, even if it's far above every curve" {
  var fleet = Fleet { ..after_four_usual([20], 2, 0.2), weights: [0.05, 1.0] }
  for edit launch in fleet.launches[..4] {
    launch.percentages = [100]
    launch.daily_uptake = 0.9
  }

  // The plot's top is at 152, and shows 20%. No curve has reached 5%, and the sure share is 18.1%.
  picture = picture_of(fleet)
  expect picture.contains(">1.5 is spreading slowly<") and picture.contains(">20%<")
  expect picture.contains(" 325.6,178.7' class='floor'")
}

type Day = Int where 0 <= it <= 11
type Minor = Int where 0 <= it <= 4
type Days = Int where 1 <= it <= 3

test "any counts and log that are accepted give a report, and a chart that's inside its edges" (
  rows: List<(Day, Minor, u32)>,
  lines: List<(Day, Minor, Word)>,
  window: Days,
  allowed: share.Share,
) {
  cells = Map.of(rows, row => ((row.0, row.1), row.2))
  counted = cells.map((key, devices) => "{day(key.0)},1.{key.1},{devices}\n")
  days = counts.parse("date,version,devices\n{day(11)},0,1\n{counted.join("")}")[0].days
  starts = List.filled_by(5, minor => (0, "1.{minor}", Word.nobody.text))
  logged = starts + lines.map(line => (Int(line.0), "1.{line.1}", line.2.text))
  settings = pace.Settings { ..defaults, window }
  found = judged(days, fixtures.log(logged), settings, allowed: allowed)
  expect report.write(found).contains("Suggested minimum")
  picture = draw_all([found])
  expect not ["NaN", "inf", "'-", ",-"].any(word => picture.contains(word))
}

// How far down its panel the first label with these words is.
fn y_of(picture: Str, words: Str) -> Int {
  label = picture.lines().first_where(line => line.starts_with("<text") and line.contains(words))
    else panic("no such label")
  label.split('\'').get(3)?.to_int() else panic("it has no y")
}

test "a warning pushes the rest of the panel down, and is wrapped if it's too wide" {
  (typo, drop) = each(("15", 18), ("20260129.123456789.123456789.123456789.123456789.1", 36))
  fleet = after_four_usual([50], 3, 0.1)
  log = fleet.rollouts() + fixtures.log([(30, typo, "100")])
  picture = draw_all([judged(fleet.censuses(), log, wanted: fixtures.version("1.5"))])
  expect y_of(picture, "A newer release has overtaken it.") == 112
  below = ["log.", "Share of devices on", "This release", "Each release against", ">no counts<"]
  expect below.map(words => y_of(picture, words) - drop) == [112, 138, 494, 528, 554]
  expect picture.contains(" height=\"{812 + drop}\" ")
}

// The last day is far smaller than the one before. 2.10 is safe on it, but not on average.
fn picture_with_average(span: Span?) -> Text {
  days = [
    fixtures.census(0, [("2.8", 20), ("2.9", 480), ("2.10", 9_500)]),
    fixtures.census(1, [("2.8", 2), ("2.9", 6), ("2.10", 492), ("2.11", 500)]),
  ]
  draw_all([judged(days, span: span)])
}

test "the average is just below the suggestion, and pushes the rest of the panel down" {
  (plain, picture) = (picture_with_average(none), picture_with_average(7))
  expect y_of(picture, "Suggested minimum: 2.9. ") == 40
  expect y_of(picture, ">Over 2 counted days from {day(0)}, its average is 0.20%.<") == 58
  expect not plain.contains("average")

  below = ["Out of 1,000", "Far fewer", "1% allowed", ">Minimum<", "(log scale)"]
  expect below.map(words => y_of(plain, words)) == [58, 76, 101, 116, 242]
  expect below.all(words => y_of(picture, words) == y_of(plain, words) + 18)
  expect plain.contains(` height="312" `) and picture.contains(` height="330" `)
}

test "the heading and the highlight follow the average, and the colors stay with the last day" {
  picture = picture_with_average(7)
  expect picture.contains(">Versions before 2.9 can be retired<")
  expect picture.contains("y='184' width='590' height='21' class='suggested'")  // 2.9's row.
  expect picture.contains("class='strong'>2.9<") and picture.contains("class='plain'>2.10<")
  expect picture.contains("class='ink safe'><title>2.10 would strand 8<")
  expect picture.contains("class='ink unsafe'><title>2.11 would strand 500<")
}

test "the skipped day is named below any average and warning, and the rows keep clear of it" {
  (last_total, span, y) = each<(Int, Span?, Int)>((100, none, 76), (70, none, 94), (70, 7, 112))
  totals = [100, 10, 100, last_total]
  days = List.filled_by(4, at => fixtures.census(at, [("1", totals[at])]))
  picture = draw_all([judged(days, span: span)])
  expect y_of(picture, ">The Safe column skips days that look incomplete, such as {day(1)}.<") == y
  expect y_of(picture, "1% allowed") == y + 25
}
