// What the report and the chart begin with, when there are several platforms.
import time
import ./census { older_than }
import ./counts { Counted, lines_for, older_on, total_on }
import ./findings { Findings }
import ./input { Cells }
import ./platform { Platform }
import ./share { Share, whole }
import ./version { Version }
import ./wording

pub data Minimum { version: Version, set_by: List<Platform>, stranded: Int }

pub fn minimum_for(all: [Findings]) -> Minimum {
  require all.size > 0

  // It's the lowest of the suggested minimums.
  claim any own in all { own.plan.minimum() == result.version }
  claim every own in all { result.version.parts <= own.plan.minimum().parts }
  claim result.stranded == all.sum(own => older_than(own.last_day.counts, result.version))

  // It strands no more than the allowed share of any one platform, however small that is.
  claim every own in all {
    older_than(own.last_day.counts, result.version) * whole <= own.plan.allowed * own.last_day.total
  }

  var version = all[0].plan.minimum()
  for own in all {
    if own.plan.minimum().is_older_than(version) { version = own.plan.minimum() }
  }

  Minimum {
    set_by: all.filter_map(own => {
      if own.plan.minimum().is_same_as(version) { own.platform } else { none }
    }),
    stranded: all.sum(own => Int(own.last_day.stranded_by(version))),
    version,
  }
}

// Take any platform's own lines in the file, and the last date on which they have devices. The
// minimum for all strands no more than the allowed share of those.
pub proof fn minimum_is_safe_for_the_file(
  found: [Findings],
  all: [Counted],
  lines: [Cells],
  as_of: time.Date?,
  allowed: Share,
  platform: Platform,
  date: time.Date,
) {
  spec own_lines = lines_for(lines, platform)

  require found.size > 0,
    counts.are_split_from(all, lines, as_of),
    findings.cover(found, all, allowed)
  require date <= (as_of else date), total_on(own_lines, date) > 0
  require every later: time.Date {
    if date < later <= (as_of else later) { total_on(own_lines, later) <= 0 }
  }

  claim older_on(own_lines, date, minimum_for(found).version) * whole
    <= allowed * total_on(own_lines, date)

  if all.first_where(own => own.platform.key == platform.key) is some(own) {
    prove counts.are_read_from(own.days, own_lines, as_of)
    prove counts.tallies(own.days[own.days.size - 1], own_lines)
  }
}

// The latest day that any platform was counted on.
pub fn last_date(all: [Findings]) -> time.Date {
  all.map(own => own.plan.date).max() else panic("there's a platform")
}

pub fn headline(own: Findings) -> Text {
  if own.unstarted is some(version) { return "{own.platform}: {version} hasn't started." }
  focus = own.focus else return "{own.platform}: {wording.no_releases(own.plan)}."
  "{own.platform}: {wording.headline(focus)}."
}

pub fn advice(minimum: Minimum) -> Text {
  claim result.starts_with("Minimum for all platforms: {minimum.version}, ")

  names = minimum.set_by.map(platform => "{platform}").join(", ")
  "Minimum for all platforms: {minimum.version}, set by {names}. "
    + "It strands {minimum.stranded.with_noun("device")} in all."
}

// Returns the reasons to doubt the minimum, platform by platform.
pub fn cautions(all: [Findings]) -> List<Text> {
  latest = last_date(all)
  var lines = List<Text>()
  for own in all {
    if own.plan.date < latest {
      lines.push("{own.platform} has no counts after {own.plan.date}.")
    }

    if wording.caution(own.plan) is not none {
      lines.push("{own.platform}'s last day may be incomplete.")
    }
  }

  lines
}
