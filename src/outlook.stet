// When a version became safe as the minimum, or when it's likely to.
import time
import ./census { Census, older_than }
import ./share { Share, whole }
import ./version { Version }

pub type Outlook = safe_throughout | safe_since(time.Date) | expected(time.Date) | unknown

// A forecast takes the median of this many versions, at least and at most.
const min_precedents = 2
const max_precedents = 8

// Returns an outlook for each version that's counted on the last day, oldest first. It skips the
// days that look incomplete, whose shares could be anything.
pub fn for_each_version(counted: [Census], allowed: Share) -> List<Outlook> {
  require counted.size > 0

  // A newer minimum strands all that an older one does, so it can't be safe any sooner.
  claim every at, newer in result {
    every older in result[..at] {
      if older is :expected(first) and newer is :expected(second) { first <= second }
    }
  }

  var days = List<read Census>()
  for at, day in counted {
    if not is_skipped(counted, at) { days.push(day) }
  }

  var outlooks = List<Outlook>(), precedents = List<Precedent>()
  var soonest = days[days.size - 1].date
  for count in days[days.size - 1].counts {
    invariant every older in outlooks {
      if older is :expected(date) { date <= soonest }
    }

    first = first_safe_day(days, count.version, allowed)
    if first == 0 {
      outlooks.push(:safe_throughout)
    } else if first < days.size {
      outlooks.push(:safe_since(days[first].date))
      precedents.push(Precedent { version: count.version, first_safe_day: first })
    } else if forecast(days, count.version, precedents.last_items(max_precedents)) is some(date) {
      soonest = max(soonest, date)
      outlooks.push(:expected(soonest))
    } else {
      outlooks.push(:unknown)
    }
  }

  outlooks
}

// Returns the latest day that the outlooks skip.
pub fn last_skipped(days: [Census]) -> time.Date? {
  for at, day in reverse days {
    if is_skipped(days, at) { return day.date }
  }

  none
}

// A day looks incomplete if it has far fewer devices than both neighbors, so the last never does.
fn is_skipped(days: [Census], at: Size) -> Bool {
  0 < at < days.size - 1
    and census.is_far_fewer(days[at].total, min(days[at - 1].total, days[at + 1].total))
}

data Precedent { version: Version, first_safe_day: Size }

// Returns where the last unbroken run of safe days begins, or `days.size` if the last isn't safe.
fn first_safe_day(days: [read Census], minimum: Version, allowed: Share) -> Size {
  claim result <= days.size
  claim every day in days[result..] {
    older_than(day.counts, minimum) * whole <= allowed * day.total
  }

  claim if result > 0 {
    older_than(days[result - 1].counts, minimum) * whole > allowed * days[result - 1].total
  }

  unsafe = days.find_last_where(day => day.stranded_by(minimum) * whole > allowed * day.total)
  (unsafe else return 0) + 1
}

// The last devices leave a version far more slowly than the first, so a trend would promise too
// much. This asks how long older versions took to become safe, from the share that this strands
// now.
fn forecast(days: [read Census], version: Version, precedents: [Precedent]) -> time.Date? {
  today = days[days.size - 1]
  now = today.adoption_of(version)
  waits = precedents.filter_map(precedent => {
    unsafe_days = days[..precedent.first_safe_day]
    alike = try unsafe_days.last_where(day => day.adoption_of(precedent.version) <= now)
    time.days_between(alike.date, days[precedent.first_safe_day].date)
  })

  if waits.size < min_precedents { return none }
  today.date.plus_days(waits.sorted()[waits.size / 2])
}
