// What a minimum version would have stranded over the last few days, taken together.
import time
import ./census { Census, older_than }
import ./share { Share, whole }
import ./version { Version }

// A number of calendar days, which end on the last counted day.
pub type Span = Int where 1 <= it <= 90

pub data Average { first_day: time.Date, counted_days: Size, stranded: Share }

// Returns the days that are in the span. One that wasn't counted isn't made up for.
pub fn days_in(span: Span, days: [Census]) -> [Census] {
  require days.size > 0
  proved require census.is_earliest_first(days)

  claim 0 < result.size <= days.size and result == days[days.size - result.size..]
  claim every at, day in days {
    (at >= days.size - result.size)
      == (day.date.day_number() + span > days[days.size - 1].date.day_number())
  }

  last = days[days.size - 1].date
  days[days.partition_point(day => time.days_between(day.date, last) >= span)..]
}

pub spec fn older_over(days: [Census], version: Version) -> Int {
  days.sum(day => older_than(day.counts, version))
}

pub spec fn total_over(days: [Census]) -> Int { days.sum(day => day.total) }

pub spec fn is_within(minimum: Version, days: [Census], allowed: Share) -> Bool {
  older_over(days, minimum) * whole <= allowed * total_over(days)
}

// The share is rounded up, so it's over an allowed share exactly when the devices are.
pub fn of(minimum: Version, days: [Census]) -> Average {
  require days.size > 0

  claim result.first_day == days[0].date and result.counted_days == days.size
  claim every allowed: Share {
    (result.stranded <= allowed) == is_within(minimum, days, allowed)
  }

  older = days.sum(day => Int(day.stranded_by(minimum)))
  total = days.sum(day => Int(day.total))
  prove older == older_over(days, minimum)
  prove total == total_over(days)
  Average {
    first_day: days[0].date,
    counted_days: days.size,
    stranded: share.of(older, total, :ceiling),
  }
}

// Returns the position in `today.counts` of the newest version whose average is allowed, or else of
// the oldest.
pub fn newest_within(today: Census, days: [Census], allowed: Share) -> Size {
  require days.size > 0

  claim every at, count in today.counts {
    (at <= result) == (at == 0 or is_within(count.version, days, allowed))
  }

  prove every i in 0..today.counts.size {
    every j in i + 1..today.counts.size {
      older_over(days, today.counts[i].version) <= older_over(days, today.counts[j].version)
    }
  } by {
    newer_strands_no_fewer(today.counts[i].version, today.counts[j].version, days)
  }

  within = today.counts.partition_point(count => of(count.version, days).stranded <= allowed)
  prove if within < today.counts.size { not is_within(today.counts[within].version, days, allowed) }
  prove if within > 0 { is_within(today.counts[within - 1].version, days, allowed) }
  if within == 0 { 0 } else { within - 1 }
}

proof fn newer_strands_no_fewer(older: Version, newer: Version, days: [Census]) {
  require older.parts < newer.parts

  claim older_over(days, older) <= older_over(days, newer)
}
