// What a minimum version would have stranded over the last few days, taken together.
import time
import ./census { Census }
import ./share { Share }
import ./version { Version }

// A number of calendar days, which end on the last counted day.
pub type Span = Int where 1 <= it <= 90

pub data Average { first_day: time.Date, counted_days: Size, stranded: Share }

// Returns the days that are in the span. One that wasn't counted isn't made up for.
pub fn days_in(span: Span, days: [Census]) -> [Census] {
  require days.size > 0

  last = days[days.size - 1].date
  days[days.partition_point(day => time.days_between(day.date, last) >= span)..]
}

// The share is rounded up, so it's over an allowed share exactly when the devices are.
pub fn of(minimum: Version, days: [Census]) -> Average {
  require days.size > 0

  older = days.sum(day => Int(day.stranded_by(minimum)))
  total = days.sum(day => Int(day.total))
  Average {
    first_day: days[0].date,
    counted_days: days.size,
    stranded: share.of(older, total, :ceiling),
  }
}
