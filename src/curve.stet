// A release's adoption, measured against its exposure in place of the calendar.
import time
import ./census { Census, Devices, is_earliest_first }
import ./rollout { Rollout }
import ./share { Share, whole }

// The sum of each day's offer, so a day at 100% and two days at 50% are both `full_day`.
pub type Exposure = Size
pub const full_day = whole

// `share` is the share of the day's `total` devices that are on the release or a newer one.
pub data Reading { date: time.Date, share: Share, total: Devices }

// A reading at the end of the rollout's first `open_days` unpaused days.
pub data Point { open_days: Size, exposure: Exposure, reading: Reading }

// What a rollout had done by itself in its first `open_days`: the share on just that release,
// before any newer one could reach other devices. Unlike a point, no newer release can lift it.
pub data Sighting { open_days: Size, share: Share }

pub type Curve {
  pub readonly offers: List<Share> = [],  // One for each unpaused day, counted or not.
  pub readonly exposure: Exposure = 0,
  pub readonly points: List<Point> = [],
  pub readonly sightings: List<Sighting> = [],
}
  claim @exposure == @offers.sum() and every offer in @offers { offer > 0 }
  claim every point in @points {
    1 <= point.open_days <= @offers.size and point.exposure == @offers[..point.open_days].sum()
  }
  claim every seen in @sightings { 1 <= seen.open_days <= @offers.size }

pub fn Curve.new() -> Curve { Curve {} }

pub fn Curve.add_day(edit self, offer: Share, reading: Reading?, sighted: Share?) {
  // A paused day leaves no mark, whatever was counted on it.
  claim if offer == 0 { identical(self, old self) } else { @offers == old @offers + [offer] }
  claim @points
    == if offer > 0 and reading is some(counted) {
      old @points + [Point { open_days: @offers.size, exposure: @exposure, reading: counted }]
    } else {
      old @points
    }

  claim @sightings
    == if offer > 0 and sighted is some(part) {
      old @sightings + [Sighting { open_days: @offers.size, share: part }]
    } else {
      old @sightings
    }

  if offer == 0 { return }
  @offers.push(offer)
  @exposure += offer
  if reading is some(counted) {
    @points.push(Point { open_days: @offers.size, exposure: @exposure, reading: counted })
  }

  if sighted is some(part) {
    @sightings.push(Sighting { open_days: @offers.size, share: part })
  }
}

pub spec fn Curve.is_in_date_order(self) -> Bool {
  every i in 0..@points.size {
    every j in i + 1..@points.size { @points[i].reading.date < @points[j].reading.date }
  }
}

pub fn Curve.last_within(self, window: Exposure) -> Point? {
  claim every point in @points {
    if @is_in_date_order() and point.exposure <= window {
      result is some(last) and point.reading.date <= last.reading.date
    }
  }

  @points.last_where(point => point.exposure <= window)
}

// Each point and sighting is a counted day's share, after just the offers that were made up to it.
pub spec fn Curve.follows(self, rollout: Rollout, days: [Census]) -> Bool {
  (every point in @points {
    rollout.offer_on(point.reading.date) > 0
      and @offers[..point.open_days] == rollout.offers_through(point.reading.date)
      and any census in days {
        census.date == point.reading.date
          and census.total > 0
          and point.reading.total == census.total
          and point.reading.share == census.adoption_of(rollout.version)
      }
  })
    and every seen in @sightings {
      any census in days {
        census.total > 0
          and seen.share == census.share_on(rollout.version)
          and @offers[..seen.open_days] == rollout.offers_through(census.date)
      }
    }
}

// Follows a rollout until the counts end, it's overtaken or it has had `enough` exposure. Its
// sightings end when it's `joined` by a newer one.
pub fn trace(
  rollout: Rollout,
  days: [Census],
  overtaken: time.Date?,
  joined: time.Date?,
  enough: Exposure,
) -> Curve {
  require days.size > 0
  proved require is_earliest_first(days)

  // No point is from a paused day, and each has the share on the release or a newer one.
  claim result.follows(rollout, days)
  claim result.is_in_date_order()

  // It leaves out no counted day on which the release was on offer, until one of those ends.
  claim every census in days {
    if rollout.start() <= census.date and rollout.offer_on(census.date) > 0 {
      result.points.any(point => point.reading.date == census.date)
        or (overtaken is some(end) and end <= census.date)
        or result.exposure >= enough and any end: time.Date {
          end <= census.date and result.offers == rollout.offers_before(time.epoch_day(end))
        }
    }
  }

  var curve = Curve.new(), date = rollout.start()
  while date <= days[days.size - 1].date and overtaken != date and curve.exposure < enough {
    invariant curve.follows(rollout, days)
    invariant curve.is_in_date_order() and curve.points.all(point => point.reading.date < date)
    invariant every census in days {
      if rollout.start() <= census.date < date and rollout.offer_on(census.date) > 0 {
        curve.points.any(point => point.reading.date == census.date)
      }
    }

    invariant time.epoch_day(date) >= time.epoch_day(rollout.start())
    invariant curve.offers == rollout.offers_before(time.epoch_day(date))

    proof time.epoch_day_round_trip(date)
    proof time.date_round_trip_from_day(time.epoch_day(date) + 1)
    counted = census_on(date, days)
    reading = counted.map(day => {
      Reading { date, share: day.adoption_of(rollout.version), total: day.total }
    })

    is_joined = joined is some(first) and first <= date
    sighted = if is_joined { none } else { counted?.share_on(rollout.version) }
    curve.add_day(rollout.offer_on(date), reading, sighted)
    date = date.plus_days(1) else break  // The calendar ends in the year 9999.
  }

  curve
}

fn census_on(date: time.Date, days: [Census]) -> read Census? {
  proved require is_earliest_first(days)

  claim if result is some(found) {
    days.has(found) and found.date == date
  } else {
    every day in days { day.date != date }
  }

  census = try days.get(days.partition_point(day => day.date < date))
  if census.date == date { census } else { none }
}

// Returns the share at this exposure, on the straight line between the points on either side. It's
// none beyond the last point, and before the first unless that's the rollout's first day.
pub fn Curve.share_at(self, exposure: Exposure) -> Share? {
  // It's never above all that was counted.
  claim if result is some(part) { @points.any(point => part <= point.reading.share) }

  at = @points.partition_point(point => point.exposure < exposure)
  next = try @points.get(at)
  if next.exposure == exposure { return next.reading.share }
  if at == 0 and next.open_days > 1 { return none }

  (from, from_share) = if at == 0 {
    (0, 0)
  } else {
    (Int(@points[at - 1].exposure), Int(@points[at - 1].reading.share))
  }

  rise = (next.reading.share - from_share).mul_div(exposure - from, next.exposure - from, :down)
    else panic("the exposure is between the two points")
  from_share + rise
}
