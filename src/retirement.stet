// What each minimum supported version would strand, and which one to suggest.
import time
import ./average { Average, Span }
import ./census { Census, Devices, older_than }
import ./counts { older_on, total_on }
import ./input { Cells }
import ./outlook { Outlook }
import ./share { Share, whole }
import ./version { Version, parts_of }

pub data Candidate { version: Version, stranded: Devices, outlook: Outlook }

pub data Plan {
  date: time.Date,
  total: Devices,
  previous_total: Devices?,
  unlisted: Devices,  // What the versions with no line on `date` had on the counted day before.
  last_skipped: time.Date?,  // The latest day that the outlooks skip.
  allowed: Share,
  candidates: List<Candidate>,  // Oldest first.
  suggested: Size,              // A position in `candidates`.
  average: Average?,            // The suggested one's, if it was chosen by that.
} where total > 0, suggested < candidates.size

// Both the code and its claims call these two, so each has a claim of its own.
pub fn Plan.suggested_candidate(self) -> read Candidate {
  claim result == @candidates[@suggested]

  @candidates[@suggested]
}

pub fn Plan.minimum(self) -> read Version {
  claim result == @suggested_candidate().version

  @suggested_candidate().version
}

// Makes a plan for the last of `days`. With a span, the suggestion also goes by the average over
// it.
pub fn plan(days: [Census], allowed: Share, span: Span? = none) -> Plan {
  require days.size > 0, days.all(day => day.total > 0)
  proved require census.is_earliest_first(days)

  spec counted = days[days.size - 1].counts

  claim result.date == days[days.size - 1].date and result.allowed == allowed

  // Each counted version is a candidate, and strands just the devices on older ones.
  claim result.total == counted.sum(count => count.devices)
  claim result.candidates.size == counted.size
  claim every at, candidate in result.candidates {
    candidate.version == counted[at].version
      and candidate.stranded == older_than(counted, candidate.version)
  }

  // The suggested one strands no more than the allowed share, whatever its average is.
  claim result.suggested_candidate().stranded * whole <= allowed * result.total

  // It's the newest that doesn't and whose average is allowed too, or else it's the oldest.
  claim every at, candidate in result.candidates {
    (at <= result.suggested)
      == (candidate.stranded * whole <= allowed * result.total
        and (at == 0
          or span is not some(length)
          or average.is_within(candidate.version, average.days_in(length, days), allowed)))
  }

  claim if span is some(length) {
    result.average == average.of(result.minimum(), average.days_in(length, days))
  } else {
    result.average is none
  }

  today = days[days.size - 1]
  outlooks = outlook.for_each_version(days, allowed)
  candidates = List.filled_by(today.counts.size, at => {
    version = today.counts[at].version
    Candidate { version, stranded: today.stranded_by(version), outlook: outlooks[at] }
  })

  var suggested = today.position_of_minimum(allowed), averaged: Average? = none
  if span is some(length) {
    // An average can only lower it, since a newer version would strand too many on the last day.
    recent = average.days_in(length, days)
    suggested = min(suggested, average.newest_within(today, recent, allowed))
    averaged = average.of(today.counts[suggested].version, recent)
  }

  Plan {
    date: today.date,
    total: today.total,
    previous_total: days.get(days.size - 2)?.total,
    unlisted: days.get(days.size - 2)?.unlisted_in(today) else 0,
    last_skipped: outlook.last_skipped(days),
    allowed,
    candidates,
    suggested,
    average: averaged,
  }
}

// The plan is right for the lines of the counts file, leaving out any after `as_of`.
pub spec fn Plan.is_right_for(self, lines: [Cells], as_of: time.Date?) -> Bool {
  // It's for the latest date that has devices, and counts all of that date's lines.
  @date <= (as_of else @date)
    and (every later: time.Date {
      if @date < later <= (as_of else later) { total_on(lines, later) <= 0 }
    })
    and @total == total_on(lines, @date)
    and (every candidate in @candidates {
      candidate.stranded == older_on(lines, @date, candidate.version)
    })
    and older_on(lines, @date, @minimum()) * whole <= @allowed * @total
    and (@average is not none or @suggests_newest_safe(lines))
}

// The suggested version strands no more than is allowed, and each newer one in that date's lines
// would.
pub spec fn Plan.suggests_newest_safe(self, lines: [Cells]) -> Bool {
  minimum = @minimum()
  limit = @allowed * total_on(lines, @date)
  older_on(lines, @date, minimum) * whole <= limit and every line in lines {
    if time.parsed_date(line.date) == @date and minimum.parts < parts_of(line.version) {
      any newer in @candidates {
        newer.version.parts == parts_of(line.version)
          and older_on(lines, @date, newer.version) * whole > limit
      }
    }
  }
}

pub proof fn plan_is_right_for_the_file(
  days: [Census],
  allowed: Share,
  span: Span?,
  lines: [Cells],
  as_of: time.Date?,
) {
  require days.size > 0, counts.are_read_from(days, lines, as_of)

  claim if plan(days, allowed, span) returns made { made.is_right_for(lines, as_of) }

  // The plan is for the last census, which tallies its date's lines.
  prove counts.tallies(days[days.size - 1], lines)

  // This is the hardest part, and the search is much shorter if it's proved alone.
  prove if plan(days, allowed, span) returns made {
    made.average is not none or made.suggests_newest_safe(lines)
  }
}

// Counts from outside the span never change the suggested minimum.
pub proof fn only_the_span_matters(days: [Census], others: [Census], allowed: Share, span: Span) {
  require days.size > 0, days.all(day => day.total > 0), census.is_earliest_first(days)
  require others.size > 0, others.all(day => day.total > 0), census.is_earliest_first(others)
  require average.days_in(span, days) == average.days_in(span, others)

  claim if plan(days, allowed, span) returns made {
    if plan(others, allowed, span) returns other { made.minimum() == other.minimum() }
  }

  prove days[days.size - 1] == average.days_in(span, days).last()
  prove days[days.size - 1] == others[others.size - 1]
}

// An export that's taken early in a day has only the keenest users, who are on newer versions.
pub fn Plan.last_day_has_far_fewer(self) -> Bool {
  @previous_total is some(previous) and census.is_far_fewer(@total, previous)
}

// An export that's cut short can lose whole versions, and far fewer devices than would show in the
// total. This asks whether the suggested minimum would be unsafe if it stranded those too.
pub fn Plan.lacks_lines_that_matter(self) -> Bool {
  (@suggested_candidate().stranded + @unlisted) * whole > @allowed * (@total + @unlisted)
}
