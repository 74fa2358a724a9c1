// The rollout log: what share of devices each release was offered to, day by day.
part proofs/rollout

import time
import ./input
import ./log_file { Entry, says_offer }
import ./platform { Platform }
import ./share { Share, whole }
import ./version { Version }

// The state of a rollout from the start of `date`.
pub data Step { date: time.Date, percentage: Share, is_paused: Bool }

// The steps are in order, with one for a day at most. The first is the day that it was released.
// `pauses` has the date of each pause line, even if a later line replaces it for that day.
// `first_line` is where the file first names the version, for messages.
pub data Rollout { version: Version, steps: List<Step>, pauses: List<time.Date>, first_line: Int }
  where steps.size > 0

pub fn Rollout.start(self) -> time.Date { @steps[0].date }

pub fn Rollout.step_on(self, date: time.Date) -> Step? {
  @steps.last_where(step => step.date <= date)
}

// Returns when the rollout came to be as it is on this date, whose step this is. A pause that ends
// on its own day makes no step, but the rollout has only been open since then.
pub fn Rollout.unchanged_since(self, step: Step, date: time.Date) -> time.Date {
  if step.is_paused { return step.date }
  @pauses.filter(paused => step.date < paused <= date).max() else step.date
}

// Returns the share of devices that could update to the release that day.
pub fn Rollout.offer_on(self, date: time.Date) -> Share {
  claim if @step_on(date) is some(step) and step.is_paused { result == 0 }

  step = @step_on(date) else return 0
  if step.is_paused { 0 } else { step.percentage }
}

// The offer on each unpaused day, from the start up to this date.
pub spec fn Rollout.offers_through(self, date: time.Date) -> [Share] {
  claim result.size <= 1 << 22  // The calendar has fewer days than this.

  @offers_before(time.epoch_day(date) + 1)
}

// With this, `offers_through` misses no offer by counting from the start.
pub spec fn Rollout.has_no_offer_before_start(self) -> Bool {
  every date: time.Date {
    if date < @start() { @offer_on(date) == 0 }
  }
}

pub spec fn Rollout.offers_before(self, day: Int) -> [Share] {
  decreases day - time.epoch_day(@start())
  claim result.size <= max(day - time.epoch_day(@start()), 0)

  if day <= time.epoch_day(@start()) { return [] }
  offer = @offer_on(time.date_of_epoch_day(day - 1))
  if offer > 0 { @offers_before(day - 1) + [offer] } else { @offers_before(day - 1) }
}

// From its start through this date, it was never paused or at 0%, and no newer release was on
// offer.
pub spec fn Rollout.is_uninterrupted(self, rollouts: [Rollout], through: time.Date) -> Bool {
  every date: time.Date {
    if @start() <= date <= through {
      @offer_on(date) > 0 and not @pauses.has(date) and every newer in rollouts {
        if @version.parts < newer.version.parts { newer.offer_on(date) == 0 }
      }
    }
  }
}

// Returns the first day, from its start, on which it was stopped or a newer release was on offer.
// From then on, its curve may show more than its own pace. A pause can take part of a day that
// counts as open, and devices take a newer release in this one's place.
pub fn Rollout.interrupted_on(self, rollouts: [Rollout]) -> time.Date? {
  claim every date: time.Date {
    if is_before(date, result) { @is_uninterrupted(rollouts, date) }
  }

  replaced = rollouts.filter_map(other => {
    if @version.is_older_than(other.version) { other.first_offer_from(@start()) } else { none }
  })

  (replaced + @stops()).min()
}

// The dates, from its start, on which it was paused or went back to 0%.
fn Rollout.stops(self) -> List<time.Date> {
  claim every date: time.Date {
    if @start() <= date and (@offer_on(date) == 0 or @pauses.has(date)) {
      result.any(stop => stop <= date)
    }
  }

  closed = @steps.filter(step => step.is_paused or step.percentage == 0).map(step => step.date)
  closed + @pauses.filter(date => date >= @start())
}

// With no end, every date is before it.
pub fn is_before(date: time.Date, end: time.Date?) -> Bool {
  end is not some(first) or date < first
}

fn Rollout.first_offer_from(self, from: time.Date) -> time.Date? {
  claim if result is some(first) { from <= first and @offer_on(first) > 0 }
  claim every date: time.Date {
    if from <= date and is_before(date, result) { @offer_on(date) == 0 }
  }

  @steps.map(step => max(step.date, from)).filter(date => @offer_on(date) > 0).min()
}

// Returns the first day on which a newer release was offered to more devices. From then on, the
// share on this release or newer tells of that rollout, and not of this one.
pub fn Rollout.overtaken_on(self, newer: Rollout) -> time.Date? {
  start = @start()
  has_head_start = newer.start() < start and newer.offer_on(start) >= @steps[0].percentage
  if has_head_start { return start }

  @changes(newer).filter(date => date >= start and newer.offer_on(date) > @offer_on(date)).min()
}

// Returns the first day on which a newer release may have been offered to a device that this one
// wasn't. A store can draw a new group for each release, so that's any day of this rollout
// that's short of 100%.
pub fn Rollout.joined_on(self, newer: Rollout) -> time.Date? {
  @changes(newer)
    .filter(date => date >= @start() and newer.offer_on(date) > 0 and @offer_on(date) < whole)
    .min()
}

fn Rollout.changes(self, other: Rollout) -> List<time.Date> {
  (@steps + other.steps).map(step => step.date)
}

// The rollouts follow just the lines of this log that reach the platform.
pub spec fn are_read_from(rollouts: [Rollout], text: [u8], platform: Platform) -> Bool {
  any entries: List<Entry> {
    log_file.are_read_from(entries, input.lines_of(text, "rollout"))
      and follow_log(rollouts, entries.filter(entry => entry.reaches(platform)))
  }
}

// Returns the rollouts of each of the counts' platforms, in their order.
pub fn parse(text: Str, platforms: [Platform]) -> List<List<Rollout>> {
  claim if succeeds {
    result.size == platforms.size and every at, rollouts in result {
      are_read_from(rollouts, text, platforms[at]) and is_oldest_first(rollouts)
    }
  }

  entries = log_file.parse(text, platforms)
  log_file.check_order(entries, platforms)
  platforms.map(platform => {
    from_entries(log_file.reaching(entries, platform)) catch e { fail e.on(platform) }
  })
}

pub spec fn is_oldest_first(rollouts: [Rollout]) -> Bool {
  every i in 0..rollouts.size {
    every j in i + 1..rollouts.size { rollouts[i].version.parts < rollouts[j].version.parts }
  }
}

spec fn Rollout.has_pauses_of(self, entries: [Entry]) -> Bool {
  every entry in entries {
    if entry.version.parts == @version.parts and entry.change is :pause { @pauses.has(entry.date) }
  }
}

// Each rollout has the log's pauses, and its offer on every date. Any other version was never
// offered.
pub spec fn follow_log(rollouts: [Rollout], entries: [Entry]) -> Bool {
  (every rollout in rollouts {
    rollout.has_pauses_of(entries) and every date: time.Date {
      says_offer(entries, rollout.version, date, rollout.offer_on(date))
    }
  })
    and every entry in entries {
      (any rollout in rollouts { rollout.version.parts == entry.version.parts })
        or every date: time.Date { says_offer(entries, entry.version, date, 0) }
    }
}

// Returns the rollouts, oldest version first. One that never left 0% isn't a release yet.
pub fn from_entries(entries: [Entry]) -> List<Rollout> {
  claim if succeeds { follow_log(result, entries) }
  claim if succeeds { is_oldest_first(result) }
  claim if succeeds {
    every rollout in result { rollout.has_no_offer_before_start() }
  }

  var sorted = copy entries
  prove is_strict_weak_order(sorted, (a, b) => comes_before(a, b))
  sorted.sort_with((a, b) => comes_before(a, b))
  histories = sorted.chunks_by(entry => entry.version.parts[..])
  proof runs_are_histories(sorted)
  var rollouts = List<Rollout>()
  for at, history in histories {
    invariant is_oldest_first(rollouts)
    invariant every rollout in rollouts { rollout.has_pauses_of(entries) }
    invariant every rollout in rollouts { rollout.has_no_offer_before_start() }
    invariant every rollout in rollouts {
      every later in histories[at..] { rollout.version.parts < later[0].version.parts }
    }

    invariant every rollout in rollouts {
      every date: time.Date {
        says_offer(entries, rollout.version, date, rollout.offer_on(date))
      }
    }

    invariant every done in histories[..at] {
      (any rollout in rollouts { rollout.version.parts == done[0].version.parts })
        or every date: time.Date { says_offer(entries, done[0].version, date, 0) }
    }

    prove is_history(history, entries)
    if from_history(history, proof_only(entries)) is some(rollout) { rollouts.push(rollout) }
  }

  prove every entry in entries {
    any history in histories { history[0].version.parts == entry.version.parts }
  }

  prove every entry in entries {
    every other in entries {
      every date: time.Date {
        if entry.version.parts == other.version.parts
            and says_offer(entries, other.version, date, 0) {
          says_offer(entries, entry.version, date, 0)
        }
      }
    }
  }

  rollouts
}

fn comes_before(a: Entry, b: Entry) -> Bool {
  if a.version.parts != b.version.parts { return a.version.parts < b.version.parts }
  if a.date != b.date { a.date < b.date } else { a.position < b.position }
}

fn from_history(history: [Entry], entries: ProofOnly<List<Entry>>) -> Rollout? {
  proved require is_history(history, entries)

  claim if succeeds and result is some(rollout) {
    rollout.version == history[0].version
      and rollout.has_no_offer_before_start()
      and rollout.has_pauses_of(entries)
  }

  claim if succeeds {
    every date: time.Date {
      says_offer(entries, history[0].version, date, result?.offer_on(date) else 0)
    }
  }

  steps = steps_of(history)
  prove every date: time.Date {
    says_offer(entries, history[0].version, date, offer_in(steps, date))
  } by {
    replay_is_what_the_log_says(history, entries, date)
  }

  first = try steps.find_where(step => step.percentage > 0)
  prove every date: time.Date { offer_in(steps[first..], date) == offer_in(steps, date) }
  pauses = history.filter(entry => entry.change is :pause).map(entry => entry.date)
  first_line = history.map(entry => entry.line).min() else panic("a history isn't empty")
  Rollout { version: history[0].version, steps: steps[first..], pauses, first_line }
}

fn steps_of(history: [Entry]) -> List<Step> {
  proved require is_in_order(history)

  claim if succeeds { is_earliest_first(result) }
  claim if succeeds {
    every date: time.Date { state_in(result, date) == replayed(history, date) }
  }

  var steps = List<Step>()
  for at, entry in history {
    invariant is_earliest_first(steps)
    invariant every step in steps { at > 0 and step.date <= history[at - 1].date }
    invariant every date: time.Date { state_in(steps, date) == replayed(history[..at], date) }

    step = next_step(steps.last(), entry)
    if steps.last()?.date == entry.date { _ = steps.pop() }

    // A log may repeat the state every day, and a step's date should say when it began.
    is_repeat = steps.last() is some(last)
      and last.percentage == step.percentage
      and last.is_paused == step.is_paused
    if not is_repeat { steps.push(step) }
  }

  steps
}

fn next_step(previous: Step?, entry: Entry) -> Step {
  if entry.change is :percentage(percentage) {
    return Step { date: entry.date, percentage, is_paused: false }
  }

  before = previous else fail input.BadLine {
    line: entry.line,
    message: "{entry.version} has no percentage before this line",
  }

  Step { date: entry.date, percentage: before.percentage, is_paused: entry.change is :pause }
}
