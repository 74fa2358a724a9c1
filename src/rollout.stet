// The rollout log: what share of devices each release was offered to, day by day.
import time
import ./input
import ./log_file { Entry }
import ./share { Share, whole }
import ./version { Version }

// The state of a rollout from the start of `date`.
pub data Step { date: time.Date, percentage: Share, is_paused: Bool }

// The steps are in order, with one for a day at most. The first is the day that it was released.
pub data Rollout { version: Version, steps: List<Step> } where steps.size > 0

pub fn Rollout.start(self) -> time.Date { @steps[0].date }

pub fn Rollout.step_on(self, date: time.Date) -> Step? {
  @steps.last_where(step => step.date <= date)
}

// Returns the share of devices that could update to the release that day.
pub fn Rollout.offer_on(self, date: time.Date) -> Share {
  claim if @step_on(date) is some(step) and step.is_paused { result == 0 }

  step = @step_on(date) else return 0
  if step.is_paused { 0 } else { step.percentage }
}

// The offer on each unpaused day, from the start up to this date.
pub spec fn Rollout.offers_through(self, date: time.Date) -> [Share] {
  claim result.size <= 1 << 22  // The calendar has fewer days than this.

  @offers_before(time.epoch_day(date) + 1)
}

pub spec fn Rollout.offers_before(self, day: Int) -> [Share] {
  decreases day - time.epoch_day(@start())
  claim result.size <= max(day - time.epoch_day(@start()), 0)

  if day <= time.epoch_day(@start()) { return [] }
  offer = @offer_on(time.date_of_epoch_day(day - 1))
  if offer > 0 { @offers_before(day - 1) + [offer] } else { @offers_before(day - 1) }
}

// Returns the first day on which a newer release was offered to more devices. From then on, the
// share on this release or newer tells of that rollout, and not of this one.
pub fn Rollout.overtaken_on(self, newer: Rollout) -> time.Date? {
  start = @start()
  has_head_start = newer.start() < start and newer.offer_on(start) >= @steps[0].percentage
  if has_head_start { return start }

  @changes(newer).filter(date => date >= start and newer.offer_on(date) > @offer_on(date)).min()
}

// Returns the first day on which a newer release may have been offered to a device that this one
// wasn't. A store can draw a new group for each release, so that's any day short of 100%.
pub fn Rollout.joined_on(self, newer: Rollout) -> time.Date? {
  @changes(newer).filter(date => newer.offer_on(date) > 0 and @offer_on(date) < whole).min()
}

fn Rollout.changes(self, other: Rollout) -> List<time.Date> {
  (@steps + other.steps).map(step => step.date)
}

pub fn parse(text: Str) -> List<Rollout> { from_entries(log_file.parse(text)) }

// Returns the rollouts, oldest version first. One that never left 0% isn't a release yet.
pub fn from_entries(entries: [Entry]) -> List<Rollout> {
  sorted = entries.sorted_by(entry => (entry.version.parts[..], entry.date, entry.line))
  var rollouts = List<Rollout>()
  for history in sorted.chunks_by(entry => entry.version.parts[..]) {
    steps = steps_of(history)
    first = steps.find_where(step => step.percentage > 0) else continue
    rollouts.push(Rollout { version: history[0].version, steps: steps[first..] })
  }

  rollouts
}

fn steps_of(history: [Entry]) -> List<Step> {
  var steps = List<Step>()
  for entry in history {
    step = next_step(steps.last(), entry)
    if steps.last()?.date == entry.date { _ = steps.pop() }

    // A log may repeat the state every day, and a step's date should say when it began.
    is_repeat = steps.last() is some(last)
      and last.percentage == step.percentage
      and last.is_paused == step.is_paused
    if not is_repeat { steps.push(step) }
  }

  steps
}

fn next_step(previous: Step?, entry: Entry) -> Step {
  if entry.change is :percentage(percentage) {
    return Step { date: entry.date, percentage, is_paused: false }
  }

  before = previous else fail input.BadLine {
    line: entry.line,
    message: "{entry.version} has no percentage before this line",
  }

  Step { date: entry.date, percentage: before.percentage, is_paused: entry.change is :pause }
}
