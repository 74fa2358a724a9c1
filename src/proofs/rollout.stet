// Why sorting the log's lines and replaying each version's gives the offers that the log says.
part of rollout

spec data State { percentage: Int, is_paused: Bool }

spec fn State.offer(self) -> Int {
  if @is_paused { 0 } else { @percentage }
}

spec fn is_earliest_first(steps: [Step]) -> Bool {
  every i in 0..steps.size {
    every j in i + 1..steps.size { steps[i].date < steps[j].date }
  }
}

spec fn state_in(steps: [Step], date: time.Date) -> State {
  last = steps.last() else return State { percentage: 0, is_paused: false }
  if last.date <= date {
    State { percentage: last.percentage, is_paused: last.is_paused }
  } else {
    state_in(steps[..steps.size - 1], date)
  }
}

spec fn offer_in(steps: [Step], date: time.Date) -> Int {
  claim result
    == if steps.last_where(step => step.date <= date) is some(step) and not step.is_paused {
      step.percentage
    } else {
      0
    }

  state_in(steps, date).offer()
}

spec fn replayed(history: [Entry], date: time.Date) -> State {
  last = history.last() else return State { percentage: 0, is_paused: false }
  before = replayed(history[..history.size - 1], date)
  if last.date > date { return before }
  match last.change {
    :percentage(percentage) => State { percentage, is_paused: false }
    :pause => State { ..before, is_paused: true }
    :resume => State { ..before, is_paused: false }
  }
}

spec fn is_in_order(history: [Entry]) -> Bool {
  every i in 0..history.size {
    every j in i..history.size {
      history[i].date < history[j].date
        or history[i].date == history[j].date and history[i].position <= history[j].position
    }
  }
}

// All of one version's entries, in order.
spec fn is_history(history: [Entry], entries: [Entry]) -> Bool {
  history.size > 0
    and is_in_order(history)
    and (every entry in history {
      entries.has(entry) and entry.version.parts == history[0].version.parts
    })
    and every entry in entries {
      if entry.version.parts == history[0].version.parts { history.has(entry) }
    }
}

proof fn runs_are_histories(sorted: [Entry]) {
  require every i in 0..sorted.size {
    every j in i..sorted.size { not comes_before(sorted[j], sorted[i]) }
  }

  spec runs = sorted.chunks_by(entry => entry.version.parts[..])

  claim every run in runs { is_history(run, sorted) }
  claim every entry in sorted {
    any run in runs { run[0].version.parts == entry.version.parts }
  }

  claim every i in 0..runs.size {
    every j in i + 1..runs.size { runs[i][0].version.parts < runs[j][0].version.parts }
  }

  decreases sorted.size

  if sorted.size > 0 {
    spec first = runs[0]
    spec rest = sorted[first.size..]
    runs_are_histories(rest)
    prove runs == [first] + rest.chunks_by(entry => entry.version.parts[..])
    prove sorted == first + rest
    prove every entry in first { entry.version.parts == sorted[0].version.parts }
    prove rest.size == 0 or sorted[0].version.parts < rest[0].version.parts
    prove every entry in rest { sorted[0].version.parts < entry.version.parts }
    prove is_history(first, sorted)
    prove every run in runs[1..] {
      is_history(run, rest) and sorted[0].version.parts < run[0].version.parts
    }

    prove every run in runs[1..] { is_history(run, sorted) }
  }
}

proof fn replay_finds_latest(history: [Entry], version: Version, date: time.Date) {
  require is_in_order(history), every entry in history { entry.version.parts == version.parts }

  spec state = replayed(history, date)

  claim state.percentage == 0 or any entry in history { entry.date <= date }
  claim every entry in history {
    if log_file.is_latest(entry, history, version, date) {
      state.is_paused == (entry.change is :pause)
    }
  }

  claim every entry in history {
    if entry.change is :percentage(percentage)
        and log_file.is_latest_percentage(entry, history, version, date) {
      state.percentage == percentage
    }
  }

  if history.size > 0 {
    replay_finds_latest(history[..history.size - 1], version, date)
  }
}

proof fn replay_is_what_the_log_says(history: [Entry], entries: [Entry], date: time.Date) {
  require is_history(history, entries)

  claim says_offer(entries, history[0].version, date, replayed(history, date).offer())

  replay_finds_latest(history, history[0].version, date)
}
