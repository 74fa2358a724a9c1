// A simulated fleet, whose true pace the tests know. It shares no code with the program's rules.
import random
import ./census { Census }
import ./fixtures
import ./rollout { Rollout }

pub data Launch {
  start: Int,
  percentages: List<Int>,  // One for each day, where 0 is a pause. The last one holds from then on.
  daily_uptake: F64 = 0.3,  // The chance that a device updates on a day that it's offered this.
  is_logged: Bool = true,
}

pub data Fleet {
  launches: List<Launch>,  // These are versions 1.1, 1.2 and so on, and devices begin on 1.0.
  days: Int,
  devices: Int = 1_000_000,
  weights: List<F64> = [1.0],  // Scale the uptake on a device's nth offered day. The last holds.
  draw: u64? = none,  // With a seed, the store draws a new group of devices for each release.
  is_prompted_anew: Bool = false,  // Each release that's on offer is a further chance to update.
}

fn Launch.percentage_on(self, day: Int) -> Int {
  if day < @start { 0 } else { @percentages[min(day - @start, @percentages.size - 1)] }
}

pub fn Fleet.log_entries(self) -> List<(Int, Text, Text)> {
  var entries = List<(Int, Text, Text)>()
  for at, launch in @launches {
    if not launch.is_logged { continue }
    for offset, percentage in launch.percentages {
      value = if percentage == 0 { "pause" } else { "{percentage}" }
      entries.push((launch.start + offset, "1.{at + 1}", value))
    }
  }

  entries
}

pub fn Fleet.rollouts(self) -> List<Rollout> { fixtures.log(@log_entries()) }

// The fleet is 100 equal groups, and a rollout at n% is offered to those whose turn is below n.
fn Fleet.turns(self, at: Int) -> List<Int> {
  var turns = List.filled_by(100, group => group)
  if @draw is some(seed) {
    var rng = random.new(seed +% u64(at))
    rng.shuffle(edit turns)
  }

  turns
}

// Returns how much of a group has none of these releases, day by day. It moves toward them on each
// day that it's offered any, at the newest's pace.
fn Fleet.waiting(self, launches: [Launch], turns: [Int]) -> List<F64> {
  var shares = List<F64>(), waiting = 1.0, offered_days = 0
  for day in 0..@days {
    for at, launch in reverse launches {
      if launch.percentage_on(day) <= turns[at] { continue }
      waiting *= 1.0 - launch.daily_uptake * @weights[min(offered_days, @weights.size - 1)]
      offered_days += 1
      break
    }

    shares.push(waiting)
  }

  shares
}

// Returns how many devices are on each release or a newer one, day by day.
fn Fleet.devices_on_or_after(self) -> List<List<Int>> {
  all_turns = List.filled_by(@launches.size, at => @turns(at))
  var shares = List.filled(@launches.size, List.filled(@days, 0.0))
  for group in 0..100 {
    turns = all_turns.map(order => order[group])
    var waiting = List.filled(@days, 1.0)
    for at in reverse 0..@launches.size {
      if @is_prompted_anew {
        for day, part in @waiting(@launches[at..at + 1], turns[at..]) { waiting[day] *= part }
      } else {
        waiting = @waiting(@launches[at..], turns[at..])
      }

      for day, part in waiting { shares[at][day] += (1.0 - part) / 100.0 }
    }
  }

  shares.map(daily => {
    daily.map(share => (share * F64(@devices)).round().to_int() else panic("it's finite"))
  })
}

pub fn Fleet.censuses(self) -> List<Census> {
  names = List.filled_by(@launches.size + 1, at => "1.{at}")
  reached = [List.filled(@days, @devices)] + @devices_on_or_after() + [List.filled(@days, 0)]
  List.filled_by(@days, day => {
    counts =
      List.filled_by(names.size, at => (names[at][..], reached[at][day] - reached[at + 1][day]))
    fixtures.census(day, counts)
  })
}

pub const usual_ramp: List<Int> = [5, 20, 50, 100]

// Four weekly releases at the usual pace, and then `latest` for `days` days.
pub fn after_four_usual(percentages: [Int], days: Int, daily_uptake: F64 = 0.3) -> Fleet {
  usual = List.filled_by(4, week => Launch { start: week * 7, percentages: usual_ramp })
  Fleet { launches: usual + [Launch { start: 28, percentages, daily_uptake }], days: 28 + days }
}
