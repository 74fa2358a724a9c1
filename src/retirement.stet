// What each minimum supported version would strand, and which one to suggest.
import time
import ./census { Census, Devices, older_than }
import ./outlook { Outlook }
import ./share { Share, whole }
import ./version { Version }

pub data Candidate { version: Version, stranded: Devices, outlook: Outlook }

pub data Plan {
  date: time.Date,
  total: Devices,
  previous_total: Devices?,
  allowed: Share,
  candidates: List<Candidate>,  // Oldest first.
  suggested: Size,              // A position in `candidates`.
} where total > 0, suggested < candidates.size

// Makes a plan for the last of `days`.
pub fn plan(days: [Census], allowed: Share) -> Plan {
  require days.size > 0, days.all(day => day.total > 0)

  spec counts = days[days.size - 1].counts

  // Each counted version is a candidate, and strands just the devices on older ones.
  claim result.total == counts.sum(count => count.devices)
  claim result.candidates.size == counts.size
  claim every at, candidate in result.candidates {
    candidate.version == counts[at].version
      and candidate.stranded == older_than(counts, candidate.version)
  }

  // The suggested one is the newest that strands no more than the allowed share.
  claim every at, candidate in result.candidates {
    (at <= result.suggested) == (candidate.stranded * whole <= allowed * result.total)
  }

  today = days[days.size - 1]
  outlooks = outlook.for_each_version(days, allowed)
  candidates = List.filled_by(today.counts.size, at => {
    version = today.counts[at].version
    Candidate { version, stranded: today.stranded_by(version), outlook: outlooks[at] }
  })

  Plan {
    date: today.date,
    total: today.total,
    previous_total: days.get(days.size - 2)?.total,
    allowed,
    candidates,
    suggested: today.minimum(allowed),
  }
}

// An export that's taken early in a day has only the keenest users, who are on newer versions.
pub fn Plan.looks_incomplete(self) -> Bool {
  @previous_total is some(previous) and @total * 4 < previous * 3
}
