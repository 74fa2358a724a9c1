// One day's device counts.
import time
import ./share { Share, whole }
import ./version { Version }

// Far above any real fleet. It keeps a count times a share in parts per million within an Int.
pub const max_devices = 1_000_000_000_000

pub type Devices = Int where 0 <= it <= max_devices
pub data Count { version: Version, devices: Devices }

pub type Census {
  pub readonly date: time.Date,
  pub readonly counts: List<Count>,
  pub readonly total: Devices,
}
  claim @total == @counts.sum(count => count.devices)
  claim is_oldest_first(@counts)

pub spec fn is_oldest_first(counts: [Count]) -> Bool {
  every i in 0..counts.size {
    every j in i + 1..counts.size { counts[i].version.parts < counts[j].version.parts }
  }
}

pub spec fn is_earliest_first(days: [Census]) -> Bool {
  every i in 0..days.size {
    every j in i + 1..days.size { days[i].date < days[j].date }
  }
}

// A day that has under three quarters of the usual devices may have been cut short.
pub fn is_far_fewer(devices: Devices, usual: Devices) -> Bool { devices * 4 < usual * 3 }

pub type Refusal = counted_twice | too_many_devices

pub fn Census.new(date: time.Date) -> Census { Census { date, counts: [], total: 0 } }

pub fn Census.add(edit self, take count: Count) {
  claim if succeeds { is_permutation(@counts, old @counts + [old count]) }

  at = @position_of(count.version)
  if at < @counts.size and @counts[at].version.is_same_as(count.version) {
    fail Refusal.counted_twice
  }

  @total = Devices.of(@total + count.devices) else fail Refusal.too_many_devices
  @counts.insert(at, count)
}

// Returns how many of the counted versions are older than this one.
fn Census.position_of(self, version: Version) -> Size {
  claim result <= @counts.size
  claim every at, count in @counts { (at < result) == (count.version.parts < version.parts) }

  @counts.partition_point(count => count.version.is_older_than(version))
}

// Returns how many of these devices are on versions that `later` has no count for, not even 0.
pub fn Census.unlisted_in(self, later: Census) -> Devices {
  @counts.sum(count => if later.has(count.version) { 0 } else { count.devices })
}

fn Census.has(self, version: Version) -> Bool {
  @lowest_from(version) is some(listed) and listed.is_same_as(version)
}

// Returns the lowest version that has a count, even of 0, and is at least as new as this one.
pub fn Census.lowest_from(self, version: Version) -> read Version? {
  @counts.get(@position_of(version))?.version
}

// A count of 0 devices is enough.
pub fn Census.has_as_new_as(self, version: Version) -> Bool {
  claim result == any count in @counts { version.parts <= count.version.parts }

  @counts.last() is some(newest) and not newest.version.is_older_than(version)
}

// Returns how many devices would be locked out if `minimum` were the oldest supported version.
pub fn Census.stranded_by(self, minimum: Version) -> Devices {
  claim result == older_than(@counts, minimum)
  claim result <= @total

  @counts[..@position_of(minimum)].sum(count => count.devices)
}

pub spec fn older_than(counts: [Count], version: Version) -> Int {
  counts.sum(count => if count.version.parts < version.parts { count.devices } else { 0 })
}

// Returns the position in `counts` of the version to suggest as the minimum.
pub fn Census.position_of_minimum(self, allowed: Share) -> Size {
  require @total > 0

  claim result < @counts.size

  // It strands no more than the allowed share, and every newer version would strand more.
  claim older_than(@counts, @counts[result].version) * whole <= allowed * @total
  claim every newer in @counts[result + 1..] {
    older_than(@counts, newer.version) * whole > allowed * @total
  }

  var at = 0, stranded = 0
  while at + 1 < @counts.size and (stranded + @counts[at].devices) * whole <= allowed * @total {
    stranded += @counts[at].devices
    at += 1
  }

  at
}

// Returns the share of devices that are on this version or a newer one.
pub fn Census.adoption_of(self, version: Version) -> Share {
  require @total > 0

  claim result == (@total - older_than(@counts, version)) * whole / @total

  share.of(@total - @stranded_by(version), @total)
}

// Returns the share of devices that are on just this version.
pub fn Census.share_on(self, version: Version) -> Share {
  require @total > 0

  claim result == on_just(@counts, version) * whole / @total

  count = @counts.get(@position_of(version)) else return 0
  if count.version.is_same_as(version) { share.of(count.devices, @total) } else { 0 }
}

pub spec fn on_just(counts: [Count], version: Version) -> Int {
  counts.sum(count => if count.version.parts == version.parts { count.devices } else { 0 })
}

// Some devices move from one version to a newer one. That lowers no release's adoption, and leaves
// it just as it was if they already had that release or a newer one.
pub proof fn moving_on_is_no_loss(
  before: Census,
  after: Census,
  from: Size,
  to: Size,
  moved: Devices,
  release: Version,
) {
  require before.total > 0, from < to < before.counts.size, after.counts.size == before.counts.size

  spec source = before.counts[from]
  spec target = before.counts[to]
  spec drained = after.counts[from]
  spec filled = after.counts[to]

  require after.counts == before.counts.with_item_at(from, drained).with_item_at(to, filled)
  require drained.version == source.version, drained.devices == source.devices - moved
  require filled.version == target.version, filled.devices == target.devices + moved

  claim after.total == before.total
  claim after.adoption_of(release) >= before.adoption_of(release)
  claim if source.version.parts >= release.parts {
    after.adoption_of(release) == before.adoption_of(release)
  }
}
