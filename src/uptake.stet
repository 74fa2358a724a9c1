// What it means for releases to spread at one pace. Only claims use this, since the program never
// knows the true pace.
import ./share { Share, whole }

// For each n, the share of devices that update on the nth day that they're offered a release. It
// can have any shape, and some devices may never update.
pub type Uptake = List<Share> where it.sum() <= whole

// The share that a rollout reaches by itself, given its offer on each unpaused day. A wider offer
// includes a narrower one's devices, so those that have had n days are the nth widest offer.
pub spec fn reach(uptake: [Share], offers: [Share]) -> Int {
  weighted(uptake, offers.sorted().reversed()) / whole
}

pub spec fn weighted(uptake: [Share], widest_first: [Share]) -> Int {
  claim result >= 0

  last = uptake.last() else return 0
  day = uptake.size - 1
  weighted(uptake[..day], widest_first) + last * nth(widest_first, day)
}

pub spec fn nth(offers: [Share], day: Int) -> Int { offers.get(day) else 0 }

// Checks the definition on one case. 30% update on their first day and 20% on their second. Half of
// the fleet has had two days, and the other half one.
pub proof fn reach_of_a_ramp() { claim reach([300_000, 200_000], [500_000, whole]) == 400_000 }
