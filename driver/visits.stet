// Turns sightings of cats into the owner's list of visits.

must only panic explicitly

import ../tag { Identity }

// A cat that's back within this time hadn't really left.
const longest_pause = 10s

pub type Capacity = Int where it >= 1

// The times are of the first and last sightings. `found_lid_open` says whether the lid was open at
// any of them, even partly, so for a cat that isn't allowed, it's a chance that she had to steal.
pub data Visit {
  cat: Identity,
  is_allowed: Bool,
  arrived: Duration,
  last_seen: Duration,
  found_lid_open: Bool,
}

// `visits` are in order of arrival. `dropped` counts the older ones that there was no room for.
pub type VisitLog {
  capacity: Capacity,
  pub readonly visits: List<Visit> = [],
  pub readonly dropped: Size = 0,
}
  claim @visits.size <= @capacity

pub fn VisitLog.new(capacity: Capacity) -> VisitLog { VisitLog { capacity } }

// Adds a sighting to the cat's current visit, or starts a new one.
pub fn VisitLog.record(
  edit self,
  cat: Identity,
  is_allowed: Bool,
  at: Duration,
  is_lid_open: Bool,
) {
  claim any visit in @visits { visit.cat == cat and visit.last_seen == at }

  // A visit only leaves the list when that's full, and then it's counted.
  claim @visits.size + @dropped >= old @visits.size + old @dropped
  claim @dropped == old @dropped or old @visits.size == @capacity

  latest = @visits.find_last_where(visit => visit.cat == cat)
  if latest is some(index) and at - @visits[index].last_seen <= longest_pause {
    edit visit = @visits[index]
    visit.last_seen = at
    visit.found_lid_open = visit.found_lid_open or is_lid_open
    return
  }

  if @visits.size == @capacity {
    _ = @visits.remove(0)
    @dropped += 1
  }

  @visits.push(Visit { cat, is_allowed, arrived: at, last_seen: at, found_lid_open: is_lid_open })
}
