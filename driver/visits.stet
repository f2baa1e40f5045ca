// Turns sightings of cats into the owner's list of visits.

must only panic explicitly

import ../tag { Identity }

// A cat that's back within this time hadn't really left.
const longest_pause = 10s

pub type Capacity = Int where it >= 1

// A read that found a cat whom an earlier one had found too. `at` is when it began, since start-up,
// and `eating_time` is since her last sighting.
pub data Sighting {
  cat: Identity,
  at: Duration,
  is_due: Bool,
  is_lid_open: Bool,
  eating_time: Duration,
}

// The times are of the first and last sightings, since start-up. `is_allowed` says whether the cat
// was due at any of them. `found_lid_open` says whether the lid was open at any, even partly, so
// for a cat that isn't allowed, it's a chance that she had to steal. `eating_time` is how much of
// the time between them she spent at a lid that was open and not jammed.
pub data Visit {
  cat: Identity,
  is_allowed: Bool,
  arrived: Duration,
  last_seen: Duration,
  found_lid_open: Bool,
  eating_time: Duration,
}

// `visits` are in order of arrival. `dropped` counts the ones that there was no room for.
pub type VisitLog {
  pub readonly capacity: Capacity,
  pub readonly visits: List<Visit> = [],
  pub readonly dropped: Size = 0,
}
  claim @visits.size <= @capacity

pub fn VisitLog.new(capacity: Capacity) -> VisitLog {
  claim result.capacity == capacity and result.visits.is_empty() and result.dropped == 0

  VisitLog { capacity }
}

// Adds a sighting to the cat's current visit, or starts a new one. Its eating time came before it,
// so that isn't part of a visit that it starts.
pub fn VisitLog.record(edit self, sighting: Sighting) {
  claim @follows(old self, sighting)
  claim any visit in @visits {
    visit.cat == sighting.cat
      and visit.last_seen == sighting.at
      and (visit.is_allowed or not sighting.is_due)
  }

  // A visit only leaves the list when that's full, and then it's counted.
  claim @visits.size + @dropped >= old @visits.size + old @dropped
  claim @dropped == old @dropped or old @visits.size == @capacity
  claim @keeps_open_lid_visits_of(old self)

  Sighting { cat, at, is_due, is_lid_open, eating_time } = sighting
  latest = @visits.find_last_where(visit => visit.cat == cat)
  if latest is some(index) and at - @visits[index].last_seen <= longest_pause {
    edit visit = @visits[index]
    visit.is_allowed = visit.is_allowed or is_due
    visit.last_seen = at
    visit.found_lid_open = visit.found_lid_open or is_lid_open
    visit.eating_time += eating_time
    return
  }

  if @visits.size == @capacity {
    _ = @visits.remove(first_to_go(@visits))
    @dropped += 1
  }

  @visits.push(Visit {
    cat,
    is_allowed: is_due,
    arrived: at,
    last_seen: at,
    found_lid_open: is_lid_open,
    eating_time: 0s,
  })
}

// A cat who naps at the edge of the range makes hundreds of visits at a shut lid. So while such
// visits are half of the list or more, they go first.
fn first_to_go(visits: [Visit]) -> Size {
  at_shut_lid = visits.count(visit => not visit.found_lid_open)
  oldest_of_those = visits.find_where(visit => not visit.found_lid_open)
  if oldest_of_those is some(index) and 2 * at_shut_lid >= visits.size { index } else { 0 }
}

// The claims are written in these terms, which share no code or constants with the above.

// Whether this is `earlier` with one more sighting. It either extends the cat's current visit or
// starts one at the end, and nothing else changes, except that a full list loses one visit and
// counts it.
pub spec fn VisitLog.follows(self, earlier: VisitLog, sighting: Sighting) -> Bool {
  opaque
  (visits, started) = (earlier.visits, started_by(sighting))
  @capacity == earlier.capacity
    and if any at in 0..visits.size { is_current(visits, at, sighting) } {
      @dropped == earlier.dropped and @visits.size == visits.size and every at in 0..visits.size {
        @visits[at]
          == if is_current(visits, at, sighting) {
            extended(visits[at], sighting)
          } else {
            visits[at]
          }
      }
    } else if visits.size == earlier.capacity {
      @dropped == earlier.dropped + 1 and any at in 0..visits.size {
        is_first_to_go(visits, at) and @visits == visits[..at] + visits[at + 1..] + [started]
      }
    } else {
      @dropped == earlier.dropped and @visits == visits + [started]
    }
}

// Whether this still has the latest of the visits in `earlier` that found the lid open, up to half
// of its capacity.
pub spec fn VisitLog.keeps_open_lid_visits_of(self, earlier: VisitLog) -> Bool {
  opaque
  every at, kept in earlier.visits {
    not kept.found_lid_open
      or earlier.visits[at + 1..].count(later => later.found_lid_open) >= earlier.capacity / 2
      or any visit in @visits {
        visit.cat == kept.cat and visit.arrived == kept.arrived and visit.found_lid_open
      }
  }
}

// Whether `visits[at]` is the oldest that never found the lid open, if at least half didn't, or
// else the oldest of all.
spec fn is_first_to_go(visits: [Visit], at: Int) -> Bool {
  if 2 * visits.count(visit => visit.found_lid_open) > visits.size { return at == 0 }
  0 <= at < visits.size
    and not visits[at].found_lid_open
    and every older in 0..at { visits[older].found_lid_open }
}

// Whether `visits[at]` is the sighted cat's latest visit, and she was seen within ten seconds.
spec fn is_current(visits: [Visit], at: Int, sighting: Sighting) -> Bool {
  0 <= at < visits.size
    and visits[at].cat == sighting.cat
    and sighting.at - visits[at].last_seen <= 10s
    and every later in at + 1..visits.size { visits[later].cat != sighting.cat }
}

spec fn started_by(sighting: Sighting) -> Visit {
  Visit {
    cat: sighting.cat,
    is_allowed: sighting.is_due,
    arrived: sighting.at,
    last_seen: sighting.at,
    found_lid_open: sighting.is_lid_open,
    eating_time: 0s,
  }
}

spec fn extended(visit: Visit, sighting: Sighting) -> Visit {
  Visit {
    ..visit,
    is_allowed: visit.is_allowed or sighting.is_due,
    last_seen: sighting.at,
    found_lid_open: visit.found_lid_open or sighting.is_lid_open,
    eating_time: visit.eating_time + sighting.eating_time,
  }
}
