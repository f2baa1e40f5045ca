// Works out how long each cat has eaten for, from her sightings.

must only panic explicitly

import ../tag { Identity }

// A cat that's unseen for longer than this wasn't eating meanwhile.
const longest_gap = 10s

// `seen_eating` has the time of each cat's latest sighting, if she could eat then. It's kept
// apart from the visits, so that a visit that's dropped can't win a cat more food.
pub type EatingTimer { pub readonly seen_eating: Map<Identity, Duration> = Map() }

pub fn EatingTimer.new() -> EatingTimer {
  claim result.seen_eating.is_empty()

  EatingTimer {}
}

// Notes a sighting, and returns the eating time since the cat's last one. She `can_eat` at a lid
// that's open and isn't jammed.
pub fn EatingTimer.record(edit self, cat: Identity, at: Duration, can_eat: Bool) -> Duration {
  claim result == (old self).time_eaten(cat, at, can_eat)
  claim @follows(old self, cat, at, can_eat)

  @seen_eating.retain((_, seen) => at - seen <= longest_gap)
  previous = @seen_eating.swap_remove(cat)
  if not can_eat { return 0s }
  @seen_eating[cat] = at
  at - (previous else at)
}

// The claims are written in these terms, which share no code or constants with the above.

// The time since the cat's last sighting, if that's at most ten seconds and she could eat at both.
pub spec fn EatingTimer.time_eaten(self, cat: Identity, at: Duration, can_eat: Bool) -> Duration {
  if can_eat and @seen_eating.get(cat) is some(seen) and at - seen <= 10s { at - seen } else { 0s }
}

// Whether this is `earlier` with one more sighting. Other cats' are kept for ten seconds.
pub spec fn EatingTimer.follows(
  self,
  earlier: EatingTimer,
  cat: Identity,
  at: Duration,
  can_eat: Bool,
) -> Bool {
  every other: Identity {
    @seen_eating.get(other)
      == if other == cat {
        if can_eat { some(at) } else { none }
      } else if earlier.seen_eating.get(other) is some(seen) and at - seen <= 10s {
        some(seen)
      } else {
        none
      }
  }
}
