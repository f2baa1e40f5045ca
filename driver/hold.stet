// Times the owner's hold, which keeps the lid from starting to close while the bowl is filled.

must only panic explicitly

// A hold that's forgotten can't leave the food uncovered for longer than this.
const hold_time = 2m

// Only a step knows the time, so a hold is `asked` until the next one.
pub type Hold = off | asked | since(Duration)

// What the hold has become by a step at this time.
pub fn Hold.at(self, now: Duration) -> Hold {
  match self {
    :asked => :since(now)
    :since(start) if now - start < hold_time => self
    :since(_) | :off => :off
  }
}

// Whether a step at this time is the first since the latest request, or under two minutes after it.
pub spec fn Hold.covers(self, now: Duration) -> Bool {
  self == :asked or (self is :since(start) and now - start < 2m)
}
