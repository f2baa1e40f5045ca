// Times of day, which are given as the time since midnight.

must only panic explicitly

pub const day = 24h

pub type TimeOfDay = Duration where 0s <= it < day

// The clock has gone from `from` to `to`, and has reached each time in the `span` after `from`.
pub data Sweep { from: TimeOfDay, span: Duration, to: TimeOfDay }

// What a clock that shows `time` will show once `span` has passed.
pub fn later(time: TimeOfDay, span: Duration) -> TimeOfDay {
  proved require span >= 0s
  claim result.micros() == (time.micros() + span.micros()) % (24h).micros()

  sum = time + (span - span.round_down(day))
  if sum < day { sum } else { sum - day }
}

// How long a clock that shows `from` takes to reach `to`. If it shows that already, it's a day.
pub fn time_until(from: Duration, to: Duration) -> Duration {
  if to > from { to - from } else { to - from + day }
}

// The claims are written in these terms, which share no code or constants with the above.

pub spec fn is_in_day(time: Duration) -> Bool { 0s <= time < 24h }

// Whether the sweep gets to `time`, today or tomorrow.
pub spec fn Sweep.reaches(self, time: Duration) -> Bool {
  0s < time - @from <= @span or time + 24h - @from <= @span
}

// Whether `to` is where the clock gets to by running for `span`, and not by being set.
pub spec fn Sweep.is_run(self) -> Bool {
  @span >= 0s and (@span >= 24h or @to == @from + @span or @to + 24h == @from + @span)
}
