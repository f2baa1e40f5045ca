// Measures the antenna's level at every setting, so that the owner can compare bowls.
//
// All 64 probes in a row would leave a moving lid unwatched for too long, so they come in batches.

must only panic explicitly

import ../hardware { Antenna, Level, Setting }
import ./probe_budget
import ./tuner

// `levels` has the level at each setting, and `finished` is a time since start-up.
pub data BowlReport { levels: [Level; 64], best_setting: Setting, finished: Duration }

// A check is `busy` while it's waiting or under way. It's then `finished` for just one round, even
// if the next one has already been asked for.
pub type CheckStatus = idle | busy | finished(read BowlReport)

pub type BowlCheck {
  // The first setting that's still to be measured, or none if no check is waiting or under way.
  pub readonly next: Setting? = none,

  // Only the levels below `next` belong to the check that's under way.
  pub readonly levels: [Level; 64] = [0; 64],
  pub readonly report: BowlReport? = none,

  // The last step finished a check.
  pub readonly has_just_finished: Bool = false,
}
  // The best setting has the highest level, and of several that tie, it's the lowest.
  claim if @report is some(report) {
    best = report.levels[report.best_setting]
    (every setting in 0..64 { report.levels[setting] <= best })
      and every setting in 0..report.best_setting { report.levels[setting] < best }
  }

  claim if @has_just_finished { @report is not none }

pub fn BowlCheck.new() -> BowlCheck {
  claim result.next is none and result.report is none and not result.has_just_finished

  BowlCheck {}
}

pub fn BowlCheck.ask(edit self) {
  claim identical(self, BowlCheck { ..old self, next: old @next else 0 })

  if @next is none { @next = 0 }
}

pub fn BowlCheck.status(self) -> CheckStatus {
  claim match result {
    :finished(report) => @has_just_finished and @report == report
    :busy => not @has_just_finished and @next is not none
    :idle => not @has_just_finished and @next is none
  }

  if @has_just_finished and @report is some(report) { return :finished(report) }
  if @next is none { :idle } else { :busy }
}

// Measures the next batch, if a check is waiting or under way, and then tunes back to `home`. It's
// called once in each round, and no read may be running.
pub fn BowlCheck.step(edit self, now: Duration, home: Setting) {
  spec first = old @next else 64
  spec end = min(first + 13, 64)

  // With no check, it leaves the antenna alone.
  claim old @next is not none or Antenna.tune never called
  claim never uses Antenna except [Antenna.tune, tuner.measure]

  // It probes once at each of the next 13 settings, or at those that are left.
  claim Antenna.probe.calls.size == end - first
  claim @next == Setting.of(end)
  claim every setting in first..end {
    any tuner.measure(tuned) returned level { tuned == setting and level == @levels[setting] }
  }

  claim every setting in 0..first { @levels[setting] == (old @levels)[setting] }

  // The report only changes at the last batch, and is then of this check's levels.
  claim @has_just_finished == (first < end and end == 64)
  claim if @has_just_finished {
    @report is some(report) and report.levels == @levels and report.finished == now
  } else {
    @report == old @report
  }

  // Anywhere else, the next round's probe would look like movement.
  claim old @next is none or (last Antenna.tune(setting) returned _ and setting == home)

  @has_just_finished = false
  start = @next else return
  stop = min(start + probe_budget.for_bowl_check, 64)
  for setting in start..stop { @levels[setting] = tuner.measure(setting) }
  Antenna.tune(home)

  @next = Setting.of(stop)
  if @next is none {
    @report = BowlReport { levels: @levels, best_setting: tuner.best_of(@levels), finished: now }
    @has_just_finished = true
  }
}
