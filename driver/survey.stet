// Keeps a recent level for every setting, since a climb alone can miss the highest peak.
//
// It probes one setting at a time, in turn, so that an idle antenna stays off nearly all the time.

must only panic explicitly

import ../hardware { Antenna, Level, Setting }
import ./bowl_check { CheckStatus }
import ./tuner { Measurement }

// That's every other round, or 32 seconds for all the settings. It's a time and not a count of
// rounds, so that it still takes under a minute if late steps put the rounds 900 ms apart.
const time_between_probes = 400ms

// `next` is the setting whose turn it is, and `updated` is when a level was last taken in.
pub type Survey {
  pub readonly levels: [Level; 64] = [0; 64],
  pub readonly next: Setting = 0,
  pub readonly updated: Duration = 0s,
}

pub fn Survey.new() -> Survey { Survey {} }

// Takes in any new levels, and returns the highest of those. It leaves the antenna on `home`, and
// no read may be running. A bowl check leaves a step no room for another probe, so the survey waits
// for it, and then takes all of its levels.
pub fn Survey.step(edit self, now: Duration, check: CheckStatus, home: Setting) -> Measurement? {
  spec is_due = check is :idle and now - old @updated >= 400ms

  claim never uses Antenna except [Antenna.tune, tuner.measure]
  claim Antenna.probe.calls.size == if is_due { 1 } else { 0 }
  claim Antenna.tune never called or (last Antenna.tune(setting) returned _ and setting == home)

  // No setting misses its turn, and each level was measured at its own setting.
  claim if is_due {
    (last tuner.measure(tuned) returned level and tuned == old @next and level == @levels[tuned])
      and (every other: Setting { other == old @next or @levels[other] == (old @levels)[other] })
      and result == Measurement { setting: old @next, level: @levels[old @next] }
      and @next == (old @next + 1) % 64
      and @updated == now
  } else if check is :finished(report) {
    @levels == report.levels and result == @best() and @next == old @next and @updated == now
  } else {
    identical(self, old self) and result is none
  }

  match check {
    :idle => if now - @updated < time_between_probes { none } else { @probe_next(now, home) }
    :busy => none
    :finished(report) => {
      (@levels, @updated) = (report.levels, now)
      @best()
    }
  }
}

fn Survey.probe_next(edit self, now: Duration, home: Setting) -> Measurement {
  found = Measurement { setting: @next, level: tuner.measure(@next) }
  Antenna.tune(home)
  @levels[found.setting] = found.level
  (@next, @updated) = ((@next + 1) % 64, now)
  found
}

pub fn Survey.best(self) -> Measurement {
  claim result.level == @levels[result.setting]
  claim every setting: Setting { @levels[setting] <= result.level }

  setting = tuner.best_of(@levels)
  Measurement { setting, level: @levels[setting] }
}
