// Finds the capacitors that bring the antenna back into tune, after metal or a body has moved it.

must only panic explicitly

import ../hardware { Antenna, Level, Setting }
import ./probe_budget

// The level that a probe gave at a setting.
pub data Measurement { setting: Setting, level: Level }

// Climbs from `home`, which has just been measured, or from `rival` if that's higher. It looks one
// stride to each side, moves to the highest of the three places, and halves the stride. So it takes
// a bounded time, however noisy the probes are. Long strides come first, because far from the top,
// a short step changes less than noise does.
pub fn retune(home: Measurement, rival: Setting) -> Measurement {
  claim last Antenna.tune(setting) returned _ and setting == result.setting
  claim Antenna.probe.calls.size <= probe_budget.for_tuning

  // If there's no noise, the climb ends no lower than either start, whatever the curve's shape.
  claim every curve: [Level; 64] {
    if home.is_on(curve) and was_measured_on(curve) {
      result.is_on(curve) and result.level >= max(home.level, curve[rival])
    }
  }

  // On one hill, it ends on the very top, wherever it starts.
  claim every curve: [Level; 64], top: Setting {
    if is_one_hill(curve, top) and home.is_on(curve) and was_measured_on(curve) {
      result.setting == top
    }
  }

  var best = higher(home, rival)
  for power in reverse 0..6 {
    // The longest stride only has room on one side.
    invariant Antenna.probe.calls.size <= if power == 6 { 1 } else { 12 - 2 * power }
    invariant every curve: [Level; 64] {
      if home.is_on(curve) and was_measured_on(curve) {
        best.is_on(curve) and best.level >= max(home.level, curve[rival])
      }
    }

    invariant every curve: [Level; 64], top: Setting {
      if is_one_hill(curve, top) and home.is_on(curve) and was_measured_on(curve) {
        (best.setting - top).abs() < 1 << power
      }
    }

    center = best.setting
    best = higher(best, center - (1 << power))
    best = higher(best, center + (1 << power))
  }

  Antenna.tune(best.setting)
  best
}

fn higher(best: Measurement, candidate: Int) -> Measurement {
  setting = Setting.of(candidate) else return best
  level = measure(setting)
  if level > best.level { Measurement { setting, level } } else { best }
}

pub fn measure(setting: Setting) -> Level {
  claim before Antenna.probe() { last Antenna.tune(tuned) returned _ and tuned == setting }
  claim last Antenna.probe returned level and level == result

  Antenna.tune(setting)
  Antenna.probe()
}

// The setting with the highest level, or the lowest of any that tie.
pub fn best_of(levels: [Level; 64]) -> Setting {
  var best: Setting = 0
  for setting in 1..64 {
    if levels[setting] > levels[best] { best = setting }
  }

  best
}

// Whether the levels rise all the way to `top`, and fall all the way after it.
pub spec fn is_one_hill(curve: [Level; 64], top: Setting) -> Bool {
  every a: Setting, b: Setting {
    if a < b <= top or top <= b < a { curve[a] < curve[b] }
  }
}

spec fn Measurement.is_on(self, curve: [Level; 64]) -> Bool { @level == curve[@setting] }

pub spec fn was_measured_on(curve: [Level; 64]) -> Bool {
  every measure(setting) returned level { level == curve[setting] }
}
