// Finds the capacitors that bring the antenna back into tune, after metal or a body has moved it.

must only panic explicitly

import ../hardware { Antenna, Level, Setting }

pub const max_probes = 13

pub data Peak { setting: Setting, level: Level }

// Climbs from `start`. It looks one stride to each side, moves to the highest of the three places,
// and halves the stride. So it takes a bounded time, however noisy the probes are. Long strides
// come first, because far from the top, a short step changes less than noise does.
pub fn retune(start: Setting) -> Peak {
  claim last Antenna.tune(setting) returned _ and setting == result.setting
  claim Antenna.probe.calls.size <= max_probes

  // If there's no noise, the climb ends on the very top, wherever it starts.
  claim every curve: [Level; 64], top: Setting {
    if is_one_hill(curve, top) and was_measured_on(curve) { result.setting == top }
  }

  var best = Peak { setting: start, level: measure(start) }
  for power in reverse 0..6 {
    invariant Antenna.probe.calls.size <= max_probes - 2 * power
    invariant every curve: [Level; 64], top: Setting {
      if is_one_hill(curve, top) and was_measured_on(curve) {
        best.level == curve[best.setting] and (best.setting - top).abs() < 1 << power
      }
    }

    center = best.setting
    best = higher(best, center - (1 << power))
    best = higher(best, center + (1 << power))
  }

  Antenna.tune(best.setting)
  best
}

fn higher(best: Peak, candidate: Int) -> Peak {
  setting = Setting.of(candidate) else return best
  level = measure(setting)
  if level > best.level { Peak { setting, level } } else { best }
}

pub fn measure(setting: Setting) -> Level {
  claim before Antenna.probe() { last Antenna.tune(tuned) returned _ and tuned == setting }
  claim last Antenna.probe returned level and level == result

  Antenna.tune(setting)
  Antenna.probe()
}

// Whether the levels rise all the way to `top`, and fall all the way after it.
spec fn is_one_hill(curve: [Level; 64], top: Setting) -> Bool {
  every a: Setting, b: Setting {
    if a < b <= top or top <= b < a { curve[a] < curve[b] }
  }
}

spec fn was_measured_on(curve: [Level; 64]) -> Bool {
  every measure(setting) returned level { level == curve[setting] }
}
