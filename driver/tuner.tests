import random
import ../tests/fake_antenna { FakeAntenna }

// A sharp resonance, which is nearly flat far from its top.
fn resonance(top: Setting) -> [Level; 64] {
  var curve: [Level; 64] = [0; 64]
  for setting, edit level in curve {
    level = (900.0 / (F64(setting - top) / 3.0).hypot(1.0)).to_int_clamped(0, 900)
  }

  curve
}

fn retune_from(edit antenna: FakeAntenna, start: Setting, rival: Setting) -> Measurement {
  peak = with Antenna = edit antenna {
    retune(Measurement { setting: start, level: measure(start) }, rival)
  }

  expect antenna.reads.is_empty()
  peak
}

test "from any start, a noisy climb leaves the antenna on the top" {
  top = each(0..64)
  var antenna = FakeAntenna { levels: resonance(top), noise: 2, rng: random.new(top) }
  for start in 0..64 {
    peak = retune_from(edit antenna, start, rival: start)
    expect peak.setting == top and antenna.setting == top
  }
}

test "a flat curve leaves the setting alone" (start: Setting, rival: Setting, level: Level) {
  var antenna = FakeAntenna { levels: [level; 64] }
  expect retune_from(edit antenna, start, rival) == Measurement { setting: start, level }
}

test "a climb never ends lower than either start" (
  curve: [Level; 64],
  start: Setting,
  rival: Setting,
) {
  var antenna = FakeAntenna { levels: curve }
  peak = retune_from(edit antenna, start, rival)
  expect peak.level == curve[peak.setting] and peak.level >= max(curve[start], curve[rival])
}
