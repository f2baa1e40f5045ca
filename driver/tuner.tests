import random
import ../hardware { max_edges }

type FakeAntenna { curve: [Level; 64], noise: Size = 0, setting: Setting = 0, rng: random.Rng }

FakeAntenna is Antenna {
  fn tune(edit self, setting: Setting) { @setting = setting }
  fn probe(edit self) -> Level { @curve[@setting] + @rng.below(@noise + 1) }
  fn start_read(self) { panic("tuning doesn't read") }
  fn finish_read(self, edit _edges: [u16; max_edges]) -> Size { panic("tuning doesn't read") }
}

// A sharp resonance, which is nearly flat far from its top.
fn resonance(top: Setting) -> [Level; 64] {
  var curve: [Level; 64] = [0; 64]
  for setting, edit level in curve {
    level = (900.0 / (F64(setting - top) / 3.0).hypot(1.0)).to_int_clamped(0, 900)
  }

  curve
}

fn retune_from(start: Setting, rival: Setting) -> Peak {
  retune(Peak { setting: start, level: measure(start) }, rival)
}

test "from any start, a noisy climb leaves the antenna on the top" {
  top = each(0..64)
  var antenna = FakeAntenna { curve: resonance(top), noise: 4, rng: random.new(top) }
  for start in 0..64 {
    peak = with Antenna = edit antenna { retune_from(start, rival: start) }
    expect peak.setting == top and antenna.setting == top
  }
}

test "a flat curve leaves the setting alone" (start: Setting, rival: Setting, level: Level) {
  with Antenna = (FakeAntenna { curve: [level; 64], rng: random.new(0) }) {
    expect retune_from(start, rival) == Peak { setting: start, level }
  }
}

test "a climb never ends lower than either start" (
  curve: [Level; 64],
  start: Setting,
  rival: Setting,
) {
  peak = with Antenna = (FakeAntenna { curve, rng: random.new(0) }) { retune_from(start, rival) }
  expect peak.level == curve[peak.setting] and peak.level >= max(curve[start], curve[rival])
}
